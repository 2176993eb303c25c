// Helpers that let tests write games, and what they expect of them, as short texts.
import ./board { BoardSize, Point }
import ./cut { Limits }
import ./game { Game }
import ./merge { Tree }
import ./sgf
import ./steps { Step }
import ./write

pub fn sample(text: [u8]) -> Game { game.read_game(sgf.parse(text)[0], "game") }

fn names(points: [Point], size: BoardSize) -> Text {
  points.map(point => point.name(size)).sorted().join(",")
}

pub fn describe_step(step: Step, size: BoardSize) -> Text {
  match step {
    :play(color, point) => "{color.letter}{point.name(size)}"
    :pass(color) => "{color.letter}-"
    :set_up(setup) =>
      "({names(setup.black, size)}/{names(setup.white, size)}/{names(setup.cleared, size)})"
  }
}

// Lists each line's steps, after the line and the step count at which it forks.
pub fn describe_lines(record: Game) -> Text {
  record.lines
    .map(line => {
      start = if line.fork is some(fork) { "{fork.line}.{fork.step_count}: " } else { "" }
      start + line.steps.map(step => describe_step(step, record.board.size)).join(" ")
    })
    .join(" | ")
}

pub fn merged_tree(texts: [Text]) -> Tree {
  var tree = Tree.new(sample(texts[0]).board)
  for text in texts { tree.add(sample(text)) }
  tree
}

// Returns the SGF that's written for these games.
pub fn merged(texts: [Text], limits: Limits = Limits {}) -> Text {
  write.to_sgf(merged_tree(texts), limits).trim_end()
}
