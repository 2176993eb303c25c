// The merged tree, which counts the games that reach each position.
import ./branches { Branches, root }
import ./game { Board, Game, Line, Note, Outcome }
import ./orient
import ./sgf_text { Escaped }
import ./steps { Step }

pub data Tally { black_won: Size = 0, white_won: Size = 0, drawn: Size = 0, unknown: Size = 0 }

pub fn Tally.games(self) -> Int { @black_won + @white_won + @drawn + @unknown }

pub spec fn Tally.with_outcome(self, outcome: Outcome) -> Int {
  match outcome {
    :black_won => @black_won
    :white_won => @white_won
    :drawn => @drawn
    :unknown => @unknown
  }
}

fn Tally.add(edit self, outcome: Outcome) {
  match outcome {
    :black_won => @black_won += 1
    :white_won => @white_won += 1
    :drawn => @drawn += 1
    :unknown => @unknown += 1
  }
}

// What one record says at a position.
pub data Remark { title: Escaped, note: Note }

// A game whose main line stops at a position.
pub data Ending { title: Escaped, result: Escaped? }

pub type Tree {
  pub readonly board: Board,
  pub readonly branches: Branches,
  pub readonly tallies: List<Tally>,
  pub readonly remarks: Map<Size, List<Remark>> = Map(),
  pub readonly endings: Map<Size, List<Ending>> = Map(),
}
  claim @tallies.size == @branches.paths.size

pub fn Tree.new(board: Board) -> Tree {
  Tree { board, branches: Branches.new(), tallies: [Tally {}] }
}

// A position that isn't in the tree yet has no games.
pub spec fn Tree.games_at(self, position: Size, outcome: Outcome) -> Int {
  if position < @tallies.size { @tallies[position].with_outcome(outcome) } else { 0 }
}

// Adds a line's positions and notes, and returns the positions, beginning with `start`.
fn Tree.add_line(edit self, start: Size, line: Line, title: Escaped) -> List<Size> {
  positions = @branches.follow(start, line.steps)
  @tallies.grow_to(@branches.position_count(), Tally {})
  for note in line.notes {
    @remarks.get_or_insert(positions[note.step_count], []).push(Remark { title, note })
  }

  positions
}

fn count_game(edit tallies: List<Tally>, positions: [Size], outcome: Outcome) {
  proved require every b in 0..positions.size {
    every a in 0..b { positions[a] != positions[b] }
  }

  claim tallies.size == old tallies.size
  claim every position in 0..tallies.size {
    every each: Outcome {
      tallies[position].with_outcome(each)
        == (old tallies)[position].with_outcome(each)
          + if each == outcome and positions.has(position) { 1 } else { 0 }
    }
  }

  for visited in positions { tallies[visited].add(outcome) }
}

// Adds a game that's already in its standard orientation.
fn Tree.add_standard(edit self, record: Game, outcome: Outcome) {
  claim (old @branches).paths.is_prefix_of(@branches.paths)
  claim every count in 0..=record.lines[0].steps.size {
    @branches.paths.has(record.lines[0].steps[..count])
  }

  claim every position in 0..@tallies.size {
    every each: Outcome {
      @games_at(position, each)
        == (old self).games_at(position, each)
          + if each == outcome and @branches.paths[position].is_prefix_of(record.lines[0].steps) {
            1
          } else {
            0
          }
    }
  }

  main_line = @add_line(root, record.lines[0], record.title)
  var visited: List<List<Size>> = [main_line]  // The positions along each line.
  for line in record.lines[1..] {
    invariant (old @branches).paths.is_prefix_of(@branches.paths)
    invariant every count in 0..main_line.size {
      main_line[count] < @tallies.size
        and @branches.paths[main_line[count]] == record.lines[0].steps[..count]
    }

    invariant every position in 0..@tallies.size {
      every each: Outcome {
        @games_at(position, each) == (old self).games_at(position, each)
      }
    }

    fork = line.fork else panic("only the main line has no fork")
    visited.push(@add_line(visited[fork.line][fork.step_count], line, record.title))
  }

  proof visits_each_prefix_once(@branches, main_line, record.lines[0].steps)
  count_game(edit @tallies, main_line, outcome)
  ending = Ending { title: record.title, result: record.result }
  @endings.get_or_insert(main_line[main_line.size - 1], []).push(ending)
}

pub fn Tree.add(edit self, record: Game) {
  require record.board == @board

  @add_standard(orient.standard_game(record), record.outcome())
}

proof fn visits_each_prefix_once(known: Branches, visited: [Size], steps: [Step]) {
  require visited.size == steps.size + 1
  require every count in 0..visited.size {
    visited[count] < known.paths.size and known.paths[visited[count]] == steps[..count]
  }

  claim every b in 0..visited.size {
    every a in 0..b { visited[a] != visited[b] }
  }

  claim every position in 0..known.paths.size {
    visited.has(position) == known.paths[position].is_prefix_of(steps)
  }

  prove every position in 0..known.paths.size {
    if known.paths[position].is_prefix_of(steps) { visited[known.paths[position].size] == position }
  }
}
