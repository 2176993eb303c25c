// The merged tree, which counts the games that reach each position.
import ./branches { Branches, root }
import ./game { Board, Game, Outcome }
import ./orient

pub data Tally { black_won: Size = 0, white_won: Size = 0, drawn: Size = 0, unknown: Size = 0 }

pub fn Tally.games(self) -> Int { @black_won + @white_won + @drawn + @unknown }

fn Tally.add(edit self, outcome: Outcome) {
  match outcome {
    :black_won => @black_won += 1
    :white_won => @white_won += 1
    :drawn => @drawn += 1
    :unknown => @unknown += 1
  }
}

// `tallies` has an item for each position.
pub type Tree {
  pub readonly board: Board,
  pub readonly branches: Branches,
  pub readonly tallies: List<Tally>,
}

pub fn Tree.new(board: Board) -> Tree {
  Tree { board, branches: Branches.new(), tallies: [Tally {}] }
}

pub fn Tree.add(edit self, record: Game) {
  require record.board == @board

  var visited = List<List<Size>>()  // The positions along each line.
  for line in orient.standard_game(record).lines {
    start = if line.fork is some(fork) { visited[fork.line][fork.step_count] } else { root }
    visited.push(@branches.follow(start, line.steps))
  }

  @tallies.grow_to(@branches.position_count(), Tally {})
  for position in visited[0] { @tallies[position].add(record.outcome) }
}
