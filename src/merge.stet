// The merged tree, which counts the games that reach each position.
import ./branches { Branches, root }
import ./game { Board, Game, Note, Outcome }
import ./orient
import ./sgf_text { Escaped }

pub data Tally { black_won: Size = 0, white_won: Size = 0, drawn: Size = 0, unknown: Size = 0 }

pub fn Tally.games(self) -> Int { @black_won + @white_won + @drawn + @unknown }

fn Tally.add(edit self, outcome: Outcome) {
  match outcome {
    :black_won => @black_won += 1
    :white_won => @white_won += 1
    :drawn => @drawn += 1
    :unknown => @unknown += 1
  }
}

// What one record says at a position.
pub data Remark { title: Escaped, note: Note }

// A game whose main line stops at a position.
pub data Ending { title: Escaped, result: Escaped? }

// `tallies` has an item for each position.
pub type Tree {
  pub readonly board: Board,
  pub readonly branches: Branches,
  pub readonly tallies: List<Tally>,
  pub readonly remarks: Map<Size, List<Remark>> = Map(),
  pub readonly endings: Map<Size, List<Ending>> = Map(),
}

pub fn Tree.new(board: Board) -> Tree {
  Tree { board, branches: Branches.new(), tallies: [Tally {}] }
}

pub fn Tree.add(edit self, record: Game) {
  require record.board == @board

  var visited = List<List<Size>>()  // The positions along each line.
  for line in orient.standard_game(record).lines {
    start = if line.fork is some(fork) { visited[fork.line][fork.step_count] } else { root }
    positions = @branches.follow(start, line.steps)
    for note in line.notes {
      @remarks.get_or_insert(positions[note.step_count], [])
        .push(Remark { title: record.title, note })
    }

    visited.push(positions)
  }

  @tallies.grow_to(@branches.position_count(), Tally {})
  main_line = visited[0]
  outcome = record.outcome()
  for position in main_line { @tallies[position].add(outcome) }

  ending = Ending { title: record.title, result: record.result }
  @endings.get_or_insert(main_line[main_line.size - 1], []).push(ending)
}
