// The merged tree, which counts the games that reach each position.
import ./board { Turn }
import ./branches { Branches, root }
import ./dimming { Dimming }
import ./game { Board, Game, Line, Note, lead_in, whole_line }
import ./orient { are_turned_lines, is_standard, is_turned_note, opens_with, turned_steps }
import ./results { Outcome }
import ./sgf_text { Escaped }
import ./steps { Step }

part proofs/merge

pub data Tally { black_won: Size = 0, white_won: Size = 0, drawn: Size = 0, unknown: Size = 0 }

pub fn Tally.games(self) -> Int { @black_won + @white_won + @drawn + @unknown }

pub spec fn Tally.with_outcome(self, outcome: Outcome) -> Int {
  match outcome {
    :black_won => @black_won
    :white_won => @white_won
    :drawn => @drawn
    :unknown => @unknown
  }
}

pub fn Tally.add(edit self, outcome: Outcome) {
  match outcome {
    :black_won => @black_won += 1
    :white_won => @white_won += 1
    :drawn => @drawn += 1
    :unknown => @unknown += 1
  }
}

// What one record says at a position.
pub data Remark { title: Escaped, note: Note }

pub data MergedGame {
  title: Escaped,
  result: Escaped?,
  outcome: Outcome,
  end: Size,          // The position where its main line stops.
  noted: List<Size>,  // The positions where its record has a note.
}

pub spec fn count_through(
  games: [MergedGame],
  known: Branches,
  position: Int,
  outcome: Outcome,
) -> Int {
  games.count(game => game.outcome == outcome and known.is_on_way(position, game.end))
}

pub type Tree {
  pub readonly board: Board,
  pub readonly branches: Branches,
  pub readonly tallies: List<Tally>,
  pub readonly remarks: Map<Size, List<Remark>> = Map(),
  pub readonly games: List<MergedGame> = [],  // In the order that they were read.
  pub readonly dimming: Dimming = Dimming.new(),
}
  claim @tallies.size == @branches.paths.size
  claim every game in @games { game.end < @tallies.size }
  // A position counts just the games whose main lines go through it.
  claim every position, tally in @tallies {
    every each: Outcome {
      tally.with_outcome(each) == count_through(@games, @branches, position, each)
    }
  }
  // Only a side variation can be in another orientation.
  claim every position, path in @branches.paths {
    @tallies[position].games() == 0 or is_standard(path)
  }

pub fn Tree.new(board: Board) -> Tree {
  claim result.board == board and result.tallies == [Tally {}]

  Tree { board, branches: Branches.new(), tallies: [Tally {}] }
}

// A position that isn't in the tree yet has no games.
pub spec fn Tree.games_at(self, position: Size, outcome: Outcome) -> Int {
  if position < @tallies.size { @tallies[position].with_outcome(outcome) } else { 0 }
}

// Whether this has the counts of `before`, and one more game at each standard position where
// `played` goes, however it has to be turned to get there.
pub spec fn Tree.counts_one_more(self, before: Tree, played: [Step], outcome: Outcome) -> Bool {
  before.branches.paths.is_prefix_of(@branches.paths) and every position, path in @branches.paths {
    every each: Outcome {
      @games_at(position, each)
        == before.games_at(position, each)
          + if each == outcome and is_standard(path) and opens_with(played, path) { 1 } else { 0 }
    }
  }
}

// Whether this lists the games of `before`, and then one with a record's title and result.
pub spec fn Tree.lists_one_more(self, before: Tree, record: Game, outcome: Outcome) -> Bool {
  @games.last() is some(game)
    and @games == before.games + [game]
    and (game.title, game.result, game.outcome) == (record.title, record.result, outcome)
}

// Whether a standard position is reached by the first `count` steps of `played`, turned some way.
pub spec fn Tree.has_opening(self, played: [Step], count: Int) -> Bool {
  any path in @branches.paths {
    path.size == count and is_standard(path) and opens_with(played, path)
  }
}

pub spec fn Tree.remarks_at(self, position: Size) -> [Remark] { @remarks.get(position) else [] }

// Whether each position of `before` is still there, with all its remarks.
pub spec fn Tree.keeps_remarks(self, before: Tree) -> Bool {
  before.branches.paths.is_prefix_of(@branches.paths) and every position in 0..before.tallies.size {
    before.remarks_at(position).is_prefix_of(@remarks_at(position))
  }
}

// Whether this has one of a record's lines under a turn, and each of the line's notes at its own
// position, with its marks turned that same way.
pub spec fn Tree.has_line(self, record: Game, index: Int, turn: Turn) -> Bool {
  line = record.lines.get(index) else return false
  @branches.paths.has(turned_steps(whole_line(record.lines, index), turn))
    and every note in line.notes {
      played = lead_in(record.lines, index) + line.steps.first_items(note.step_count)
      any position, path in @branches.paths {
        path == turned_steps(played, turn) and any remark in @remarks_at(position) {
          remark.title == record.title and is_turned_note(remark.note, note, turn)
        }
      }
    }
}

// Whether this has all of a record's lines and notes, under one and the same turn.
pub spec fn Tree.has_record(self, record: Game) -> Bool {
  any turn: Turn {
    every index in 0..record.lines.size { @has_line(record, index, turn) }
  }
}

// Adds a line's positions and notes, and returns the positions, beginning with `start`.
fn Tree.add_line(edit self, start: Size, line: Line, title: Escaped) -> List<Size> {
  require start < @tallies.size

  claim @games == old @games
  claim @board == old @board and (old @branches).paths.is_prefix_of(@branches.paths)
  claim are_along(@branches.paths, result, (old @branches).paths[start], line.steps)
  claim @keeps_remarks(old self) and are_noted(self, result, line.notes, title)
  claim every position in 0..@tallies.size {
    every each: Outcome {
      @games_at(position, each) == (old self).games_at(position, each)
    }
  }

  positions = @branches.follow(start, line.steps)
  @tallies.grow_to(@branches.position_count(), Tally {})
  proof counts_survive_growth(@games, old @branches, @branches)
  for index, note in line.notes {
    invariant @keeps_remarks(old self) and are_noted(self, positions, line.notes[..index], title)

    @remarks.get_or_insert(positions[note.step_count], []).push(Remark { title, note })
  }

  positions
}

fn count_game(edit tallies: List<Tally>, positions: [Size], outcome: Outcome) {
  proved require every b in 0..positions.size {
    every a in 0..b { positions[a] != positions[b] }
  }

  claim tallies.size == old tallies.size
  claim every position in 0..tallies.size {
    every each: Outcome {
      tallies[position].with_outcome(each)
        == (old tallies)[position].with_outcome(each)
          + if each == outcome and positions.has(position) { 1 } else { 0 }
    }
  }

  for visited in positions { tallies[visited].add(outcome) }
}

// Each step of a side variation counts as a note too. `visited` has the positions along each line.
fn noted_positions(lines: [Line], visited: [List<Size>]) -> List<Size> {
  var noted = List<Size>()
  for index, line in lines {
    if index > 0 { noted.extend(visited[index][1..]) }
    for note in line.notes { noted.push(visited[index][note.step_count]) }
  }

  noted
}

// Adds a game that's already in its standard orientation.
fn Tree.add_standard(edit self, record: Game, outcome: Outcome) {
  proved require is_standard(record.lines[0].steps)

  claim @board == old @board
  claim @lists_one_more(old self, record, outcome)
    and @branches.paths[@games[@games.size - 1].end] == record.lines[0].steps
  claim @keeps_remarks(old self)
  claim every index in 0..record.lines.size { has_standard_line(self, record, index) }
  claim (old @branches).paths.is_prefix_of(@branches.paths)
  claim every count in 0..=record.lines[0].steps.size {
    @branches.paths.has(record.lines[0].steps[..count])
  }

  claim every position in 0..@tallies.size {
    every each: Outcome {
      @games_at(position, each)
        == (old self).games_at(position, each)
          + if each == outcome and @branches.paths[position].is_prefix_of(record.lines[0].steps) {
            1
          } else {
            0
          }
    }
  }

  main_line = @add_line(root, record.lines[0], record.title)
  var visited: List<List<Size>> = [main_line]  // The positions along each line.
  for index in 1..record.lines.size {
    // Each line so far is at the positions of its own steps, with its notes.
    invariant visited.size == index and are_visited(self, visited, record)
    invariant @board == old @board and @games == old @games and @keeps_remarks(old self)

    invariant every position in 0..@tallies.size {
      every each: Outcome {
        @games_at(position, each) == (old self).games_at(position, each)
      }
    }

    line = record.lines[index]
    fork = line.fork else panic("only the main line has no fork")
    start = visited[fork.line][fork.step_count]
    spec earlier = self
    proof fork_is_visited(self, visited, record, fork)
    positions = @add_line(start, line, record.title)
    proof one_more_visit(earlier, self, visited, record, positions)
    visited.push(positions)
  }

  proof visited_lines_are_there(self, visited, record)
  proof visits_each_prefix_once(@branches, main_line, record.lines[0].steps)
  proof orient.starts_are_standard(record.lines[0].steps, record.lines[0].steps)
  @dimming.add_lines(record.lines, visited)
  count_game(edit @tallies, main_line, outcome)
  @games.push(MergedGame {
    title: record.title,
    result: record.result,
    outcome,
    end: main_line[main_line.size - 1],
    noted: noted_positions(record.lines, visited),
  })
}

pub fn Tree.add(edit self, record: Game) {
  require record.board == @board

  // The game counts once, with its result, at each position of its main line, and nowhere else.
  claim @counts_one_more(old self, record.lines[0].steps, record.outcome())
  claim @tallies[root].games() == (old @tallies)[root].games() + 1
  claim every count in 0..=record.lines[0].steps.size { @has_opening(record.lines[0].steps, count) }

  // It's listed once, with the position where its main line ends.
  claim @lists_one_more(old self, record, record.outcome())
    and orient.is_standard_copy(@branches.paths[@games[@games.size - 1].end], record.lines[0].steps)

  // All its lines are in the tree, with their comments and marks, and no earlier ones are lost.
  claim @has_record(record)
  claim @keeps_remarks(old self) and @board == old @board

  standard = orient.standard_game(record)
  proof orient.starts_are_standard(record.lines[0].steps, standard.lines[0].steps)
  @add_standard(standard, record.outcome())
  proof has_turned_record(self, standard, record)
  prove every path in @branches.paths {
    path.is_prefix_of(standard.lines[0].steps)
      == (is_standard(path) and opens_with(record.lines[0].steps, path))
  } by {
    if is_standard(path) {
      orient.standard_opening_matches(record.lines[0].steps, standard.lines[0].steps, path)
    }
  }
}

// No position that a game played is a turned or mirrored copy of another.
pub proof fn no_opening_is_there_twice(tree: Tree, a: Size, b: Size, turn: Turn) {
  require a < tree.tallies.size, b < tree.tallies.size
  require tree.tallies[a].games() > 0, tree.tallies[b].games() > 0
  require tree.branches.paths[a] == turned_steps(tree.branches.paths[b], turn)

  claim a == b

  orient.standard_opening_matches(
    tree.branches.paths[b],
    tree.branches.paths[b],
    tree.branches.paths[a],
  )
}
