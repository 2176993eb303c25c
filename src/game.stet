// A game record, and how it's read from SGF's properties.
import ./board { BoardSize }
import ./comments { has_comments_of, read_comments, read_detail, read_title }
import ./encoding { Encoding, is_utf_8, read_encoding }
import ./marks { Mark, read_marks }
import ./properties { find_property, off_board, read_points, refusal }
import ./results { Outcome }
import ./sgf
import ./sgf_text { Escaped }
import ./steps { Color, Setup, Step }

// These are the games whose empty board looks the same from every side. `code` is SGF's GM.
pub table Kind | code: Int | title: Str | usual_size: BoardSize {
  go           | 1         | "Go"       | 19
  gomoku       | 4         | "Gomoku"   | 15
}

pub data Board { kind: Kind, size: BoardSize }

// Where a side variation leaves an earlier line of its game: after that many of the line's steps
// and notes. The steps give its position. But several nodes may write a dimming at one position, so
// it takes the notes to say which of those the variation starts with.
pub data Fork { line: Size, step_count: Size, note_count: Size }

// What a record says about the position after that many of a line's steps.
pub data Note { step_count: Size, comments: List<Escaped>, marks: List<Mark> }

pub data Line { fork: Fork? = none, steps: List<Step> = [], notes: List<Note> = [] }

// The first line is the main line, and is the only one with no fork.
pub data Game {
  title: Escaped,
  board: Board,
  encoding: Encoding,  // What its text was converted from.
  result: Escaped?,    // As it was written, such as B+2.5.
  lines: List<Line>,
} where lines.size > 0 and lines[0].fork is none

// The steps from the empty board to where a line begins.
pub spec fn lead_in(lines: [Line], index: Int) -> [Step] {
  decreases max(index, 0)

  if lines.get(index) is some(line) and line.fork is some(fork) and fork.line < index {
    lead_in(lines, fork.line) + lines[fork.line].steps.first_items(fork.step_count)
  } else {
    []
  }
}

// The steps from the empty board to where a line ends.
pub spec fn whole_line(lines: [Line], index: Int) -> [Step] {
  lead_in(lines, index) + if lines.get(index) is some(line) { line.steps } else { [] }
}

fn read_kind(tree: sgf.Tree) -> Kind {
  property = find_property(tree, "GM") else return :go
  value = property.values[0]
  Kind.all.first_where(kind => value.trim().to_int() == kind.code)
    else fail refusal(property, value, "isn't Go or Gomoku")
}

fn parse_size(value: [u8]) -> BoardSize? {
  (columns, rows) = value.cut(':')
  size = try columns.trim().to_int()
  if (rows else columns).trim().to_int() == size { BoardSize.of(size) } else { none }
}

pub fn read_board(tree: sgf.Tree) -> Board {
  kind = read_kind(tree)
  property = find_property(tree, "SZ") else return Board { kind, size: kind.usual_size }
  size = parse_size(property.values[0])
    else fail refusal(property, property.values[0], "isn't a square board of 1 to 52 lines")
  Board { kind, size }
}

pub fn Game.outcome(self) -> Outcome {
  // The results that SGF defines are read as it says.
  claim if @result is some(text) and text.bytes.starts_with("B+") { result == :black_won }
  claim if @result is some(text) and text.bytes.starts_with("W+") { result == :white_won }
  claim if @result is some(text) and (text.bytes == "0".bytes or text.bytes == "Draw".bytes) {
    result == :drawn
  }

  claim if @result is some(text) and (text.bytes == "?".bytes or text.bytes == "Void".bytes) {
    result == :unknown
  }

  claim if @result is none { result == :unknown }

  written = @result else return :unknown
  results.outcome_of(written.bytes)
}

// Returns the result as it was written, if it needs a warning.
pub fn Game.unclear_result(self) -> Text? {
  written = try @result
  if results.is_unclear(written.bytes) { written.bytes.utf8_lossy() } else { none }
}

fn read_setup(node: sgf.Node, size: BoardSize) -> Step? {
  black = read_points(node, "AB", size)
  white = read_points(node, "AW", size)
  cleared = read_points(node, "AE", size)
  if black.is_empty() and white.is_empty() and cleared.is_empty() { return none }
  :set_up(Setup { black, white, cleared })
}

// Older records write a pass as "tt", on boards that are too small to have that point.
fn is_pass(name: [u8], size: BoardSize) -> Bool { name.is_empty() or (name == "tt" and size <= 19) }

fn read_move(node: sgf.Node, size: BoardSize) -> Step? {
  var move: Step? = none
  for property in node.properties {
    color = Color.all.first_where(each => each.letter == property.name) else continue
    for value in property.values {
      if move is not none {
        fail refusal(property, value, "is a second move in one node")
      }

      move = if is_pass(value.trim(), size) {
        :pass(color)
      } else {
        point = board.parse_point(value.trim(), size) else fail off_board(property, value, size)
        :play(color, point)
      }
    }
  }

  move
}

// Whether one of the notes has all of a node's comments, or it has none.
pub spec fn keeps_comments_of(notes: [Note], node: sgf.Node) -> Bool {
  has_comments_of([], node) or any note in notes { has_comments_of(note.comments, node) }
}

pub spec fn keep_comments_of(lines: [Line], sources: [sgf.Line]) -> Bool {
  lines.size == sources.size and every index, source in sources {
    every node in source.nodes { keeps_comments_of(lines[index].notes, node) }
  }
}

// A node may have no step, or two, so its place in a line says little about the position.
fn Line.add_node(edit self, node: sgf.Node, size: BoardSize, encoding: Encoding) {
  claim (old @steps).is_prefix_of(@steps) and (old @notes).is_prefix_of(@notes)

  // The node's comments go to the position after its own steps.
  claim every note in @notes[(old @notes).size..] { note.step_count == @steps.size }
  claim if succeeds and encoding is :utf_8 { keeps_comments_of(@notes[(old @notes).size..], node) }

  if read_setup(node, size) is some(setup) { @steps.push(setup) }
  if read_move(node, size) is some(move) { @steps.push(move) }

  comments = read_comments(node, encoding)
  marks = read_marks(node, size, encoding)
  if comments.is_empty() and marks.is_empty() { return }
  @notes.push(Note { step_count: @steps.size, comments, marks })
}

fn read_lines(tree: sgf.Tree, size: BoardSize, encoding: Encoding) -> List<Line> {
  claim if succeeds and encoding is :utf_8 { keep_comments_of(result, tree.lines) }

  var lines = List<Line>()
  var forks = List<List<Fork>>()  // Where each line could be left, after each of its nodes.
  for index, source in tree.lines {
    var line = Line {}, after_nodes = List<Fork>()
    if source.fork is some(fork) { line.fork = forks[fork.line][fork.node_count - 1] }
    for at, node in source.nodes {
      invariant if encoding is :utf_8 {
        every done in source.nodes[..at] { keeps_comments_of(line.notes, done) }
      }

      line.add_node(node, size, encoding)
      after_nodes.push(Fork {
        line: index,
        step_count: line.steps.size,
        note_count: line.notes.size,
      })
    }

    lines.push(line)
    forks.push(after_nodes)
  }

  lines
}

// `source` says where the record came from.
pub fn read_game(tree: sgf.Tree, source: Str) -> Game {
  // Each comment of a record in UTF-8 is kept, byte for byte, in the line that it was written on.
  claim if succeeds and is_utf_8(tree) { keep_comments_of(result.lines, tree.lines) }

  played_on = read_board(tree)
  encoding = read_encoding(tree)
  Game {
    title: read_title(tree, source, encoding),
    board: played_on,
    encoding,
    result: read_detail(tree, "RE", encoding),
    lines: read_lines(tree, played_on.size, encoding),
  }
}
