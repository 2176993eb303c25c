// Generated game records, and their SGF. Nothing here comes from the program: a board is turned by
// quarter turns, and its points are columns and rows.
import ./words { Pieces, spelled }

// On the tiny boards, games often overlap and are often symmetric. Above 19 lines "tt" is a point,
// and above 26 the capitals are used.
pub table Board | side: Int {
  three         | 3
  four          | 4
  five          | 5
  nineteen      | 19
  twenty        | 20
  one           | 1
  two           | 2
  nine          | 9
  largest       | 52
}

// A column or a row is at an edge, next to one or in the middle.
pub type Rank = Int where 0 <= it <= 4
pub data Spot { column: Rank, row: Rank }

// A point, or a small rectangle.
pub data Area { corner: Spot, is_wide: Bool, is_tall: Bool }
pub type Areas = List<Area> where it.size <= 2

pub table Color | letter: Str {
  black         | "B"
  white         | "W"
}

pub type Move = black(Spot) | white(Spot) | pass(Color) | old_pass(Color)
pub data Setup { black: Areas, white: Areas, cleared: Areas }
pub type Action = move(Move) | set_up(Setup, Move?) | nothing

// The records of a study share a few usual actions, so that they overlap on large boards too.
pub type Usual = Int where 0 <= it <= 2
pub type Choice = usual(Usual) | other(Action)

pub table Shape   | property: Str {
  triangle        | "TR"
  circle          | "CR"
  cross           | "MA"
  square          | "SQ"
  selected        | "SL"
  black_territory | "TB"
  white_territory | "TW"
  dimmed          | "DD"
}

pub table Label | text: Str {
  letter        | "A"
  number        | "12"
  bracketed     | `[x\]`
  like_a_point  | `aa:\:\\`
  wide          | "碁"
  empty         | ""
}

pub type Mark =
  | shape(Shape, Area)
  | label(Spot, Label)
  | arrow(Spot, Spot)
  | line(Spot, Spot)
  | old_cross(Spot)
  | old_letters(Spot, Spot)
  | end_of_dimming

pub type Marks = List<Mark> where it.size <= 3

pub table Heading | property: Str {
  comment         | "C"
  node_name       | "N"
  game_comment    | "GC"
}

pub data Comment { heading: Heading, pieces: Pieces }
pub type Comments = List<Comment> where it.size <= 2

pub data Node { choice: Choice, marks: Marks, comments: Comments }
pub type Nodes = List<Node> where 1 <= it.size <= 6

// It goes back some nodes from the end of the line before it, and plays others. Any tree can be
// made that way, in the order that SGF writes it.
pub data Variation { back: u8, nodes: Nodes }
pub type Variations = List<Variation> where it.size <= 4

pub table Result | text: Str {
  black          | "B+R"
  white          | "W+1.5"
  draw           | "0"
  unknown        | ""
}

pub type Symmetry = Int where 0 <= it <= 7

pub data Record {
  result: Result,
  symmetry: Symmetry,
  wraps_each_node: Bool,  // Some servers put every node in parentheses.
  root: Node,
  main: Nodes,
  variations: Variations,
}

pub type Records = List<Record> where 1 <= it.size <= 5
pub data Study { board: Board, usual: [Action; 3], records: Records }

// All the nodes from the root to a leaf. The first `shared_count` are also in the line before it.
pub data Line { nodes: List<Node>, shared_count: Size }

// The main line comes first.
pub fn Record.lines(self) -> List<Line> {
  var lines: List<Line> = [Line { nodes: [@root] + @main, shared_count: 0 }]
  for index, variation in @variations {
    before = lines[index].nodes
    shared_count = before.size - 1 - Int(variation.back) % (before.size - 1)
    lines.push(Line { nodes: before[..shared_count] + variation.nodes, shared_count })
  }

  lines
}

// One of the eight ways to look at a study's board.
pub data View { side: Int, usual: [Action; 3], symmetry: Symmetry }

pub fn Study.views(self) -> List<View> {
  List.filled_by(8, symmetry => View { side: @board.side, usual: @usual, symmetry })
}

fn View.index(self, rank: Rank) -> Int {
  [0, 1, @side / 2, @side - 2, @side - 1][rank].clamp(0, @side - 1)
}

fn letter(index: Int) -> Char {
  Char(u8(if index < 26 { 'a' + index } else { 'A' + index - 26 }))
}

fn View.name_at(self, first_column: Int, first_row: Int) -> Text {
  var column = first_column, row = first_row
  if @symmetry >= 4 { column = @side - 1 - column }
  for _ in 0..@symmetry % 4 {
    swap(edit column, edit row)
    column = @side - 1 - column
  }

  "{letter(column)}{letter(row)}"
}

fn View.name(self, spot: Spot) -> Text { @name_at(@index(spot.column), @index(spot.row)) }

// Names the area's points, from one corner to the opposite one.
fn View.names(self, area: Area) -> List<Text> {
  left = @index(area.corner.column)
  top = @index(area.corner.row)
  var names = List<Text>()
  for column in left..min(left + if area.is_wide { 3 } else { 1 }, @side) {
    for row in top..min(top + if area.is_tall { 2 } else { 1 }, @side) {
      names.push(@name_at(column, row))
    }
  }

  names
}

pub fn property(name: Str, values: [Text]) -> Text {
  if values.is_empty() { "" } else { "{name}[{values.join("][")}]" }
}

fn View.area_value(self, area: Area) -> Text {
  names = @names(area)
  if names.size == 1 { names[0] } else { "{names[0]}:{names[names.size - 1]}" }
}

fn View.parts(self, node: Node) -> (Setup, Move?) {
  action = match node.choice {
    :usual(index) => @usual[index]
    :other(other) => other
  }

  no_setup = Setup { black: [], white: [], cleared: [] }
  match action {
    :move(move) => (no_setup, move)
    :set_up(setup, move) => (setup, move)
    :nothing => (no_setup, none)
  }
}

fn Setup.properties(self, values: fn([Area]) -> List<Text>) -> Text {
  property("AB", values(@black)) + property("AW", values(@white)) + property("AE", values(@cleared))
}

fn View.move_step(self, move: Move) -> Text {
  match move {
    :black(spot) => "B[{@name(spot)}]"
    :white(spot) => "W[{@name(spot)}]"
    :pass(color) | :old_pass(color) => "{color.letter}[]"
  }
}

// The nodes that the merged tree should have for these, each as its move or its setup.
pub fn View.path(self, nodes: [Node]) -> List<Text> {
  var path = List<Text>()
  for node in nodes {
    (setup, move) = @parts(node)
    stones = setup.properties(areas => Set.of(areas.flat_map(area => @names(area))).keys().sorted())
    if not stones.is_empty() { path.push(stones) }
    if move is some(played) { path.push(@move_step(played)) }
  }

  path
}

// Returns the name of a mark's property, and its values.
fn View.mark_property(self, mark: Mark) -> (Text, List<Text>) {
  match mark {
    :shape(shape, area) => (shape.property, [@area_value(area)])
    :label(spot, label) => ("LB", ["{@name(spot)}:{label.text}"])
    :arrow(from, to) => ("AR", ["{@name(from)}:{@name(to)}"])
    :line(from, to) => ("LN", ["{@name(from)}:{@name(to)}"])
    :old_cross(spot) => ("M", [@name(spot)])
    :old_letters(a, b) => ("L", [@name(a), @name(b)])
    :end_of_dimming => ("DD", [""])
  }
}

// Marks of one kind share a property if they're side by side, except that each L starts at "a".
fn View.mark_properties(self, marks: [Mark]) -> Text {
  var text = "", last_name = ""
  for mark in marks {
    (name, values) = @mark_property(mark)
    text.add(property(if name == last_name and name != "L" { "" } else { name }, values))
    last_name = name
  }

  text
}

// The marks that the merged tree should have for one, each as a property's name and one value.
pub fn View.drawn(self, mark: Mark) -> List<Text> {
  match mark {
    :shape(shape, area) => @names(area).map(name => "{shape.property} {name}")
    :label(spot, label) => ["LB {@name(spot)}:{label.text}"]
    :arrow(from, to) => ["AR {@name(from)}:{@name(to)}"]
    :line(from, to) => ["LN {[@name(from), @name(to)].sorted().join(":")}"]
    :old_cross(spot) => ["MA {@name(spot)}"]
    :old_letters(a, b) => ["LB {@name(a)}:a", "LB {@name(b)}:b"]
    :end_of_dimming => ["DD "]
  }
}

// The point that's furthest right ranks first, and then the highest.
fn rank_of_point(name: Str) -> (Int, Int) {
  [column, row] = name.bytes.map(
    byte => Int(if byte >= 'a' { byte - 'a' } else { byte - 'A' + 26 })
  ) else panic("a point has two letters")
  (-column, row)
}

fn View.stone_ranks(self, node: Node) -> List<(Int, Int)> {
  (setup, move) = @parts(node)
  var ranks = List<(Int, Int)>()
  for areas in [setup.black, setup.white, setup.cleared] {
    names = Set.of(areas.flat_map(area => @names(area))).keys()
    ranks.append(names.map(name => rank_of_point(name)).sorted())
  }

  if move is some(:black(spot) | :white(spot)) { ranks.push(rank_of_point(@name(spot))) }
  ranks
}

const mark_order: List<Text> = ["CR", "MA", "SQ", "TR", "SL", "TB", "TW", "DD", "LB", "AR", "LN"]

// A mark ranks by its kind, its points and its text.
data MarkRank { kind: Size, points: List<(Int, Int)>, text: Text }

MarkRank is Ordered

fn rank_of_mark(drawn: Str) -> MarkRank {
  (name, value) = (drawn[..2], drawn[3..])
  kind = mark_order.find(name) else panic("every kind is listed")
  if name == "LB" {
    return MarkRank { kind, points: [rank_of_point(value[..2])], text: value[3..] }
  }

  points = value.split(':').map(point => rank_of_point(point))
  MarkRank { kind, points: if name == "LN" { points.sorted() } else { points }, text: "" }
}

// A point that one property lists twice counts once, unless it's for a label, an arrow or a line.
fn View.mark_ranks(self, node: Node) -> List<MarkRank> {
  var ranks = List<MarkRank>(), listed = Set<(Text, Text)>()
  for mark in node.marks.filter(each => each is not :end_of_dimming) {
    for drawn in @drawn(mark) {
      entry = (@mark_property(mark).0, drawn)
      if mark is :shape(_, _) | :old_cross(_) and listed.has(entry) { continue }
      listed.add(entry)
      ranks.push(rank_of_mark(drawn))
    }
  }

  ranks.sorted()
}

// The main line's stones choose a record's view, and then its marks. If that leaves a choice, the
// side variations decide in the order that they're written, each by its stones and then its marks.
pub fn Study.standard_view(self, record: Record) -> View {
  ranks = @views().map(view => record.lines().map(line => {
    own = line.nodes[line.shared_count..]
    (own.flat_map(node => view.stone_ranks(node)), own.flat_map(node => view.mark_ranks(node)))
  }))

  @views()[ranks.find_where(rank => ranks.all(other => rank <= other)) else panic("one is least")]
}

// The move is written first, though the setup comes before it.
fn View.action_properties(self, node: Node) -> Text {
  (setup, move) = @parts(node)
  played = match move {
    none => ""
    some(:old_pass(color)) if @side <= 19 => "{color.letter}[tt]"
    some(other) => @move_step(other)
  }

  played + setup.properties(areas => areas.map(area => @area_value(area)))
}

// Writes the node at `depth` of the lines from `first` up to `end`, and all that's below it.
fn View.subtree(self, record: Record, first: Size, end: Size, depth: Size) -> Text {
  lines = record.lines()
  node = lines[first].nodes[depth]
  var text = @action_properties(node) + @mark_properties(node.marks)
  for comment in node.comments {
    text.add("{comment.heading.property}[{spelled(comment.pieces)}]")
  }

  if depth + 1 == lines[first].nodes.size { return text }

  var starts: List<Size> = [first]
  for index in first + 1..end {
    if lines[index].shared_count == depth + 1 { starts.push(index) }
  }

  for index, start in starts {
    child = @subtree(record, start, starts.get(index + 1) else end, depth + 1)
    text.add(if starts.size > 1 or record.wraps_each_node { "(;{child})" } else { ";{child}" })
  }

  text
}

// Writes each record as its own symmetry shows it, with its number as Black's name.
pub fn Study.texts(self) -> List<Text> {
  List.filled_by(@records.size, number => {
    record = @records[number]
    nodes = @views()[record.symmetry].subtree(record, 0, record.variations.size + 1, 0)
    "(;SZ[{@board.side}]PB[{number}]RE[{record.result.text}]{nodes})"
  })
}
