// Checks the written tree against the spec's rules, on generated games. The model has no standard
// orientation. It tries all eight copies of each game, which it makes by quarter turns of its own.
import ./plain_sgf
import ./samples { merged }

// Boards are tiny, so that games often overlap and are often symmetric.
type Side = Int where 3 <= it <= 4
type Symmetry = Int where 0 <= it <= 7
type Spot = Int where 0 <= it <= 15

type Action = black(Spot) | white(Spot) | pass | handicap(Spot, Spot)
data Play { action: Action, mark: Spot? }
type Plays = List<Play> where it.size <= 4

table Result | text: Str {
  black      | "RE[B+R]"
  white      | "RE[W+1.5]"
  draw       | "RE[0]"
  unknown    | ""
}

// The main line is `start` and then `main`. A variation follows `start` too.
data Record { result: Result, start: Plays, main: Plays, variation: Plays }
type Records = List<Record> where 1 <= it.size <= 5
data View { side: Side, symmetry: Symmetry }

fn views(side: Side) -> List<View> { List.filled_by(8, symmetry => View { side, symmetry }) }

fn View.name(self, spot: Spot) -> Text {
  var column: Int = spot % @side, row: Int = spot / @side % @side
  if @symmetry >= 4 { column = @side - 1 - column }
  for _ in 0..@symmetry % 4 {
    swap(edit column, edit row)
    column = @side - 1 - column
  }

  "{Char(u8('a' + column))}{Char(u8('a' + row))}"
}

fn View.step(self, action: Action) -> Text {
  match action {
    :black(spot) => "B[{@name(spot)}]"
    :white(spot) => "W[{@name(spot)}]"
    :pass => "B[]"
    :handicap(a, b) => "AB[{Set.of([@name(a), @name(b)]).keys().sorted().join("][")}]"
  }
}

fn View.path(self, plays: [Play]) -> List<Text> { plays.map(play => @step(play.action)) }

// A marked node also has a comment, which says where in which record it was.
fn comment(tag: Str, depth: Int) -> Text { "<{tag} [{depth}\\]>" }

fn View.nodes(self, plays: [Play], tag: Str, depth: Int) -> Text {
  var text = ""
  for index, play in plays {
    text.add(";{@step(play.action)}")
    if play.mark is some(spot) {
      text.add("TR[{@name(spot)}]C[{comment(tag, depth + index + 1)}]")
    }
  }

  text
}

fn View.sgf(self, record: Record, number: Int) -> Text {
  start = @nodes(record.start, "game {number}", 0)
  main = @nodes(record.main, "game {number}", record.start.size)
  variation = @nodes(record.variation, "variation {number}", record.start.size)
  "(;SZ[{@side}]{record.result.text}{start}(;{main})(;{variation}))"
}

fn merge_records(records: [Record], side: Side, symmetries: [Symmetry]) -> Text {
  texts = List.filled_by(records.size, number => {
    View { side, symmetry: symmetries.get(number) else 0 }.sgf(records[number], number)
  })

  merged(texts.map(text => text[..]))
}

data Written { path: List<Text>, comment: Text, triangles: List<Text> }

fn values(node: plain_sgf.Node, name: Str) -> List<Text> {
  node.values(name).map(value => value.utf8() else panic("the output is UTF-8"))
}

fn read_back(output: Str) -> List<Written> {
  [tree] = plain_sgf.read_trees(output) else panic("the output is one tree")
  var written = List<Written>()
  for node in tree.nodes {
    // SGF allows each property once in a node.
    expect Set.of(node.properties.map(property => property.name)).size == node.properties.size

    var path = List<Text>()
    if node.parent is some(parent) { path = written[parent].path }
    for name in ["B", "W", "AB"] {
      if values(node, name) is [_, ..] { path.push("{name}[{values(node, name).join("][")}]") }
    }

    written.push(Written {
      path,
      comment: values(node, "C").join(""),
      triangles: values(node, "TR"),
    })
  }

  written
}

fn begins_with(plays: [Play], path: [Text], side: Side) -> Bool {
  views(side).any(view => view.path(plays.first_items(path.size)) == path)
}

fn expected_count(records: [Record], path: [Text], side: Side) -> Text {
  games = records.filter(record => begins_with(record.start + record.main, path, side))
  if games.is_empty() { return "0 games (side variation)" }
  counts = Result.all.map(result => games.count(record => record.result == result))
  "{games.size} game{if games.size == 1 { "" } else { "s" }}: "
    + "Black won {counts[0]}, White won {counts[1]}"
    + (if counts[2] > 0 { ", drawn {counts[2]}" } else { "" })
    + (if counts[3] > 0 { ", no result {counts[3]}" } else { "" })
}

// A node that shows no count has the one before it.
fn shown_count(written: [Written], path: [Text]) -> Text {
  node = written.first_where(each => each.path == path) else panic("a node's parent is written")
  if node.comment.get(0) is some('0'..='9') { return node.comment.cut('\n').0 }
  shown_count(written, path[..path.size - 1])
}

test "each opening has one node, with the right count" (records: Records, side: Side) {
  written = read_back(merge_records(records, side, []))
  lines = records.flat_map(record => [record.start + record.main, record.start + record.variation])
  for line in lines {
    for depth in 0..=line.size {
      expect written.count(node => node.path.size == depth and begins_with(line, node.path, side))
        == 1
    }
  }

  for node in written {
    expect lines.any(line => begins_with(line, node.path, side))
    expect shown_count(written, node.path) == expected_count(records, node.path, side)
  }
}

// Checks the notes from `first` on. One turn has to suit all of a line's stones and marks.
fn has_notes(written: [Written], line: [Play], first: Size, tag: Str, side: Side) -> Bool {
  views(side).any(view => {
    path = view.path(line)
    for index in first..line.size {
      spot = line[index].mark else continue
      [node] =
        written.filter(each => each.comment.contains(comment(tag, index + 1))) else return false
      if node.path != path[..index + 1] or not node.triangles.has(view.name(spot)) { return false }
    }

    written.any(node => node.path == path)
  })
}

test "comments and marks stay with their stones" (records: Records, side: Side) {
  written = read_back(merge_records(records, side, []))
  for number, record in records {
    expect has_notes(written, record.start + record.main, 0, "game {number}", side)
    expect has_notes(
      written,
      record.start + record.variation,
      record.start.size,
      "variation {number}",
      side,
    )
  }

  expect written.all(node => node.triangles.size <= node.comment.count("<"))
}

test "turning the records doesn't change the output at all" (
  records: Records,
  side: Side,
  symmetries: [Symmetry; 5],
) {
  expect merge_records(records, side, symmetries) == merge_records(records, side, [])
}
