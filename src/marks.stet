// The marks that players draw on the board.
import ./board { BoardSize, Point, Turn, are_turned }
import ./dimming { read_dimming }
import ./encoding { Encoding }
import ./properties { listed_values, off_board, read_points, refusal }
import ./sgf
import ./sgf_text { Escaped, escape, join }

pub table Kind    | property: Str {
  circle          | "CR"
  cross           | "MA"
  square          | "SQ"
  triangle        | "TR"
  selected        | "SL"
  black_territory | "TB"
  white_territory | "TW"
  dimmed          | "DD"
  label           | "LB"
  arrow           | "AR"
  line            | "LN"
}

// An arrow or a line has two points, and other marks have one, except as dimming.stet explains.
// Only a label has text.
pub data Mark { kind: Kind, points: List<Point>, text: Escaped = escape("") }

pub fn Mark.turned(self, turn: Turn) -> Mark {
  // A mark keeps its kind and its text, and its points turn as stones do. Only a line may swap
  // ends.
  claim result.kind == @kind and result.text == @text
  claim are_turned(result.points, @points, turn)
  claim @kind is :line or result.points == @points.map(point => point.turned(turn))

  var points = @points.map(point => point.turned(turn))
  if @kind is :line { points.sort() }  // Unlike an arrow, it has no direction.
  Mark { ..self, points }
}

pub fn Mark.sort_key(self) -> (Int, List<Point>, List<u8>) { (Int(@kind), @points, @text.bytes) }

fn read_point(property: sgf.Property, value: [u8], name: [u8], size: BoardSize) -> Point {
  board.parse_point(name.trim(), size) else fail off_board(property, value, size)
}

// Reads a label, an arrow or a line, whose value is a point, a colon and something else.
fn read_pair(
  kind: Kind,
  property: sgf.Property,
  value: [u8],
  size: BoardSize,
  encoding: Encoding,
) -> Mark {
  (first, some(second)) = value.cut(':') else fail refusal(property, value, "needs a colon")
  point = read_point(property, value, first, size)
  if kind is :label {
    return Mark { kind, points: [point], text: encoding.decode(second) }
  }

  Mark { kind, points: [point, read_point(property, value, second, size)] }
}

// Before version 4, SGF had M for crosses, and L for points that are lettered in order.
fn read_old_marks(node: sgf.Node, size: BoardSize) -> List<Mark> {
  var marks = read_points(node, "M", size).map(point => Mark { kind: :cross, points: [point] })
  for property in node.properties {
    if property.name != "L" { continue }
    for index, value in listed_values(property) {
      letter = u8('a' + index % 26)
      text = escape(List.filled(index / 26 + 1, letter))
      marks.push(Mark { kind: :label, points: [read_point(property, value, value, size)], text })
    }
  }

  marks
}

pub fn read_marks(node: sgf.Node, size: BoardSize, encoding: Encoding) -> List<Mark> {
  var marks = read_old_marks(node, size)
  for kind in Kind.all {
    if not node.properties.any(property => property.name == kind.property) { continue }
    if kind is :label | :arrow | :line {
      for property in node.properties {
        if property.name != kind.property { continue }
        for value in listed_values(property) {
          marks.push(read_pair(kind, property, value, size, encoding))
        }
      }
    } else if kind is :dimmed {
      marks.append(read_dimming(node, size))
    } else {
      for point in read_points(node, kind.property, size) {
        marks.push(Mark { kind, points: [point] })
      }
    }
  }

  marks
}

pub spec fn stands_for(kept: Mark, mark: Mark) -> Bool {
  kept.kind == mark.kind
    and kept.points == mark.points
    and kept.text.bytes.contains(mark.text.bytes)
}

fn without_repeats(marks: [Mark]) -> List<Mark> {
  claim every mark in marks { result.has(mark) }
  claim every mark in result { marks.has(mark) }

  var distinct = marks.sorted_by(mark => mark.sort_key())
  distinct.dedup()
  distinct
}

fn joined(same_place: [Mark]) -> Mark {
  require same_place.size > 0

  claim every mark in same_place {
    if mark.kind == same_place[0].kind and mark.points == same_place[0].points {
      stands_for(result, mark)
    }
  }

  texts = same_place.map(mark => mark.text).filter(text => not text.bytes.is_empty())
  Mark { ..same_place[0], text: join(texts, "/") }
}

// Puts together the marks that several records have at one position, sorted and without repeats.
// A point can show only one label, so different ones there are joined, as in "A/B". An empty one
// adds nothing to that.
pub fn combined(marks: [Mark]) -> List<Mark> {
  // No mark is lost, and nor is any label's text.
  claim every mark in marks {
    any kept in result { stands_for(kept, mark) }
  }

  // None is made up.
  claim every kept in result {
    any mark in marks { stands_for(kept, mark) }
  }

  distinct = without_repeats(marks)
  places = distinct.chunks_by(mark => (mark.kind, mark.points))
  proof runs_cover(distinct)
  pooled = places.map(same_place => joined(same_place))
  prove every index, kept in pooled {
    marks.has(places[index][0]) and stands_for(kept, places[index][0])
  }

  pooled
}

proof fn runs_cover(marks: [Mark]) {
  claim every mark in marks {
    any run in marks.chunks_by(each => (each.kind, each.points)) { run.has(mark) }
  }

  claim every run in marks.chunks_by(each => (each.kind, each.points)) {
    every mark in run {
      marks.has(mark) and mark.kind == run[0].kind and mark.points == run[0].points
    }
  }
}
