// Checks the written tree against the spec's rules, on generated games. The model has no standard
// orientation. It tries all eight copies of each game.
import ./plain_sgf
import ./records { Line, Result, Study, Symmetry, View, comment, property }
import ./samples { merged }

fn merge_study(study: Study) -> Text { merged(study.texts().map(text => text[..])) }

data Written { path: List<Text>, comment: Text, marks: List<Text> }

fn values(node: plain_sgf.Node, name: Str) -> List<Text> {
  node.values(name).map(value => value.utf8() else panic("the output is UTF-8"))
}

const step_names: List<Text> = ["B", "W", "AB", "AW", "AE"]

// Takes all that isn't a step, a comment or the root's header as a mark. Joined labels are parted.
fn read_marks(node: plain_sgf.Node) -> List<Text> {
  var marks = List<Text>()
  for name in node.properties.map(each => each.name) {
    is_header = node.parent is none and name is "FF" | "GM" | "CA" | "SZ"
    if step_names.has(name) or name == "C" or is_header { continue }
    for value in values(node, name) {
      marks.append(match name {
        "LB" => value[3..].split('/').map(label => "LB {value[..3]}{label}")
        "LN" => ["LN {value.split(':').list().sorted().join(":")}"]
        else => ["{name} {value}"]
      })
    }
  }

  marks
}

fn read_back(output: Str) -> List<Written> {
  [tree] = plain_sgf.read_trees(output) else panic("the output is one tree")
  var written = List<Written>()
  for node in tree.nodes {
    // SGF allows each property once in a node.
    expect Set.of(node.properties.map(each => each.name)).size == node.properties.size

    // It also allows one label on a point.
    expect Set.of(values(node, "LB").map(label => copy label[..2])).size == values(node, "LB").size

    var path = List<Text>()
    if node.parent is some(parent) {
      step = step_names.map(name => property(name, values(node, name))).join("")
      path = written[parent].path + [step]
    }

    written.push(Written { path, comment: values(node, "C").join(""), marks: read_marks(node) })
  }

  written
}

// The eight copies of a line.
data Copies { paths: List<List<Text>> }

fn copies_of(study: Study, line: Line) -> Copies {
  Copies { paths: study.views().map(view => view.path(line.nodes)) }
}

fn Copies.begin_with(self, path: [Text]) -> Bool {
  @paths.any(whole => whole.first_items(path.size) == path)
}

fn expected_count(results: [Result]) -> Text {
  if results.is_empty() { return "0 games (side variation)" }
  counts = Result.all.map(result => results.count(each => each == result))
  "{results.size} game{if results.size == 1 { "" } else { "s" }}: "
    + "Black won {counts[0]}, White won {counts[1]}"
    + (if counts[2] > 0 { ", drawn {counts[2]}" } else { "" })
    + (if counts[3] > 0 { ", no result {counts[3]}" } else { "" })
}

// A node that shows no count has the one before it.
fn shown_count(written: [Written], path: [Text]) -> Text {
  node = written.first_where(each => each.path == path) else panic("a node's parent is written")
  if node.comment.get(0) is some('0'..='9') { return node.comment.cut('\n').0 }
  shown_count(written, path[..path.size - 1])
}

test "each opening has one node, with the right count" (study: Study) {
  written = read_back(merge_study(study))
  lines = study.records.flat_map(record => record.lines()).map(line => copies_of(study, line))
  for line in lines {
    depths = written.filter(node => line.begin_with(node.path)).map(node => node.path.size)
    expect depths == List.filled_by(line.paths[0].size + 1, depth => depth)
  }

  games = study.records.map(record => (copies_of(study, record.lines()[0]), record.result))
  for node in written {
    expect lines.any(line => line.begin_with(node.path))
    results = games.filter(game => game.0.begin_with(node.path)).map(game => game.1)
    expect shown_count(written, node.path) == expected_count(results)
  }
}

// A new dimming stands for the end of an old one too.
fn Written.shows(self, mark: Str) -> Bool {
  @marks.any(each => each == mark or (mark == "DD " and each.starts_with(mark)))
}

// Whether this one view suits all of a line's stones, and the notes on its own nodes.
fn has_notes(written: [Written], view: View, line: Line, number: Size, line_number: Size) -> Bool {
  path = view.path(line.nodes)
  if not written.any(node => node.path == path) { return false }
  for depth in line.shared_count..line.nodes.size {
    marks = line.nodes[depth].marks.flat_map(mark => view.drawn(mark))
    if marks.is_empty() { continue }
    tag = comment(number, line_number, depth)
    [node] = written.filter(each => each.comment.contains(tag)) else return false
    if node.path != view.path(line.nodes[..depth + 1]) { return false }
    if not marks.all(mark => node.shows(mark)) { return false }
  }

  true
}

// The marks of one of a record's nodes, in each view that may have been taken of its line.
data Source { path: List<Text>, choices: List<List<Text>> }

test "comments and marks stay with their stones, and no mark is made up" (study: Study) {
  written = read_back(merge_study(study))
  var sources = List<Source>()
  for number, record in study.records {
    for line_number, line in record.lines() {
      views = study.views().filter(view => has_notes(written, view, line, number, line_number))
      expect not views.is_empty()
      for depth in line.shared_count..line.nodes.size {
        sources.push(Source {
          path: views[0].path(line.nodes[..depth + 1]),
          choices: views.map(view => line.nodes[depth].marks.flat_map(mark => view.drawn(mark))),
        })
      }
    }
  }

  for node in written {
    here = sources.filter(source => source.path == node.path)
    possible = here.flat_map(source => source.choices.flat_map(marks => marks))
    expect node.marks.all(mark => possible.has(mark))
    expect Set.of(node.marks).size == node.marks.size
    expect node.marks.size <= here.sum(source => source.choices[0].size)
  }
}

test "turning the records doesn't change the output at all" (
  study: Study,
  symmetries: [Symmetry; 5],
) {
  var turned = copy study
  for index, edit record in turned.records { record.symmetry = symmetries[index] }
  expect merge_study(turned) == merge_study(study)
}
