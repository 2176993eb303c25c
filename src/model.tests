// Checks the written tree against the spec's rules, on generated games. The model has no standard
// orientation. It tries all eight copies of each game.
import ./plain_sgf
import ./records { Line, Result, Study, Symmetry, comment, property }
import ./samples { merged }

fn merge_study(study: Study) -> Text { merged(study.texts().map(text => text[..])) }

data Written { path: List<Text>, comment: Text, triangles: List<Text> }

fn values(node: plain_sgf.Node, name: Str) -> List<Text> {
  node.values(name).map(value => value.utf8() else panic("the output is UTF-8"))
}

fn read_back(output: Str) -> List<Written> {
  [tree] = plain_sgf.read_trees(output) else panic("the output is one tree")
  var written = List<Written>()
  for node in tree.nodes {
    // SGF allows each property once in a node.
    expect Set.of(node.properties.map(each => each.name)).size == node.properties.size

    var path = List<Text>()
    if node.parent is some(parent) {
      step = ["B", "W", "AB", "AW", "AE"].map(name => property(name, values(node, name))).join("")
      path = written[parent].path + [step]
    }

    written.push(Written {
      path,
      comment: values(node, "C").join(""),
      triangles: values(node, "TR"),
    })
  }

  written
}

// The eight copies of a line.
data Copies { paths: List<List<Text>> }

fn copies_of(study: Study, line: Line) -> Copies {
  Copies { paths: study.views().map(view => view.path(line.nodes)) }
}

fn Copies.begin_with(self, path: [Text]) -> Bool {
  @paths.any(whole => whole.first_items(path.size) == path)
}

fn expected_count(results: [Result]) -> Text {
  if results.is_empty() { return "0 games (side variation)" }
  counts = Result.all.map(result => results.count(each => each == result))
  "{results.size} game{if results.size == 1 { "" } else { "s" }}: "
    + "Black won {counts[0]}, White won {counts[1]}"
    + (if counts[2] > 0 { ", drawn {counts[2]}" } else { "" })
    + (if counts[3] > 0 { ", no result {counts[3]}" } else { "" })
}

// A node that shows no count has the one before it.
fn shown_count(written: [Written], path: [Text]) -> Text {
  node = written.first_where(each => each.path == path) else panic("a node's parent is written")
  if node.comment.get(0) is some('0'..='9') { return node.comment.cut('\n').0 }
  shown_count(written, path[..path.size - 1])
}

test "each opening has one node, with the right count" (study: Study) {
  written = read_back(merge_study(study))
  lines = study.records.flat_map(record => record.lines()).map(line => copies_of(study, line))
  for line in lines {
    depths = written.filter(node => line.begin_with(node.path)).map(node => node.path.size)
    expect depths == List.filled_by(line.paths[0].size + 1, depth => depth)
  }

  games = study.records.map(record => (copies_of(study, record.lines()[0]), record.result))
  for node in written {
    expect lines.any(line => line.begin_with(node.path))
    results = games.filter(game => game.0.begin_with(node.path)).map(game => game.1)
    expect shown_count(written, node.path) == expected_count(results)
  }
}

// Checks the notes on a line's own nodes. One turn has to suit all of its stones and marks.
fn has_notes(written: [Written], study: Study, number: Size, line_number: Size) -> Bool {
  line = study.records[number].lines()[line_number]
  study.views().any(view => {
    path = view.path(line.nodes)
    if not written.any(node => node.path == path) { return false }
    for depth in line.shared_count..line.nodes.size {
      spot = line.nodes[depth].mark else continue
      tag = comment(number, line_number, depth)
      [node] = written.filter(each => each.comment.contains(tag)) else return false
      if node.path != view.path(line.nodes[..depth + 1]) { return false }
      if not node.triangles.has(view.name(spot)) { return false }
    }

    true
  })
}

test "comments and marks stay with their stones" (study: Study) {
  written = read_back(merge_study(study))
  for number, record in study.records {
    for line_number in 0..=record.variations.size {
      expect has_notes(written, study, number, line_number)
    }
  }

  expect written.all(node => node.triangles.size <= node.comment.count("<"))
}

test "turning the records doesn't change the output at all" (
  study: Study,
  symmetries: [Symmetry; 5],
) {
  var turned = copy study
  for index, edit record in turned.records { record.symmetry = symmetries[index] }
  expect merge_study(turned) == merge_study(study)
}
