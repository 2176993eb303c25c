// Checks the written tree against the spec's rules, on generated games. The model tries all eight
// copies of each record. It only asks which is the standard one to find where a line should be.
import ./cut { Depth, Limits, MinGames }
import ./plain_sgf
import ./records { Area, Line, Mark, Node, Record, Result, Study, Symmetry, View, property }
import ./samples { merged }
import ./words { spelled }

fn merge_study(study: Study) -> Text { merged(study.texts()) }

data Written { path: List<Text>, comment: Text, marks: List<Text> }

fn values(node: plain_sgf.Node, name: Str) -> List<Text> {
  node.values(name).map(value => value.utf8() else panic("the output is UTF-8"))
}

const step_names: List<Text> = ["B", "W", "AB", "AW", "AE"]

// Takes all that isn't a step, a comment or the root's header as a mark. Joined labels are parted.
fn read_marks(node: plain_sgf.Node) -> List<Text> {
  var marks = List<Text>()
  for name in node.properties.map(each => each.name) {
    is_header = node.parent is none and name is "FF" | "GM" | "CA" | "SZ"
    if step_names.has(name) or name == "C" or is_header { continue }
    for value in values(node, name) {
      marks.append(match name {
        "LB" => value[3..].split('/').map(label => "LB {value[..3]}{label}")
        "LN" => ["LN {value.split(':').list().sorted().join(":")}"]
        else => ["{name} {value}"]
      })
    }
  }

  marks
}

fn read_back(output: Str) -> List<Written> {
  [tree] = plain_sgf.read_trees(output) else panic("the output is one tree")
  var written = List<Written>()
  for node in tree.nodes {
    // SGF allows each property once in a node.
    expect Set.of(node.properties.map(each => each.name)).size == node.properties.size

    // It also allows one label on a point.
    expect Set.of(values(node, "LB").map(label => copy label[..2])).size == values(node, "LB").size

    var path = List<Text>()
    if node.parent is some(parent) {
      step = step_names.map(name => property(name, values(node, name))).join("")
      path = written[parent].path + [step]
    }

    written.push(Written { path, comment: values(node, "C").join(""), marks: read_marks(node) })
  }

  written
}

// The eight copies of a line.
data Copies { paths: List<List<Text>> }

fn copies_of(study: Study, nodes: [Node]) -> Copies {
  Copies { paths: study.views().map(view => view.path(nodes)) }
}

fn Copies.begin_with(self, path: [Text]) -> Bool { @paths.any(whole => whole.starts_with(path)) }

// Where each of a record's lines should be in the tree, beginning with the main line.
fn paths_of(study: Study, record: Record) -> List<List<Text>> {
  view = study.standard_view(record)
  record.lines().map(line => view.path(line.nodes))
}

fn expected_count(results: [Result]) -> Text {
  if results.is_empty() { return "0 games (side variation)" }
  counts = Result.all.map(result => results.count(each => each == result))
  "{results.size} game{if results.size == 1 { "" } else { "s" }}: "
    + "Black won {counts[0]}, White won {counts[1]}"
    + (if counts[2] > 0 { ", drawn {counts[2]}" } else { "" })
    + (if counts[3] > 0 { ", no result {counts[3]}" } else { "" })
}

fn Written.own_count(self) -> Text? {
  if @comment.get(0) is some('0'..='9') { @comment.cut('\n').0 } else { none }
}

// A node that shows no count has the one before it.
fn shown_count(written: [Written], path: [Text]) -> Text {
  node = written.first_where(each => each.path == path) else panic("a node's parent is written")
  node.own_count() else shown_count(written, path[..path.size - 1])
}

test "each opening has one played node, with the right count" (study: Study) {
  written = read_back(merge_study(study))
  played = written.filter(node => shown_count(written, node.path) != expected_count([]))
  games = study.records.map(record => (copies_of(study, record.lines()[0].nodes), record.result))
  for (game, _) in games {
    depths = played.filter(node => game.begin_with(node.path)).map(node => node.path.size)
    expect depths == List.filled_by(game.paths[0].size + 1, depth => depth)
  }

  for node in played {
    results = games.filter(game => game.0.begin_with(node.path)).map(game => game.1)
    expect shown_count(written, node.path) == expected_count(results)
  }
}

test "the tree has each line once, as its whole record is turned, and no other" (study: Study) {
  lines = study.records.flat_map(record => paths_of(study, record))
  openings = lines.flat_map(path => List.filled_by(path.size + 1, count => copy path[..count]))
  expect read_back(merge_study(study)).map(node => node.path).sorted()
    == Set.of(openings).keys().sorted()
}

test "branches are in order of their counts, and then as they were read" (study: Study) {
  written = read_back(merge_study(study))
  lines = study.records.flat_map(record => paths_of(study, record))
  games = study.records.map(record => paths_of(study, record)[0])
  for node in written {
    branches = written.filter(
      each => each.path.size == node.path.size + 1 and each.path[..node.path.size] == node.path
    )
    ranks = branches.map(branch => {
      first_read = lines.find_where(line => line.starts_with(branch.path)) else panic("it was read")
      (-games.count(game => game.starts_with(branch.path)), first_read)
    })

    expect ranks.is_sorted()
    if branches.size > 1 {
      expect branches.all(branch => branch.own_count() is not none)
    }

    if games.count(game => game.starts_with(node.path)) > 1 { expect node.own_count() is not none }
  }
}

fn is_dimming(mark: Str) -> Bool { mark.starts_with("DD ") }

fn is_empty_label(mark: Str) -> Bool { mark.starts_with("LB ") and mark.size == "LB aa:".size }

// A new dimming stands for the end of an old one too, and any label for an empty one on its point.
fn Written.shows(self, mark: Str) -> Bool {
  gives_way = mark == "DD " or is_empty_label(mark)
  @marks.any(each => each == mark or (gives_way and each.starts_with(mark)))
}

// Whether this one view suits all of a line's stones, and the marks on its own nodes.
fn has_marks(written: [Written], view: View, line: Line) -> Bool {
  for depth in line.shared_count..line.nodes.size {
    path = view.path(line.nodes[..depth + 1])
    node = written.first_where(each => each.path == path) else return false
    marks = line.nodes[depth].marks.flat_map(mark => view.drawn(mark))
    if not marks.all(mark => node.shows(mark)) { return false }
  }

  true
}

// The views in which the tree has all of a record's stones and marks, side variations included.
fn views_of(written: [Written], study: Study, record: Record) -> List<View> {
  study.views().filter(view => record.lines().all(line => has_marks(written, view, line)))
}

test "all of a record's stones and marks keep their places among each other" (study: Study) {
  written = read_back(merge_study(study))
  for record in study.records { expect not views_of(written, study, record).is_empty() }
}

// The marks of one of a record's nodes.
data Source { path: List<Text>, marks: List<Text> }

test "marks stay with their stones, and none is made up" (study: Study) {
  written = read_back(merge_study(study))
  var sources = List<Source>()
  for record in study.records {
    view = study.standard_view(record)
    for line in record.lines() {
      expect has_marks(written, view, line)
      for depth in line.shared_count..line.nodes.size {
        sources.push(Source {
          path: view.path(line.nodes[..depth + 1]),
          marks: line.nodes[depth].marks.flat_map(mark => view.drawn(mark)),
        })
      }
    }
  }

  for node in written {
    drawn = sources.filter(source => source.path == node.path).flat_map(source => source.marks)
    expect Set.of(node.marks).size == node.marks.size

    // No part of a joined label is empty.
    for label in node.marks.filter(mark => is_empty_label(mark)) {
      expect node.marks.count(mark => mark.starts_with(label)) == 1
    }

    // A dimming may be repeated from an earlier position, so the next test checks those.
    expect node.marks.all(mark => is_dimming(mark) or drawn.has(mark))
  }
}

// Takes each node's marks, from the root on, and returns the points that are dimmed after the last.
fn dimmed_after(marks_by_node: [List<Text>]) -> List<Text> {
  latest = marks_by_node.last_where(marks => marks.any(mark => is_dimming(mark))) else return []
  latest.filter(mark => is_dimming(mark) and mark != "DD ")
}

// What a viewer of the record dims after these nodes.
fn View.dimmed(self, nodes: [Node]) -> List<Text> {
  dimmed_after(nodes.map(node => node.marks.flat_map(mark => @drawn(mark))))
}

// What a viewer of the merged tree dims at a position.
fn shown_dimmed(written: [Written], path: [Text]) -> List<Text> {
  above = written.filter(node => path.first_items(node.path.size) == node.path)
  dimmed_after(above.map(node => node.marks))
}

// What a whole line dims after that many steps: all that its nodes there dim, if any of them has a
// dimming, and otherwise what the nodes before them left.
fn View.dimmed_at(self, nodes: [Node], step_count: Size) -> List<Text> {
  var before = List<Node>(), written = List<Text>()
  for index, node in nodes {
    reached = @path(nodes[..index + 1]).size
    if reached < step_count { before.push(node) }
    if reached == step_count {
      written.append(node.marks.flat_map(mark => @drawn(mark)).filter(mark => is_dimming(mark)))
    }
  }

  if written.is_empty() { @dimmed(before) } else { dimmed_after([written]) }
}

// Each line is followed from the root, with no regard to where it forks or which comes first.
fn expect_dimming(study: Study) {
  var dimmed = Map<List<Text>, Set<Text>>(), has_own = Set<List<Text>>()
  for record in study.records {
    view = study.standard_view(record)
    for line in record.lines() {
      path = view.path(line.nodes)
      for count in 0..=path.size {
        dimmed.get_or_insert(path[..count], Set()).extend(view.dimmed_at(line.nodes, count))
      }

      for index, node in line.nodes {
        if node.marks.any(mark => mark is :shape(:dimmed, _) | :end_of_dimming) {
          has_own.add(view.path(line.nodes[..index + 1]))
        }
      }
    }
  }

  written = read_back(merge_study(study))
  for node in written {
    expect Set.of(shown_dimmed(written, node.path)) == dimmed[node.path]

    // It's written only where it changes, or where a record has it.
    before = node.path.first_items(max(node.path.size - 1, 0))
    expect node.marks.any(mark => is_dimming(mark))
      == (has_own.has(node.path) or dimmed[node.path] != dimmed[before])
  }
}

test "a position dims what the lines through it dim, and nothing else" (study: Study) {
  expect_dimming(study)
}

// Few drawn marks are dimmings, and it takes several around one fork to go wrong.
fn dim_more(edit nodes: [Node]) {
  for edit node in nodes {
    node.marks = node.marks.filter_map(mark => match mark {
      :shape(_, area) => Mark.shape(:dimmed, area)
      :end_of_dimming => Mark.end_of_dimming
      else => none
    })
  }
}

test "each line is dimmed as if it were alone, among many dimmings" (study: Study, area: Area) {
  var dense = copy study
  for edit record in dense.records {
    record.root.marks = [:shape(:dimmed, area)]
    dim_more(edit record.main)
    for edit variation in record.variations { dim_more(edit variation.nodes) }
  }

  expect_dimming(dense)
}

data Placed { path: List<Text>, text: Text }

fn texts_at(placed: [Placed], path: [Text]) -> List<Text> {
  placed.filter(each => each.path == path).map(each => each.text)
}

fn title_of(number: Int) -> Text { "game, {number} vs ?" }

fn remarks_of(study: Study) -> List<Placed> {
  var remarks = List<Placed>()
  for number, record in study.records {
    view = study.standard_view(record)
    for line in record.lines() {
      for depth in line.shared_count..line.nodes.size {
        said =
          line.nodes[depth].comments.map(each => spelled(each.pieces)).filter(each => each != "")
        if said.is_empty() { continue }
        path = view.path(line.nodes[..depth + 1])
        remarks.push(Placed { path, text: "{title_of(number)}:\n{said.join("\n")}" })
      }
    }
  }

  remarks
}

fn name_of(number: Int, record: Record) -> Text {
  title_of(number) + if record.result is :unknown { "" } else { ": {record.result.text}" }
}

test "each node has just the comments that were written for it, byte for byte" (study: Study) {
  remarks = remarks_of(study)
  var endings = List<Placed>()
  for number, record in study.records {
    path = paths_of(study, record)[0]
    endings.push(Placed { path, text: "End of {name_of(number, record)}" })
  }

  for node in read_back(merge_study(study)) {
    paragraphs = [node.own_count() else ""]
      + texts_at(remarks, node.path)
      + [texts_at(endings, node.path).join("\n")]
    expect node.comment == paragraphs.filter(each => each != "").join("\n\n")
  }
}

test "turning the records doesn't change the output at all" (
  study: Study,
  symmetries: [Symmetry; 5],
) {
  var turned = copy study
  for index, edit record in turned.records { record.symmetry = symmetries[index] }
  expect merge_study(turned) == merge_study(study)
}

type SmallDepth = Int where 0 <= it <= 7
type FewGames = Int where 1 <= it <= 4
data Options { depth: SmallDepth?, min_games: FewGames?, keeps_notes: Bool }

fn cut_study(study: Study, options: Options) -> Text {
  merged(study.texts(), Limits {
    depth: options.depth.map(depth => Depth(depth)),
    min_games: options.min_games.map(count => MinGames(count)),
    keeps_notes: options.keeps_notes,
  })
}

// The positions where a record has a comment, a mark, or a move or setup of a side variation.
fn notes_of(study: Study, record: Record) -> List<List<Text>> {
  view = study.standard_view(record)
  var noted = List<List<Text>>()
  for index, line in record.lines() {
    for at in line.shared_count..line.nodes.size {
      node = line.nodes[at]
      path = view.path(line.nodes[..at + 1])
      if not node.marks.is_empty() or node.comments.any(each => spelled(each.pieces) != "") {
        noted.push(path)
      }

      if index == 0 { continue }
      for size in view.path(line.nodes[..at]).size + 1..=path.size { noted.push(path[..size]) }
    }
  }

  noted
}

// Each game's main line, and the positions of all the records' notes.
data Cutting { options: Options, games: List<List<Text>>, noted: List<List<Text>> }

fn cutting_of(study: Study, options: Options) -> Cutting {
  Cutting {
    options,
    games: study.records.map(record => paths_of(study, record)[0]),
    noted: study.records.flat_map(record => notes_of(study, record)),
  }
}

fn Cutting.is_too_deep(self, path: [Text]) -> Bool {
  move_count = path.count(step => step.starts_with("B[") or step.starts_with("W["))
  @options.depth is some(depth) and move_count > depth
}

fn Cutting.game_count(self, path: [Text]) -> Int { @games.count(game => game.starts_with(path)) }

fn Cutting.keeps(self, path: [Text]) -> Bool {
  is_rare = @options.min_games is some(least) and @game_count(path) < least
  is_spared =
    @options.keeps_notes and @noted.any(note => note.starts_with(path) and not @is_too_deep(note))
  path.is_empty() or (not @is_too_deep(path) and (is_spared or not is_rare))
}

test "just the chosen positions stay, in their order, with their counts and marks" (
  study: Study,
  options: Options,
) {
  cutting = cutting_of(study, options)
  whole = read_back(merge_study(study))
  written = read_back(cut_study(study, options))
  expect written.map(node => (node.path, node.marks, shown_count(written, node.path)))
    == whole
      .filter(node => cutting.keeps(node.path))
      .map(node => (node.path, node.marks, shown_count(whole, node.path)))

  for node in written[1..] {
    before = node.path[..node.path.size - 1]
    choices =
      written.count(each => each.path.size == node.path.size and each.path.starts_with(before))
    count = cutting.game_count(node.path)
    expect (node.own_count() is not none)
      == (choices > 1 or count > 1 or count != cutting.game_count(before))
  }

  if written.size == whole.size { expect cut_study(study, options) == merge_study(study) }
}

test "a position that stays has its comments, and names the games that stop there" (
  study: Study,
  options: Options,
) {
  cutting = cutting_of(study, options)
  remarks = remarks_of(study)
  is_whole = study.records.map(record => notes_of(study, record).all(path => cutting.keeps(path)))
  for node in read_back(cut_study(study, options)) {
    var ended = List<Text>(), going_on = List<Text>(), results = List<Result>()
    for number, record in study.records {
      game = cutting.games[number]
      name = name_of(number, record) + if is_whole[number] { "" } else { " (notes cut)" }
      if game == node.path {
        ended.push("End of {name}")
      } else if game.starts_with(node.path) and not cutting.keeps(game[..node.path.size + 1]) {
        going_on.push("Goes on in {name}")
        results.push(record.result)
      }
    }

    if not results.is_empty() { going_on.insert(0, "Cut here, {expected_count(results)}") }
    paragraphs = [node.own_count() else ""]
      + texts_at(remarks, node.path)
      + [ended.join("\n"), going_on.join("\n")]
    expect node.comment == paragraphs.filter(each => each != "").join("\n\n")
  }
}

// The result of a game for each time that one of these nodes names it.
fn named_results(study: Study, nodes: [Written]) -> List<Result> {
  var results = List<Result>()
  for number, record in study.records {
    times = nodes.sum(node => {
      node.comment.count("End of {title_of(number)}")
        + node.comment.count("Goes on in {title_of(number)}")
    })

    expect times <= 1
    if times == 1 { results.push(record.result) }
  }

  results
}

// This reads only the output, and doesn't ask which positions should have stayed.
test "each game is named once, and a count is that of the games named at or below it" (
  study: Study,
  options: Options,
) {
  written = read_back(cut_study(study, options))
  expect named_results(study, written).size == study.records.size
  for node in written {
    below = written.filter(each => each.path.starts_with(node.path))
    expect shown_count(written, node.path) == expected_count(named_results(study, below))
  }
}
