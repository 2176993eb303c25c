// Writes the merged tree as SGF, with a node on each line.
import ./board { BoardSize, Point }
import ./branches { root }
import ./marks { Mark }
import ./merge { Ending, Remark, Tally, Tree }
import ./outline { Piece, outline }
import ./sgf_text { Escaped, escape, join }
import ./steps { Step }

fn property(name: Str, values: [Escaped]) -> Text {
  if values.is_empty() { return "" }
  name
    + values
      .map(value => {
        "[{value.bytes.utf8() else panic("a record's text is decoded as it's read")}]"
      })
      .join("")
}

fn point_list(name: Str, points: [Point], size: BoardSize) -> Text {
  property(name, points.map(point => point.name(size)).sorted().map(each => escape(each)))
}

fn step_properties(step: Step, size: BoardSize) -> Text {
  match step {
    :play(color, point) => "{color.letter}[{point.name(size)}]"
    :pass(color) => "{color.letter}[]"
    :set_up(setup) => point_list("AB", setup.black, size)
      + point_list("AW", setup.white, size)
      + point_list("AE", setup.cleared, size)
  }
}

fn mark_value(mark: Mark, size: BoardSize) -> Escaped {
  place = escape(mark.points.map(point => point.name(size)).join(":"))
  if mark.kind is :label { join([place, mark.text], ":") } else { place }
}

fn mark_properties(remarks: [Remark], size: BoardSize) -> Text {
  all = marks.combined(remarks.flat_map(remark => remark.note.marks))
  all
    .chunks_by(mark => mark.kind)
    .map(same_kind => {
      values = same_kind.map(mark => mark_value(mark, size))
      property(same_kind[0].kind.property, values.sorted_by(value => value.bytes))
    })
    .join("")
}

fn describe_tally(tally: Tally) -> Text {
  if tally.games() == 0 { return "0 games (side variation)" }
  var text = if tally.games() == 1 { "1 game" } else { "{tally.games()} games" }
  text.add(": Black won {tally.black_won}, White won {tally.white_won}")
  if tally.drawn > 0 { text.add(", drawn {tally.drawn}") }
  if tally.unknown > 0 { text.add(", no result {tally.unknown}") }
  text
}

// Where one game or a side variation just goes on, the count would only repeat the one before.
fn shows_tally(tally: Tally, previous: Tally, is_choice: Bool) -> Bool {
  is_choice or tally.games() > 1 or tally != previous
}

fn describe_remark(remark: Remark) -> Escaped {
  join([remark.title, join(remark.note.comments, "\n")], ":\n")
}

fn describe_ending(ending: Ending) -> Escaped {
  start = join([escape("End of"), ending.title], " ")
  if ending.result is some(result) { join([start, result], ": ") } else { start }
}

// A node can have only one comment, so everything goes in that, a paragraph at a time.
fn comment_property(tree: Tree, position: Size, has_tally: Bool) -> Text {
  var paragraphs = List<Escaped>()
  if has_tally {
    paragraphs.push(escape(describe_tally(tree.tallies[position])))
  }

  if tree.remarks.get(position) is some(remarks) {
    for remark in remarks {
      if not remark.note.comments.is_empty() { paragraphs.push(describe_remark(remark)) }
    }
  }

  if tree.endings.get(position) is some(endings) {
    paragraphs.push(join(endings.map(ending => describe_ending(ending)), "\n"))
  }

  if paragraphs.is_empty() { "" } else { property("C", [join(paragraphs, "\n\n")]) }
}

fn annotations(tree: Tree, position: Size, has_tally: Bool) -> Text {
  comment = comment_property(tree, position, has_tally)
  remarks = tree.remarks.get(position) else return comment
  mark_properties(remarks, tree.board.size) + comment
}

fn root_text(tree: Tree) -> Text {
  "(;FF[4]GM[{tree.board.kind.code}]CA[UTF-8]SZ[{tree.board.size}]{annotations(tree, root, true)}"
}

fn piece_text(tree: Tree, piece: Piece) -> Text {
  :node(from, branch, is_choice) = piece else return ")"
  has_tally = shows_tally(tree.tallies[branch.position], tree.tallies[from], is_choice)
  start = if is_choice { "\n(;" } else { "\n;" }
  "{start}{step_properties(branch.step, tree.board.size)}{annotations(tree, branch.position, has_tally)}"
}

pub fn to_sgf(tree: Tree) -> Text {
  var output = root_text(tree)
  for piece in outline(tree) { output.add(piece_text(tree, piece)) }
  output + "\n"
}
