// Writes the merged tree as SGF, with a node on each line.
import ./board { BoardSize, Point }
import ./branches { root }
import ./cut { Cut, Limits }
import ./marks { Mark }
import ./merge { MergedGame, Remark, Tally, Tree }
import ./outline { Piece, outline }
import ./sgf_text { Escaped, escape, is_escaped, join }
import ./steps { Step }
import ./tally_text { describe_tally }

part proofs/write

spec fn has_remark(text: [u8], remark: Remark) -> Bool {
  every comment in remark.note.comments { text.contains(comment.bytes) }
}

// Whether the text has each comment that was written for a position, byte for byte.
pub spec fn has_comments(text: [u8], tree: Tree, position: Size) -> Bool {
  every remark in tree.remarks_at(position) { has_remark(text, remark) }
}

fn property(name: Str, values: [Escaped]) -> Text {
  if values.is_empty() { return "" }
  name
    + values
      .map(value => {
        "[{value.bytes.utf8() else panic("a record's text is decoded as it's read")}]"
      })
      .join("")
}

fn point_list(name: Str, points: [Point], size: BoardSize) -> Text {
  property(name, points.map(point => point.name(size)).sorted().map(each => escape(each)))
}

fn step_properties(step: Step, size: BoardSize) -> Text {
  match step {
    :play(color, point) => "{color.letter}[{point.name(size)}]"
    :pass(color) => "{color.letter}[]"
    :set_up(setup) => point_list("AB", setup.black, size)
      + point_list("AW", setup.white, size)
      + point_list("AE", setup.cleared, size)
  }
}

fn mark_value(mark: Mark, size: BoardSize) -> Escaped {
  place = escape(mark.points.map(point => point.name(size)).join(":"))
  if mark.kind is :label { join([place, mark.text], ":") } else { place }
}

fn mark_properties(tree: Tree, from: Size, position: Size) -> Text {
  var drawn = List<Mark>()
  if tree.remarks.get(position) is some(remarks) {
    drawn = remarks.flat_map(remark => remark.note.marks)
  }

  tree.dimming.update_marks(edit drawn, from, position)
  if drawn.is_empty() { return "" }
  marks.combined(drawn)
    .chunks_by(mark => mark.kind)
    .map(same_kind => {
      values = same_kind.map(mark => mark_value(mark, tree.board.size))
      property(same_kind[0].kind.property, values.sorted_by(value => value.bytes))
    })
    .join("")
}

// Where one game or a side variation just goes on, the count would only repeat the one before.
fn shows_tally(tally: Tally, previous: Tally, is_choice: Bool) -> Bool {
  is_choice or tally.games() > 1 or tally != previous
}

fn describe_remark(remark: Remark) -> Escaped {
  claim has_remark(result.bytes, remark)

  join([remark.title, join(remark.note.comments, "\n")], ":\n")
}

fn describe_game(lead: Str, game: MergedGame, cut: Cut) -> Escaped {
  var line = join([escape(lead), game.title], " ")
  if game.result is some(result) { line = join([line, result], ": ") }
  if cut.loses_a_note(game) { line.add(escape(" (notes cut)")) }
  line
}

// Has a paragraph for the games that end at a position, and then one for those that are cut there.
fn describe_games(tree: Tree, cut: Cut, position: Size) -> List<Escaped> {
  numbers = cut.named.get(position) else return []
  var ended = List<Escaped>(), going_on = List<Escaped>(), tally = Tally {}
  for number in numbers {
    game = tree.games[number]
    if game.end == position {
      ended.push(describe_game("End of", game, cut))
    } else {
      going_on.push(describe_game("Goes on in", game, cut))
      tally.add(game.outcome)
    }
  }

  if not going_on.is_empty() {
    going_on.insert(0, escape("Cut here, {describe_tally(tally)}"))
  }

  [ended, going_on].filter(lines => not lines.is_empty()).map(lines => join(lines, "\n"))
}

// A node can have only one comment, so everything goes in that, a paragraph at a time.
fn comment_property(tree: Tree, cut: Cut, position: Size, has_tally: Bool) -> Text {
  claim has_comments(result, tree, position)
  claim if has_tally {
    result.starts_with("C[" + describe_tally(tree.tallies[position]))
  }

  // Whatever the comments hold, the property ends at its last byte and no sooner.
  claim result == ""
    or (result.starts_with("C[")
      and result.ends_with("]")
      and result.size >= 3
      and is_escaped(result.bytes[2..result.size - 1]))

  var paragraphs = List<Escaped>()
  if has_tally {
    paragraphs.push(escape(describe_tally(tree.tallies[position])))
  }

  if tree.remarks.get(position) is some(remarks) {
    for index, remark in remarks {
      invariant every done in remarks[..index] { is_in_a_paragraph(paragraphs, done) }

      if not remark.note.comments.is_empty() { paragraphs.push(describe_remark(remark)) }
    }
  }

  paragraphs.append(describe_games(tree, cut, position))
  prove every remark in tree.remarks_at(position) { is_in_a_paragraph(paragraphs, remark) }
  if paragraphs.is_empty() { return "" }
  comment = join(paragraphs, "\n\n")
  spec value = comment.bytes
  text = property("C", [comment])
  prove text.bytes == "C[".bytes + value + "]".bytes
  text
}

fn annotations(tree: Tree, cut: Cut, from: Size, position: Size, has_tally: Bool) -> Text {
  claim has_comments(result, tree, position)
  claim if has_tally {
    result.contains("C[" + describe_tally(tree.tallies[position]))
  }

  comment = comment_property(tree, cut, position, has_tally)
  mark_properties(tree, from, position) + comment
}

fn root_text(tree: Tree, cut: Cut) -> Text {
  claim result.starts_with("(;") and has_comments(result, tree, root)
  claim result.contains("C[" + describe_tally(tree.tallies[root]))

  header = "(;FF[4]GM[{tree.board.kind.code}]CA[UTF-8]SZ[{tree.board.size}]"
  header + annotations(tree, cut, root, root, true)
}

fn piece_text(tree: Tree, cut: Cut, piece: Piece) -> Text {
  claim if piece is :closing_parenthesis { result == ")" }

  // A node has its own step and comments. It has its own count too, unless it's the only branch and
  // has the count before it.
  claim if piece is :node(from, branch, is_choice) {
    tally = tree.tallies[branch.position]
    result.starts_with(
      (if is_choice { "\n(;" } else { "\n;" }) + step_properties(branch.step, tree.board.size)
    )
      and has_comments(result, tree, branch.position)
      and (result.contains("C[" + describe_tally(tally))
        or (not is_choice and tally == tree.tallies[from]))
  }

  :node(from, branch, is_choice) = piece else return ")"
  has_tally = shows_tally(tree.tallies[branch.position], tree.tallies[from], is_choice)
  start = if is_choice { "\n(;" } else { "\n;" }
  notes = annotations(tree, cut, from, branch.position, has_tally)
  "{start}{step_properties(branch.step, tree.board.size)}{notes}"
}

pub fn to_sgf(tree: Tree, limits: Limits = Limits {}) -> Text {
  // The text is the root node and then each piece of the outline, with nothing left out or added.
  claim if Cut.new(tree, limits) returns chosen {
    result.bytes
      == root_text(tree, chosen).bytes
        + outline(tree, chosen).flat_map(piece => piece_text(tree, chosen, piece).bytes)
        + ['\n']
  }

  cut = Cut.new(tree, limits)
  var output = root_text(tree, cut)
  pieces = outline(tree, cut)
  for index, piece in pieces {
    invariant output.bytes
      == root_text(tree, cut).bytes
        + pieces[..index].flat_map(done => piece_text(tree, cut, done).bytes)

    output.add(piece_text(tree, cut, piece))
  }

  output + "\n"
}
