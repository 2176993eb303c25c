// Turns a game to its standard orientation, which is the one whose steps sort first.
//
// Lists are compared from their start, so games that begin alike still do once they're turned,
// even if it's only a later move that decides which way each has to go. One turn moves the whole
// record, so that a label still points to the variation that it was written for.
import ./board { Point, Turn, all_turns }
import ./game { Game, Line, Note, lead_in }
import ./steps { Step }

part proofs/orient

pub spec fn turned_steps(played: [Step], turn: Turn) -> [Step] {
  played.map(step => step.turned(turn))
}

pub spec fn keys(played: [Step]) -> [List<List<Point>>] { played.map(step => step.sort_key()) }

// Whether `standard` is a turned copy of `played`, and no other copy sorts before it.
pub spec fn is_standard_copy(standard: [Step], played: [Step]) -> Bool {
  (any turn: Turn { standard == turned_steps(played, turn) })
    and every turn: Turn { not keys(turned_steps(played, turn)) < keys(standard) }
}

pub spec fn is_standard(played: [Step]) -> Bool { is_standard_copy(played, played) }

// Whether some turning or mirroring of `played` begins with `opening`.
pub spec fn opens_with(played: [Step], opening: [Step]) -> Bool {
  any turn: Turn { opening.is_prefix_of(turned_steps(played, turn)) }
}

// The note is at the same step and has the same comments, and all its marks are turned.
pub spec fn is_turned_note(moved: Note, note: Note, turn: Turn) -> Bool {
  moved.step_count == note.step_count
    and moved.comments == note.comments
    and is_permutation(moved.marks, note.marks.map(mark => mark.turned(turn)))
}

pub spec fn is_turned_line(moved: Line, line: Line, turn: Turn) -> Bool {
  moved.fork == line.fork
    and moved.steps == turned_steps(line.steps, turn)
    and moved.notes.size == line.notes.size
    and every index, note in line.notes { is_turned_note(moved.notes[index], note, turn) }
}

pub spec fn are_turned_lines(moved: [Line], lines: [Line], turn: Turn) -> Bool {
  moved.size == lines.size
    and every index, line in lines { is_turned_line(moved[index], line, turn) }
}

fn turned_note(note: Note, turn: Turn) -> Note {
  claim is_turned_note(result, note, turn)

  Note {
    ..note,
    marks: note.marks.map(mark => mark.turned(turn)).sorted_by(mark => mark.sort_key()),
  }
}

fn turned_line(line: Line, turn: Turn) -> Line {
  claim is_turned_line(result, line, turn)

  Line {
    fork: line.fork,
    steps: line.steps.map(step => step.turned(turn)),
    notes: line.notes.map(note => turned_note(note, turn)),
  }
}

fn marks_key(line: Line) -> List<(Int, List<Point>, List<u8>)> {
  line.notes.flat_map(note => note.marks.map(mark => mark.sort_key()))
}

// The marks only break a tie, which means that the steps are symmetric to the end.
fn sorts_before(a: Line, b: Line) -> Bool {
  claim if keys(a.steps) != keys(b.steps) { result == (keys(a.steps) < keys(b.steps)) }

  a_keys = a.steps.map(step => step.sort_key())
  b_keys = b.steps.map(step => step.sort_key())
  if a_keys == b_keys { marks_key(a) < marks_key(b) } else { a_keys < b_keys }
}

// Returns the copy of a line that sorts first, and the turns that give it. There are several if the
// line is symmetric, marks and all.
fn least_copy(line: Line, allowed: [Turn]) -> (Line, List<Turn>) {
  require allowed.size > 0

  claim result.1.size > 0
  claim every turn in result.1 { allowed.has(turn) and is_turned_line(result.0, line, turn) }
  claim every turn in allowed {
    not keys(turned_steps(line.steps, turn)) < keys(result.0.steps)
  }

  var least = turned_line(line, allowed[0])
  var turns: List<Turn> = [allowed[0]]
  for index in 1..allowed.size {
    // `least` is a copy of the line, and none of the copies so far sorts before it.
    invariant turns.size > 0
    invariant every turn in turns { allowed.has(turn) and is_turned_line(least, line, turn) }
    invariant every turn in allowed[..index] {
      not keys(turned_steps(line.steps, turn)) < keys(least.steps)
    }

    candidate = turned_line(line, allowed[index])
    proof keys_have_an_order(candidate.steps, least.steps, least.steps)
    prove every turn in allowed {
      if keys(turned_steps(line.steps, turn)) < keys(candidate.steps)
          and not keys(least.steps) < keys(candidate.steps) {
        keys(turned_steps(line.steps, turn)) < keys(least.steps)
      }
    } by {
      keys_have_an_order(turned_steps(line.steps, turn), candidate.steps, least.steps)
    }

    if candidate == least {
      turns.push(allowed[index])
    } else if sorts_before(candidate, least) {
      least = candidate
      turns = [allowed[index]]
    }
  }

  (least, turns)
}

// The main line chooses the turn. Each side variation chooses among those that the lines before it
// have left.
pub fn standard_game(record: Game) -> Game {
  claim is_standard_copy(result.lines[0].steps, record.lines[0].steps)
  claim result.title == record.title and result.board == record.board
  claim result.result == record.result

  // One turn moves all of the record's stones and marks.
  claim any turn: Turn { are_turned_lines(result.lines, record.lines, turn) }

  var lines = List<Line>(), turns = copy all_turns
  for index, line in record.lines {
    // Any of the turns that are left gives all the lines so far.
    invariant turns.size > 0
    invariant every turn in turns { are_turned_lines(lines, record.lines[..index], turn) }
    invariant if index == 0 {
      turns == all_turns
    } else {
      is_standard_copy(lines[0].steps, record.lines[0].steps)
    }

    (least, left) = least_copy(line, turns)
    prove is_turned_line(least, line, left[0])
    lines.push(least)
    turns = left
  }

  Game { ..record, lines }
}
