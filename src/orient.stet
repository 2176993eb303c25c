// Turns a game to its standard orientation, which is the one whose steps sort first.
//
// Lists are compared from their start, so games that begin alike still do once they're turned,
// even if it's only a later move that decides which way each has to go.
import ./board { Point, Turn, all_turns }
import ./game { Game, Line, Note, lead_in, whole_line }
import ./steps { Step }

part proofs/orient, proofs/variations

pub spec fn turned_steps(played: [Step], turn: Turn) -> [Step] {
  played.map(step => step.turned(turn))
}

pub spec fn keys(played: [Step]) -> [List<List<Point>>] { played.map(step => step.sort_key()) }

// Whether `standard` is a turned copy of `played`, and no other copy sorts before it.
pub spec fn is_standard_copy(standard: [Step], played: [Step]) -> Bool {
  (any turn: Turn { standard == turned_steps(played, turn) })
    and every turn: Turn { not keys(turned_steps(played, turn)) < keys(standard) }
}

pub spec fn is_standard(played: [Step]) -> Bool { is_standard_copy(played, played) }

// Whether some turning or mirroring of `played` begins with `opening`.
pub spec fn opens_with(played: [Step], opening: [Step]) -> Bool {
  any turn: Turn { opening.is_prefix_of(turned_steps(played, turn)) }
}

// The note is at the same step and has the same comments, and all its marks are turned.
pub spec fn is_turned_note(moved: Note, note: Note, turn: Turn) -> Bool {
  moved.step_count == note.step_count
    and moved.comments == note.comments
    and is_permutation(moved.marks, note.marks.map(mark => mark.turned(turn)))
}

pub spec fn is_turned_line(moved: Line, line: Line, turn: Turn) -> Bool {
  moved.fork == line.fork
    and moved.steps == turned_steps(line.steps, turn)
    and moved.notes.size == line.notes.size
    and every index, note in line.notes { is_turned_note(moved.notes[index], note, turn) }
}

pub spec fn are_turned_lines(moved: [Line], lines: [Line], turn: Turn) -> Bool {
  moved.size == lines.size and every index, line in lines { is_turned_line(moved[index], line, turn) }
}

// Whether a line of `standard` is that of `played`, turned to its standard orientation. One turn
// moves its stones, its marks and the stones that lead to it.
pub spec fn is_standard_line(standard: [Line], played: [Line], index: Int) -> Bool {
  0 <= index < standard.size
    and index < played.size
    and (any turn: Turn {
      is_turned_line(standard[index], played[index], turn)
        and lead_in(standard, index) == turned_steps(lead_in(played, index), turn)
    })
    and is_standard_copy(whole_line(standard, index), whole_line(played, index))
}

fn turned_note(note: Note, turn: Turn) -> Note {
  claim is_turned_note(result, note, turn)

  Note {
    ..note,
    marks: note.marks.map(mark => mark.turned(turn)).sorted_by(mark => mark.sort_key()),
  }
}

fn turned_line(line: Line, turn: Turn) -> Line {
  claim is_turned_line(result, line, turn)

  Line {
    fork: line.fork,
    steps: line.steps.map(step => step.turned(turn)),
    notes: line.notes.map(note => turned_note(note, turn)),
  }
}

fn marks_key(line: Line) -> List<(Int, List<Point>, List<u8>)> {
  line.notes.flat_map(note => note.marks.map(mark => mark.sort_key()))
}

// The marks only break a tie, which means that the steps are symmetric to the end.
fn sorts_before(a: Line, b: Line) -> Bool {
  claim if keys(a.steps) != keys(b.steps) { result == (keys(a.steps) < keys(b.steps)) }

  a_keys = a.steps.map(step => step.sort_key())
  b_keys = b.steps.map(step => step.sort_key())
  if a_keys == b_keys { marks_key(a) < marks_key(b) } else { a_keys < b_keys }
}

fn standard_line(line: Line, allowed: [Turn]) -> Line {
  require allowed.size > 0

  claim any turn in allowed { is_turned_line(result, line, turn) }
  claim every turn in allowed {
    not keys(turned_steps(line.steps, turn)) < keys(result.steps)
  }

  var least = turned_line(line, allowed[0])
  for index in 1..allowed.size {
    // `least` is a copy of the line, and none of the copies so far sorts before it.
    invariant any turn in allowed { is_turned_line(least, line, turn) }
    invariant every turn in allowed[..index] {
      not keys(turned_steps(line.steps, turn)) < keys(least.steps)
    }

    candidate = turned_line(line, allowed[index])
    proof keys_have_an_order(candidate.steps, least.steps, least.steps)
    prove every turn in allowed {
      if keys(turned_steps(line.steps, turn)) < keys(candidate.steps)
          and not keys(least.steps) < keys(candidate.steps) {
        keys(turned_steps(line.steps, turn)) < keys(least.steps)
      }
    } by {
      keys_have_an_order(turned_steps(line.steps, turn), candidate.steps, least.steps)
    }

    if sorts_before(candidate, least) { least = candidate }
  }

  least
}

// For each number of steps, from none to all, lists the turns that take that many of the line's
// steps to those of `standard`. There are several for as long as the play is symmetric.
fn matching_turns(line: Line, standard: Line, allowed: [Turn]) -> List<List<Turn>> {
  proved require standard.steps.size == line.steps.size

  claim result.size == line.steps.size + 1
  claim every count, turns in result {
    narrows(turns, allowed, line.steps[..count], standard.steps[..count])
  }

  var matching: List<List<Turn>> = [copy allowed]
  for index, step in line.steps {
    invariant matching.size == index + 1

    matching.push(matching[index].filter(turn => step.turned(turn) == standard.steps[index]))
  }

  matching
}

// A side variation that forks while the play is still symmetric may be turned another way than the
// main line, so that it lands on the same branch as a game that played it.
pub fn standard_game(record: Game) -> Game {
  claim is_standard_copy(result.lines[0].steps, record.lines[0].steps)
  claim result.title == record.title and result.board == record.board
  claim result.result == record.result and result.lines.size == record.lines.size
  claim every index in 0..record.lines.size { is_standard_line(result.lines, record.lines, index) }

  // One turn moves all of the record's stones and marks.
  claim any turn: Turn { are_turned_lines(result.lines, record.lines, turn) }

  var lines = List<Line>(), matching = List<List<List<Turn>>>()
  for index, line in record.lines {
    // The lines so far are standard, and `matching` has just the turns that lead to each position.
    invariant lines.size == index and are_turned_so_far(lines, matching, record.lines)

    allowed = if line.fork is some(fork) { matching[fork.line][fork.step_count] } else { all_turns }
    standard = standard_line(line, allowed)
    turns = matching_turns(line, standard, allowed)
    proof one_more_line(lines, matching, record.lines, allowed, standard, turns)
    matching.push(turns)
    lines.push(standard)
  }

  proof all_are_turned(lines, matching, record.lines)
  Game { ..record, lines }
}
