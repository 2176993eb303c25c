// Turns a game to its standard orientation, which is the one whose steps sort first.
//
// Lists are compared from their start, so games that begin alike still do once they're turned,
// even if it's only a later move that decides which way each has to go.
import ./board { Point, Turn, all_turns }
import ./game { Game, Line, Note }
import ./steps { Step }

part proofs/orient

pub spec fn turned_steps(played: [Step], turn: Turn) -> [Step] {
  played.map(step => step.turned(turn))
}

pub spec fn keys(played: [Step]) -> [List<List<Point>>] { played.map(step => step.sort_key()) }

// Whether `standard` is a turned copy of `played`, and no other copy sorts before it.
pub spec fn is_standard_copy(standard: [Step], played: [Step]) -> Bool {
  (any turn: Turn { standard == turned_steps(played, turn) })
    and every turn: Turn { not keys(turned_steps(played, turn)) < keys(standard) }
}

fn turned_note(note: Note, turn: Turn) -> Note {
  Note {
    ..note,
    marks: note.marks.map(mark => mark.turned(turn)).sorted_by(mark => mark.sort_key()),
  }
}

fn turned_line(line: Line, turn: Turn) -> Line {
  claim result.steps == turned_steps(line.steps, turn)

  Line {
    fork: line.fork,
    steps: line.steps.map(step => step.turned(turn)),
    notes: line.notes.map(note => turned_note(note, turn)),
  }
}

fn marks_key(line: Line) -> List<(Int, List<Point>, List<u8>)> {
  line.notes.flat_map(note => note.marks.map(mark => mark.sort_key()))
}

// The marks only break a tie, which means that the steps are symmetric to the end.
fn sorts_before(a: Line, b: Line) -> Bool {
  claim if keys(a.steps) != keys(b.steps) { result == (keys(a.steps) < keys(b.steps)) }

  a_keys = a.steps.map(step => step.sort_key())
  b_keys = b.steps.map(step => step.sort_key())
  if a_keys == b_keys { marks_key(a) < marks_key(b) } else { a_keys < b_keys }
}

fn standard_line(line: Line, allowed: [Turn]) -> Line {
  require allowed.size > 0

  claim any turn in allowed { result.steps == turned_steps(line.steps, turn) }
  claim every turn in allowed {
    not keys(turned_steps(line.steps, turn)) < keys(result.steps)
  }

  var least = turned_line(line, allowed[0])
  for index in 1..allowed.size {
    // `least` is a copy of the line, and none of the copies so far sorts before it.
    invariant any turn in allowed { least.steps == turned_steps(line.steps, turn) }
    invariant every turn in allowed[..index] {
      not keys(turned_steps(line.steps, turn)) < keys(least.steps)
    }

    candidate = turned_line(line, allowed[index])
    proof keys_have_an_order(candidate.steps, least.steps, least.steps)
    prove every turn in allowed {
      if keys(turned_steps(line.steps, turn)) < keys(candidate.steps)
          and not keys(least.steps) < keys(candidate.steps) {
        keys(turned_steps(line.steps, turn)) < keys(least.steps)
      }
    } by {
      keys_have_an_order(turned_steps(line.steps, turn), candidate.steps, least.steps)
    }

    if sorts_before(candidate, least) { least = candidate }
  }

  least
}

// For each number of steps, from none to all, lists the turns that take that many of the line's
// steps to those of `standard`. There are several for as long as the play is symmetric.
fn matching_turns(line: Line, standard: Line, allowed: [Turn]) -> List<List<Turn>> {
  var matching: List<List<Turn>> = [copy allowed]
  for index, step in line.steps {
    matching.push(matching[index].filter(turn => step.turned(turn) == standard.steps[index]))
  }

  matching
}

// A side variation that forks while the play is still symmetric may be turned another way than the
// main line, so that it lands on the same branch as a game that played it.
pub fn standard_game(record: Game) -> Game {
  claim is_standard_copy(result.lines[0].steps, record.lines[0].steps)

  var lines = List<Line>(), matching = List<List<List<Turn>>>()
  for index, line in record.lines {
    invariant lines.size == index
    invariant index == 0 or is_standard_copy(lines[0].steps, record.lines[0].steps)

    allowed = if line.fork is some(fork) { matching[fork.line][fork.step_count] } else { all_turns }
    standard = standard_line(line, allowed)
    matching.push(matching_turns(line, standard, allowed))
    lines.push(standard)
  }

  Game { ..record, lines }
}
