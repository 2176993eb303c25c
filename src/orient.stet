// Turns a game to its standard orientation, which is the one whose steps sort first.
//
// Lists are compared from their start, so games that begin alike still do once they're turned,
// even if it's only a later move that decides which way each has to go.
import ./board { Point, Turn, all_turns }
import ./game { Game, Line, Note }

fn turned_note(note: Note, turn: Turn) -> Note {
  Note {
    ..note,
    marks: note.marks.map(mark => mark.turned(turn)).sorted_by(mark => mark.sort_key()),
  }
}

fn turned_line(line: Line, turn: Turn) -> Line {
  Line {
    fork: line.fork,
    steps: line.steps.map(step => step.turned(turn)),
    notes: line.notes.map(note => turned_note(note, turn)),
  }
}

fn steps_key(line: Line) -> List<List<List<Point>>> { line.steps.map(step => step.sort_key()) }

fn marks_key(line: Line) -> List<(Int, List<Point>, List<u8>)> {
  line.notes.flat_map(note => note.marks.map(mark => mark.sort_key()))
}

// The marks only break a tie, which means that the steps are symmetric to the end.
fn standard_line(line: Line, allowed: [Turn]) -> Line {
  allowed.map(turn => turned_line(line, turn)).min_by(each => (steps_key(each), marks_key(each)))
    else panic("some turn led to the line's fork")
}

// For each number of steps, from none to all, lists the turns that take that many of the line's
// steps to those of `standard`. There are several for as long as the play is symmetric.
fn matching_turns(line: Line, standard: Line, allowed: [Turn]) -> List<List<Turn>> {
  var matching: List<List<Turn>> = [copy allowed]
  for index, step in line.steps {
    matching.push(matching[index].filter(turn => step.turned(turn) == standard.steps[index]))
  }

  matching
}

// A side variation that forks while the play is still symmetric may be turned another way than the
// main line, so that it lands on the same branch as a game that played it.
pub fn standard_game(record: Game) -> Game {
  var lines = List<Line>(), matching = List<List<List<Turn>>>()
  for line in record.lines {
    allowed = if line.fork is some(fork) { matching[fork.line][fork.step_count] } else { all_turns }
    standard = standard_line(line, allowed)
    matching.push(matching_turns(line, standard, allowed))
    lines.push(standard)
  }

  Game { ..record, lines }
}
