// Other marks are for one node, but a dimming lasts until the next. In a merged tree that could be
// another game's, so each line's dimming is followed to the positions that it covers.
import ./board { Point }
import ./game { Line, Note }
import ./marks { Mark }

// These are sorted, and have no repeats. A dimming may cover most of the board for a whole game, so
// the positions that have only that one share its list.
type Points = Frozen<List<Point>>

// The points that some line has dimmed at each position.
pub type Dimming { points: Map<Size, Points> = Map() }

pub fn Dimming.new() -> Dimming { Dimming {} }

pub fn Dimming.at(self, position: Size) -> [Point] {
  if @points.get(position) is some(points) { points[..] } else { [] }
}

// The marks that set a position's dimming, whatever it was before.
pub fn Dimming.marks_at(self, position: Size) -> List<Mark> { marks.dimming_of(@at(position)) }

fn union(first: [Point], second: [Point]) -> List<Point> {
  var points = (first + second).sorted()
  points.dedup()
  points
}

fn Dimming.dim(edit self, positions: [Size], points: Points) {
  if points.is_empty() { return }
  for position in positions {
    if not @points.has(position) {
      @points[position] = points
    } else if @at(position) != points[..] {
      @points[position] = Frozen.of(union(@at(position), points))
    }
  }
}

// `positions` has the position after each number of the line's steps. Returns what's dimmed after
// each number of its notes.
fn Dimming.add_line(edit self, positions: [Size], notes: [Note], at_start: Points) -> List<Points> {
  var after_notes: List<Points> = [at_start], dimmed = at_start, done_count: Size = 0
  for note in notes {
    change = note.dimming()
    if not change.is_empty() {
      @dim(positions[min(done_count, note.step_count)..note.step_count], dimmed)

      // A dimming shows at its own position, even if the next one is at that position too.
      dimmed = Frozen.of(change.flat_map(mark => mark.points).sorted())
      done_count = note.step_count + 1
      @dim(positions[note.step_count..done_count], dimmed)
    }

    after_notes.push(dimmed)
  }

  @dim(positions[done_count..], dimmed)
  after_notes
}

// Adds a record's lines. `visited` has the positions along each, beginning with its fork.
pub fn Dimming.add_lines(edit self, lines: [Line], visited: [List<Size>]) {
  nothing = Frozen.of(List<Point>())
  var after_notes = List<List<Points>>()
  for index, line in lines {
    at_start = if line.fork is some(fork) {
      after_notes[fork.line][fork.note_count]
    } else {
      nothing
    }

    after_notes.push(@add_line(visited[index], line.notes, at_start))
  }
}
