// Other marks are for one node, but a dimming lasts until the next. In a merged tree that could be
// another game's, so each line's dimming is followed to the positions that it covers, and the
// tree's `DD`s are written from that.
//
// In a note, a dimming is a mark on each of its points, so that it's turned, ranked and written as
// other marks are. `DD[]`, which ends one, is a mark with no point. Only this file makes those
// marks or asks what they mean.
import ./board { BoardSize, Point }
import ./game { Line, Note }
import ./marks { Mark }
import ./properties { read_points }
import ./sgf

// These are sorted, and have no repeats. A dimming may cover most of the board for a whole game, so
// the positions that have only that one share its list.
type Points = Frozen<List<Point>>

// The points that some line has dimmed at each position.
pub type Dimming { points: Map<Size, Points> = Map() }

fn is_dimming(mark: Mark) -> Bool { mark.kind is :dimmed }

// The marks that dim just these points.
fn as_marks(points: [Point]) -> List<Mark> {
  if points.is_empty() { return [Mark { kind: :dimmed, points: [] }] }
  points.map(point => Mark { kind: :dimmed, points: [point] })
}

// Reads a node that has a `DD`.
pub fn read_dimming(node: sgf.Node, size: BoardSize) -> List<Mark> {
  as_marks(read_points(node, marks.Kind.dimmed.property, size))
}

// Returns the points that a note dims, or none if it leaves the dimming as it was.
fn dimmed_by(note: Note) -> Points? {
  own = note.marks.filter(mark => is_dimming(mark))
  if own.is_empty() { none } else { Frozen.of(own.flat_map(mark => mark.points).sorted()) }
}

pub fn Dimming.new() -> Dimming { Dimming {} }

fn Dimming.at(self, position: Size) -> [Point] {
  if @points.get(position) is some(points) { points[..] } else { [] }
}

fn union(first: [Point], second: [Point]) -> List<Point> {
  var points = (first + second).sorted()
  points.dedup()
  points
}

fn Dimming.dim(edit self, positions: [Size], points: Points) {
  if points.is_empty() { return }
  for position in positions {
    if not @points.has(position) {
      @points[position] = points
    } else if @at(position) != points[..] {
      @points[position] = Frozen.of(union(@at(position), points))
    }
  }
}

// `positions` has the position after each number of the line's steps. Returns what's dimmed after
// each number of its notes.
fn Dimming.add_line(edit self, positions: [Size], notes: [Note], at_start: Points) -> List<Points> {
  var after_notes: List<Points> = [at_start], dimmed = at_start, done_count: Size = 0
  for note in notes {
    if dimmed_by(note) is some(points) {
      @dim(positions[min(done_count, note.step_count)..note.step_count], dimmed)

      // A dimming shows at its own position, even if the next one is at that position too.
      dimmed = points
      done_count = note.step_count + 1
      @dim(positions[note.step_count..done_count], dimmed)
    }

    after_notes.push(dimmed)
  }

  @dim(positions[done_count..], dimmed)
  after_notes
}

// Adds a record's lines. `visited` has the positions along each, beginning with its fork.
pub fn Dimming.add_lines(edit self, lines: [Line], visited: [List<Size>]) {
  nothing = Frozen.of(List<Point>())
  var after_notes = List<List<Points>>()
  for index, line in lines {
    at_start = if line.fork is some(fork) {
      after_notes[fork.line][fork.note_count]
    } else {
      nothing
    }

    after_notes.push(@add_line(visited[index], line.notes, at_start))
  }
}

// `drawn` has the marks that the records put at a position, and gets the `DD` that its node needs.
// A viewer keeps the dimming of the position before, which is `from`, until a node has its own. So
// one is written only where that changes, or where a record has one.
pub fn Dimming.update_marks(self, edit drawn: List<Mark>, from: Size, position: Size) {
  claim every mark in old drawn { mark.points.is_empty() or drawn.has(mark) }

  if not drawn.any(mark => is_dimming(mark)) and @at(position) == @at(from) { return }
  drawn.retain(mark => not mark.points.is_empty())  // One line's `DD[]` doesn't end another's.
  drawn.append(as_marks(@at(position)))
}
