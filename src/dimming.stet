// Other marks are for one node, but a dimming lasts until the next. In a merged tree that could be
// another game's, so each line's dimming is followed to the positions that it covers.
import ./board { Point }
import ./game { Note }
import ./marks { Mark }

// The points that some line has dimmed at each position, sorted and without repeats. A dimming may
// cover most of the board for a whole game, so the positions that have only that one share a list.
pub type Dimming { points: Map<Size, Frozen<List<Point>>> = Map() }

pub fn Dimming.new() -> Dimming { Dimming {} }

pub fn Dimming.at(self, position: Size) -> [Point] {
  if @points.get(position) is some(points) { points[..] } else { [] }
}

// The marks that set a position's dimming, whatever it was before.
pub fn Dimming.marks_at(self, position: Size) -> List<Mark> { marks.dimming_of(@at(position)) }

fn union(first: [Point], second: [Point]) -> List<Point> {
  var points = (first + second).sorted()
  points.dedup()
  points
}

// `positions` has the position after each number of the line's steps.
pub fn Dimming.add_line(edit self, positions: [Size], notes: [Note]) {
  changes = notes.filter(note => not note.dimming().is_empty())
  for index, note in changes {
    dimmed = Frozen.of(note.dimming().flat_map(mark => mark.points).sorted())
    if dimmed.is_empty() { continue }

    // A dimming shows at its own position, even if the next one is at that position too.
    next_change = changes.get(index + 1)?.step_count else positions.size
    for position in positions[note.step_count..max(next_change, note.step_count + 1)] {
      pooled = if @points.has(position) { Frozen.of(union(@at(position), dimmed)) } else { dimmed }
      @points[position] = pooled
    }
  }
}
