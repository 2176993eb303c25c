// Square boards, their points, and the eight ways to turn or mirror them.

// SGF names each row and column by one of these letters.
const letters = "abcdefghijklmnopqrstuvwxyzABCDEFGHIJKLMNOPQRSTUVWXYZ"

pub type BoardSize = Int where 1 <= it <= 52

// A distance from the board's center, in half lines, as an even board's center is between lines.
type Offset = Int where -51 <= it <= 51

// Points are measured from the center, so turning one doesn't depend on the board's size. The least
// point is the rightmost and then the highest, so a standard game starts at the upper right.
pub data Point { left: Offset, down: Offset }

Point is Ordered

// The diagonal runs from the upper left to the lower right. That flip comes before the other two.
pub data Turn { flips_diagonally: Bool, flips_across: Bool, flips_down: Bool }

pub const all_turns: List<Turn> = [
  Turn { flips_diagonally: false, flips_across: false, flips_down: false },
  Turn { flips_diagonally: false, flips_across: false, flips_down: true },
  Turn { flips_diagonally: false, flips_across: true, flips_down: false },
  Turn { flips_diagonally: false, flips_across: true, flips_down: true },
  Turn { flips_diagonally: true, flips_across: false, flips_down: false },
  Turn { flips_diagonally: true, flips_across: false, flips_down: true },
  Turn { flips_diagonally: true, flips_across: true, flips_down: false },
  Turn { flips_diagonally: true, flips_across: true, flips_down: true },
]

pub fn Point.turned(self, turn: Turn) -> Point {
  (left, down) = if turn.flips_diagonally { (-@down, -@left) } else { (@left, @down) }
  Point {
    left: if turn.flips_across { -left } else { left },
    down: if turn.flips_down { -down } else { down },
  }
}

// Whether `moved` has the turned image of each of the points, and nothing else, in any order.
pub spec fn are_turned(moved: [Point], points: [Point], turn: Turn) -> Bool {
  is_permutation(moved, points.map(point => point.turned(turn)))
}

pub fn Point.is_on(self, size: BoardSize) -> Bool {
  [@left, @down].all(offset => offset.abs() < size and (size - 1 + offset) % 2 == 0)
}

fn point_at(column: Int, row: Int, size: BoardSize) -> Point? {
  if not (0 <= column < size and 0 <= row < size) { return none }
  Point { left: size - 1 - 2 * column, down: 2 * row - (size - 1) }
}

// Reads a name such as "pd", which is a column and then a row, counted from the upper left.
pub fn parse_point(name: [u8], size: BoardSize) -> Point? {
  claim if result is some(point) { point.is_on(size) }

  [column, row] = name else return none
  point_at(try letters.find(column), try letters.find(row), size)
}

// Reads a point, or a rectangle such as "aa:cc", which is given by two opposite corners.
pub fn parse_points(name: [u8], size: BoardSize) -> List<Point>? {
  (first_name, second_name) = name.cut(':')
  first = try parse_point(first_name, size)
  second = try parse_point(second_name else first_name, size)
  var points = List<Point>()
  for left in min(first.left, second.left)..=max(first.left, second.left) by 2 {
    for down in min(first.down, second.down)..=max(first.down, second.down) by 2 {
      points.push(Point { left, down })
    }
  }

  points
}

pub fn Point.name(self, size: BoardSize) -> Text {
  require @is_on(size)

  "{Char(letters[(size - 1 - @left) / 2])}{Char(letters[(size - 1 + @down) / 2])}"
}

spec fn squared_distance(a: Point, b: Point) -> Int {
  (a.left - b.left) * (a.left - b.left) + (a.down - b.down) * (a.down - b.down)
}

// No stone falls off the board, lands on another, or moves nearer to another stone or a mark.
pub proof fn turning_keeps_the_shape(a: Point, b: Point, turn: Turn, size: BoardSize) {
  claim a.turned(turn).is_on(size) == a.is_on(size)
  claim (a.turned(turn) == b.turned(turn)) == (a == b)
  claim squared_distance(a.turned(turn), b.turned(turn)) == squared_distance(a, b)
}

// A square has eight symmetries: its axes may be swapped, and each may be reversed. All are turns.
pub proof fn every_symmetry_is_a_turn(swaps: Bool, reverses_left: Bool, reverses_down: Bool) {
  claim any turn in all_turns {
    every point: Point {
      (left, down) = if swaps { (point.down, point.left) } else { (point.left, point.down) }
      point.turned(turn).left == (if reverses_left { -left } else { left })
        and point.turned(turn).down == (if reverses_down { -down } else { down })
    }
  }
}

// The one turn that does the same as this one followed by `second`.
pub spec fn Turn.then(self, second: Turn) -> Turn {
  (across, down) = if second.flips_diagonally {
    (@flips_down, @flips_across)
  } else {
    (@flips_across, @flips_down)
  }

  Turn {
    flips_diagonally: @flips_diagonally != second.flips_diagonally,
    flips_across: across != second.flips_across,
    flips_down: down != second.flips_down,
  }
}

// The turn that, after this one, leaves the board as `goal` alone would.
pub spec fn Turn.onward_to(self, goal: Turn) -> Turn {
  claim @then(result) == goal

  flips_diagonally = @flips_diagonally != goal.flips_diagonally
  (across, down) = if flips_diagonally {
    (@flips_down, @flips_across)
  } else {
    (@flips_across, @flips_down)
  }

  Turn {
    flips_diagonally,
    flips_across: across != goal.flips_across,
    flips_down: down != goal.flips_down,
  }
}

pub proof fn two_turns_make_one(first: Turn, second: Turn) {
  claim every point: Point {
    point.turned(first).turned(second) == point.turned(first.then(second))
  }
}

pub proof fn no_turn_is_missing(turn: Turn) { claim all_turns.has(turn) }
