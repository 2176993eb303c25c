// The changes to the board that a line of play is made of. Lines share a branch for as long as
// their steps are equal.
import ./board { Point, Turn, are_turned }

pub table Color | letter: Str {
  black         | "B"
  white         | "W"
}

// Stones that are put down or taken off outside of play, as for a handicap. Each list is sorted,
// so that setups are equal whatever order their records used.
pub data Setup { black: List<Point>, white: List<Point>, cleared: List<Point> }

pub type Step = play(Color, Point) | pass(Color) | set_up(Setup)

// A pass is a move, and a setup isn't.
pub spec fn move_count(played: [Step]) -> Int {
  played.count(step => step is :play(_, _) | :pass(_))
}

pub fn Step.is_move(self) -> Bool { self is not :set_up(_) }

fn turned_points(points: [Point], turn: Turn) -> List<Point> {
  points.map(point => point.turned(turn)).sorted()
}

pub fn Step.turned(self, turn: Turn) -> Step {
  // Each stone keeps its color and goes to its turned point. None is added or lost.
  claim if self is :play(color, point) { result == :play(color, point.turned(turn)) }
  claim if self is :pass(_) { result == self }
  claim if self is :set_up(setup) {
    result is :set_up(moved)
      and are_turned(moved.black, setup.black, turn)
      and are_turned(moved.white, setup.white, turn)
      and are_turned(moved.cleared, setup.cleared, turn)
  }

  match self {
    :play(color, point) => :play(color, point.turned(turn))
    :pass(color) => :pass(color)
    :set_up(setup) => :set_up(Setup {
      black: turned_points(setup.black, turn),
      white: turned_points(setup.white, turn),
      cleared: turned_points(setup.cleared, turn),
    })
  }
}

// Orders the turned copies of one step. It has all that a turn can change.
pub fn Step.sort_key(self) -> List<List<Point>> {
  match self {
    :play(_, point) => [[point]]
    :pass(_) => []
    :set_up(setup) => [setup.black, setup.white, setup.cleared]
  }
}

proof fn points_turn_twice(points: [Point], first: Turn, second: Turn) {
  claim turned_points(turned_points(points, first), second)
    == turned_points(points, first.then(second))

  board.two_turns_make_one(first, second)
  once = points.map(point => point.turned(first))
  permutation_map(once.sorted(), once, point => point.turned(second))
  prove once.map(point => point.turned(second))
    == points.map(point => point.turned(first.then(second)))
}

pub proof fn step_turns_twice(step: Step, first: Turn, second: Turn) {
  claim step.turned(first).turned(second) == step.turned(first.then(second))

  // A setup is sorted after each turn, and only the last sort matters.
  if step is :set_up(setup) {
    points_turn_twice(setup.black, first, second)
    points_turn_twice(setup.white, first, second)
    points_turn_twice(setup.cleared, first, second)
  }
}
