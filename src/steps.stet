// The changes to the board that a line of play is made of. Lines share a branch for as long as
// their steps are equal.
import ./board { Point }

pub table Color | letter: Str {
  black         | "B"
  white         | "W"
}

// Stones that are put down or taken off outside of play, as for a handicap. Each list is sorted,
// so that setups are equal whatever order their records used.
pub data Setup { black: List<Point>, white: List<Point>, cleared: List<Point> }

pub type Step = play(Color, Point) | pass(Color) | set_up(Setup)
