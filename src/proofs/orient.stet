// Why the standard orientation merges all the openings that it should, and no others.
part of orient

// Two games share their first `count` steps in the tree exactly when turning makes those the same.
pub proof fn openings_match(
  a: [Step],
  b: [Step],
  standard_a: [Step],
  standard_b: [Step],
  count: Int,
) {
  require is_standard_copy(standard_a, a), is_standard_copy(standard_b, b)
  require 0 <= count <= a.size, count <= b.size

  claim (standard_a[..count] == standard_b[..count]) == any turn_a: Turn {
    any turn_b: Turn {
      turned_steps(a[..count], turn_a) == turned_steps(b[..count], turn_b)
    }
  }

  opening_is_standard(a, standard_a, count)
  opening_is_standard(b, standard_b, count)
  prove every turn_a: Turn {
    every turn_b: Turn {
      if turned_steps(a[..count], turn_a) == turned_steps(b[..count], turn_b) {
        standard_a[..count] == standard_b[..count]
      }
    }
  } by {
    if turned_steps(a[..count], turn_a) == turned_steps(b[..count], turn_b) {
      copies_have_one_standard(
        a[..count],
        b[..count],
        turn_a,
        turn_b,
        standard_a[..count],
        standard_b[..count],
      )
    }
  }
}

pub proof fn starts_are_standard(played: [Step], standard: [Step]) {
  require is_standard_copy(standard, played)

  claim is_standard(standard)
  claim every count in 0..=standard.size { is_standard(standard[..count]) }

  copy_is_standard(played, standard)
  prove every count in 0..=standard.size { is_standard(standard[..count]) } by {
    opening_is_standard(standard, standard, count)
  }
}

// A side variation still follows from the steps that led to it.
pub proof fn lead_in_is_turned(moved: [Line], lines: [Line], index: Int, turn: Turn) {
  require are_turned_lines(moved, lines, turn), 0 <= index < lines.size
  decreases index

  claim lead_in(moved, index) == turned_steps(lead_in(lines, index), turn)

  if lines[index].fork is some(fork) and fork.line < index {
    lead_in_is_turned(moved, lines, fork.line, turn)
  }
}

proof fn copy_is_standard(played: [Step], standard: [Step]) {
  require is_standard_copy(standard, played)

  claim is_standard(standard)

  prove every first: Turn {
    if standard == turned_steps(played, first) { is_standard(standard) }
  } by {
    prove every second: Turn {
      turned_steps(standard, second) == turned_steps(played, first.then(second))
    } by {
      steps_turn_twice(played, first, second)
    }

    prove standard == turned_steps(standard, first.onward_to(first))
  }
}

proof fn steps_turn_twice(played: [Step], first: Turn, second: Turn) {
  claim turned_steps(turned_steps(played, first), second)
    == turned_steps(played, first.then(second))

  prove every step in played {
    step.turned(first).turned(second) == step.turned(first.then(second))
  } by {
    steps.step_turns_twice(step, first, second)
  }
}

// Of all the copies of a game's opening, the only standard one is that of its standard copy.
pub proof fn standard_opening_matches(played: [Step], standard: [Step], opening: [Step]) {
  require is_standard_copy(standard, played), is_standard(opening)

  claim opening.is_prefix_of(standard) == opens_with(played, opening)

  count = opening.size
  prove every turn: Turn {
    if opening.is_prefix_of(turned_steps(played, turn)) { opening.is_prefix_of(standard) }
  } by {
    prove opening == turned_steps(played[..count], turn)
    prove any same: Turn {
      turned_steps(played[..count], turn) == turned_steps(opening, same)
    }

    openings_match(played, opening, standard, opening, count)
    prove opening[..count] == opening
    prove standard[..count] == opening
  }
}

proof fn opening_is_standard(played: [Step], standard: [Step], count: Int) {
  require is_standard_copy(standard, played), 0 <= count <= played.size

  claim standard.size == played.size
  claim is_standard_copy(standard[..count], played[..count])

  prove every turn: Turn {
    not keys(turned_steps(played[..count], turn)) < keys(standard[..count])
  } by {
    start_decides_order(turned_steps(played, turn), standard, count)
  }
}

proof fn start_decides_order(a: [Step], b: [Step], count: Int) {
  require 0 <= count <= a.size, count <= b.size

  claim if keys(a[..count]) < keys(b[..count]) { keys(a) < keys(b) }
}

proof fn copies_have_one_standard(
  a: [Step],
  b: [Step],
  turn_a: Turn,
  turn_b: Turn,
  standard_a: [Step],
  standard_b: [Step],
) {
  require turned_steps(a, turn_a) == turned_steps(b, turn_b)
  require is_standard_copy(standard_a, a), is_standard_copy(standard_b, b)

  claim standard_a == standard_b

  prove every goal: Turn {
    any turn: Turn { turned_steps(a, goal) == turned_steps(b, turn) }
  } by {
    has_same_copy(a, b, turn_a, turn_b, goal)
  }

  prove every goal: Turn {
    any turn: Turn { turned_steps(b, goal) == turned_steps(a, turn) }
  } by {
    has_same_copy(b, a, turn_b, turn_a, goal)
  }

  keys_have_an_order(standard_a, standard_b, standard_a)
  keys_tell_copies_apart(a)
}

proof fn keys_tell_copies_apart(played: [Step]) {
  claim every first: Turn {
    every second: Turn {
      if keys(turned_steps(played, first)) == keys(turned_steps(played, second)) {
        turned_steps(played, first) == turned_steps(played, second)
      }
    }
  }
}

proof fn has_same_copy(a: [Step], b: [Step], turn_a: Turn, turn_b: Turn, goal: Turn) {
  require turned_steps(a, turn_a) == turned_steps(b, turn_b)

  claim turned_steps(a, goal) == turned_steps(b, turn_b.then(turn_a.onward_to(goal)))

  onward = turn_a.onward_to(goal)
  prove every index in 0..a.size {
    a[index].turned(goal) == b[index].turned(turn_b.then(onward))
  } by {
    // Both sides are the step that the two lines share, turned onward.
    steps.step_turns_twice(a[index], turn_a, onward)
    steps.step_turns_twice(b[index], turn_b, onward)
  }
}

proof fn keys_have_an_order(a: [Step], b: [Step], c: [Step]) {
  claim keys(a) < keys(b) or keys(b) < keys(a) or keys(a) == keys(b)
  claim not (keys(a) < keys(b) and keys(b) < keys(a))
  claim if keys(a) < keys(b) and not keys(c) < keys(b) { keys(a) < keys(c) }
}
