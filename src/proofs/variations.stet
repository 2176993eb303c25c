// Why each side variation gets the standard orientation of a game that played it, and still follows
// from the line that it forks from.
part of orient

// Whether `turns` has just those of `allowed` that take `played` to `standard`.
spec fn narrows(turns: [Turn], allowed: [Turn], played: [Step], standard: [Step]) -> Bool {
  every turn: Turn {
    turns.has(turn) == (allowed.has(turn) and turned_steps(played, turn) == standard)
  }
}

spec fn are_matching(turns: [Turn], played: [Step], standard: [Step]) -> Bool {
  every turn: Turn { turns.has(turn) == (turned_steps(played, turn) == standard) }
}

spec fn match_along(matching: [List<Turn>], standard: [Line], played: [Line], index: Int) -> Bool {
  0 <= index < standard.size
    and index < played.size
    and matching.size == played[index].steps.size + 1
    and matching.size == standard[index].steps.size + 1
    and every count, turns in matching {
      are_matching(
        turns,
        lead_in(played, index) + played[index].steps[..count],
        lead_in(standard, index) + standard[index].steps[..count],
      )
    }
}

spec fn are_turned_so_far(standard: [Line], matching: [List<List<Turn>>], played: [Line]) -> Bool {
  opaque

  matching.size == standard.size and every index in 0..standard.size {
    is_standard_line(standard, played, index)
      and match_along(matching[index], standard, played, index)
  }
}

proof fn all_are_turned(standard: [Line], matching: [List<List<Turn>>], played: [Line]) {
  require are_turned_so_far(standard, matching, played), standard.size > 0

  claim every index in 0..standard.size { is_standard_line(standard, played, index) }
  claim standard[0].fork == played[0].fork
  claim is_standard_copy(standard[0].steps, played[0].steps)
}

proof fn one_more_line(
  standard: [Line],
  matching: [List<List<Turn>>],
  played: [Line],
  allowed: [Turn],
  line: Line,
  turns: [List<Turn>],
) {
  require are_turned_so_far(standard, matching, played), standard.size < played.size
  require if played[standard.size].fork is some(fork) {
    fork.line < matching.size
      and fork.step_count < matching[fork.line].size
      and allowed == matching[fork.line][fork.step_count]
  } else {
    allowed == all_turns
  }

  require any turn in allowed { is_turned_line(line, played[standard.size], turn) }
  require every turn in allowed {
    not keys(turned_steps(played[standard.size].steps, turn)) < keys(line.steps)
  }

  require turns.size == line.steps.size + 1, line.steps.size == played[standard.size].steps.size
  require every count, each in turns {
    narrows(each, allowed, played[standard.size].steps[..count], line.steps[..count])
  }

  claim are_turned_so_far(standard + [line], matching + [turns], played)

  index = standard.size
  longer = standard + [line]
  prove every earlier in 0..index {
    is_standard_line(longer, played, earlier)
      and match_along(matching[earlier], longer, played, earlier)
  } by {
    earlier_line_is_kept(standard, matching[earlier], played, line, earlier)
  }

  prove line.fork == played[index].fork
  if line.fork is some(fork) {
    prove is_standard_line(longer, played, fork.line)
    prove match_along(matching[fork.line], longer, played, fork.line)
    fork_is_standard(longer, matching[fork.line], played, index, fork)
  } else {
    prove lead_in(longer, index).size == 0 and lead_in(played, index).size == 0
    prove every turn: Turn { allowed.has(turn) } by { board.no_turn_is_missing(turn) }
    prove turned_steps(lead_in(played, index), all_turns[0]) == lead_in(longer, index)
  }

  prove is_standard_copy(lead_in(longer, index), lead_in(played, index))
  prove are_matching(allowed, lead_in(played, index), lead_in(longer, index))
  stays_standard(
    lead_in(played, index),
    lead_in(longer, index),
    allowed,
    played[index].steps,
    line.steps,
  )
  prove is_standard_line(longer, played, index)
  prove every count, each in turns {
    are_matching(
      each,
      lead_in(played, index) + played[index].steps[..count],
      lead_in(longer, index) + line.steps[..count],
    )
  } by {
    still_match(
      allowed,
      each,
      lead_in(played, index),
      lead_in(longer, index),
      played[index].steps[..count],
      line.steps[..count],
    )
  }

  prove match_along(turns, longer, played, index)
}

proof fn earlier_line_is_kept(
  standard: [Line],
  matching: [List<Turn>],
  played: [Line],
  line: Line,
  index: Int,
) {
  require is_standard_line(standard, played, index), match_along(matching, standard, played, index)

  claim is_standard_line(standard + [line], played, index)
  claim match_along(matching, standard + [line], played, index)
}

proof fn fork_is_standard(
  standard: [Line],
  matching: [List<Turn>],
  played: [Line],
  index: Int,
  fork: game.Fork,
) {
  require fork.line < index < standard.size, index < played.size, fork.step_count < matching.size
  require standard[index].fork == fork, played[index].fork == fork
  require is_standard_line(standard, played, fork.line),
    match_along(matching, standard, played, fork.line)

  claim is_standard_copy(lead_in(standard, index), lead_in(played, index))
  claim are_matching(matching[fork.step_count], lead_in(played, index), lead_in(standard, index))

  played_before = lead_in(played, fork.line)
  standard_before = lead_in(standard, fork.line)
  played_whole = played_before + played[fork.line].steps
  standard_whole = standard_before + standard[fork.line].steps
  count = played_before.size + fork.step_count
  opening_is_standard(played_whole, standard_whole, count)
}

// A turn that isn't allowed has already sorted later by the time of the fork.
proof fn stays_standard(
  before: [Step],
  standard_before: [Step],
  allowed: [Turn],
  played: [Step],
  standard: [Step],
) {
  require is_standard_copy(standard_before, before), are_matching(allowed, before, standard_before)
  require any turn in allowed { standard == turned_steps(played, turn) }
  require every turn in allowed { not keys(turned_steps(played, turn)) < keys(standard) }

  claim is_standard_copy(standard_before + standard, before + played)

  prove every turn: Turn {
    turned_steps(before + played, turn) == turned_steps(before, turn) + turned_steps(played, turn)
  }

  prove every turn: Turn {
    not keys(turned_steps(before + played, turn)) < keys(standard_before + standard)
  } by {
    keys_tell_copies_apart(before)
    ends_decide_a_tie(
      turned_steps(before, turn),
      turned_steps(played, turn),
      standard_before,
      standard,
    )
  }
}

proof fn ends_decide_a_tie(a: [Step], a_end: [Step], b: [Step], b_end: [Step]) {
  require a.size == b.size

  claim if keys(a + a_end) < keys(b + b_end) {
    keys(a) < keys(b) or (keys(a) == keys(b) and keys(a_end) < keys(b_end))
  }

  // The keys split where the steps do.
  prove keys(a + a_end) == keys(a) + keys(a_end) and keys(b + b_end) == keys(b) + keys(b_end)
}

proof fn still_match(
  allowed: [Turn],
  turns: [Turn],
  before: [Step],
  standard_before: [Step],
  played: [Step],
  standard: [Step],
) {
  require are_matching(allowed, before, standard_before), narrows(turns, allowed, played, standard)
  require played.size == standard.size

  claim are_matching(turns, before + played, standard_before + standard)
}
