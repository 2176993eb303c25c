// Why the positions that a game visits are those of its lines, and get its notes.
part of merge

// Whether these are the position after `before`, and then the one after each of the steps.
spec fn are_along(paths: [List<Step>], positions: [Size], before: [Step], steps: [Step]) -> Bool {
  positions.size == steps.size + 1 and every count, position in positions {
    position < paths.size and paths[position] == before + steps[..count]
  }
}

spec fn is_noted(tree: Tree, position: Size, note: Note, title: Escaped) -> Bool {
  any remark in tree.remarks_at(position) { remark.title == title and remark.note == note }
}

spec fn are_noted(tree: Tree, positions: [Size], notes: [Note], title: Escaped) -> Bool {
  every note in notes {
    note.step_count < positions.size and is_noted(tree, positions[note.step_count], note, title)
  }
}

spec fn are_visited(tree: Tree, visited: [List<Size>], record: Game) -> Bool {
  visited.size <= record.lines.size and every index, positions in visited {
    line = record.lines[index]
    are_along(tree.branches.paths, positions, lead_in(record.lines, index), line.steps)
      and are_noted(tree, positions, line.notes, record.title)
  }
}

// This is `Tree.has_line` for a record that needs no turning.
spec fn has_standard_line(tree: Tree, record: Game, index: Int) -> Bool {
  line = record.lines.get(index) else return false
  tree.branches.paths.has(whole_line(record.lines, index)) and every note in line.notes {
    note.step_count <= line.steps.size and any position, path in tree.branches.paths {
      path == lead_in(record.lines, index) + line.steps[..note.step_count]
        and is_noted(tree, position, note, record.title)
    }
  }
}

proof fn fork_is_visited(tree: Tree, visited: [List<Size>], record: Game, fork: game.Fork) {
  require are_visited(tree, visited, record), visited.size < record.lines.size
  require record.lines[visited.size].fork == fork
  require fork.line < visited.size, fork.step_count < visited[fork.line].size

  claim visited[fork.line][fork.step_count] < tree.branches.paths.size
  claim tree.branches.paths[visited[fork.line][fork.step_count]]
    == lead_in(record.lines, visited.size)
}

proof fn one_more_visit(
  earlier: Tree,
  tree: Tree,
  visited: [List<Size>],
  record: Game,
  positions: [Size],
) {
  require are_visited(earlier, visited, record), tree.keeps_remarks(earlier)
  require visited.size < record.lines.size
  require are_along(
    tree.branches.paths,
    positions,
    lead_in(record.lines, visited.size),
    record.lines[visited.size].steps,
  )
  require are_noted(tree, positions, record.lines[visited.size].notes, record.title)

  claim are_visited(tree, visited + [positions], record)
}

proof fn visited_lines_are_there(tree: Tree, visited: [List<Size>], record: Game) {
  require are_visited(tree, visited, record), visited.size == record.lines.size

  claim every index in 0..record.lines.size { has_standard_line(tree, record, index) }
}

proof fn has_turned_record(tree: Tree, standard: Game, record: Game) {
  require any turn: Turn { are_turned_lines(standard.lines, record.lines, turn) }
  require every index in 0..standard.lines.size { has_standard_line(tree, standard, index) }
  require standard.title == record.title

  claim tree.has_record(record)

  prove every turn: Turn {
    if are_turned_lines(standard.lines, record.lines, turn) {
      every index in 0..record.lines.size { tree.has_line(record, index, turn) }
    }
  } by {
    prove every index in 0..record.lines.size { tree.has_line(record, index, turn) } by {
      has_turned_line(tree, standard, record, index, turn)
    }
  }
}

proof fn has_turned_line(tree: Tree, standard: Game, record: Game, index: Int, turn: Turn) {
  require are_turned_lines(standard.lines, record.lines, turn), 0 <= index < record.lines.size
  require has_standard_line(tree, standard, index), standard.title == record.title

  claim tree.has_line(record, index, turn)

  line = record.lines[index]
  moved = standard.lines[index]
  before = lead_in(record.lines, index)
  orient.lead_in_is_turned(standard.lines, record.lines, index, turn)
  prove every at, note in line.notes {
    any position, path in tree.branches.paths {
      path == turned_steps(before + line.steps.first_items(note.step_count), turn)
        and any remark in tree.remarks_at(position) {
          remark.title == record.title and is_turned_note(remark.note, note, turn)
        }
    }
  } by {
    prove is_turned_note(moved.notes[at], note, turn)
  }
}

proof fn visits_each_prefix_once(known: Branches, visited: [Size], steps: [Step]) {
  require visited.size == steps.size + 1
  require every count in 0..visited.size {
    visited[count] < known.paths.size and known.paths[visited[count]] == steps[..count]
  }

  claim every b in 0..visited.size {
    every a in 0..b { visited[a] != visited[b] }
  }

  claim every position in 0..known.paths.size {
    visited.has(position) == known.paths[position].is_prefix_of(steps)
  }

  prove every position in 0..known.paths.size {
    if known.paths[position].is_prefix_of(steps) { visited[known.paths[position].size] == position }
  }
}

proof fn counts_survive_growth(games: [MergedGame], before: Branches, after: Branches) {
  require before.paths.is_prefix_of(after.paths),
    every game in games { game.end < before.paths.size }

  claim every position in 0..after.paths.size {
    every each: Outcome {
      count_through(games, after, position, each)
        == if position < before.paths.size {
          count_through(games, before, position, each)
        } else {
          0
        }
    }
  }

  if games.last() is some(game) {
    counts_survive_growth(games[..games.size - 1], before, after)
    branches.way_has_lower_numbers(after, game.end)
  }
}
