// Why the positions that a game visits are those of its lines.
part of merge

// Whether these are the position after `before`, and then the one after each of the steps.
spec fn are_along(paths: [List<Step>], positions: [Size], before: [Step], steps: [Step]) -> Bool {
  positions.size == steps.size + 1 and every count, position in positions {
    position < paths.size and paths[position] == before + steps[..count]
  }
}

spec fn are_visited(paths: [List<Step>], visited: [List<Size>], lines: [Line]) -> Bool {
  visited.size <= lines.size and every index, positions in visited {
    are_along(paths, positions, lead_in(lines, index), lines[index].steps)
  }
}

proof fn fork_is_visited(
  paths: [List<Step>],
  visited: [List<Size>],
  lines: [Line],
  fork: game.Fork,
) {
  require are_visited(paths, visited, lines), visited.size < lines.size
  require lines[visited.size].fork == fork
  require fork.line < visited.size, fork.step_count < visited[fork.line].size

  claim visited[fork.line][fork.step_count] < paths.size
  claim paths[visited[fork.line][fork.step_count]] == lead_in(lines, visited.size)
}

proof fn one_more_visit(
  paths: [List<Step>],
  later: [List<Step>],
  visited: [List<Size>],
  lines: [Line],
  positions: [Size],
) {
  require are_visited(paths, visited, lines), visited.size < lines.size, paths.is_prefix_of(later)
  require are_along(later, positions, lead_in(lines, visited.size), lines[visited.size].steps)

  claim are_visited(later, visited + [positions], lines)
}

proof fn ends_are_visited(paths: [List<Step>], visited: [List<Size>], lines: [Line]) {
  require are_visited(paths, visited, lines), visited.size == lines.size

  claim every index in 0..lines.size { paths.has(whole_line(lines, index)) }

  prove every index in 0..lines.size { paths.has(whole_line(lines, index)) } by {
    prove paths[visited[index][lines[index].steps.size]] == whole_line(lines, index)
  }
}

proof fn visits_each_prefix_once(known: Branches, visited: [Size], steps: [Step]) {
  require visited.size == steps.size + 1
  require every count in 0..visited.size {
    visited[count] < known.paths.size and known.paths[visited[count]] == steps[..count]
  }

  claim every b in 0..visited.size {
    every a in 0..b { visited[a] != visited[b] }
  }

  claim every position in 0..known.paths.size {
    visited.has(position) == known.paths[position].is_prefix_of(steps)
  }

  prove every position in 0..known.paths.size {
    if known.paths[position].is_prefix_of(steps) { visited[known.paths[position].size] == position }
  }
}
