// Why the outline has each position that stays once, and reads back as the tree.
part of outline

// Whether the stack would finish the tree from `cursor`, if none of its nodes had branches.
spec fn completes(pending: [Piece], cursor: Cursor, paths: [List<Step>]) -> Bool {
  next = pending.last() else return cursor.forks.is_empty()
  rest = pending[..pending.size - 1]
  (next is :closing_parenthesis or rest.last() is some(:closing_parenthesis))
    and cursor.after(next, paths) is some(moved)
    and completes(rest, moved, paths)
}

// A position that stays is listed or pending once its parent is listed, and not before.
spec fn are_listed_after_parents(
  pieces: [Piece],
  pending: [Piece],
  parents: [Size],
  stays: [Bool],
) -> Bool {
  every position in 1..parents.size {
    parent = parents[position]
    node_count(pieces, position) + node_count(pending, position)
      == if stays.get(position) == true and (parent == root or node_count(pieces, parent) > 0) {
        1
      } else {
        0
      }
  }
}

proof fn starts_well(paths: [List<Step>]) {
  claim read_back([], paths) is some(cursor) and completes([:closing_parenthesis], cursor, paths)
}

proof fn branch_fits(
  first: [Piece],
  pending: [Piece],
  from: Size,
  branch: Branch,
  is_choice: Bool,
  paths: [List<Step>],
) {
  require first.last() is some(:closing_parenthesis), is_choice or pending == first
  require from < branch.position < paths.size, paths[branch.position] == paths[from] + [branch.step]
  require every cursor: Cursor {
    if cursor.position == from
        and (is_choice or not cursor.has_gone_back)
        and completes(first, cursor, paths) {
      completes(pending, cursor, paths)
    }
  }

  claim every cursor: Cursor {
    if cursor.position == from
        and (is_choice or not cursor.has_gone_back)
        and completes(first, cursor, paths) {
      completes(
        (if is_choice { pending + [:closing_parenthesis] } else { pending })
          + [:node(from, branch, is_choice)],
        cursor,
        paths,
      )
    }
  }
}

proof fn all_are_listed(pieces: [Piece], parents: [Size], stays: [Bool]) {
  require are_listed_after_parents(pieces, [], parents, stays), stays.size == parents.size
  require every position in 1..parents.size {
    parents[position] < position and (stays[parents[position]] or not stays[position])
  }

  claim every position in 1..parents.size {
    node_count(pieces, position) == if stays[position] { 1 } else { 0 }
  }
}
