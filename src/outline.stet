// Puts the merged tree's positions in the order that SGF writes them, with its parentheses.
import ./branches { Branch, root }
import ./cut { Cut, is_connected }
import ./merge { Tree }
import ./steps { Step }

part proofs/outline

// A node that's one of several choices opens a parenthesis.
pub type Piece = node(from: Size, branch: Branch, is_choice: Bool) | closing_parenthesis

// Where a reader of SGF is. `forks` has the position that it goes back to at each `)` to come.
pub spec data Cursor { position: Size, forks: List<Size>, has_gone_back: Bool }

// Returns none if the grammar doesn't allow the piece here, or if a reader would take the node for
// another position than it is.
pub spec fn Cursor.after(self, piece: Piece, paths: [List<Step>]) -> Cursor? {
  fork = try @forks.last()
  match piece {
    :closing_parenthesis => Cursor {
      position: fork,
      forks: @forks[..@forks.size - 1],
      has_gone_back: true,
    }
    :node(from, branch, is_choice) => {
      if from != @position or (@has_gone_back and not is_choice) { return none }
      if (try paths.get(branch.position)) != (try paths.get(from)) + [branch.step] { return none }
      forks = if is_choice { @forks + [from] } else { @forks }
      Cursor { position: branch.position, forks, has_gone_back: false }
    }
  }
}

// The reader starts after the root node, inside the parenthesis of the whole tree.
pub spec fn read_back(pieces: [Piece], paths: [List<Step>]) -> Cursor? {
  last = pieces.last() else return Cursor { position: root, forks: [root], has_gone_back: false }
  (try read_back(pieces[..pieces.size - 1], paths)).after(last, paths)
}

pub spec fn node_count(pieces: [Piece], position: Int) -> Int {
  pieces.count(piece => piece is :node(_, branch, _) and branch.position == position)
}

// The most played branch is written first, which makes it the main line.
fn push_branches(edit pending: List<Piece>, tree: Tree, from: Size, take leaving: List<Branch>) {
  from leaving

  proved require pending.last() is some(:closing_parenthesis)
  proved require every branch in leaving { tree.branches.leads(from, branch) }

  claim every position: Size {
    node_count(pending, position)
      == node_count(old pending, position) + (old leaving).count(each => each.position == position)
  }

  claim every cursor: Cursor {
    if cursor.position == from
        and not cursor.has_gone_back
        and completes(old pending, cursor, tree.branches.paths) {
      completes(pending, cursor, tree.branches.paths)
    }
  }

  is_choice = leaving.size > 1
  leaving.sort_by(each => -tree.tallies[each.position].games())
  for index, branch in reverse leaving {
    invariant every position: Size {
      node_count(pending, position)
        == node_count(old pending, position)
          + leaving[index..].count(each => each.position == position)
    }

    proof branch_fits(old pending, pending, from, branch, is_choice, tree.branches.paths)
    if is_choice { pending.push(:closing_parenthesis) }
    pending.push(:node(from, branch, is_choice))
  }
}

fn staying(take leaving: List<Branch>, cut: Cut) -> List<Branch> {
  claim every branch in result { (old leaving).has(branch) }
  claim every position, does_stay in cut.stays {
    result.count(each => each.position == position)
      == if does_stay { (old leaving).count(each => each.position == position) } else { 0 }
  }

  leaving.retain(branch => cut.stays[branch.position])
  leaving
}

// Lists all that comes after the root node.
pub fn outline(tree: Tree, cut: Cut) -> List<Piece> {
  proved require is_connected(cut.stays, tree)

  // The parentheses balance, and a reader reaches each node by its position's own steps.
  claim read_back(result, tree.branches.paths) is some(end) and end.forks.is_empty()

  // Every position that stays has a node, and only one. No other has any.
  claim every position in 1..tree.tallies.size {
    node_count(result, position) == if cut.stays[position] { 1 } else { 0 }
  }

  leaving = tree.branches.by_position()
  var pieces = List<Piece>()

  // What's left to list is kept on a stack, since a tree may be too deep for recursion.
  var pending: List<Piece> = [:closing_parenthesis]
  proof starts_well(tree.branches.paths)
  push_branches(edit pending, tree, root, staying(leaving[root], cut))
  while pending.pop() is some(next) {
    invariant read_back(pieces, tree.branches.paths) is some(cursor)
      and completes(pending, cursor, tree.branches.paths)
    invariant are_listed_after_parents(pieces, pending, tree.branches.parents, cut.stays)

    if next is :node(_, branch, _) {
      push_branches(edit pending, tree, branch.position, staying(leaving[branch.position], cut))
    }

    pieces.push(next)
  }

  proof all_are_listed(pieces, tree.branches.parents, cut.stays)
  pieces
}
