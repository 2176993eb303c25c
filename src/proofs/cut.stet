// Why the limits never leave out a position on the way to one that they keep.
part of cut

proof fn later_is_deeper_and_rarer(tree: Tree, limits: Limits) {
  claim every later in 0..tree.tallies.size {
    every earlier in 0..tree.tallies.size {
      if tree.branches.is_on_way(earlier, later) {
        (is_too_deep(tree, limits, later) or not is_too_deep(tree, limits, earlier))
          and tree.tallies[later].games() <= tree.tallies[earlier].games()
      }
    }
  } by {
    if tree.branches.is_on_way(earlier, later) {
      prefix_has_no_more_moves(tree.branches.paths[earlier], tree.branches.paths[later])
      earlier_has_no_fewer_games(tree.games, tree.branches, earlier, later)
    }
  }
}

proof fn prefix_has_no_more_moves(prefix: [Step], path: [Step]) {
  require prefix.is_prefix_of(path)

  claim move_count(prefix) <= move_count(path)
}

proof fn earlier_has_no_fewer_games(
  games: [MergedGame],
  known: Branches,
  earlier: Int,
  later: Int,
) {
  require known.is_on_way(earlier, later)

  claim every each: Outcome {
    count_through(games, known, later, each) <= count_through(games, known, earlier, each)
  }

  if games.size > 0 {
    earlier_has_no_fewer_games(games[..games.size - 1], known, earlier, later)
  }
}
