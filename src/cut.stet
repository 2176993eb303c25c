// Chooses the part of the merged tree that's written, and where each game is named in it. The tree
// itself isn't changed, so a position that stays has all that it had.
import ./branches { Branches, root }
import ./merge { MergedGame, Tree, count_through }
import ./results { Outcome }
import ./steps { Step, move_count }

part proofs/cut

pub type Depth = Int where it >= 0
pub type MinGames = Int where it >= 1

pub data Limits { depth: Depth? = none, min_games: MinGames? = none, keeps_notes: Bool = false }

pub type Cut {
  pub readonly stays: List<Bool>,  // For each position.
  // Each game's number, under the last position of its main line that stays.
  pub readonly named: Map<Size, List<Size>>,
}

spec fn is_too_deep(tree: Tree, limits: Limits, position: Int) -> Bool {
  path = tree.branches.paths.get(position) else return true
  limits.depth is some(depth) and move_count(path) > depth
}

spec fn is_too_rare(tree: Tree, limits: Limits, position: Int) -> Bool {
  tally = tree.tallies.get(position) else return true
  limits.min_games is some(min_games) and tally.games() < min_games
}

spec fn leads_to_a_note(tree: Tree, limits: Limits, position: Int, noted: [Size]) -> Bool {
  any note in noted {
    tree.branches.is_on_way(position, note) and not is_too_deep(tree, limits, note)
  }
}

pub spec fn should_stay(tree: Tree, limits: Limits, position: Int) -> Bool {
  is_spared = limits.keeps_notes
    and any game in tree.games { leads_to_a_note(tree, limits, position, game.noted) }

  position == root
    or (not is_too_deep(tree, limits, position)
      and (is_spared or not is_too_rare(tree, limits, position)))
}

// Whether the root stays, and so does the whole way to each position that stays.
pub spec fn is_connected(stays: [Bool], tree: Tree) -> Bool {
  stays.size == tree.tallies.size and stays[root] and every later in 0..stays.size {
    every earlier in 0..stays.size {
      if stays[later] and tree.branches.is_on_way(earlier, later) { stays[earlier] }
    }
  }
}

// Whether this is the last position that stays on the way to `end`.
pub spec fn is_last_staying(stays: [Bool], tree: Tree, position: Int, end: Int) -> Bool {
  stays.get(position) == true
    and tree.branches.is_on_way(position, end)
    and every other, does_stay in stays {
      if does_stay and tree.branches.is_on_way(other, end) {
        tree.branches.is_on_way(other, position)
      }
    }
}

pub spec fn Cut.named_at(self, position: Size) -> [Size] { @named.get(position) else [] }

fn is_within_depth(tree: Tree, limits: Limits, position: Size) -> Bool {
  depth = limits.depth else return true
  tree.branches.depths[position] <= depth
}

fn has_enough_games(tree: Tree, limits: Limits, position: Size) -> Bool {
  min_games = limits.min_games else return true
  tree.tallies[position].games() >= min_games
}

// Makes a position stay, along with those that lead to it.
fn spare(edit stays: List<Bool>, tree: Tree, noted: Size) {
  proved require is_connected(stays, tree)

  claim is_connected(stays, tree)
  claim every each in 0..stays.size {
    stays[each] == ((old stays)[each] or tree.branches.is_on_way(each, noted))
  }

  var position = noted
  while not stays[position] {
    // The part of the way that comes after `position` has been spared.
    invariant position == noted or tree.branches.is_on_way(position, noted)
    invariant every each in 0..stays.size {
      stays[each]
        == ((old stays)[each]
          or (tree.branches.is_on_way(each, noted) and not tree.branches.is_on_way(each, position)))
    }

    stays[position] = true
    position = tree.branches.parents[position]
  }
}

fn find_staying(tree: Tree, limits: Limits) -> List<Bool> {
  claim is_connected(result, tree)
  claim every position, does_stay in result { does_stay == should_stay(tree, limits, position) }

  var stays = List.filled_by(tree.tallies.size, position => {
    is_within_depth(tree, limits, position) and has_enough_games(tree, limits, position)
  })

  stays[root] = true
  proof later_is_deeper_and_rarer(tree, limits)
  spec unspared = stays
  if not limits.keeps_notes { return stays }
  for number, game in tree.games {
    invariant is_connected(stays, tree)
    invariant every each, does_stay in stays {
      does_stay
        == (unspared[each]
          or any done in tree.games[..number] { leads_to_a_note(tree, limits, each, done.noted) })
    }

    spec before = stays
    for index, position in game.noted {
      invariant is_connected(stays, tree)
      invariant every each, does_stay in stays {
        does_stay == (before[each] or leads_to_a_note(tree, limits, each, game.noted[..index]))
      }

      if is_within_depth(tree, limits, position) { spare(edit stays, tree, position) }
    }
  }

  stays
}

fn last_staying(tree: Tree, stays: [Bool], end: Size) -> Size {
  proved require is_connected(stays, tree) and end < stays.size

  claim is_last_staying(stays, tree, result, end)

  var position = end
  while not stays[position] {
    // Nothing stays between `position` and the end.
    invariant tree.branches.is_on_way(position, end)
    invariant every other, does_stay in stays {
      if does_stay and tree.branches.is_on_way(other, end) {
        tree.branches.is_on_way(other, position)
      }
    }

    position = tree.branches.parents[position]
  }

  position
}

pub fn Cut.new(tree: Tree, limits: Limits) -> Cut {
  claim is_connected(result.stays, tree)
  claim every position, stays in result.stays { stays == should_stay(tree, limits, position) }

  // Nothing is left out unless that's asked for, and --keep-notes loses no note within the depth.
  claim if limits.depth is none and limits.min_games is none { not result.stays.has(false) }
  claim if limits.keeps_notes {
    every game in tree.games {
      every note in game.noted { is_too_deep(tree, limits, note) or result.stays[note] }
    }
  }

  // Each game is named once, at the last position of its main line that stays, and nowhere else.
  claim every game in tree.games {
    any position in 0..result.stays.size { is_last_staying(result.stays, tree, position, game.end) }
  }

  claim every position in 0..result.stays.size {
    result.named_at(position) == range_list(0, tree.games.size)
      .filter(number => is_last_staying(result.stays, tree, position, tree.games[number].end))
  }

  stays = find_staying(tree, limits)
  var named = Map<Size, List<Size>>()
  for number, game in tree.games {
    invariant every done in tree.games[..number] {
      any position in 0..stays.size { is_last_staying(stays, tree, position, done.end) }
    }

    invariant every position in 0..stays.size {
      (named.get(position) else []) == range_list(0, number)
        .filter(done => is_last_staying(stays, tree, position, tree.games[done].end))
    }

    named.get_or_insert(last_staying(tree, stays, game.end), []).push(number)
  }

  Cut { stays, named }
}

pub fn Cut.loses_a_note(self, game: MergedGame) -> Bool {
  game.noted.any(position => not @stays[position])
}
