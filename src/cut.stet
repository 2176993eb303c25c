// Chooses the part of the merged tree that's written, and where each game is named in it. The tree
// itself isn't changed, so a position that stays has all that it had.
import ./branches { root }
import ./merge { MergedGame, Tree }

pub type Depth = Int where it >= 0
pub type MinGames = Int where it >= 1

pub data Limits { depth: Depth? = none, min_games: MinGames? = none, keeps_notes: Bool = false }

pub type Cut {
  pub readonly stays: List<Bool>,  // For each position.
  // Each game's number, under the last position of its main line that stays.
  pub readonly named: Map<Size, List<Size>>,
}

fn is_within_depth(tree: Tree, limits: Limits, position: Size) -> Bool {
  depth = limits.depth else return true
  tree.branches.depths[position] <= depth
}

fn has_enough_games(tree: Tree, limits: Limits, position: Size) -> Bool {
  min_games = limits.min_games else return true
  tree.tallies[position].games() >= min_games
}

// Makes a position stay, along with those that lead to it.
fn spare(edit stays: List<Bool>, tree: Tree, noted: Size) {
  var position = noted
  while not stays[position] {
    stays[position] = true
    position = tree.branches.parents[position]
  }
}

fn find_staying(tree: Tree, limits: Limits) -> List<Bool> {
  var stays = List.filled_by(tree.tallies.size, position => {
    is_within_depth(tree, limits, position) and has_enough_games(tree, limits, position)
  })

  stays[root] = true
  if not limits.keeps_notes { return stays }
  for game in tree.games {
    for position in game.noted {
      if is_within_depth(tree, limits, position) { spare(edit stays, tree, position) }
    }
  }

  stays
}

fn last_staying(tree: Tree, stays: [Bool], end: Size) -> Size {
  var position = end
  while not stays[position] { position = tree.branches.parents[position] }
  position
}

pub fn Cut.new(tree: Tree, limits: Limits) -> Cut {
  stays = find_staying(tree, limits)
  var named = Map<Size, List<Size>>()
  for number, game in tree.games {
    named.get_or_insert(last_staying(tree, stays, game.end), []).push(number)
  }

  Cut { stays, named }
}

pub fn Cut.loses_a_note(self, game: MergedGame) -> Bool {
  game.noted.any(position => not @stays[position])
}
