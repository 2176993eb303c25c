// What the command says on standard error. main.stet decides the order, and the exit code.
import io
import system
import ./collection { Collection }

fn say(message: Str) { Log.line("sgf-merge: {system.unquoted_line(message)}") }

pub fn saved_trees(games: Collection) {
  for name in games.saved_tree_files { say("{name}: left out a saved tree") }
}

// Says why there's no tree to write.
pub fn problems(games: Collection) {
  for problem in games.problems { say(problem) }
  if not games.problems.is_empty() {
    say("nothing was written")
  } else if games.other_size_count > 0 {
    say("no game has that board size")
  } else {
    say("no game is left, so nothing was written")
  }
}

pub fn warnings(games: Collection) {
  for name in games.guessed_files {
    say("{name}: a game isn't UTF-8 and has no CA, so it was read as Windows-1252")
  }

  for unclear in games.unclear_results {
    about = "{unclear.game_name}: the result \"{unclear.written}\""
    say("{about} isn't understood, so it counts as no result")
  }
}

pub fn unwritable(error: io.Error) { say("can't write the tree: {error.unquoted()}") }

pub fn other_sizes(games: Collection) {
  if games.other_size_count == 0 { return }
  say("left out {games.other_size_count.with_noun("game", "games")} of another size")
}
