// Helpers for the tests that run the real main on a simulated machine. What only one subject needs
// is in that subject's file.
import server/scenarios { CommandResult }
import ./main

// Runs the scene on a machine that has just these files.
pub fn with_files(files: [(Str, [u8])], scene: fn()) {
  scenarios.run(main.main, autostart: false, files: files, scene)
}

pub fn with_usual_files(scene: fn()) {
  with_files(
    [
      ("a.sgf", "(;RE[B+R];B[pd];W[dp])"),
      ("b.sgf", "(;RE[W+R];B[dd];W[pp])"),
      ("small.sgf", "(;SZ[9]RE[0];B[ee])"),
      ("lesson.sgf", lesson),
    ],
    scene,
  )
}

// A game with no moves and no result.
pub const lesson = "(;C[a lesson])"

// The tree of the usual a.sgf and b.sgf.
pub const both_merged = """
  (;FF[4]GM[1]CA[UTF-8]SZ[19]C[2 games: Black won 1, White won 1]
  ;B[pd]C[2 games: Black won 1, White won 1]
  ;W[dp]C[2 games: Black won 1, White won 1

  End of a.sgf: B+R
  End of b.sgf: W+R])

  """

pub const by_ann = "(;PB[Ann]PW[Bo]KM[6.5]RE[B+R];B[qd];W[dd])\n"

pub const first_game = "(;PB[Ann]PW[Bo]RE[B+R];B[qd];W[dd]C[solid])\n"
pub const second_game = "(;RE[W+2.5];B[dc];W[dp];B[pp])\n"

// The tree of `first_game` alone.
pub const last_week = """
  (;FF[4]GM[1]CA[UTF-8]SZ[19]C[1 game: Black won 1, White won 0]
  ;B[qd]
  ;W[dd]C[games/a.sgf, Ann vs Bo:
  solid

  End of games/a.sgf, Ann vs Bo: B+R])

  """

// The tree of `first_game` and `second_game`.
pub const this_week = """
  (;FF[4]GM[1]CA[UTF-8]SZ[19]C[2 games: Black won 1, White won 1]
  ;B[qd]C[2 games: Black won 1, White won 1]
  ;W[dd]C[2 games: Black won 1, White won 1

  games/a.sgf, Ann vs Bo:
  solid

  End of games/a.sgf, Ann vs Bo: B+R]
  ;B[dp]C[1 game: Black won 0, White won 1

  End of games/b.sgf: W+2.5])

  """

pub const small_tree = "(;FF[4]GM[1]CA[UTF-8]SZ[9]C[1 game: Black won 0, White won 0, drawn 1]\n;B[ee]C[End of s.sgf: 0])\n"

// Runs the scene on a folder that has two games, and two trees that were saved earlier.
pub fn with_saved_trees(scene: fn()) {
  with_files(
    [
      ("games/9x9.sgf", small_tree),
      ("games/a.sgf", first_game),
      ("games/b.sgf", second_game),
      ("games/tree.sgf", last_week),
    ],
    scene,
  )
}

pub const too_long = "x".repeat(300) + ".sgf"
pub const invalid_path = "the path or the operation is invalid"

pub fn printed(tree: Str) -> CommandResult { CommandResult { stdout: "{tree}\n" } }

pub fn refused(exit_code: u8, messages: [Str]) -> CommandResult {
  CommandResult { exit_code, stderr: messages.map(line => "sgf-merge: {line}\n").join("") }
}

// Expects a wrong command line, or an --out that has to be kept.
pub fn expect_refusal(result: CommandResult, words: Str) {
  expect result.exit_code == 2 and result.stdout == "" and result.stderr.contains(words)
}

pub fn left_out(names: [Str]) -> Text {
  names.map(name => "sgf-merge: {name}: left out a saved tree\n").join("")
}

pub const no_game_is_left = "no game is left, so nothing was written"

pub fn guess_warning(name: Str) -> Text {
  "sgf-merge: {name}: a game isn't UTF-8 and has no CA, so it was read as Windows-1252\n"
}

pub fn result_warning(name: Str, result: Str) -> Text {
  "sgf-merge: {name}: the result \"{result}\" isn't understood, so it counts as no result\n"
}
