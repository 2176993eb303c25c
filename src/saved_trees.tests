import server/scenarios { CommandResult, read_file, run_command, write_file }
import ./collection { Collection }
import ./command {
  both_merged, last_week, left_out, no_game_is_left, refused, small_tree, this_week,
  with_saved_trees, with_usual_files,
}
import ./cut { Limits }
import ./records { Study }
import ./samples { merged }
import ./write

fn tree_of(files: [(Str, Str)]) -> Text {
  var games = Collection.new(none)
  for (name, contents) in files { games.add_file(name, contents) }
  expect games.problems.is_empty()
  write.to_sgf(games.tree else panic("there's a game"))
}

// The earlier tree is of other games, which are usually on another board.
test "no tree that the program writes changes the next, wherever it's put among the records" (
  study: Study,
  earlier: Study,
  limits: Limits,
  place: u8,
) {
  saved = merged(earlier.texts(), limits)
  texts = study.texts()
  records = texts.join("")
  expected = tree_of([("a.sgf", records)])
  expect tree_of([("old.sgf", saved), ("a.sgf", records), ("tree.sgf", expected)]) == expected

  // `cat *.sgf` puts it in one stream with the games.
  at = Int(place) % (texts.size + 1)
  joined = texts[..at].join("") + saved + texts[at..].join("")
  expect tree_of([("a.sgf", joined)]) == expected
}

fn is_saved(text: Str) -> Bool { is_saved_tree(sgf.parse(text)[0]) }

test "a first comment that begins with a count makes a saved tree" {
  comment = each(
    "1 game: Black won 0, White won 0, no result 1",
    "1000 games: Black won 600, White won 400\n\na.sgf:\nA final",
    "2 games: Black won 1, White won 1. This is the third.",
    "2 games\\: Black won 1, Whi\\\r\nte won 1",
  )

  expect is_saved("(;{each("", "SZ[19:13]", "GM[3]", "B[zz]", "GC[a]C[]")}C[{comment}];B[qd])")
}

// The open bracket takes in the start of the tree, whose count is then on the first node.
test "a record that breaks off in its first node becomes part of a tree that follows it" {
  expect are_only_saved_trees("(;B[" + merged(["(;B[qd])"]))
  expect not are_only_saved_trees("(;B[qd];W[" + merged(["(;B[qd])"]))
}

test "anything else is a game" {
  count = "2 games: Black won 1, White won 1"
  expect not is_saved(
    each(
      "(;)",
      "(;C[Played as {count}])",
      "(;C[ {count}])",
      "(;GC[{count}]N[{count}])",
      "(;C[a]C[{count}])",
      "(;;C[{count}])",
      "(;(;B[qd])(;C[{count}]))",
      "(;C[2 games])",
      "(;C[2 games: Black won both, White won 0])",
      "(;C[2 games: Black won 1, White won one])",
      "(;C[2 game: Black won 1, White won 1])",
      "(;C[1 games: Black won 1, White won 0])",
      "(;C[ games: Black won 1, White won 1])",
    )
  )
}

// ---- Through the command

test "a saved tree is left out with a word, whatever its board" with scenarios {
  with_saved_trees(() => {
    expect run_command("games {each("", "--size 19")}")
      == CommandResult { stdout: this_week, stderr: left_out(["games/9x9.sgf", "games/tree.sgf"]) }
  })
}

test "if only saved trees are given, nothing is written" with scenarios {
  with_saved_trees(() => {
    expect run_command("games/tree.sgf {each("", "--size 9", "-o new.sgf")}")
      == refused(1, ["games/tree.sgf: left out a saved tree", no_game_is_left])
    expect run_command("", input: last_week + small_tree)
      == refused(1, ["standard input: left out a saved tree", no_game_is_left])
    expect read_file("new.sgf") is none
  })
}

test "a file gets one line for its saved trees, and its games are still read" with scenarios {
  with_usual_files(() => {
    write_file("a.sgf", last_week + "(;RE[B+R];B[pd];W[dp])" + small_tree)
    expect run_command("a.sgf b.sgf ./a.sgf")
      == CommandResult { stdout: both_merged, stderr: left_out(["a.sgf"]) }

    write_file("a.sgf", last_week + "(;B[zz])")
    expect run_command("a.sgf") == refused(1, [
      "a.sgf: left out a saved tree",
      "a.sgf:7: B[zz] isn't on a 19x19 board",
      "nothing was written",
    ])
  })
}

test "a saved tree between two games on standard input takes no number" with scenarios {
  with_usual_files(() => {
    expect run_command("", input: "(;RE[B+R];B[qd])\n{small_tree}(;RE[W+R];B[dc])\n")
      == CommandResult {
        stdout: """
          (;FF[4]GM[1]CA[UTF-8]SZ[19]C[2 games: Black won 1, White won 1]
          ;B[qd]C[2 games: Black won 1, White won 1

          End of standard input #1: B+R
          End of standard input #2: W+R])

          """,
        stderr: left_out(["standard input"]),
      }
  })
}
