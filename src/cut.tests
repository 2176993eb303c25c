import server/scenarios { CommandResult, run_command, write_file }
import ./command { both_merged, expect_refusal, printed, refused, with_usual_files }
import ./samples { merged }

test "a side variation is cut at the same depth, and adds no paragraph" {
  expect merged(["(;RE[0];B[qd](;W[dd])(;W[dp];B[pp]))"], Limits { depth: 2 }) == """
    (;FF[4]GM[1]CA[UTF-8]SZ[19]C[1 game: Black won 0, White won 0, drawn 1]
    ;B[qd]
    (;W[dd]C[1 game: Black won 0, White won 0, drawn 1

    End of game: 0 (notes cut)])
    (;W[dp]C[0 games (side variation)]))
    """
}

test "a branch that's left alone has no parentheses" {
  expect merged(["(;RE[0](;B[qd])(;AB[dp][pd];W[dd]))"], Limits { depth: 0 }) == """
    (;FF[4]GM[1]CA[UTF-8]SZ[19]C[1 game: Black won 0, White won 0, drawn 1

    Cut here, 1 game: Black won 0, White won 0, drawn 1
    Goes on in game: 0 (notes cut)]
    ;AB[dp][pd]C[0 games (side variation)])
    """
}

test "cut games are in the order read, whichever branches they go on in" {
  games: List<Text> = [
    "(;PB[a];B[qd];W[dd])", "(;PB[b];B[jj])", "(;PB[c];B[qd])", "(;PB[d];B[qd];W[dd])",
  ]
  expect merged(games, Limits { depth: 0 }) == """
    (;FF[4]GM[1]CA[UTF-8]SZ[19]C[4 games: Black won 0, White won 0, no result 4

    Cut here, 4 games: Black won 0, White won 0, no result 4
    Goes on in game, a vs ?
    Goes on in game, b vs ?
    Goes on in game, c vs ?
    Goes on in game, d vs ?])
    """
}

test "a move beyond the cut still decides a record's turn" {
  expect merged(["(;B[pd]TR[qf];W[nc])"], Limits { depth: 1 }).contains(";B[pd]TR[nc]")
}

fn loses_a_note(record: Str, depth: Depth) -> Bool {
  merged([record], Limits { depth }).contains(" (notes cut)]")
}

test "a comment, a name, a verdict or a mark beyond the cut is a lost note" {
  note = each("C[a]", "GC[a]", "N[a]", "BM[1]", "TR[aa]", "LB[aa:]", "L[aa]", "DD[aa]", "DD[]")
  expect loses_a_note("(;B[qd];W[dd]{note})", 1) and loses_a_note("(;B[qd];W[dd];{note})", 1)
  expect not loses_a_note("(;B[qd];{note};W[dd])", 1)
}

test "what's empty or dropped isn't a note" {
  expect not loses_a_note("(;B[qd];W[dd]{each("C[]", "N[]", "TR[]", "BL[30]", "V[1]", "")})", 1)
}

test "a side variation's step is a note, even if the main line has it too" {
  step = each("B[dp]", "B[pp]", "B[]", "AB[aa]")
  expect loses_a_note("(;B[qd];W[dd](;B[pp])(;{step}))", 1)
  expect not loses_a_note("(;B[qd](;W[dd];B[pp])(;W[dd]))", 2)
}

test "a dimming that only lasts beyond the cut isn't a lost note" {
  expect not loses_a_note("(;B[qd]DD[aa];W[dd](;B[pp])(;))", 1)
  expect loses_a_note("(;B[qd]DD[aa];W[dd](;B[pp])(;{each("DD[aa]", "C[a]")}))", 1)
}

test "only the record that loses a note is marked, though another has its title and moves" {
  expect merged(["(;B[qd])", "(;B[qd]C[a])", "(;B[qd])"], Limits { depth: 0 })
    .ends_with("Goes on in game\nGoes on in game (notes cut)\nGoes on in game])")
}

test "once its rival is cut, a game's branch doesn't repeat the count" {
  expect merged(["(;RE[0];B[qd](;W[dd])(;W[dp]))"], Limits { min_games: 1 }) == """
    (;FF[4]GM[1]CA[UTF-8]SZ[19]C[1 game: Black won 0, White won 0, drawn 1]
    ;B[qd]
    ;W[dd]C[End of game: 0 (notes cut)])
    """
}

// Returns the moves that stay of a record that's too rare to stay but for its notes.
fn spared_moves(record: Str) -> Text {
  tree = merged([record], Limits { depth: 3, min_games: 2, keeps_notes: true })
  tree.lines().filter_map(line => line.trim_prefix("(").strip_prefix(";")?.cut('[').0).join(" ")
}

test "a dimming spares a position only where the record writes it" {
  expect spared_moves("(;B[qd]DD[aa];W[dd];B[pp](;W[dp])(;))") == "FF B"
  expect spared_moves("(;B[qd]DD[aa];W[dd]DD[];B[pp])") == "FF B W"
}

test "a side variation spares a position that a game played too" {
  expect spared_moves("(;B[qd](;W[dd];B[pp])(;W[dd]))") == "FF B W"
}

test "a side variation that begins beyond the depth spares nothing" {
  expect spared_moves("(;B[qd];W[dd];B[pp](;W[dp])(;W[dq]))") == "FF"
  expect spared_moves("(;B[qd];W[dd];B[pp](;W[dp])(;AW[dq]))") == "FF B W B AW"
}

// ---- Through the command

test "--depth counts a pass and not a setup" with scenarios {
  records = "(;RE[W+R]AB[dp][pd];W[];AB[jj];B[qq])\n(;RE[B+R];B[pd]TR[qf];W[nc])\n"
  with_usual_files(() => {
    expect run_command("--depth 1", input: records) == printed("""
      (;FF[4]GM[1]CA[UTF-8]SZ[19]C[2 games: Black won 1, White won 1]
      (;AB[dp][pd]C[1 game: Black won 0, White won 1]
      ;W[]
      ;AB[jj]C[Cut here, 1 game: Black won 0, White won 1
      Goes on in standard input #1: W+R])
      (;B[pd]TR[nc]C[1 game: Black won 1, White won 0

      Cut here, 1 game: Black won 1, White won 0
      Goes on in standard input #2: B+R]))
      """)
  })
}

test "a bad move beyond the cut still stops the run" with scenarios {
  with_usual_files(() => {
    write_file("a.sgf", "(;B[qd];W[dd]\n;B[zz])\n")
    expect run_command("--depth 1 a.sgf")
      == refused(1, ["a.sgf:2: B[zz] isn't on a 19x19 board", "nothing was written"])
  })
}

test "--depth takes a whole number from 0 up" with scenarios {
  with_usual_files(() => {
    expect_refusal(run_command("a.sgf --depth {each("-1", "1.5", "two", "''", "")}"), "--depth")
    expect run_command("a.sgf b.sgf --depth 9223372036854775807")
      == CommandResult { stdout: both_merged }
  })
}

fn write_four_games() {
  write_file(
    "a.sgf",
    `(;PB[Ann]PW[Bo]RE[B+R];B[qd];W[dd]C[Bo [2k\]: solid];B[pq];W[dp]C[Too slow])`,
  )
  write_file("b.sgf", "(;RE[W+2.5];B[dc];W[dp];B[pp])\n")
  write_file("c.sgf", "(;RE[0];B[qd];W[dd])\n")
  write_file("d.sgf", "(;RE[W+R];B[dd]TR[dd];W[pp];B[pd])\n")
}

test "--depth names the games that it cuts, and marks those that lose notes" with scenarios {
  with_usual_files(() => {
    write_four_games()
    expect run_command("--depth 2 a.sgf b.sgf c.sgf d.sgf") == printed("""
      (;FF[4]GM[1]CA[UTF-8]SZ[19]C[4 games: Black won 1, White won 2, drawn 1]
      (;B[qd]C[3 games: Black won 1, White won 1, drawn 1]
      ;W[dd]C[3 games: Black won 1, White won 1, drawn 1

      a.sgf, Ann vs Bo:
      Bo [2k\\]: solid

      End of c.sgf: 0

      Cut here, 2 games: Black won 1, White won 1
      Goes on in a.sgf, Ann vs Bo: B+R (notes cut)
      Goes on in b.sgf: W+2.5])
      (;B[pd]TR[pd]C[1 game: Black won 0, White won 1]
      ;W[dp]C[Cut here, 1 game: Black won 0, White won 1
      Goes on in d.sgf: W+R]))
      """)
  })
}

test "--min-games leaves out the positions that too few games reach" with scenarios {
  with_usual_files(() => {
    write_four_games()
    expect run_command("--min-games 2 a.sgf b.sgf c.sgf d.sgf") == printed("""
      (;FF[4]GM[1]CA[UTF-8]SZ[19]C[4 games: Black won 1, White won 2, drawn 1

      Cut here, 1 game: Black won 0, White won 1
      Goes on in d.sgf: W+R (notes cut)]
      ;B[qd]C[3 games: Black won 1, White won 1, drawn 1]
      ;W[dd]C[3 games: Black won 1, White won 1, drawn 1

      a.sgf, Ann vs Bo:
      Bo [2k\\]: solid

      End of c.sgf: 0

      Cut here, 2 games: Black won 1, White won 1
      Goes on in a.sgf, Ann vs Bo: B+R (notes cut)
      Goes on in b.sgf: W+2.5])
      """)
  })
}

test "--min-games 1 leaves out just the positions that no game played" with scenarios {
  with_usual_files(() => {
    write_file("a.sgf", "(;RE[B+R];B[qd](;W[dd])(;W[dp]C[Or here]))\n")
    write_file("b.sgf", "(;RE[W+R];B[qd];W[dp](;B[pp])(;B[dd]))\n")
    expect run_command("--min-games 1 a.sgf b.sgf") == printed("""
      (;FF[4]GM[1]CA[UTF-8]SZ[19]C[2 games: Black won 1, White won 1]
      ;B[qd]C[2 games: Black won 1, White won 1]
      (;W[dd]C[1 game: Black won 1, White won 0

      End of a.sgf: B+R])
      (;W[dp]C[1 game: Black won 0, White won 1

      a.sgf:
      Or here]
      ;B[pp]C[End of b.sgf: W+R (notes cut)]))
      """)
  })
}

test "the root stays, and a game that's left out or repeated doesn't count" with scenarios {
  with_usual_files(() => {
    write_file("a.sgf", "(;SZ[9]C[Lesson 1];B[ee];W[eg])\n")
    write_file("b.sgf", "(;SZ[19]RE[B+R];B[ee])\n")
    expect run_command("--size 9 --min-games 2 a.sgf b.sgf ./a.sgf") == CommandResult {
      stdout: """
        (;FF[4]GM[1]CA[UTF-8]SZ[9]C[1 game: Black won 0, White won 0, no result 1

        a.sgf:
        Lesson 1

        Cut here, 1 game: Black won 0, White won 0, no result 1
        Goes on in a.sgf])

        """,
      stderr: "sgf-merge: left out 1 game of another size\n",
    }
  })
}

test "--min-games takes a whole number from 1 up" with scenarios {
  with_usual_files(() => {
    number = each("0", "-1", "1.5", "two", "''", "")
    expect_refusal(run_command("a.sgf --min-games {number}"), "--min-games")
  })
}

test "--keep-notes spares the notes within the depth, and what leads to them" with scenarios {
  with_usual_files(() => {
    write_file("a.sgf", "(;RE[B+R];B[qd];W[dd];B[pq]C[Good];W[dp];B[cn]C[Beyond the depth])\n")
    write_file("b.sgf", "(;RE[W+R];B[qd];W[dd]LB[oc:A](;B[dp];W[pp])(;B[oc];W[pp];B[dp]))\n")
    write_file("c.sgf", "(;RE[B+T];B[qd]DD[aa];W[dp];B[pp];W[dc]C[]BL[30])\n")
    expect run_command("--depth 4 --min-games 2 --keep-notes a.sgf b.sgf c.sgf") == printed("""
      (;FF[4]GM[1]CA[UTF-8]SZ[19]C[3 games: Black won 2, White won 1]
      ;B[qd]DD[aa]C[3 games: Black won 2, White won 1

      Cut here, 1 game: Black won 1, White won 0
      Goes on in c.sgf: B+T]
      ;W[dd]DD[]LB[oc:A]C[2 games: Black won 1, White won 1

      Cut here, 1 game: Black won 0, White won 1
      Goes on in b.sgf: W+R (notes cut)]
      (;B[pq]C[1 game: Black won 1, White won 0

      a.sgf:
      Good

      Cut here, 1 game: Black won 1, White won 0
      Goes on in a.sgf: B+R (notes cut)])
      (;B[oc]C[0 games (side variation)]
      ;W[pp]))
      """)
  })
}

test "--keep-notes does nothing without --min-games" with scenarios {
  with_usual_files(() => {
    write_four_games()
    others = "{each("", "--depth 0", "--depth 2")} a.sgf b.sgf c.sgf d.sgf"
    expect run_command("--keep-notes {others}") == run_command(others)
  })
}

test "--help describes the options that cut the tree" with scenarios {
  with_usual_files(() => {
    expect run_command("--help").stdout.contains(each("--depth N", "--min-games N", "--keep-notes"))
  })
}
