// These tests run the real main on a simulated machine.
import server/scenarios { CommandResult, read_file, run_command, start_command, write_file }
import ./command {
  both_merged, guess_warning, invalid_path, left_out, lesson, printed, refused, result_warning,
  small_tree, too_long, with_files, with_usual_files,
}

test "files are merged to standard output, or to --out" with scenarios {
  with_usual_files(() => {
    expect run_command("a.sgf b.sgf") == CommandResult { stdout: both_merged }
    expect run_command("a.sgf b.sgf --force -o lesson.sgf") == CommandResult {}
    expect read_file("lesson.sgf") == both_merged
  })
}

test "standard input is read if no file is named" with scenarios {
  with_usual_files(() => {
    expect run_command("", input: "(;RE[B+R];B[pd];W[dp])\n(;RE[W+R];B[dd];W[pp])")
      == CommandResult {
        stdout: both_merged
          .replace("a.sgf", "standard input #1")
          .replace("b.sgf", "standard input #2"),
      }
  })
}

test "a variation stays on the label that points to it" with scenarios {
  with_usual_files(() => {
    expect run_command("", input: "(;B[pd]LB[qf:A][nd:B](;W[qf])(;W[nd]))\n") == printed("""
      (;FF[4]GM[1]CA[UTF-8]SZ[19]C[1 game: Black won 0, White won 0, no result 1]
      ;B[pd]LB[nd:B][qf:A]
      (;W[qf]C[1 game: Black won 0, White won 0, no result 1

      End of standard input])
      (;W[nd]C[0 games (side variation)]))
      """)
  })
}

test "a variation stays on a label that comes after its fork" with scenarios {
  with_usual_files(() => {
    write_file(
      "a.sgf",
      "(;RE[B+R];B[dd](;W[fc]LB[cf:A]C[A is as good];B[pp])(;W[cf]C[At A];B[fd]TR[cf]))\n",
    )
    write_file("b.sgf", "(;RE[W+R];B[pd];W[nc])\n")
    expect run_command("a.sgf b.sgf") == printed("""
      (;FF[4]GM[1]CA[UTF-8]SZ[19]C[2 games: Black won 1, White won 1]
      ;B[pd]C[2 games: Black won 1, White won 1]
      (;W[qf]LB[nc:A]C[2 games: Black won 1, White won 1

      a.sgf:
      A is as good

      End of b.sgf: W+R]
      ;B[dp]C[1 game: Black won 1, White won 0

      End of a.sgf: B+R])
      (;W[nc]C[0 games (side variation)

      a.sgf:
      At A]
      ;B[pf]TR[nc]))
      """)
  })
}

test "a variation joins a game that played its moves, as its record is turned" with scenarios {
  with_usual_files(() => {
    write_file("a.sgf", "(;RE[B+R];B[pd](;W[dp];B[qp])(;W[qf]C[This joins b]))\n")
    write_file("b.sgf", "(;RE[W+R];B[dd];W[fc])\n")
    expect run_command("a.sgf b.sgf") == printed("""
      (;FF[4]GM[1]CA[UTF-8]SZ[19]C[2 games: Black won 1, White won 1]
      ;B[pd]C[2 games: Black won 1, White won 1]
      (;W[dp]C[1 game: Black won 1, White won 0]
      ;B[qp]C[End of a.sgf: B+R])
      (;W[qf]C[1 game: Black won 0, White won 1

      a.sgf:
      This joins b

      End of b.sgf: W+R]))
      """)
  })
}

test "if the main line leaves a choice of turn, a variation decides" with scenarios {
  records = "(;B[pd](;W[dp])(;W[nc]C[one]))\n(;B[dd](;W[pp])(;W[cf]C[two]))\n"
  with_usual_files(() => {
    expect run_command("", input: records) == printed("""
      (;FF[4]GM[1]CA[UTF-8]SZ[19]C[2 games: Black won 0, White won 0, no result 2]
      ;B[pd]C[2 games: Black won 0, White won 0, no result 2]
      (;W[dp]C[2 games: Black won 0, White won 0, no result 2

      End of standard input #1
      End of standard input #2])
      (;W[qf]C[0 games (side variation)

      standard input #1:
      one

      standard input #2:
      two]))
      """)
  })
}

test "an empty label gives way to another on its point" with scenarios {
  with_usual_files(() => {
    expect run_command("", input: "(;B[qd]LB[aa:][bb:])(;B[qd]LB[aa:A])\n") == printed("""
      (;FF[4]GM[1]CA[UTF-8]SZ[19]C[2 games: Black won 0, White won 0, no result 2]
      ;B[qd]LB[aa:A][bb:]C[2 games: Black won 0, White won 0, no result 2

      End of standard input #1
      End of standard input #2])
      """)
  })
}

test "every bad record is listed, and nothing is written" with scenarios {
  with_usual_files(() => {
    write_file("cut.sgf", "(;B[pd]\n;W[d")
    write_file("three.sgf", "(;B[zz])\n(;B[pd])\n(;\nGM[3])")
    expect run_command("cut.sgf a.sgf gone.sgf three.sgf --force -o lesson.sgf") == refused(1, [
      "cut.sgf:2: the value of W has no closing ]",
      "gone.sgf: no such file or folder",
      "three.sgf:1: B[zz] isn't on a 19x19 board",
      "three.sgf:4: GM[3] isn't Go or Gomoku",
      "nothing was written",
    ])
    expect read_file("lesson.sgf") == lesson
  })
}

test "different boards aren't mixed" with scenarios {
  with_usual_files(() => {
    write_file("five.sgf", "(;GM[4]SZ[19])")
    expect run_command("a.sgf small.sgf five.sgf") == refused(1, [
      "small.sgf:1: this game is 9x9 Go, but the first is 19x19 Go (choose one with --size)",
      "five.sgf:1: this game is 19x19 Gomoku, but the first is 19x19 Go",
      "nothing was written",
    ])
  })
}

test "--size picks the games, and says how many it left out" with scenarios {
  with_usual_files(() => {
    expect run_command("--size 19 small.sgf a.sgf b.sgf") == CommandResult {
      stdout: both_merged,
      stderr: "sgf-merge: left out 1 game of another size\n",
    }

    expect run_command("--size 13 a.sgf") == refused(1, ["no game has that board size"])
    expect run_command("--size 53 a.sgf").exit_code == 2
  })
}

test "a reader that goes away ends the tool with 141" with scenarios {
  with_usual_files(() => {
    process = start_command("a.sgf")
    process.close_output()
    expect process.wait_for_exit(1m) == 141
  })
}

// A game, and how many line breaks come before it and inside it.
data Spaced { is_bad: Bool, breaks_before: Breaks, breaks_inside: Breaks }
type Breaks = Int where 0 <= it <= 3

test "each bad game is listed with its own line" (games: List<Spaced>) with scenarios {
  var file = "(;B[zz])", lines: List<Int> = [1]
  for game in games {
    file.add("\n".repeat(game.breaks_before) + "(;C[" + "\r\n".repeat(game.breaks_inside) + "]")
    if game.is_bad { lines.push(file.count("\n") + 1) }
    file.add(if game.is_bad { "B[zz])" } else { "B[qd])" })
  }

  messages = lines.map(line => "a.sgf:{line}: B[zz] isn't on a 19x19 board")
  messages_and_verdict = messages.map(message => message[..]) + ["nothing was written"]
  with_usual_files(() => {
    write_file("a.sgf", file)
    expect run_command("a.sgf") == refused(1, messages_and_verdict)
  })
}

test "a result that isn't understood gets a warning, and the same tree" with scenarios {
  with_usual_files(() => {
    write_file("a.sgf", "(;RE[Black wins];B[qd])\n")
    write_file("b.sgf", "(;RE[Void]C[Played as 2 games: Black won 1, White won 1];B[qd])\n")
    expect run_command("a.sgf b.sgf") == CommandResult {
      stdout: """
        (;FF[4]GM[1]CA[UTF-8]SZ[19]C[2 games: Black won 0, White won 0, no result 2

        b.sgf:
        Played as 2 games: Black won 1, White won 1]
        ;B[qd]C[2 games: Black won 0, White won 0, no result 2

        End of a.sgf: Black wins
        End of b.sgf: Void])

        """,
      stderr: result_warning("a.sgf", "Black wins"),
    }
  })
}

table Spelling | text: Str     | is_decided: Bool | is_understood: Bool {
  resigned     | "B+R"         | true             | true
  spelled_out  | "white+2.5"   | true             | true
  drawn        | "Jigo"        | true             | true
  empty        | ""            | false            | true
  blank        | " "           | false            | true
  unknown      | "?"           | false            | true
  void         | "Void"        | false            | true
  loose_void   | ` \void `     | false            | true
  in_words     | "Black wins"  | false            | false
  no_plus      | "W 2.5"       | false            | false
  chinese      | "黑中盘胜"    | false            | false
  no_winner    | "+R"          | false            | false
  doubted      | "?+R"         | false            | false
  void_and_win | "Void, B won" | false            | false
}

data Scored { spelling: Spelling?, is_left_out: Bool }
type ScoredFile = List<Scored> where 1 <= it.size <= 4

fn Scored.text(self) -> Text {
  result = if @spelling is some(spelling) { "RE[{spelling.text}]" } else { "" }
  "(;SZ[{if @is_left_out { 9 } else { 19 }}]PB[Ann]{result};B[ee](;W[aa])(;W[bb]RE[Lost]))"
}

test "each merged game with no result either says so itself, or gets a warning" (
  files: [ScoredFile; 2],
) with scenarios {
  var expected = "", undecided_count = 1
  for number, games in files {
    for index, game in games {
      if game.is_left_out { continue }
      if game.spelling?.is_decided != true { undecided_count += 1 }
      if game.spelling is some(spelling) and not spelling.is_understood {
        name = if games.size == 1 { "{number}.sgf" } else { "{number}.sgf #{index + 1}" }
        expected.add(result_warning(name, spelling.text))
      }
    }
  }

  with_usual_files(() => {
    for number, games in files {
      write_file("{number}.sgf", games.map(game => game.text()).join(""))
    }

    result = run_command("--size 19 --depth 0 lesson.sgf 0.sgf 1.sgf ./0.sgf")
    expect result.exit_code == 0 and result.stderr.cut_text("sgf-merge: left out ").0 == expected
    expect result.stdout.lines()[0].ends_with(", no result {undecided_count}")
  })
}

test "a result's warning is one line of UTF-8, and isn't given if nothing is merged"
    with scenarios {
  with_usual_files(() => {
    write_file("a.sgf", concat(["(;CA[latin1]RE[Wei", [0xdf], "\ngewinnt])"]))
    expect run_command("a.sgf").stderr == result_warning("a.sgf", `Weiß\x0agewinnt`)
    expect run_command("a.sgf gone.sgf")
      == refused(1, ["gone.sgf: no such file or folder", "nothing was written"])
  })
}

test "a fork dims what each of its lines dims" with scenarios {
  with_usual_files(() => {
    expect run_command("", input: "(;B[qd]DD[aa];W[dd](;DD[bb];B[pp])(;B[dp]))\n") == printed("""
      (;FF[4]GM[1]CA[UTF-8]SZ[19]C[1 game: Black won 0, White won 0, no result 1]
      ;B[qd]DD[aa]
      ;W[dd]DD[aa][bb]
      (;B[pp]DD[bb]C[1 game: Black won 0, White won 0, no result 1

      End of standard input])
      (;B[dp]DD[aa]C[0 games (side variation)]))
      """)
  })
}

test "messages come in order, and each kind of failure ends them" with scenarios {
  with_usual_files(() => {
    write_file("odd.sgf", concat(["(;RE[won]C[caf", [0xe9], "])", small_tree]))
    saved = left_out(["odd.sgf"])
    warnings = guess_warning("odd.sgf") + result_warning("odd.sgf", "won")
    inputs = "--size 19 small.sgf odd.sgf"
    expect run_command("{inputs} -o new.sgf")
      == CommandResult { stderr: saved + warnings + "sgf-merge: left out 1 game of another size\n" }

    // The first --out fails as it's checked, and the second only as it's saved.
    (out, reason) = each((too_long, invalid_path), ("gone/tree.sgf", "no such file or folder"))
    expect run_command("{inputs} -o {out}") == CommandResult {
      exit_code: 3,
      stderr: saved + warnings + "sgf-merge: can't write the tree: {out}: {reason}\n",
    }

    expect run_command("{inputs} gone.sgf -o {out}") == refused(1, [
      "odd.sgf: left out a saved tree",
      "gone.sgf: no such file or folder",
      "nothing was written",
    ])

    expect run_command("{inputs} gone.sgf -o new.sgf") == run_command("a.sgf -o new.sgf")
  })
}

test "Gomoku games are counted by results that are escaped, wrapped or spelled out" with scenarios {
  records = """
    (;GM[4]RE[B\\+R];B[hh];W[ig];B[gg])
    (;GM[4]RE[Ji\\
    go];B[hh];W[gi];B[ii])
    (;GM[4]RE[White+T];B[hh];W[hg])

    """
  with_files([("five.sgf", records)], () => {
    expect run_command("five.sgf") == printed("""
      (;FF[4]GM[4]CA[UTF-8]SZ[15]C[3 games: Black won 1, White won 1, drawn 1]
      ;B[hh]C[3 games: Black won 1, White won 1, drawn 1]
      (;W[ig]C[2 games: Black won 1, White won 0, drawn 1]
      ;B[ii]C[2 games: Black won 1, White won 0, drawn 1

      End of five.sgf #1: B\\+R
      End of five.sgf #2: Ji\\
      go])
      (;W[ih]C[1 game: Black won 0, White won 1

      End of five.sgf #3: White+T]))
      """)
  })
}

test "a record in the oldest format has its marks turned on an even board" with scenarios {
  record = "(;SiZe[10]REsult[];Black[cb]Letters[aa][ba]Marked[cb]AR[aa:cb]LN[cb:aa]SQ[ai:bj]"
    + ";White[tt]REsult[W+R])\n"
  with_files([("a.sgf", record)], () => {
    expect run_command("a.sgf") == printed("""
      (;FF[4]GM[1]CA[UTF-8]SZ[10]C[1 game: Black won 0, White won 1]
      ;B[ic]MA[ic]SQ[aa][ab][ba][bb]LB[ja:a][jb:b]AR[ja:ic]LN[ja:ic]
      ;W[]C[End of a.sgf: W+R])
      """)
  })
}

test "a game that dims nothing ends the dimming only on its own branch" with scenarios {
  with_usual_files(() => {
    write_file("a.sgf", "(;RE[B+R];B[qd]DD[aa];W[dd](;B[pp])(;B[dp]))\n")
    write_file("b.sgf", "(;RE[W+R];B[qd]DD[];W[dp])\n")
    expect run_command("a.sgf b.sgf") == printed("""
      (;FF[4]GM[1]CA[UTF-8]SZ[19]C[2 games: Black won 1, White won 1]
      ;B[qd]DD[aa]C[2 games: Black won 1, White won 1]
      (;W[dd]C[1 game: Black won 1, White won 0]
      (;B[pp]C[1 game: Black won 1, White won 0

      End of a.sgf: B+R])
      (;B[dp]C[0 games (side variation)]))
      (;W[dp]DD[]C[1 game: Black won 0, White won 1

      End of b.sgf: W+R]))
      """)
  })
}
