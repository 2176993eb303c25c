import server/scenarios { run_command, write_file }
import ./command { printed, with_usual_files }
import ./samples { describe_lines, sample }

fn standard(text: Str) -> Text { describe_lines(standard_game(sample(text))) }

test "a game starts at the upper right, however it was recorded" {
  first = each("cd", "cp", "dc", "dq", "pc", "pq", "qd", "qp")
  expect standard("(;B[{first}])") == "Bqd"
}

test "the first move that breaks the symmetry decides" {
  expect standard(each("(;B[jj];W[];B[dp];W[pd];B[cn])", "(;B[jj];W[];B[pp];W[dd];B[nq])"))
    == "Bjj W- Bpd Wdp Bqf"
}

test "handicap stones are a set, and turn with the moves" {
  expect standard(each("(;AB[pd][dp];W[dd];B[fc])", "(;AB[pp][dd];W[dp];B[cn])"))
    == "(dp,pd//) Wpp Bqn"
}

test "an even board turns about the middle of a square" {
  expect standard("(;SZ[4];B[bc];W[ac])") == "Bcb Wdb"
}

test "a variation turns with its game" {
  expect standard("(;B[cp];W[dd](;B[pp])(;B[pd](;W[ep])(;W[eq])))")
    == "Bqd Wpp Bdd | 0.2: Bdp Wod | 1.1: Woc"
}

test "a variation from a symmetric position turns with its game too" {
  expect standard("(;B[pd](;W[nc])(;W[dd];B[cf]))") == "Bpd Wqf | 0.1: Wpp Bnq"
  expect standard("(;B[pd](;W[qf])(;W[dd];B[cf]))") == "Bpd Wqf | 0.1: Wdd Bcf"
}

test "the main line's marks choose the turn before a variation does" {
  expect standard("(;B[pd](;W[dp]TR[qf])(;W[nc]))") == "Bpd Wdp | 0.1: Wnc"
}

test "a variation's stones choose before its marks, and its marks before the next variation" {
  expect standard("(;B[pd](;W[dp])(;W[jj]TR[qf];B[nc]))") == "Bpd Wdp | 0.1: Wjj Bqf"
  expect standard("(;B[pd](;W[dp])(;W[jj]TR[qf])(;W[nc]))") == "Bpd Wdp | 0.1: Wjj | 0.1: Wnc"
}

test "variations choose in the order that they're written, wherever they fork" {
  expect standard("(;B[pd](;W[dp](;B[jj])(;B[nc]))(;W[qf]))") == "Bpd Wdp Bjj | 0.2: Bqf | 0.1: Wnc"
}

// ---- Through the command

test "a variation stays on the label that points to it" with scenarios {
  with_usual_files(() => {
    expect run_command("", input: "(;B[pd]LB[qf:A][nd:B](;W[qf])(;W[nd]))\n") == printed("""
      (;FF[4]GM[1]CA[UTF-8]SZ[19]C[1 game: Black won 0, White won 0, no result 1]
      ;B[pd]LB[nd:B][qf:A]
      (;W[qf]C[1 game: Black won 0, White won 0, no result 1

      End of standard input])
      (;W[nd]C[0 games (side variation)]))
      """)
  })
}

test "a variation stays on a label that comes after its fork" with scenarios {
  with_usual_files(() => {
    write_file(
      "a.sgf",
      "(;RE[B+R];B[dd](;W[fc]LB[cf:A]C[A is as good];B[pp])(;W[cf]C[At A];B[fd]TR[cf]))\n",
    )
    write_file("b.sgf", "(;RE[W+R];B[pd];W[nc])\n")
    expect run_command("a.sgf b.sgf") == printed("""
      (;FF[4]GM[1]CA[UTF-8]SZ[19]C[2 games: Black won 1, White won 1]
      ;B[pd]C[2 games: Black won 1, White won 1]
      (;W[qf]LB[nc:A]C[2 games: Black won 1, White won 1

      a.sgf:
      A is as good

      End of b.sgf: W+R]
      ;B[dp]C[1 game: Black won 1, White won 0

      End of a.sgf: B+R])
      (;W[nc]C[0 games (side variation)

      a.sgf:
      At A]
      ;B[pf]TR[nc]))
      """)
  })
}

test "a variation joins a game that played its moves, as its record is turned" with scenarios {
  with_usual_files(() => {
    write_file("a.sgf", "(;RE[B+R];B[pd](;W[dp];B[qp])(;W[qf]C[This joins b]))\n")
    write_file("b.sgf", "(;RE[W+R];B[dd];W[fc])\n")
    expect run_command("a.sgf b.sgf") == printed("""
      (;FF[4]GM[1]CA[UTF-8]SZ[19]C[2 games: Black won 1, White won 1]
      ;B[pd]C[2 games: Black won 1, White won 1]
      (;W[dp]C[1 game: Black won 1, White won 0]
      ;B[qp]C[End of a.sgf: B+R])
      (;W[qf]C[1 game: Black won 0, White won 1

      a.sgf:
      This joins b

      End of b.sgf: W+R]))
      """)
  })
}

test "if the main line leaves a choice of turn, a variation decides" with scenarios {
  records = "(;B[pd](;W[dp])(;W[nc]C[one]))\n(;B[dd](;W[pp])(;W[cf]C[two]))\n"
  with_usual_files(() => {
    expect run_command("", input: records) == printed("""
      (;FF[4]GM[1]CA[UTF-8]SZ[19]C[2 games: Black won 0, White won 0, no result 2]
      ;B[pd]C[2 games: Black won 0, White won 0, no result 2]
      (;W[dp]C[2 games: Black won 0, White won 0, no result 2

      End of standard input #1
      End of standard input #2])
      (;W[qf]C[0 games (side variation)

      standard input #1:
      one

      standard input #2:
      two]))
      """)
  })
}
