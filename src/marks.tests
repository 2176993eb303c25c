import server/scenarios { run_command }
import ./command { printed, with_files, with_usual_files }
import ./samples { merged, sample }

// Returns the marks that are written after Black's first move.
fn first_marks(texts: [Text]) -> Text {
  (_, some(rest)) = merged(texts).cut_text(";B[qd]") else panic("the games start at a 3-4 point")
  rest.cut_text("C[").0
}

test "every kind of mark turns with the stones" {
  expect first_marks([
    "(;B[dc]CR[dc]MA[aa]SQ[ab:ac]TR[ba]SL[ca]TB[da]TW[ea]DD[fa]LB[ga:A]AR[aa:ab]LN[aa:ab])",
  ]) == "CR[qd]MA[sa]SQ[qa][ra]TR[sb]SL[sc]TB[sd]TW[se]DD[sf]LB[sg:A]AR[sa:ra]LN[sa:ra]"
}

test "marks from several games are all kept, and each only once" {
  expect first_marks([
    "(;B[qd]TR[aa]LB[bb:B][cc:1]LN[aa:bb]AR[aa:bb])",
    "(;B[cd]TR[sa]CR[sa];LB[rb:A][qc:1]LN[rb:sa]AR[rb:sa])",
  ]) == "CR[aa]TR[aa]LB[bb:A/B][cc:1]AR[aa:bb][bb:aa]LN[bb:aa]"
}

table Label | text: Str {
  empty     | ""
  first     | "A"
  second    | "B"
  slash     | "/"
}

test "a point shows each text that it was given, once, with a slash only between two" (
  first: Label,
  more: List<Label>,
) {
  labels = [first] + more
  games = labels.map(label => "(;B[qd]LB[aa:{label.text}])")
  texts = ["/", "A", "B"].filter(text => labels.any(label => label.text == text))
  expect first_marks(games) == "LB[aa:{texts.join("/")}]"
}

test "a label's text is left as it was" {
  expect first_marks([`(;B[qd]LB[aa:[x\]:\:dd])`]) == `LB[aa:[x\]:\:dd]`
}

test "marks on a symmetric position turn with the moves that follow" {
  expect merged(["(;TR[dp]LB[cn:A];B[dp];W[cn])"]).contains("TR[pd]LB[qf:A]")
}

test "if the moves are symmetric to the end, the marks decide the turn" {
  expect merged([each("(;B[pd]TR[nc])", "(;B[pd]TR[qf])", "(;B[dp]TR[cn])")])
    .contains("B[pd]TR[qf]")
}

test "an empty list is dropped, unless it ends a dimming" {
  expect first_marks(["(;B[qd]TB[]LB[]DD[])"]) == "DD[]"
  expect first_marks(["(;B[qd]DD[])", "(;B[qd]DD[aa])"]) == "DD[aa]"
}

test "an empty list of old letters, or a blank one of labels, is dropped too" {
  expect first_marks([each("(;B[qd]L[])", "(;B[qd]LB[ ])")]) == ""
}

test "older marks become today's" {
  expect first_marks(["(;B[qd]M[aa]L[cc][bb])"]) == "MA[aa]LB[bb:b][cc:a]"
}

test "a mark that can't be turned is refused" {
  mark = each("TR[zz]", "LB[zz:A]", "LB[aa]", "AR[aa:zz]", "LN[aa]", "L[zz]")
  expect sample("(;{mark})") fails sgf.Problem { offset: 2, .. }
}

// ---- Through the command

test "an empty label gives way to another on its point" with scenarios {
  with_usual_files(() => {
    expect run_command("", input: "(;B[qd]LB[aa:][bb:])(;B[qd]LB[aa:A])\n") == printed("""
      (;FF[4]GM[1]CA[UTF-8]SZ[19]C[2 games: Black won 0, White won 0, no result 2]
      ;B[qd]LB[aa:A][bb:]C[2 games: Black won 0, White won 0, no result 2

      End of standard input #1
      End of standard input #2])
      """)
  })
}

test "a record in the oldest format has its marks turned on an even board" with scenarios {
  record = "(;SiZe[10]REsult[];Black[cb]Letters[aa][ba]Marked[cb]AR[aa:cb]LN[cb:aa]SQ[ai:bj]"
    + ";White[tt]REsult[W+R])\n"
  with_files([("a.sgf", record)], () => {
    expect run_command("a.sgf") == printed("""
      (;FF[4]GM[1]CA[UTF-8]SZ[10]C[1 game: Black won 0, White won 1]
      ;B[ic]MA[ic]SQ[aa][ab][ba][bb]LB[ja:a][jb:b]AR[ja:ic]LN[ja:ic]
      ;W[]C[End of a.sgf: W+R])
      """)
  })
}
