import ./samples { merged, sample }

// Returns the marks that are written after Black's first move.
fn first_marks(texts: [Str]) -> Text {
  (_, some(rest)) = merged(texts).cut_text(";B[qd]") else panic("the games start at a 3-4 point")
  rest.cut_text("C[").0
}

test "every kind of mark turns with the stones" {
  expect first_marks([
    "(;B[dc]CR[dc]MA[aa]SQ[ab:ac]TR[ba]SL[ca]TB[da]TW[ea]DD[fa]LB[ga:A]AR[aa:ab]LN[aa:ab])",
  ]) == "CR[qd]MA[sa]SQ[qa][ra]TR[sb]SL[sc]TB[sd]TW[se]DD[sf]LB[sg:A]AR[sa:ra]LN[sa:ra]"
}

test "marks from several games are all kept, and each only once" {
  expect first_marks([
    "(;B[qd]TR[aa]LB[bb:B][cc:1]LN[aa:bb]AR[aa:bb])",
    "(;B[cd]TR[sa]CR[sa];LB[rb:A][qc:1]LN[rb:sa]AR[rb:sa])",
  ]) == "CR[aa]TR[aa]LB[bb:A/B][cc:1]AR[aa:bb][bb:aa]LN[bb:aa]"
}

table Label | text: Str {
  empty     | ""
  first     | "A"
  second    | "B"
  slash     | "/"
}

test "a point shows each text that it was given, once, with a slash only between two" (
  first: Label,
  more: List<Label>,
) {
  labels = [first] + more
  games = labels.map(label => "(;B[qd]LB[aa:{label.text}])")
  texts = ["/", "A", "B"].filter(text => labels.any(label => label.text == text))
  expect first_marks(games.map(game => game[..])) == "LB[aa:{texts.join("/")}]"
}

test "a label's text is left as it was" {
  expect first_marks([`(;B[qd]LB[aa:[x\]:\:dd])`]) == `LB[aa:[x\]:\:dd]`
}

test "marks on a symmetric position turn with the moves that follow" {
  expect merged(["(;TR[dp]LB[cn:A];B[dp];W[cn])"]).contains("TR[pd]LB[qf:A]")
}

test "if the moves are symmetric to the end, the marks decide the turn" {
  expect merged([each("(;B[pd]TR[nc])", "(;B[pd]TR[qf])", "(;B[dp]TR[cn])")])
    .contains("B[pd]TR[qf]")
}

test "an empty list is dropped, unless it ends a dimming" {
  expect first_marks(["(;B[qd]TB[]LB[]DD[])"]) == "DD[]"
  expect first_marks(["(;B[qd]DD[])", "(;B[qd]DD[aa])"]) == "DD[aa]"
}

test "one game's dimming ends where another game leaves it" {
  expect merged(["(;B[qd]DD[aa];W[dd])", "(;B[qd];W[dp])"]).contains(";W[dp]DD[]")
}

test "one game doesn't end another's dimming" {
  expect merged(["(;B[qd]DD[aa];W[dd];B[pp])", "(;B[qd];W[dd]DD[];B[dp])"]).contains(";W[dd]DD[aa]")
}

test "a dimming that's ended before the next move stays ended" {
  expect merged(["(;B[qd]DD[aa];DD[];W[dd])"]).contains(";B[qd]DD[aa]\n;W[dd]DD[]")
}

test "a side variation has the dimming of the node that it forks from" {
  output = merged(["(;B[qd]DD[aa](;DD[bb];W[dd])(;W[dp]))"])
  expect output.contains(";B[qd]DD[aa][bb]")
  expect output.contains(";W[dd]DD[bb]") and output.contains(";W[dp]DD[aa]")
}

test "a fork keeps its dimming if one branch ends it, whichever comes first" {
  branches = each("(;DD[];B[pp])(;B[dp])", "(;B[dp])(;DD[];B[pp])")
  output = merged(["(;B[qd]DD[aa];W[dd]{branches})"])
  expect output.contains(";W[dd]DD[aa]\n") and output.contains(";B[pp]DD[]")
}

test "a dimming lasts through a variation that begins with a setup and a move" {
  branches = each("(;W[dd])(;AB[cc]W[pp];B[dp])", "(;AB[cc]W[pp];B[dp])(;W[dd])")
  expect not merged(["(;B[pd]DD[ss]{branches})"]).contains("DD[]")
}

test "a dimming that just goes on isn't repeated" {
  expect merged(["(;B[qd]DD[aa];W[dd];B[pp])", "(;B[qd];W[dd];B[pp])"]).count("DD[") == 1
}

test "an empty list of old letters, or a blank one of labels, is dropped too" {
  expect first_marks([each("(;B[qd]L[])", "(;B[qd]LB[ ])")]) == ""
}

test "older marks become today's" {
  expect first_marks(["(;B[qd]M[aa]L[cc][bb])"]) == "MA[aa]LB[bb:b][cc:a]"
}

test "a mark that can't be turned is refused" {
  mark = each("TR[zz]", "LB[zz:A]", "LB[aa]", "AR[aa:zz]", "LN[aa]", "L[zz]")
  expect sample("(;{mark})") fails sgf.Problem { offset: 2, .. }
}
