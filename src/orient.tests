import ./samples { describe_lines, sample }

fn standard(text: Str) -> Text { describe_lines(standard_game(sample(text))) }

test "a game starts at the upper right, however it was recorded" {
  first = each("cd", "cp", "dc", "dq", "pc", "pq", "qd", "qp")
  expect standard("(;B[{first}])") == "Bqd"
}

test "the first move that breaks the symmetry decides" {
  expect standard(each("(;B[jj];W[];B[dp];W[pd];B[cn])", "(;B[jj];W[];B[pp];W[dd];B[nq])"))
    == "Bjj W- Bpd Wdp Bqf"
}

test "handicap stones are a set, and turn with the moves" {
  expect standard(each("(;AB[pd][dp];W[dd];B[fc])", "(;AB[pp][dd];W[dp];B[cn])"))
    == "(dp,pd//) Wpp Bqn"
}

test "an even board turns about the middle of a square" {
  expect standard("(;SZ[4];B[bc];W[ac])") == "Bcb Wdb"
}

test "a variation turns with its game" {
  expect standard("(;B[cp];W[dd](;B[pp])(;B[pd](;W[ep])(;W[eq])))")
    == "Bqd Wpp Bdd | 0.2: Bdp Wod | 1.1: Woc"
}

test "a variation from a symmetric position turns with its game too" {
  expect standard("(;B[pd](;W[nc])(;W[dd];B[cf]))") == "Bpd Wqf | 0.1: Wpp Bnq"
  expect standard("(;B[pd](;W[qf])(;W[dd];B[cf]))") == "Bpd Wqf | 0.1: Wdd Bcf"
}

test "the main line's marks choose the turn before a variation does" {
  expect standard("(;B[pd](;W[dp]TR[qf])(;W[nc]))") == "Bpd Wdp | 0.1: Wnc"
}

test "a variation's stones choose before its marks, and its marks before the next variation" {
  expect standard("(;B[pd](;W[dp])(;W[jj]TR[qf];B[nc]))") == "Bpd Wdp | 0.1: Wjj Bqf"
  expect standard("(;B[pd](;W[dp])(;W[jj]TR[qf])(;W[nc]))") == "Bpd Wdp | 0.1: Wjj | 0.1: Wnc"
}

test "variations choose in the order that they're written, wherever they fork" {
  expect standard("(;B[pd](;W[dp](;B[jj])(;B[nc]))(;W[qf]))") == "Bpd Wdp Bjj | 0.2: Bqf | 0.1: Wnc"
}
