import ./samples { describe_lines, sample }

fn describe(text: [u8]) -> Text {
  record = sample(text) catch problem { return problem.message }
  describe_lines(record)
}

test "moves, passes and setups become steps" {
  expect describe("(;B[pd];W[];B[tt];W[ dp ])") == "Bpd W- B- Wdp"
  expect describe("(;SZ[21];B[tt])") == "Btt"
  expect describe("(;W[cc]AB[pd][aa:ab]AB[pd]AW[dd];AE[aa];AB[])") == "(aa,ab,pd/dd/) Wcc (//aa)"
}

test "a variation forks at its position, whatever nodes lead there" {
  expect describe("(;GM[1];AB[aa]W[bb];;(;B[cc])(;;B[dd](;W[ee])(;W[ff])))")
    == "(aa//) Wbb Bcc | 0.2: Bdd Wee | 1.1: Wff"
}

test "the board is 19x19 Go unless the record says otherwise" {
  expect sample("(;)").board == Board { kind: :go, size: 19 }
  expect sample("(;SZ[9:9])").board == Board { kind: :go, size: 9 }
  expect sample("(;GM[4])").board == Board { kind: :gomoku, size: 15 }
}

test "a variation's own board, players and result are ignored" {
  expect sample("(;B[qd](;W[dd])(;SZ[9]PB[Cy]PW[Di]RE[W+R]W[pp]))")
    == sample("(;B[qd](;W[dd])(;W[pp]))")
}

// Tries an empty value on its own, in front of a full one, and in an earlier node.
fn expect_to_be_ignored(name: Str, empty: Str, full: Str) {
  expect sample("(;B[qd]{name}[{empty}])") == sample("(;B[qd])")
  plain = sample("(;;B[qd]{name}[{full}])")
  expect sample("(;;B[qd]{name}[{empty}][{full}])") == plain
  expect sample("(;{name}[{empty}];B[qd]{name}[{full}])") == plain
}

// Only an empty move, which is a pass, and an empty dimming, which ends one, have a meaning.
test "an empty value in a list of stones or marks is as good as none" {
  marked = marks.Kind.all.filter(kind => kind is not :dimmed).map(kind => kind.property)
  name = each(marked + ["AB", "AW", "AE", "M", "L"])
  full = if name is "LB" | "AR" | "LN" { "aa:bb" } else { "aa" }
  expect_to_be_ignored(name, each("", " ", "\r\n"), full)
}

test "an empty text is as good as none" {
  expect_to_be_ignored(each("C", "GC", "N", "PB", "PW", "DT", "RE"), "", "B+R")
}

test "a record that makes no sense is refused" {
  expect describe("(;GM[3])") == "GM[3] isn't Go or Gomoku"
  size = each("0", "53", "19:13", "x", "", "99999999999999999999")
  expect describe("(;SZ[{size}])") == "SZ[{size}] isn't a square board of 1 to 52 lines"
  expect describe("(;SZ[9];B[jj])") == "B[jj] isn't on a 9x9 board"
  expect describe("(;SZ[9](;B[aa])(;AW[aa:jj]))") == "AW[aa:jj] isn't on a 9x9 board"
  expect describe("(;B[aa]W[bb])") == "W[bb] is a second move in one node"
}
