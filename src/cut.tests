import ./samples { merged }

test "a side variation is cut at the same depth, and adds no paragraph" {
  expect merged(["(;RE[0];B[qd](;W[dd])(;W[dp];B[pp]))"], Limits { depth: 2 }) == """
    (;FF[4]GM[1]CA[UTF-8]SZ[19]C[1 game: Black won 0, White won 0, drawn 1]
    ;B[qd]
    (;W[dd]C[1 game: Black won 0, White won 0, drawn 1

    End of game: 0 (notes cut)])
    (;W[dp]C[0 games (side variation)]))
    """
}

test "a branch that's left alone has no parentheses" {
  expect merged(["(;RE[0](;B[qd])(;AB[dp][pd];W[dd]))"], Limits { depth: 0 }) == """
    (;FF[4]GM[1]CA[UTF-8]SZ[19]C[1 game: Black won 0, White won 0, drawn 1

    Cut here, 1 game: Black won 0, White won 0, drawn 1
    Goes on in game: 0 (notes cut)]
    ;AB[dp][pd]C[0 games (side variation)])
    """
}

test "cut games are in the order read, whichever branches they go on in" {
  games = ["(;PB[a];B[qd];W[dd])", "(;PB[b];B[jj])", "(;PB[c];B[qd])", "(;PB[d];B[qd];W[dd])"]
  expect merged(games, Limits { depth: 0 }) == """
    (;FF[4]GM[1]CA[UTF-8]SZ[19]C[4 games: Black won 0, White won 0, no result 4

    Cut here, 4 games: Black won 0, White won 0, no result 4
    Goes on in game, a vs ?
    Goes on in game, b vs ?
    Goes on in game, c vs ?
    Goes on in game, d vs ?])
    """
}

test "a move beyond the cut still decides a record's turn" {
  expect merged(["(;B[pd]TR[qf];W[nc])"], Limits { depth: 1 }).contains(";B[pd]TR[nc]")
}

fn loses_a_note(record: Str, depth: Depth) -> Bool {
  merged([record], Limits { depth }).contains(" (notes cut)]")
}

test "a comment, a name, a verdict or a mark beyond the cut is a lost note" {
  note = each("C[a]", "GC[a]", "N[a]", "BM[1]", "TR[aa]", "LB[aa:]", "L[aa]", "DD[aa]", "DD[]")
  expect loses_a_note("(;B[qd];W[dd]{note})", 1) and loses_a_note("(;B[qd];W[dd];{note})", 1)
  expect not loses_a_note("(;B[qd];{note};W[dd])", 1)
}

test "what's empty or dropped isn't a note" {
  expect not loses_a_note("(;B[qd];W[dd]{each("C[]", "N[]", "TR[]", "BL[30]", "V[1]", "")})", 1)
}

test "a side variation's step is a note, even if the main line has it too" {
  step = each("B[dp]", "B[pp]", "B[]", "AB[aa]")
  expect loses_a_note("(;B[qd];W[dd](;B[pp])(;{step}))", 1)
  expect not loses_a_note("(;B[qd](;W[dd];B[pp])(;W[dd]))", 2)
}

test "a dimming that only lasts beyond the cut isn't a lost note" {
  expect not loses_a_note("(;B[qd]DD[aa];W[dd](;B[pp])(;))", 1)
  expect loses_a_note("(;B[qd]DD[aa];W[dd](;B[pp])(;{each("DD[aa]", "C[a]")}))", 1)
}

test "only the record that loses a note is marked, though another has its title and moves" {
  expect merged(["(;B[qd])", "(;B[qd]C[a])", "(;B[qd])"], Limits { depth: 0 })
    .ends_with("Goes on in game\nGoes on in game (notes cut)\nGoes on in game])")
}

test "once its rival is cut, a game's branch doesn't repeat the count" {
  expect merged(["(;RE[0];B[qd](;W[dd])(;W[dp]))"], Limits { min_games: 1 }) == """
    (;FF[4]GM[1]CA[UTF-8]SZ[19]C[1 game: Black won 0, White won 0, drawn 1]
    ;B[qd]
    ;W[dd]C[End of game: 0 (notes cut)])
    """
}

// Returns the moves that stay of a record that's too rare to stay but for its notes.
fn spared_moves(record: Str) -> Text {
  tree = merged([record], Limits { depth: 3, min_games: 2, keeps_notes: true })
  tree.lines().filter_map(line => line.trim_prefix("(").strip_prefix(";")?.cut('[').0).join(" ")
}

test "a dimming spares a position only where the record writes it" {
  expect spared_moves("(;B[qd]DD[aa];W[dd];B[pp](;W[dp])(;))") == "FF B"
  expect spared_moves("(;B[qd]DD[aa];W[dd]DD[];B[pp])") == "FF B W"
}

test "a side variation spares a position that a game played too" {
  expect spared_moves("(;B[qd](;W[dd];B[pp])(;W[dd]))") == "FF B W"
}

test "a side variation that begins beyond the depth spares nothing" {
  expect spared_moves("(;B[qd];W[dd];B[pp](;W[dp])(;W[dq]))") == "FF"
  expect spared_moves("(;B[qd];W[dd];B[pp](;W[dp])(;AW[dq]))") == "FF B W B AW"
}
