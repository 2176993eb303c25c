import ./samples { merged }

test "a side variation is cut at the same depth, and adds no paragraph" {
  expect merged(["(;RE[0];B[qd](;W[dd])(;W[dp];B[pp]))"], Limits { depth: 2 }) == """
    (;FF[4]GM[1]CA[UTF-8]SZ[19]C[1 game: Black won 0, White won 0, drawn 1]
    ;B[qd]
    (;W[dd]C[1 game: Black won 0, White won 0, drawn 1

    End of game: 0])
    (;W[dp]C[0 games (side variation)]))
    """
}

test "a branch that's left alone has no parentheses" {
  expect merged(["(;RE[0](;B[qd])(;AB[dp][pd];W[dd]))"], Limits { depth: 0 }) == """
    (;FF[4]GM[1]CA[UTF-8]SZ[19]C[1 game: Black won 0, White won 0, drawn 1

    Cut here, 1 game: Black won 0, White won 0, drawn 1
    Goes on in game: 0]
    ;AB[dp][pd]C[0 games (side variation)])
    """
}

test "cut games are in the order read, whichever branches they go on in" {
  games = ["(;PB[a];B[qd];W[dd])", "(;PB[b];B[jj])", "(;PB[c];B[qd])", "(;PB[d];B[qd];W[dd])"]
  expect merged(games, Limits { depth: 0 }) == """
    (;FF[4]GM[1]CA[UTF-8]SZ[19]C[4 games: Black won 0, White won 0, no result 4

    Cut here, 4 games: Black won 0, White won 0, no result 4
    Goes on in game, a vs ?
    Goes on in game, b vs ?
    Goes on in game, c vs ?
    Goes on in game, d vs ?])
    """
}

test "a move beyond the cut still decides a record's turn" {
  expect merged(["(;B[pd]TR[qf];W[nc])"], Limits { depth: 1 }).contains(";B[pd]TR[nc]")
}
