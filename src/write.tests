import ./samples { merged }

test "each branch has its count, and the most played comes first" {
  expect merged([
    "(;RE[0];B[pd];W[dp];B[pp])",
    "(;RE[B+R];B[dd];W[dp];B[pd](;W[pp];B[])(;W[jj];B[tt]))",
    "(;B[dp];W[pp];B[dd])",
  ]) == """
    (;FF[4]GM[1]CA[UTF-8]SZ[19]C[3 games: Black won 1, White won 0, drawn 1, no result 1]
    ;B[pd]C[3 games: Black won 1, White won 0, drawn 1, no result 1]
    (;W[pp]C[2 games: Black won 1, White won 0, no result 1]
    ;B[dd]C[2 games: Black won 1, White won 0, no result 1

    End of game]
    (;W[dp]C[1 game: Black won 1, White won 0]
    ;B[]C[End of game: B+R])
    (;W[jj]C[0 games (side variation)]
    ;B[]))
    (;W[dp]C[1 game: Black won 0, White won 0, drawn 1]
    ;B[pp]C[End of game: 0]))
    """
}

test "the count is shown again after a game ends" {
  expect merged(["(;GM[4]RE[B+];B[hh])", "(;GM[4]RE[W+];B[hh];W[gh];B[fh])"]) == """
    (;FF[4]GM[4]CA[UTF-8]SZ[15]C[2 games: Black won 1, White won 1]
    ;B[hh]C[2 games: Black won 1, White won 1

    End of game: B+]
    ;W[ih]C[1 game: Black won 0, White won 1]
    ;B[jh]C[End of game: W+])
    """
}

test "a setup gets a node of its own" {
  expect merged(["(;SZ[9]RE[W+R]AB[cg][gc]AW[ee]AE[ia]W[gg])"]) == """
    (;FF[4]GM[1]CA[UTF-8]SZ[9]C[1 game: Black won 0, White won 1]
    ;AB[cg][gc]AW[ee]AE[ia]
    ;W[gg]C[End of game: W+R])
    """
}

test "a server's record and one in the oldest format are merged" {
  expect merged([
    "(;GM[1]FF[4]CA[UTF-8]AP[CGoban:3]ST[2]\r\nRU[Japanese]SZ[19]HA[2]KM[0.50]OT[5x30 byo-yomi]\r\n"
      + "PW[bo]PB[ann]WR[1k]BR[3k]DT[2026-05-01]AB[pd][dp]C[ann [3k\\]: hi]RE[W+Resign]\r\n"
      + ";W[dd]WL[597.1]CR[dd]\r\n;B[]BL[590]OB[5]TW[aa][ba]TB[ss])\r\n",
    "(;\nGaMe[1]\nVieW[]\nSiZe[19]\nREsult[B+3]\n;Black[pd]Letters[qf][nc]Marked[dd];White[tt])",
  ]) == """
    (;FF[4]GM[1]CA[UTF-8]SZ[19]C[2 games: Black won 1, White won 1]
    (;AB[dp][pd]C[1 game: Black won 0, White won 1

    game, ann vs bo, 2026-05-01:
    ann [3k\\]: hi]
    ;W[pp]CR[pp]
    ;B[]TB[aa]TW[sr][ss]C[End of game, ann vs bo, 2026-05-01: W+Resign])
    (;B[pd]MA[pp]LB[nc:a][qf:b]C[1 game: Black won 1, White won 0]
    ;W[]C[End of game: B+3]))
    """
}
