import ./samples { sample }

fn merged(texts: [Str]) -> Text {
  var tree = Tree.new(sample(texts[0]).board)
  for text in texts { tree.add(sample(text)) }
  to_sgf(tree).trim_end()
}

test "each branch has its count, and the most played comes first" {
  expect merged([
    "(;RE[0];B[pd];W[dp];B[pp])",
    "(;RE[B+R];B[dd];W[dp];B[pd](;W[pp];B[])(;W[jj];B[tt]))",
    "(;B[dp];W[pp];B[dd])",
  ]) == """
    (;FF[4]GM[1]CA[UTF-8]SZ[19]C[3 games: Black won 1, White won 0, drawn 1, no result 1]
    ;B[pd]C[3 games: Black won 1, White won 0, drawn 1, no result 1]
    (;W[pp]C[2 games: Black won 1, White won 0, no result 1]
    ;B[dd]C[2 games: Black won 1, White won 0, no result 1]
    (;W[dp]C[1 game: Black won 1, White won 0]
    ;B[])
    (;W[jj]C[0 games (side variation)]
    ;B[]))
    (;W[dp]C[1 game: Black won 0, White won 0, drawn 1]
    ;B[pp]))
    """
}

test "the count is shown again after a game ends" {
  expect merged(["(;GM[4]RE[B+];B[hh])", "(;GM[4]RE[W+];B[hh];W[gh];B[fh])"]) == """
    (;FF[4]GM[4]CA[UTF-8]SZ[15]C[2 games: Black won 1, White won 1]
    ;B[hh]C[2 games: Black won 1, White won 1]
    ;W[ih]C[1 game: Black won 0, White won 1]
    ;B[jh])
    """
}

test "a setup gets a node of its own" {
  expect merged(["(;SZ[9]RE[W+R]AB[cg][gc]AW[ee]AE[ia]W[gg])"]) == """
    (;FF[4]GM[1]CA[UTF-8]SZ[9]C[1 game: Black won 0, White won 1]
    ;AB[cg][gc]AW[ee]AE[ia]
    ;W[gg])
    """
}
