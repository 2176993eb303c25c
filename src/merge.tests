import ./samples { describe_step, merged_tree }

// Shows each position's step, and then its wins for Black and White, draws and unknown results.
fn describe_from(tree: Tree, position: Size) -> Text {
  tally = tree.tallies[position]
  below = tree.branches.by_position()[position].map(branch => {
    " ({describe_step(branch.step, tree.board.size)} {describe_from(tree, branch.position)})"
  })

  "{tally.black_won}{tally.white_won}{tally.drawn}{tally.unknown}" + below.join("")
}

fn counts(texts: [Text]) -> Text { describe_from(merged_tree(texts), root) }

test "turned and mirrored games share a branch until they differ" {
  expect counts(["(;RE[B+R];B[qd];W[dd])", "(;RE[W+R];B[dc];W[dp])", "(;RE[0];B[cd];W[pp])"])
    == "1110 (Bqd 1110 (Wdd 1100) (Wdp 0010))"
}

test "a game counts as far as it goes, even if it has no moves or is there twice" {
  expect counts(["(;)", "(;B[pd])", "(;B[pd])", "(;B[pd];W[dp])"]) == "0004 (Bpd 0003 (Wdp 0001))"
}

test "a side variation counts for nothing, even where it repeats a main line" {
  expect counts(["(;RE[B+R];B[pd](;W[dp])(;W[pp])(;W[dp];B[pp]))", "(;RE[W+R];B[pd];W[dd])"])
    == "1100 (Bpd 1100 (Wdp 1000 (Bpp 0000)) (Wpp 0100))"
}

test "a side variation that only mirrors a played branch stays apart from it" {
  expect counts(["(;RE[B+R];B[pd](;W[qf])(;W[nc]))", "(;RE[W+R];B[pd];W[nc])"])
    == "1100 (Bpd 1100 (Wqf 1100) (Wnc 0000))"
}

test "colors, setups and the order of moves tell openings apart" {
  expect counts(["(;B[jj])", "(;W[jj])", "(;AB[jj])"]) == "0003 (Bjj 0001) (Wjj 0001) ((jj//) 0001)"
  expect counts(["(;B[jj];B[pd])", "(;B[pd];B[jj])"])
    == "0002 (Bjj 0001 (Bpd 0001)) (Bpd 0001 (Bjj 0001))"
}
