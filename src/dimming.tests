import server/scenarios { run_command, write_file }
import ./command { printed, with_usual_files }
import ./samples { merged }

test "one game's dimming ends where another game leaves it" {
  expect merged(["(;B[qd]DD[aa];W[dd])", "(;B[qd];W[dp])"]).contains(";W[dp]DD[]")
}

test "one game doesn't end another's dimming" {
  expect merged(["(;B[qd]DD[aa];W[dd];B[pp])", "(;B[qd];W[dd]DD[];B[dp])"]).contains(";W[dd]DD[aa]")
}

test "a dimming that's ended before the next move stays ended" {
  expect merged(["(;B[qd]DD[aa];DD[];W[dd])"]).contains(";B[qd]DD[aa]\n;W[dd]DD[]")
}

test "a side variation has the dimming of the node that it forks from" {
  output = merged(["(;B[qd]DD[aa](;DD[bb];W[dd])(;W[dp]))"])
  expect output.contains(";B[qd]DD[aa][bb]")
  expect output.contains(";W[dd]DD[bb]") and output.contains(";W[dp]DD[aa]")
}

test "a fork keeps its dimming if one branch ends it, whichever comes first" {
  branches = each("(;DD[];B[pp])(;B[dp])", "(;B[dp])(;DD[];B[pp])")
  output = merged(["(;B[qd]DD[aa];W[dd]{branches})"])
  expect output.contains(";W[dd]DD[aa]\n") and output.contains(";B[pp]DD[]")
}

test "a dimming lasts through a variation that begins with a setup and a move" {
  branches = each("(;W[dd])(;AB[cc]W[pp];B[dp])", "(;AB[cc]W[pp];B[dp])(;W[dd])")
  expect not merged(["(;B[pd]DD[ss]{branches})"]).contains("DD[]")
}

test "a dimming that just goes on isn't repeated" {
  expect merged(["(;B[qd]DD[aa];W[dd];B[pp])", "(;B[qd];W[dd];B[pp])"]).count("DD[") == 1
}

// ---- Through the command

test "a fork dims what each of its lines dims" with scenarios {
  with_usual_files(() => {
    expect run_command("", input: "(;B[qd]DD[aa];W[dd](;DD[bb];B[pp])(;B[dp]))\n") == printed("""
      (;FF[4]GM[1]CA[UTF-8]SZ[19]C[1 game: Black won 0, White won 0, no result 1]
      ;B[qd]DD[aa]
      ;W[dd]DD[aa][bb]
      (;B[pp]DD[bb]C[1 game: Black won 0, White won 0, no result 1

      End of standard input])
      (;B[dp]DD[aa]C[0 games (side variation)]))
      """)
  })
}

test "a game that dims nothing ends the dimming only on its own branch" with scenarios {
  with_usual_files(() => {
    write_file("a.sgf", "(;RE[B+R];B[qd]DD[aa];W[dd](;B[pp])(;B[dp]))\n")
    write_file("b.sgf", "(;RE[W+R];B[qd]DD[];W[dp])\n")
    expect run_command("a.sgf b.sgf") == printed("""
      (;FF[4]GM[1]CA[UTF-8]SZ[19]C[2 games: Black won 1, White won 1]
      ;B[qd]DD[aa]C[2 games: Black won 1, White won 1]
      (;W[dd]C[1 game: Black won 1, White won 0]
      (;B[pp]C[1 game: Black won 1, White won 0

      End of a.sgf: B+R])
      (;B[dp]C[0 games (side variation)]))
      (;W[dp]DD[]C[1 game: Black won 0, White won 1

      End of b.sgf: W+R]))
      """)
  })
}
