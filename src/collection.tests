// Tests of which games the command refuses or leaves out, and how it lists them.
import server/scenarios { CommandResult, read_file, run_command, write_file }
import ./command { both_merged, lesson, refused, with_usual_files }

test "every bad record is listed, and nothing is written" with scenarios {
  with_usual_files(() => {
    write_file("cut.sgf", "(;B[pd]\n;W[d")
    write_file("three.sgf", "(;B[zz])\n(;B[pd])\n(;\nGM[3])")
    expect run_command("cut.sgf a.sgf gone.sgf three.sgf --force -o lesson.sgf") == refused(1, [
      "cut.sgf:2: the value of W has no closing ]",
      "gone.sgf: no such file or folder",
      "three.sgf:1: B[zz] isn't on a 19x19 board",
      "three.sgf:4: GM[3] isn't Go or Gomoku",
      "nothing was written",
    ])
    expect read_file("lesson.sgf") == lesson
  })
}

// A game, and how many line breaks come before it and inside it.
data Spaced { is_bad: Bool, breaks_before: Breaks, breaks_inside: Breaks }
type Breaks = Int where 0 <= it <= 3

test "each bad game is listed with its own line" (games: List<Spaced>) with scenarios {
  var file = "(;B[zz])", lines: List<Int> = [1]
  for game in games {
    file.add("\n".repeat(game.breaks_before) + "(;C[" + "\r\n".repeat(game.breaks_inside) + "]")
    if game.is_bad { lines.push(file.count("\n") + 1) }
    file.add(if game.is_bad { "B[zz])" } else { "B[qd])" })
  }

  messages = lines.map(line => "a.sgf:{line}: B[zz] isn't on a 19x19 board")
  messages_and_verdict = messages.map(message => message[..]) + ["nothing was written"]
  with_usual_files(() => {
    write_file("a.sgf", file)
    expect run_command("a.sgf") == refused(1, messages_and_verdict)
  })
}

test "different boards aren't mixed" with scenarios {
  with_usual_files(() => {
    write_file("five.sgf", "(;GM[4]SZ[19])")
    expect run_command("a.sgf small.sgf five.sgf") == refused(1, [
      "small.sgf:1: this game is 9x9 Go, but the first is 19x19 Go (choose one with --size)",
      "five.sgf:1: this game is 19x19 Gomoku, but the first is 19x19 Go",
      "nothing was written",
    ])
  })
}

test "--size picks the games, and says how many it left out" with scenarios {
  with_usual_files(() => {
    expect run_command("--size 19 small.sgf a.sgf b.sgf") == CommandResult {
      stdout: both_merged,
      stderr: "sgf-merge: left out 1 game of another size\n",
    }

    expect run_command("--size 13 a.sgf") == refused(1, ["no game has that board size"])
    expect run_command("--size 53 a.sgf").exit_code == 2
  })
}
