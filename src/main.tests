// Tests of what main itself decides. The command's other tests are in the file of their subject,
// such as output.tests for --out, and command.tests has the helpers that they share.
import server/scenarios { CommandResult, read_file, run_command, start_command, write_file }
import ./command {
  both_merged, expect_refusal, guess_warning, invalid_path, left_out, refused, result_warning,
  small_tree, too_long, with_usual_files,
}

test "files are merged to standard output, or to --out" with scenarios {
  with_usual_files(() => {
    expect run_command("a.sgf b.sgf") == CommandResult { stdout: both_merged }
    expect run_command("a.sgf b.sgf --force -o lesson.sgf") == CommandResult {}
    expect read_file("lesson.sgf") == both_merged
  })
}

test "standard input is read if no file is named" with scenarios {
  with_usual_files(() => {
    expect run_command("", input: "(;RE[B+R];B[pd];W[dp])\n(;RE[W+R];B[dd];W[pp])")
      == CommandResult {
        stdout: both_merged
          .replace("a.sgf", "standard input #1")
          .replace("b.sgf", "standard input #2"),
      }
  })
}

test "a reader that goes away ends the tool with 141" with scenarios {
  with_usual_files(() => {
    process = start_command("a.sgf")
    process.close_output()
    expect process.wait_for_exit(1m) == 141
  })
}

test "messages come in order, and each kind of failure ends them" with scenarios {
  with_usual_files(() => {
    write_file("odd.sgf", concat(["(;RE[won]C[caf", [0xe9], "])", small_tree]))
    saved = left_out(["odd.sgf"])
    warnings = guess_warning("odd.sgf") + result_warning("odd.sgf", "won")
    inputs = "--size 19 small.sgf odd.sgf"
    expect run_command("{inputs} -o new.sgf")
      == CommandResult { stderr: saved + warnings + "sgf-merge: left out 1 game of another size\n" }

    // The first --out fails as it's checked, and the second only as it's saved.
    (out, reason) = each((too_long, invalid_path), ("gone/tree.sgf", "no such file or folder"))
    expect run_command("{inputs} -o {out}") == CommandResult {
      exit_code: 3,
      stderr: saved + warnings + "sgf-merge: can't write the tree: {out}: {reason}\n",
    }

    expect run_command("{inputs} gone.sgf -o {out}") == refused(1, [
      "odd.sgf: left out a saved tree",
      "gone.sgf: no such file or folder",
      "nothing was written",
    ])

    refusal = run_command("{inputs} gone.sgf -o lesson.sgf")
    expect_refusal(refusal, "--force replaces it")
    expect not refusal.stderr.contains("odd.sgf") and not refusal.stderr.contains("gone.sgf")
  })
}
