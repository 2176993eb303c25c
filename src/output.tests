// Tests of --out and --force, through the command. test/output.sh has those that need real links,
// pipes and streams.
import file_details
import server/scenarios {
  CommandResult, check_all_or_nothing, check_concurrent, read_file, run_command, start_command,
  write_file,
}
import ./command {
  both_merged, by_ann, expect_refusal, first_game, invalid_path, last_week, left_out,
  no_game_is_left, refused, second_game, small_tree, this_week, too_long, with_files,
  with_saved_trees, with_usual_files,
}

// ---- A filled file is replaced only by --force, and an input never is

test "an input is never overwritten" with scenarios {
  with_usual_files(() => {
    result = run_command("a.sgf b.sgf -o ./b.sgf {each("", "--force")}")
    expect result.exit_code == 2 and result.stderr.contains("--out is one of the inputs")
    expect read_file("b.sgf") == "(;RE[W+R];B[dd];W[pp])"
  })
}

test "a record in a given folder is never overwritten" with scenarios {
  with_usual_files(() => {
    write_file("games/2026/a.SGF", by_ann)
    out = each("games/2026/a.SGF", "/here/games/2026/a.SGF", "games")
    result = run_command("games -o {out} {each("", "--force")}")
    expect_refusal(result, "--out is one of the inputs")
    expect read_file("games/2026/a.SGF") == by_ann
  })
}

test "a record is kept even if a lookup fails just once" with scenarios {
  with_files([("games/a.sgf", by_ann), ("games/b.sgf", by_ann)], () => {
    scenarios.main_host().edit_disk(disk => { disk.failing_calls = [each(0..30)] })
    result = run_command("games --force -o games/b.sgf")
    expect result.exit_code != 0 and read_file("games/b.sgf") == by_ann
  })
}

test "a record that's named as --out by a slip is kept" with scenarios {
  with_usual_files(() => {
    write_file("a.sgf", by_ann)
    write_file("b.sgf", "(;RE[W+2.5];B[dc];W[dp])\n")
    expect_refusal(run_command(each("-o a.sgf b.sgf", "-o a.sgf"), input: by_ann), "--force")
    expect read_file("a.sgf") == by_ann
  })
}

test "--force replaces a file with what would have been printed" with scenarios {
  with_usual_files(() => {
    write_file("a.sgf", by_ann)
    write_file("tree.sgf", "(;C[last week])\n")
    expect run_command("--force -o tree.sgf a.sgf") == CommandResult {}
    expect read_file("tree.sgf") == run_command("a.sgf").stdout
  })
}

test "--force does nothing without --out" with scenarios {
  with_usual_files(() => {
    expect run_command("--force a.sgf b.sgf") == CommandResult { stdout: both_merged }
  })
}

test "a filled --out is refused before any record is read" with scenarios {
  with_usual_files(() => {
    expect_refusal(run_command("gone.sgf -o lesson.sgf"), "--force")
    expect start_command("-o lesson.sgf").wait_for_exit(1m) == 2
  })
}

test "a filled --out is refused before a bad record is listed" with scenarios {
  with_files([("bad.sgf", "(;B[zz])\n"), ("notes.txt", "Ann plays Bo\n")], () => {
    result = run_command("bad.sgf -o notes.txt")
    expect_refusal(result, "--force replaces it")
    expect not result.stderr.contains("bad.sgf")
    expect read_file("notes.txt") == "Ann plays Bo\n" and read_file("bad.sgf") == "(;B[zz])\n"
  })
}

// A way to name --out, and the file that it leads to.
table Output   | path: Str       | file: Str {
  new          | "new.sgf"       | "new.sgf"
  empty        | "empty.sgf"     | "empty.sgf"
  other_game   | "lesson.sgf"    | "lesson.sgf"
  record       | "a.sgf"         | "a.sgf"
  other_path   | "../here/b.sgf" | "b.sgf"
  not_a_record | "blank.txt"     | "blank.txt"
}

data Run { out: Output, names_a: Bool, names_b: Bool, is_forced: Bool }
type Runs = List<Run> where it.size <= 4

test "a file's contents are replaced only by --force, and never an input's" (runs: Runs)
    with scenarios {
  with_usual_files(() => {
    write_file("empty.sgf", "")
    write_file("blank.txt", "\n")
    for run in runs {
      inputs = (if run.names_a { "a.sgf " } else { "" }) + if run.names_b { "b.sgf" } else { "" }
      tree = run_command(inputs, input: by_ann).stdout
      var expected = Map.of(Output.all, out => (out, read_file(out.file)))
      is_free = (read_file(run.out.file) else "").is_empty()

      force = if run.is_forced { "--force" } else { "" }
      result = run_command("{force} -o {run.out.path} {inputs}", input: by_ann)
      if (is_free or run.is_forced) and not inputs.contains(run.out.file) {
        // A record that an earlier run replaced is now a saved tree.
        names = inputs.words().list()
        trees = names.filter(name => (read_file(name) else "").starts_with("(;FF[4]"))
        if not names.is_empty() and trees == names {
          expect result.exit_code == 1
          expect result.stderr == left_out(trees) + "sgf-merge: {no_game_is_left}\n"
        } else {
          expect result == CommandResult { stderr: left_out(trees) }
          expected[run.out] = tree
        }
      } else {
        expect_refusal(result, "--force")
      }

      for out, contents in expected { expect read_file(out.file) == contents }
    }
  })
}

test "a file that's filled while the records are read is kept" with scenarios {
  with_usual_files(() => {
    if each(false, true) { write_file("new.sgf", "") }
    process = start_command("-o new.sgf")
    process.type_text("(;B[qd])")
    scenarios.wait(1s)
    write_file("new.sgf", by_ann)
    process.close_input()
    expect process.wait_for_exit(1m) == 2 and process.stderr().contains("--force")
    expect read_file("new.sgf") == by_ann
  })
}

test "of two runs that save to one file at once, one is refused" with scenarios {
  with_usual_files(() => {
    if each(false, true) { write_file("new.sgf", "") }
    check_concurrent("a.sgf -o new.sgf", "b.sgf -o new.sgf")
  })
}

// ---- A saved tree in a given folder may be replaced

test "a tree can be saved in a given folder, and brought up to date" with scenarios {
  with_usual_files(() => {
    write_file("games/a.sgf", by_ann)
    tree = run_command("games").stdout
    for out in ["games/.tree.sgf", "games/.tree.sgf", "games/tree.sgf"] {
      expect run_command("games --force -o {out}") == CommandResult {}
      expect read_file(out) == tree
    }

    write_file("games/b.sgf", by_ann)
    expect_refusal(run_command("games -o games/tree.sgf"), "--force replaces it")
    expect run_command("games --force -o games/tree.sgf")
      == CommandResult { stderr: left_out(["games/tree.sgf"]) }
    expect read_file("games/tree.sgf") == run_command("games/a.sgf games/b.sgf").stdout
  })
}

test "--force replaces last week's tree with what would have been printed" with scenarios {
  with_saved_trees(() => {
    expect run_command("games --force -o games/tree.sgf")
      == CommandResult { stderr: left_out(["games/9x9.sgf", "games/tree.sgf"]) }
    expect read_file("games/tree.sgf") == this_week
  })
}

test "a file that has a game after its saved tree is kept" with scenarios {
  with_files([("games/a.sgf", first_game), ("games/mixed.sgf", last_week + second_game)], () => {
    expect_refusal(run_command("games --force -o games/mixed.sgf"), "one of the inputs")
    expect read_file("games/mixed.sgf") == last_week + second_game
  })
}

// What a file in a given folder may be made of.
type Part = tree | other_tree | game | other_game | bad_game | bad_syntax

table Part.text(self) -> Str {
  :tree       => last_week
  :other_tree => small_tree
  :game       => second_game
  :other_game => "(;SZ[9];B[ee])"
  :bad_game   => "(;B[zz])"
  :bad_syntax => "(;B[qd];W["
}

type Parts = List<Part> where it.size <= 3

table Given    | arguments: Str               | names_it: Bool {
  folder       | "games"                      | false
  folder_twice | "games ./games/"             | false
  named_first  | "games/tree.sgf games"       | true
  named_last   | "games /here/games/tree.sgf" | true
}

test "an input is replaced just if it's forced, only found in a folder, and all saved trees" (
  parts: Parts,
  given: Given,
  is_forced: Bool,
) with scenarios {
  contents = parts.map(each => each.text()).join("")
  is_all_trees = not parts.is_empty() and parts.all(each => each is :tree | :other_tree)
  with_files([("games/a.sgf", first_game), ("games/tree.sgf", contents)], () => {
    force = if is_forced { "--force" } else { "" }
    result = run_command("--size 19 {given.arguments} {force} -o ./games/tree.sgf")
    if given.names_it or not is_all_trees {
      expect_refusal(result, "--out is one of the inputs")
    } else if is_forced {
      expect result == CommandResult { stderr: left_out(["games/tree.sgf"]) }
    } else {
      expect_refusal(result, "--force replaces it")
    }

    expect read_file("games/tree.sgf") == if result.exit_code == 0 { last_week } else { contents }
    expect read_file("games/a.sgf") == first_game
  })
}

test "a saved tree that can't be read is kept" with scenarios {
  with_saved_trees(() => {
    scenarios.main_host().run_function(() => file_details.chmod("games/tree.sgf", 0o200))
    expect_refusal(run_command("games --force -o games/tree.sgf"), "one of the inputs")
    expect read_file("games/tree.sgf") == last_week
  })
}

test "two runs can bring one tree up to date at once" with scenarios {
  with_saved_trees(() => {
    check_concurrent("games --force -o games/tree.sgf", "games --depth 1 --force -o games/tree.sgf")
  })
}

// ---- The tree is saved whole, or not at all

test "whatever fails, --out has its old contents or the new tree" with scenarios {
  with_usual_files(() => check_all_or_nothing("a.sgf b.sgf --force -o lesson.sgf"))
}

test "whatever fails, a new or empty --out gets the whole tree or nothing" with scenarios {
  with_usual_files(() => {
    if each(false, true) { write_file("new.sgf", "") }
    check_all_or_nothing("a.sgf b.sgf -o new.sgf")
  })
}

test "whatever fails, a folder has its old tree or the new one" with scenarios {
  with_saved_trees(() => check_all_or_nothing("games --force -o games/tree.sgf"))
}

// ---- Bad paths

test "output that can't be saved is reported" with scenarios {
  with_usual_files(() => {
    expect run_command("a.sgf -o gone/tree.sgf")
      == refused(3, ["can't write the tree: gone/tree.sgf: no such file or folder"])
    expect read_file("gone/tree.sgf") is none
  })
}

test "with --out, a name that's too long hides no other problem" with scenarios {
  with_files([("a.sgf", "(;B[qd]\n;W[zz])\n")], () => {
    expect run_command("-o tree.sgf {too_long} a.sgf") == refused(1, [
      "{too_long}: {invalid_path}",
      "a.sgf:2: W[zz] isn't on a 19x19 board",
      "nothing was written",
    ])
    expect read_file("tree.sgf") is none
  })
}

test "an --out that's too long can't be written" with scenarios {
  with_usual_files(() => {
    expect run_command("a.sgf -o {too_long}")
      == refused(3, ["can't write the tree: {too_long}: {invalid_path}"])
  })
}

type BadPath = looping | too_long | locked | no_folder | below_a_file

table BadPath.text(self) -> Str {
  :looping      => "odd/loop.sgf"
  :too_long     => too_long
  :locked       => "locked/a.sgf"
  :no_folder    => "gone/a.sgf"
  :below_a_file => "b.sgf/a.sgf"
}

type Argument = good | bad_record | with_a_loop | locked_folder | bad_path(BadPath)
type Arguments = List<Argument> where it.size <= 3

fn Argument.text(self) -> Str {
  match self {
    :good => "a.sgf"
    :bad_record => "odd/bad.sgf"
    :with_a_loop => "odd"
    :locked_folder => "locked"
    :bad_path(path) => path.text()
  }
}

fn with_bad_paths(scene: fn()) {
  with_usual_files(() => {
    write_file("odd/bad.sgf", "(;B[zz])")
    write_file("odd/z.sgf", by_ann)
    write_file("locked/a.sgf", by_ann)
    scenarios.main_host().run_function(() => {
      file_details.make_symlink("loop.sgf", "odd/loop.sgf")
      file_details.chmod("locked", 0)
    })

    scene()
  })
}

test "--out doesn't change the problems that are listed, and a bad one comes after them" (
  arguments: Arguments,
  bad_out: BadPath?,
  is_forced: Bool,
) with scenarios {
  inputs = arguments.map(argument => argument.text()).join(" ")
  out = bad_out?.text() else "new.sgf"
  with_bad_paths(() => {
    plain = run_command(inputs, input: by_ann)
    result =
      run_command("{inputs} -o {out} {if is_forced { "--force" } else { "" }}", input: by_ann)
    if arguments.any(argument => argument is not :good) {
      expect result == plain and result.exit_code == 1
    } else if bad_out is none {
      expect result == CommandResult {}
    } else {
      expect result.exit_code == 3 and result.stdout == "" and result.stderr.count("\n") == 1
      expect result.stderr.starts_with("sgf-merge: can't write the tree: {out}: ")
    }

    expect read_file("new.sgf") == if result.exit_code == 0 { plain.stdout } else { none }
  })
}

test "an --out that has to be kept is refused first, whatever bad path is given" (bad: BadPath)
    with scenarios {
  with_bad_paths(() => {
    expect_refusal(run_command("{bad.text()} a.sgf --force -o a.sgf"), "one of the inputs")
    expect_refusal(run_command("odd --force -o odd/z.sgf"), "one of the inputs")
    expect_refusal(run_command("{bad.text()} a.sgf -o lesson.sgf"), "--force replaces it")
  })
}
