// sgf-merge [--size N] [-o FILE] [FILE]...
import cli
import io
import system
import ./board { BoardSize }
import ./collection { Collection }
import ./write

// Merges SGF game records into one tree of variations. Openings that are the same after turning or
// mirroring the board share a branch.
data Options {
  files: List<cli.File>,  // the records, or standard input if there are none
  out: cli.File?,         // write the tree here and not to standard output
  size: BoardSize?,       // merge only the games on boards of this size
}

Options is cli.Cli { files as "FILE", out as "-o --out", size as "--size N" }

// The tree is only written if --out isn't an input, and no record had a problem.
claim before io.save_or_print(out, _) {
  last overwrites_an_input(checked) returned false
    and out == checked.out?.path()
    and last read_games(options) returned games
    and options == checked
    and games.problems.is_empty()
}

claim never uses files except [files.read, io.save_or_print]
claim never uses Stdout except [io.save_or_print, cli.read, cli.report]

const bad_input: u8 = 1
const lost_output: u8 = 3

fn report(exit_code: u8, message: Str) -> u8 {
  io.report(exit_code, "sgf-merge: {system.unquoted_line(message)}")
}

fn add_input(edit games: Collection, name: Str, path: Path?) {
  contents = io.reader_or_stdin(path).read_all() catch e {
    return games.add_unreadable_file(name, "{e.reason}")
  }

  games.add_file(name, contents)
}

fn read_games(options: Options) -> Collection {
  claim if io.Reader.read_all failed _ or io.reader_or_stdin failed _ {
    not result.problems.is_empty()
  }

  var games = Collection.new(options.size)
  if options.files.is_empty() { add_input(edit games, "standard input", none) }
  for file in options.files { add_input(edit games, file.text(), file.path()) }
  games
}

fn overwrites_an_input(options: Options) -> Bool {
  // It only answers no once the system has said that each named file is another one.
  claim if succeeds and not result and options.out is some(out) {
    every file in options.files {
      any io.is_same_file(input, output) returned is_same {
        not is_same and input == file.path() and output == out.path()
      }
    }
  }

  out = options.out else return false
  if options.files.is_empty() { return io.is_same_file("/dev/stdin", out.path()) }
  options.files.any(file => io.is_same_file(file.path(), out.path()))
}

fn write_tree(games: Collection, out: Path?) -> u8 {
  if not games.problems.is_empty() {
    for problem in games.problems { _ = report(bad_input, problem) }
    return report(bad_input, "nothing was written")
  }

  tree = games.tree else return report(bad_input, "no game has that board size")
  io.save_or_print(out, add => add(write.to_sgf(tree))) catch e {
    return report(lost_output, "can't write the tree: {e.unquoted()}")
  }

  if games.other_size_count == 0 { return 0 }
  report(0, "left out {games.other_size_count.with_noun("game", "games")} of another size")
}

fn main() -> u8 {
  options = cli.read<Options>("sgf-merge") catch e { return cli.report(e) }
  is_clash = overwrites_an_input(options) catch e {
    return report(bad_input, "can't compare --out with the inputs: {e.unquoted()}")
  }

  if is_clash {
    return cli.report(cli.invalid("sgf-merge", "--out is one of the inputs"))
  }

  write_tree(read_games(options), options.out?.path())
}
