// sgf-merge [--size N] [--depth N] [--min-games N] [--keep-notes] [-o FILE] [--force] [FILE]...
import cli
import io
import system
import ./board { BoardSize }
import ./collection { Collection }
import ./cut { Depth, Limits, MinGames }
import ./merge { Tree }
import ./output { Replaceable }
import ./sources { Source }
import ./write

// Merges SGF game records into one tree of variations. Openings that are the same after turning or
// mirroring the board share a branch.
// A folder stands for the .sgf files in it and below it, in capitals or not, in the order of their
// paths. Names in it that begin with a dot are passed over, and so are its links to other folders.
// A tree that this program saved is left out, and --force may replace one that's in a folder.
data Options {
  files: List<cli.File>,  // the records or their folders, or standard input if there are none
  out: cli.File?,         // write the tree here and not to standard output
  force: Bool,            // let --out replace a file that isn't empty
  size: BoardSize?,       // merge only the games on boards of this size
  depth: Depth?,          // leave out the positions after more than this many moves
  min_games: MinGames?,   // leave out the positions that fewer games than this reach
  keep_notes: Bool,       // spare comments, marks and side variations from --min-games
}

Options is cli.Cli {
  files as "FILE",
  out as "-o --out",
  size as "--size N",
  depth as "--depth N",
  min_games as "--min-games N"
}

// The tree is only written if no record had a problem, and only over what may be replaced, given
// the options and the inputs.
claim before output.write(out, _, replaceable) {
  last find_replaceable(checked, compared) returned allowed
    and out == checked.out?.path()
    and replaceable == allowed
    and last read_games(options, inputs) returned games
    and options == checked
    and inputs == compared
    and last sources.find(arguments) returned found
    and arguments == options.files
    and found == inputs
    and games.problems.is_empty()
}

claim never uses files except [files.read, output.write]
claim never uses Stdout except [output.write, cli.read, cli.report]

const bad_input: u8 = 1
const lost_output: u8 = 3

fn report(exit_code: u8, message: Str) -> u8 {
  io.report(exit_code, "sgf-merge: {system.unquoted_line(message)}")
}

fn add_input(edit games: Collection, name: Str, path: Path?) {
  contents = io.reader_or_stdin(path).read_all() catch e {
    return games.add_unreadable_file(name, "{e.reason}")
  }

  games.add_file(name, contents)
}

fn read_games(options: Options, inputs: [Source]) -> Collection {
  claim if io.Reader.read_all failed _ or io.reader_or_stdin failed _ {
    not result.problems.is_empty()
  }

  claim if inputs.any(input => input.kind is :problem(_)) { not result.problems.is_empty() }

  var games = Collection.new(options.size)
  if options.files.is_empty() { add_input(edit games, "standard input", none) }

  // Several names may lead to one file, which is known by its device and inode.
  var seen = Set<(Int, Int)>()
  for input in inputs {
    if input.kind is :problem(reason) { games.add_unreadable_file(input.name, reason) }
    :file(found) = input.kind else continue
    if found is some(stat) and not seen.add((stat.device, stat.inode)) { continue }
    add_input(edit games, input.name, input.path)
  }

  games
}

table Refusal | message: LogLine {
  input       | "--out is one of the inputs, so even --force won't replace it"
  filled      | "--out names a file that isn't empty; --force replaces it"
}

fn refuse(refusal: Refusal) -> u8 { cli.report(cli.invalid("sgf-merge", refusal.message)) }

fn report_unwritable(error: io.Error) -> u8 {
  report(lost_output, "can't write the tree: {error.unquoted()}")
}

// Refuses an --out that has to be kept. The save checks its contents too, but by then the records
// have been read, perhaps from a terminal.
fn find_replaceable(options: Options, inputs: [Source]) -> Replaceable {
  // Only --force lets a file be replaced.
  claim if succeeds and not options.force { result is :nothing }

  // Unless the system has said that an input is another file, it's only replaced if it was found in
  // a folder, and then only as a saved tree. A problem stops the run anyway.
  claim if succeeds and options.out is some(out) {
    every source in inputs {
      source.kind is :problem(_)
        or (not source.is_argument and result is not :anything)
        or any io.is_same_file(input, output) returned is_same {
          not is_same and input == source.path and output == out.path()
        }
    }
  }

  out = options.out else return :nothing
  if io.is_same_file("/dev/stdin", out.path()) {
    // If standard input isn't read, it may share a device with the output, as a terminal does.
    if options.files.is_empty() or io.stat("/dev/stdin")?.kind == :file { fail Refusal.input }
  }

  var is_input = false
  for input in inputs {
    is_same = io.is_same_file(input.path, out.path()) catch e {
      if input.kind is :problem(_) { continue }  // It will be listed with the others.
      fail e
    }

    if is_same and input.is_argument { fail Refusal.input }
    if is_same { is_input = true }
  }

  is_filled = output.look_at(out.path()) is :filled_file
  if is_input and not (is_filled and output.has_only_saved_trees(out.path())) { fail Refusal.input }
  if options.force {
    return if is_input { :saved_trees } else { :anything }
  }

  if is_filled { fail Refusal.filled }
  :nothing
}

// Lists the problems, or else the warnings, and returns the tree if it's fit to be written.
fn report_on(games: Collection) -> read Tree? {
  for name in games.saved_tree_files { _ = report(0, "{name}: left out a saved tree") }
  if not games.problems.is_empty() {
    for problem in games.problems { _ = report(bad_input, problem) }
    _ = report(bad_input, "nothing was written")
    return none
  }

  tree = games.tree else {
    if games.other_size_count > 0 {
      _ = report(bad_input, "no game has that board size")
    } else {
      _ = report(bad_input, "no game is left, so nothing was written")
    }

    return none
  }

  for name in games.guessed_files {
    _ = report(0, "{name}: a game isn't UTF-8 and has no CA, so it was read as Windows-1252")
  }

  for unclear in games.unclear_results {
    about = "{unclear.game_name}: the result \"{unclear.written}\""
    _ = report(0, "{about} isn't understood, so it counts as no result")
  }

  tree
}

fn write_tree(games: Collection, options: Options, replaceable: Replaceable) -> u8 {
  // The warnings come first, since a reader that stops early, as `head` does, ends the program.
  tree = report_on(games) else return bad_input
  limits = Limits {
    depth: options.depth,
    min_games: options.min_games,
    keeps_notes: options.keep_notes,
  }

  output.write(options.out?.path(), write.to_sgf(tree, limits), replaceable) catch e {
    return match e {
      output.Occupied(_) => refuse(if options.force { :input } else { :filled })
      io.Error(error) => report_unwritable(error)
    }
  }

  if games.other_size_count == 0 { return 0 }
  report(0, "left out {games.other_size_count.with_noun("game", "games")} of another size")
}

fn main() -> u8 {
  options = cli.read<Options>("sgf-merge") catch e { return cli.report(e) }
  inputs = sources.find(options.files)
  replaceable = find_replaceable(options, inputs) catch e {
    return match e {
      Refusal(refusal) => refuse(refusal)
      // Nothing may be saved unchecked, but the records' problems still come first.
      io.Error(error) => {
        games = read_games(options, inputs)
        if report_on(games) is none { bad_input } else { report_unwritable(error) }
      }
    }
  }

  write_tree(read_games(options, inputs), options, replaceable)
}
