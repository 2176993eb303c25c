// sgf-merge [--size N] [--depth N] [--min-games N] [--keep-notes] [-o FILE] [--force] [FILE]...
import cli
import io
import ./board { BoardSize }
import ./collection { Collection }
import ./cut { Depth, Limits, MinGames }
import ./merge { Tree }
import ./output { Permission, Refusal }
import ./report
import ./sources { Source }
import ./write

// Merges SGF game records into one tree of variations. Openings that are the same after turning or
// mirroring the board share a branch.
// A folder stands for the .sgf files in it and below it, in capitals or not, in the order of their
// paths. Names in it that begin with a dot are passed over, and so are its links to other folders.
// A tree that this program saved is left out, and --force may replace one that's in a folder.
data Options {
  files: List<cli.File>,  // the records or their folders, or standard input if there are none
  out: cli.File?,         // write the tree here and not to standard output
  force: Bool,            // let --out replace a file that isn't empty
  size: BoardSize?,       // merge only the games on boards of this size
  depth: Depth?,          // leave out the positions after more than this many moves
  min_games: MinGames?,   // leave out the positions that fewer games than this reach
  keep_notes: Bool,       // spare comments, marks and side variations from --min-games
}

Options is cli.Cli {
  files as "FILE",
  out as "-o --out",
  size as "--size N",
  depth as "--depth N",
  min_games as "--min-games N"
}

// The tree is only written if no record had a problem, and only over what may be replaced, given
// the options and the inputs.
claim before output.write(out, _, replaceable) {
  last output.permit_or_refuse(checked, compared, is_forced) returned :may_replace(allowed)
    and out == checked
    and replaceable == allowed
    and last read_games(options, inputs) returned games
    and out == options.out?.path()
    and is_forced == options.force
    and inputs == compared
    and last sources.find(arguments) returned found
    and arguments == options.files
    and found == inputs
    and games.problems.is_empty()
}

claim never uses files except [files.read, output.write]
claim never uses Stdout except [output.write, cli.read, cli.report]

const bad_input: u8 = 1
const lost_output: u8 = 3

fn add_input(edit games: Collection, name: Str, path: Path?) {
  contents = io.reader_or_stdin(path).read_all() catch e {
    return games.add_problem(name, "{e.reason}")
  }

  games.add_file(name, contents)
}

fn read_games(options: Options, inputs: [Source]) -> Collection {
  claim if io.Reader.read_all failed _ or io.reader_or_stdin failed _ {
    not result.problems.is_empty()
  }

  claim if inputs.any(input => input.kind is :problem(_)) { not result.problems.is_empty() }

  var games = Collection.new(options.size)
  if options.files.is_empty() { add_input(edit games, "standard input", none) }

  // Several names may lead to one file, which is known by its device and inode.
  var seen = Set<(Int, Int)>()
  for input in inputs {
    if input.kind is :problem(reason) { games.add_problem(input.name, reason) }
    :file(found) = input.kind else continue
    if found is some(stat) and not seen.add((stat.device, stat.inode)) { continue }
    add_input(edit games, input.name, input.path)
  }

  games
}

fn write_tree(tree: Tree, options: Options, permission: Permission) {
  replaceable = match permission {
    :may_replace(allowed) => allowed
    :unchecked(error) => fail error
  }

  limits = Limits {
    depth: options.depth,
    min_games: options.min_games,
    keeps_notes: options.keep_notes,
  }

  output.write(options.out?.path(), write.to_sgf(tree, limits), replaceable)
}

// A refused --out is a wrong command line, which exits with 2.
fn refuse(refusal: Refusal) -> u8 { cli.report(cli.invalid("sgf-merge", refusal.message)) }

fn main() -> u8 {
  options = cli.read<Options>("sgf-merge") catch e { return cli.report(e) }
  inputs = sources.find(options.files)
  permission = output.permit_or_refuse(options.out?.path(), inputs, options.force) catch refusal {
    return refuse(refusal)
  }

  games = read_games(options, inputs)
  report.saved_trees(games)
  tree = games.finished_tree() else {
    report.problems(games)
    return bad_input
  }

  // The warnings come first, since a reader that stops early, as `head` does, ends the program.
  report.warnings(games)
  write_tree(tree, options, permission) catch e {
    match e {
      Refusal(refusal) => return refuse(refusal)
      io.Error(error) => {
        report.unwritable(error)
        return lost_output
      }
    }
  }

  report.other_sizes(games)
  0
}
