// Gathers the games of several files into a tree, along with whatever is wrong with them.
import ./board { BoardSize }
import ./branches { root }
import ./game { Board }
import ./merge { Tree }
import ./saved_trees { is_saved_tree }
import ./sgf { Problem }

pub data UnclearResult { game_name: Text, written: Text }

pub type Collection {
  only_size: BoardSize?,
  pub readonly tree: Tree? = none,  // The first game decides its board.
  pub readonly problems: List<Text> = [],
  pub readonly other_size_count: Size = 0,
  pub readonly guessed_files: Set<Text> = Set(),  // Each has a merged game of unknown encoding.
  pub readonly unclear_results: List<UnclearResult> = [],  // These are of merged games.
  pub readonly saved_tree_files: Set<Text> = Set(),  // Each has a saved tree, which was left out.
}

spec fn Collection.merged_count(self) -> Int {
  if @tree is some(tree) { tree.tallies[root].games() } else { 0 }
}

// How many records were merged, left out for their size or listed as problems.
pub spec fn Collection.accounted_count(self) -> Int {
  @merged_count() + @other_size_count + @problems.size
}

pub fn Collection.new(only_size: BoardSize?) -> Collection { Collection { only_size } }

// Returns none if anything had a problem, or if no game was merged.
pub fn Collection.finished_tree(self) -> read Tree? {
  claim if result is not none { @problems.is_empty() }

  if not @problems.is_empty() { return none }
  @tree
}

fn describe_board(played_on: Board) -> Text {
  "{played_on.size}x{played_on.size} {played_on.kind.title}"
}

fn describe_mismatch(found: Board, expected: Board) -> Text {
  hint = if found.size == expected.size { "" } else { " (choose one with --size)" }
  "this game is {describe_board(found)}, but the first is {describe_board(expected)}{hint}"
}

fn Collection.add_game(edit self, source: sgf.Tree, name: Str, file_name: Str) {
  claim @problems == old @problems and @only_size == old @only_size
  claim identical(@saved_tree_files, old @saved_tree_files)
  claim @accounted_count() == (old self).accounted_count() + if succeeds { 1 } else { 0 }

  // A game is only left out for its size if another size was asked for. Otherwise, unless it's
  // refused, it's in the tree as it was read, with its result and all its lines.
  claim if succeeds {
    if @only_size is some(size) and game.read_board(source).size != size {
      identical(@tree, old @tree)
    } else {
      record = game.read_game(source, name)
      before = old @tree else Tree.new(record.board)
      @tree is some(tree)
        and tree.board == record.board
        and tree.counts_one_more(before, record.lines[0].steps, record.outcome())
        and tree.keeps_remarks(before)
        and tree.has_record(record)
    }
  }

  played_on = game.read_board(source)
  if @only_size is some(size) and played_on.size != size {
    @other_size_count += 1
    return
  }

  if @tree is none { @tree = Tree.new(played_on) }
  edit tree = @tree else panic("the tree was just made")
  if played_on != tree.board {
    fail Problem { offset: source.offset, message: describe_mismatch(played_on, tree.board) }
  }

  record = game.read_game(source, name)
  tree.add(record)
  if record.encoding is :unknown { @guessed_files.add(file_name) }
  if record.unclear_result() is some(written) {
    @unclear_results.push(UnclearResult { game_name: name, written })
  }
}

fn find_line_ends(contents: [u8]) -> List<Size> {
  var line_ends = List<Size>()
  for offset, byte in contents {
    if byte == '\n' { line_ends.push(offset) }
  }

  line_ends
}

fn locate(problem: Problem, file_name: Str, line_ends: [Size]) -> Text {
  line_number = line_ends.partition_point(end => end < problem.offset) + 1
  "{file_name}:{line_number}: {problem.message}"
}

// This goes on after a problem, so that one run can list them all.
pub fn Collection.add_file(edit self, name: Str, contents: [u8]) {
  // Each of the file's games is accounted for once. If they can't be told apart, the file is
  // listed.
  claim if sgf.parse(contents) returns sources {
    @accounted_count()
      == (old self).accounted_count() + sources.count(source => not is_saved_tree(source))
  }

  // A saved tree is always noted, and a file of nothing else changes nothing else.
  claim if sgf.parse(contents) returns sources {
    (if sources.any(source => is_saved_tree(source)) { @saved_tree_files.has(name) })
      and if sources.all(source => is_saved_tree(source)) {
        identical(self, Collection { ..old self, saved_tree_files: @saved_tree_files })
      }
  }

  claim if sgf.parse(contents) fails _ { @problems.size == old @problems.size + 1 }
  claim (old @problems).is_prefix_of(@problems)

  line_ends = find_line_ends(contents)
  var sources = sgf.parse(contents) catch problem {
    return @problems.push(locate(problem, name, line_ends))
  }

  // A saved tree takes no number, since that would change the names of the games beside it.
  if sources.any(source => is_saved_tree(source)) { @saved_tree_files.add(name) }
  sources.retain(source => not is_saved_tree(source))
  for index, source in sources {
    invariant @accounted_count() == (old self).accounted_count() + index

    game_name = if sources.size == 1 { "{name}" } else { "{name} #{index + 1}" }
    @add_game(source, game_name, name) catch problem {
      @problems.push(locate(problem, name, line_ends))
    }
  }
}

// Lists a problem with a whole file or folder, as when it can't be read or has no records.
pub fn Collection.add_problem(edit self, name: Str, reason: Str) {
  claim @problems.size == old @problems.size + 1

  @problems.push("{name}: {reason}")
}
