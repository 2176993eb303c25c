// Damages generated records at random, and compares what the program makes of them with what the
// plain reader does.
import random
import system
import server/scenarios { read_file, read_file_bytes, run_command, write_file }
import ./branches { root }
import ./collection { Collection }
import ./command { guess_warning, result_warning, with_files }
import ./plain_sgf
import ./records { Study }
import ./sgf
import ./write

type Damage =
  | overwrite(u8)
  | punctuate
  | insert_property
  | drop_byte
  | drop_run
  | repeat_run
  | cut_off

type Damages = List<Damage> where 1 <= it.size <= 3

const punctuation = "()[];:\\ \nBWCaz"

const odd_properties: List<Text> = [
  "B[aa]",
  "W[ZZ]",
  "AB[aa:]",
  "AE[]",
  "SZ[0]",
  "SZ[7]",
  "GM[4]",
  "GM[9]",
  "CA[GB2312]",
  "RE[]",
  "LB[aa]",
  "LB[:]",
  `LB[\:aa:x]`,
  "AR[aa:]",
  "LN[]",
  "L[]",
  "M[]",
  "DD[ ]",
  "Comment[x]",
  "XX[y]",
]

// Generated numbers lean toward 0, so a seed spreads the damage over the file.
fn damaged_file(study: Study, damages: [Damage], seed: u64) -> List<u8> {
  var file = copy study.texts().join("\n").bytes, rng = random.new(seed)
  for damage in damages {
    at = rng.below(file.size + 1)
    next = min(at + 1, file.size)
    run_end = min(at + rng.below(20), file.size)
    value_end = at + min(file[at..].find_or_end(']') + 1, file.size - at)
    file = match damage {
      :overwrite(byte) => concat([file[..at], [byte], file[next..]])
      :punctuate => concat([file[..at], [punctuation[rng.below(punctuation.size)]], file[at..]])
      :insert_property => concat([
        file[..value_end],
        odd_properties[rng.below(odd_properties.size)],
        file[value_end..],
      ])
      :drop_byte => file[..at] + file[next..]
      :drop_run => file[..at] + file[run_end..]
      :repeat_run => file[..run_end] + file[at..]
      :cut_off => copy file[..at]
    }
  }

  file
}

fn as_plain_tree(tree: sgf.Tree) -> plain_sgf.Tree {
  var nodes = List<plain_sgf.Node>(), line_starts = List<Size>()
  for line in tree.lines {
    var parent = line.fork.map(fork => Size(line_starts[fork.line] + fork.node_count - 1))
    line_starts.push(nodes.size)
    for node in line.nodes {
      properties = node.properties.map(property => plain_sgf.Property {
        name: property.name,
        values: property.values.map(value => copy value),
      })

      nodes.push(plain_sgf.Node { parent, properties })
      parent = nodes.size - 1
    }
  }

  plain_sgf.Tree { nodes }
}

test "the parser accepts just what SGF's grammar does" (study: Study, damages: Damages, seed: u64) {
  file = damaged_file(study, damages, seed)
  expected = plain_sgf.read_trees(file) catch _ {
    expect sgf.parse(file) fails sgf.Problem { .. }
    return
  }

  expect sgf.parse(file).map(tree => as_plain_tree(tree)) == expected
}

fn all_comments(trees: [plain_sgf.Tree]) -> List<List<u8>> {
  trees.flat_map(tree => tree.nodes.flat_map(node => node.values("C")))
}

test "a damaged game is either merged with its comments, or listed" (
  study: Study,
  damages: Damages,
  seed: u64,
) {
  file = damaged_file(study, damages, seed)
  var games = Collection.new(none)
  games.add_file("a.sgf", file)
  sources = plain_sgf.read_trees(file) catch _ {
    expect games.problems.size == 1 and games.tree is none
    return
  }

  merged_count = games.tree.map(tree => tree.tallies[root].games()) else 0
  expect merged_count + games.problems.size == sources.size
  if not games.problems.is_empty() { return }

  written = plain_sgf.read_trees(write.to_sgf(games.tree else panic("every game was merged")))
  expect written.size == 1
  comments = all_comments(written)
  expect comments[0].starts_with("{sources.size} game")

  // A game that's no longer UTF-8 is read as Windows-1252, which only leaves ASCII as it was.
  for comment in all_comments(sources) {
    if file.utf8() is not none or comment.is_ascii() {
      expect comments.any(whole => whole.contains(comment))
    }
  }
}

fn has_unknown_encoding(tree: plain_sgf.Tree) -> Bool {
  // The main line goes on for as long as each node follows the one before it.
  for index, node in tree.nodes {
    if node.parent is some(parent) and parent != index - 1 { break }
    if not node.values("CA").is_empty() { return false }
  }

  properties = tree.nodes.flat_map(node => node.properties)
  properties.any(property => property.values.any(value => value.utf8() is none))
}

test "the command saves a whole tree, or says why not and saves nothing" (
  study: Study,
  damages: Damages,
  seed: u64,
) with scenarios {
  file = damaged_file(study, damages, seed)
  var games = Collection.new(none)
  games.add_file("a.sgf", file)
  with_files([("out.sgf", "(;)")], () => {
    write_file("a.sgf", file)
    result = run_command("a.sgf --force -o out.sgf")
    expect read_file_bytes("a.sgf") == file
    if games.problems.is_empty() {
      is_guessed = plain_sgf.read_trees(file).any(tree => has_unknown_encoding(tree))
      unclear = games.unclear_results.map(game => {
        result_warning(game.game_name, "{system.unquoted_line(game.written)}")
      })

      expect result.exit_code == 0
      expect result.stderr
        == (if is_guessed { guess_warning("a.sgf") } else { "" }) + unclear.join("")
      expect read_file("out.sgf") == games.tree.map(tree => write.to_sgf(tree))
    } else {
      expect result.exit_code == 1 and result.stderr.count("\nsgf-merge: ") == games.problems.size
      expect result.stderr.starts_with("sgf-merge: a.sgf:")
      expect read_file("out.sgf") == "(;)"
    }
  })
}
