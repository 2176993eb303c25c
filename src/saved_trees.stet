// Tells a tree that this program saved from a game, by the count that its first comment begins
// with.
import ./properties { find_text }
import ./sgf
import ./sgf_text
import ./tally_text { begins_with_count }

pub fn is_saved_tree(tree: sgf.Tree) -> Bool {
  comment = find_text(tree.lines[0].nodes[..1], "C") else return false

  // An editor that saves the tree again may escape its colons or wrap its lines.
  begins_with_count(sgf_text.unescape(comment))
}

// A file that can't be parsed may hold a damaged game.
pub fn are_only_saved_trees(contents: [u8]) -> Bool {
  claim if sgf.parse(contents) returns trees { result == trees.all(tree => is_saved_tree(tree)) }
  claim if sgf.parse(contents) fails _ { not result }

  trees = sgf.parse(contents) catch _ { return false }
  trees.all(tree => is_saved_tree(tree))
}
