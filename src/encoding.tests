import ./branches { root }
import ./collection { Collection }
import ./write

// The last two are dropped, but their bytes still bear on what the game's encoding is.
table Field | start: Str | is_kept: Bool {
  comment   | "C["       | true
  node_name | "N["       | true
  verdict   | "TE["      | true
  label     | "LB[aa:"   | true
  player    | "PB["      | true
  place     | "PC["      | false
  private   | "XX["      | false
}

table Word | text: Str | is_in_latin_1: Bool {
  plain    | "ko"      | true
  french   | "café"    | true
  german   | "Größe"   | true
  japanese | "好手"    | false
}

// A word that's written in Latin-1 if that's preferred and possible, and otherwise in UTF-8.
data Entry { field: Field, word: Word, prefers_latin_1: Bool }

fn Entry.bytes(self) -> List<u8> {
  if @prefers_latin_1 and @word.is_in_latin_1 {
    @word.text.char_list().map(char => u8(Int(char)))
  } else {
    copy @word.text.bytes
  }
}

test "with no CA, each text comes out as it was meant, or the game is refused" (
  entries: [Entry; 3],
) {
  // Each entry is numbered, and has a node of its own. Only the first player's name is kept.
  var file = copy "(;B[qd]".bytes
  for number, entry in entries {
    file.extend(concat([";W[dd]{entry.field.start}{number}", entry.bytes(), "]"]))
  }

  var games = Collection.new(none)
  games.add_file("a.sgf", file + [')'])
  accented = entries.filter(entry => entry.word is not :plain)
  is_mixed = Set.of(accented.map(entry => entry.bytes() == entry.word.text.bytes)).size > 1
  if is_mixed and games.problems.size == 1 { return }

  tree = games.tree else panic("a game in one encoding is merged")
  expect games.problems.is_empty() and tree.tallies[root].games() == 1
  for number, entry in entries {
    is_hidden = entry.field is :player and entries[..number].any(each => each.field is :player)
    if entry.field.is_kept and not is_hidden {
      expect write.to_sgf(tree).contains("{number}{entry.word.text}")
    }
  }
}
