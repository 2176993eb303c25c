import server/scenarios { run_command, write_file }
import ./branches { root }
import ./collection { Collection }
import ./command { guess_warning, refused, with_usual_files }
import ./write

// The last two are dropped, but their bytes still bear on what the game's encoding is.
table Field | start: Str | is_kept: Bool {
  comment   | "C["       | true
  node_name | "N["       | true
  verdict   | "TE["      | true
  label     | "LB[aa:"   | true
  player    | "PB["      | true
  place     | "PC["      | false
  private   | "XX["      | false
}

table Word | text: Str | is_in_latin_1: Bool {
  plain    | "ko"      | true
  french   | "café"    | true
  german   | "Größe"   | true
  japanese | "好手"    | false
}

// A word that's written in Latin-1 if that's preferred and possible, and otherwise in UTF-8.
data Entry { field: Field, word: Word, prefers_latin_1: Bool }

fn Entry.bytes(self) -> List<u8> {
  if @prefers_latin_1 and @word.is_in_latin_1 {
    @word.text.char_list().map(char => u8(Int(char)))
  } else {
    copy @word.text.bytes
  }
}

test "with no CA, each text comes out as it was meant, or the game is refused" (
  entries: [Entry; 3],
) {
  // Each entry is numbered, and has a node of its own. Only the first player's name is kept.
  var file = copy "(;B[qd]".bytes
  for number, entry in entries {
    file.extend(concat([";W[dd]{entry.field.start}{number}", entry.bytes(), "]"]))
  }

  var games = Collection.new(none)
  games.add_file("a.sgf", file + [')'])
  accented = entries.filter(entry => entry.word is not :plain)
  is_mixed = Set.of(accented.map(entry => entry.bytes() == entry.word.text.bytes)).size > 1
  if is_mixed and games.problems.size == 1 { return }

  tree = games.tree else panic("a game in one encoding is merged")
  expect games.problems.is_empty() and tree.tallies[root].games() == 1
  for number, entry in entries {
    is_hidden = entry.field is :player and entries[..number].any(each => each.field is :player)
    if entry.field.is_kept and not is_hidden {
      expect write.to_sgf(tree).contains("{number}{entry.word.text}")
    }
  }
}

// ---- Through the command

test "each game's text is converted to UTF-8, or else refused" with scenarios {
  with_usual_files(() => {
    latin = concat(["C[caf", [0xe9], "])"])
    mixed = concat(["(;", latin, "(;CA[ISO-8859-1]", latin, "(;C[café])(;CA[GB2312]C[café])"])
    result = run_command("", input: mixed)
    expect result.stdout.count(":\ncafé\n") == 4
      and result.stderr == guess_warning("standard input")

    name = each("Shift_JIS", "UTF-8")
    expect run_command("", input: concat(["(;CA[{name}]", latin])) == refused(1, [
      "standard input:1: the text has to be valid UTF-8 or Latin-1 (CA is {name})",
      "nothing was written",
    ])
  })
}

test "a game in UTF-8 with one stray byte is refused, and not garbled" with scenarios {
  with_usual_files(() => {
    write_file("a.sgf", concat(["(;B[qd]C[好手]\nPC[K", [0xf6], "ln])"]))
    expect run_command("a.sgf") == refused(1, [
      "a.sgf:2: PC isn't UTF-8, but other text in this game is (if it's all Latin-1, say so by CA)",
      "nothing was written",
    ])

    // This Latin-1 comment happens to be valid UTF-8 too.
    write_file("a.sgf", concat(["(;CA[latin1]C[Wei", [0xdf, 0xbb], "]PC[K", [0xf6], "ln])"]))
    expect run_command("a.sgf").stdout.contains("Weiß»")
  })
}

test "a record in Shift JIS with no CA gets a warning, and the same tree" with scenarios {
  with_usual_files(() => {
    // This is 表. Its second byte is a backslash, so the comment takes in White's move.
    write_file("a.sgf", concat(["(;B[pd]C[", [0x95, 0x5c], "];W[dd]C[a])"]))
    result = run_command("a.sgf")
    expect result.exit_code == 0 and result.stdout.contains("a.sgf:\n•\\];W[dd\na\n")
    expect result.stderr == guess_warning("a.sgf")
  })
}

type Script = ascii | utf_8 | latin_1 | shift_jis | gb2312

table Script.word(self) -> List<u8> {
  :ascii     => copy "ko".bytes
  :utf_8     => copy "好手".bytes
  :latin_1   => ['K', 0xf6, 'l', 'n']
  :shift_jis => [0x8d, 0x44, 0x8e, 0xe8]
  :gb2312    => [0xba, 0xc3, 0xca, 0xd6]
}

// Where a game has its one word.
table Place | start: Str          | end: Str {
  comment   | "C["                | "]"
  player    | "PB["               | "]"
  dropped   | "PC["               | "]"
  variation | "(;W[dd])(;W[dp]C[" | "])"
}

data Worded { script: Script, place: Place, has_ca: Bool, is_left_out: Bool }
type WordedFile = List<Worded> where 1 <= it.size <= 3

fn Worded.bytes(self) -> List<u8> {
  header = (if @has_ca { "CA[latin1]" } else { "" }) + if @is_left_out { "SZ[21]" } else { "" }
  concat(["(;{header};B[qd]{@place.start}", @script.word(), "{@place.end})"])
}

test "a file gets one warning just if a merged game's encoding was guessed" (files: [WordedFile; 3])
    with scenarios {
  var expected = ""
  for number, games in files {
    merged = games.filter(game => not game.is_left_out)
    if merged.any(game => not game.has_ca and game.script is not :ascii | :utf_8) {
      expected.add(guess_warning("{number}.sgf"))
    }
  }

  with_usual_files(() => {
    for number, games in files {
      write_file("{number}.sgf", games.flat_map(game => game.bytes()))
    }

    result = run_command("--size 19 a.sgf 0.sgf 1.sgf 2.sgf ./0.sgf")
    expect result.exit_code == 0 and result.stderr.cut_text("sgf-merge: left out ").0 == expected
  })
}
