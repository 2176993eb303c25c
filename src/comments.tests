import server/scenarios { CommandResult, read_file_bytes, run_command, write_file }
import ./command { guess_warning, printed, with_usual_files }
import ./plain_sgf
import ./samples { merged }
import ./words { Pieces, spelled }

test "comments are kept under their games' titles, and a node with no move splits nothing" {
  expect merged([
    "(;PB[Ann]PW[Bo]DT[2026-05-01]GC[A final];B[dd]C[one];C[two];W[pp]C[]N[Joseki]TE[1])",
    "(;PW[Cy];B[pd](;W[dp])(;W[jj]C[bold]))",
  ]) == """
    (;FF[4]GM[1]CA[UTF-8]SZ[19]C[2 games: Black won 0, White won 0, no result 2

    game, Ann vs Bo, 2026-05-01:
    A final]
    ;B[pd]C[2 games: Black won 0, White won 0, no result 2

    game, Ann vs Bo, 2026-05-01:
    one

    game, Ann vs Bo, 2026-05-01:
    two]
    (;W[dp]C[2 games: Black won 0, White won 0, no result 2

    game, Ann vs Bo, 2026-05-01:
    Joseki
    Good move.

    End of game, Ann vs Bo, 2026-05-01
    End of game, ? vs Cy])
    (;W[jj]C[0 games (side variation)

    game, ? vs Cy:
    bold]))
    """
}

test "a comment comes out byte for byte" {
  comment =
    each(`Ann [2k\]: hi`, `\[a\]\]`, `ends in \\`, `\\\]`, `(;B[aa\]) \: 碁`, " a\\\r\n\tb ")
  expect merged(["(;B[pd]C[{comment}];W[dp])"]).contains("\n;B[pd]C[game:\n{comment}]\n;W[dp]")
}

test "brackets in a file's name and in players' names are escaped once" with scenarios {
  with_usual_files(() => {
    write_file("[1].sgf", `(;PB[Ann [2k\]]PW[Bo])`)
    expect run_command("'[1].sgf'").stdout.contains(`End of [1\].sgf, Ann [2k\] vs Bo])`)
  })
}

// Returns the values that the saved tree's second node has for a property.
fn saved_values(name: Str) -> List<Text> {
  [tree] = plain_sgf.read_trees(read_file_bytes("lesson.sgf") else []) else panic("it's one tree")
  expect tree.nodes.size == 3 and tree.nodes[2].values("W") == [copy "dd".bytes]
  tree.nodes[1].values(name).map(value => value.utf8() else panic("the output is UTF-8"))
}

test "any text goes from a file to the saved tree unchanged" (pieces: Pieces) with scenarios {
  text = spelled(pieces)
  with_usual_files(() => {
    write_file("a.sgf", "(;PB[a{text}]PW[b{text}]DT[c{text}];B[dc]LB[aa:{text}]C[d{text}];W[dp])")
    expect run_command("a.sgf --force -o lesson.sgf") == CommandResult {}
    expect saved_values("C") == ["a.sgf, a{text} vs b{text}, c{text}:\nd{text}"]
    expect saved_values("LB") == ["sa:{text}"]
  })
}

test "a comment in Latin-1 keeps its characters and escapes" (codes: List<u8>) with scenarios {
  // The rest of Windows-1252 isn't Latin-1. The first letter keeps this from being valid UTF-8.
  latin = codes.filter(code => code is not 0x80..=0x9f).map(code => Char(code))
  text =
    "ÿ" + spelled(latin.map(char => if Int(char) % 3 == 0 { :escaped(char) } else { :plain(char) }))
  with_usual_files(() => {
    write_file("a.sgf", "(;;B[qd]C[{text}];W[dd])".char_list().map(char => u8(Int(char))))
    expect run_command("a.sgf --force -o lesson.sgf")
      == CommandResult { stderr: guess_warning("a.sgf") }
    expect saved_values("C") == ["a.sgf:\n{text}"]
  })
}

// ---- Verdicts

test "each verdict becomes words" {
  expect merged(["(;PB[Ann]PW[];B[pd]BM[1]DO[]IT[]TE[2]GB[1]GW[1]DM[1]UC[1]HO[1];W[dp])"]).contains(
    "C[game, Ann vs ?:\nBad move.\nDoubtful move.\nInteresting move.\nGood move.\n"
      + "Good for Black.\nGood for White.\nEven position.\nUnclear position.\nKey position.]"
  )
}

const verdicts: List<Text> = ["BM", "DO", "IT", "TE", "GB", "GW", "DM", "UC", "HO"]

fn merged_with(properties: Str) -> Text { merged(["(;B[qd]N[a]{properties}C[b];W[dd])"]) }

test "a verdict's value is a bare number, or else it comes out as a comment would" (
  pieces: Pieces,
) {
  name = each(verdicts)
  text = spelled(pieces)
  is_bare = text.trim().chars.all(char => char is '0'..='9')
  expect merged_with("{name}[{text}]")
    == merged_with(if is_bare { "{name}[1]" } else { "C[{text}]" })
}

test "a number may be long or have spaces around it, but no sign, point or gap" {
  number = each("", " ", "0", " 2\r\n", "99999999999999999999")
  expect merged_with("TE[{number}]") == merged_with("C[Good move.]")
  text = each("-1", "1.5", "2027 01 07", "1st", "２")
  expect merged_with("TE[{text}]") == merged_with("C[{text}]")
}

test "a verdict with several values has each text, and its words once" {
  expect merged_with("TE[x][1][y][]") == merged_with("C[x][Good move.][y]")
}

test "a verdict that has text of its own is quoted" with scenarios {
  record = `(;TE[9th Samsung Cup]PB[Ann]PW[Bo];B[qd]TE[2];W[dd]BM[slow [2k\]];B[pp]DO[])`
  with_usual_files(() => {
    expect run_command("", input: record + "\n") == printed("""
      (;FF[4]GM[1]CA[UTF-8]SZ[19]C[1 game: Black won 0, White won 0, no result 1

      standard input, Ann vs Bo:
      9th Samsung Cup]
      ;B[qd]C[standard input, Ann vs Bo:
      Good move.]
      ;W[dd]C[standard input, Ann vs Bo:
      slow [2k\\]]
      ;B[pp]C[standard input, Ann vs Bo:
      Doubtful move.

      End of standard input, Ann vs Bo])
      """)
  })
}
