import server/scenarios { CommandResult, run_command, write_file }
import ./command { printed, refused, result_warning, with_files, with_usual_files }
import ./samples { sample }

test "the result is read from the main line" {
  expect sample(each("(;RE[B+R])", "(;RE[b+0.5])", "(;RE[B+])", "(;;RE[Black+T])")).outcome()
    == :black_won
  expect sample(each("(;RE[W+12.5])", "(;(;RE[W+F])(;RE[B+R]))")).outcome() == :white_won
  expect sample(each("(;RE[0])", "(;RE[Draw])", "(;RE[Jigo])")).outcome() == :drawn
  expect sample(each("(;)", "(;RE[?])", "(;RE[Void])", "(;RE[Both lost])", "(;(;)(;RE[B+R]))"))
      .outcome()
    == :unknown
}

test "a result may have an escape or a soft line break" {
  expect sample(each(`(;RE[B\+R])`, "(;RE[B\\\n+R])")).outcome() == :black_won
}

// What SGF lets a writer put in front of a character without changing the text.
table Filler | text: Str {
  nothing    | ""
  escape     | `\`
  unix_break | "\\\n"
  mac_break  | "\\\r"
  dos_break  | "\\\r\n"
  rare_break | "\\\n\r"
}

test "a result means the same however it's escaped or wrapped" (fillers: [Filler; 5]) {
  plain = each("B+R", "W+2.5", "Black+T", "0", "Draw", "Jigo", "Void", "?")
  var written = ""
  for index, char in plain.char_list() { written.add("{fillers[index % 5].text}{char}") }
  expect sample("(;RE[{written}])").outcome() == sample("(;RE[{plain}])").outcome()
}

test "a doubled backslash or a hard line break hides no winner, but spoils Void" {
  stray = each(`\\`, "\n", "\r\n")
  expect outcome_of("Bl{stray}ack+R") == :black_won and outcome_of("Ji{stray}go") == :drawn
  expect not is_unclear("Bl{stray}ack+R")
  expect is_unclear("Vo{stray}id") and not is_unclear("Vo{each(Filler.all).text}id")
}

test "an empty result doesn't hide a later one" {
  expect sample("(;RE[];B[qd];W[dd]RE[B+R])").outcome() == :black_won
}

// ---- Through the command

test "Gomoku games are counted by results that are escaped, wrapped or spelled out" with scenarios {
  records = """
    (;GM[4]RE[B\\+R];B[hh];W[ig];B[gg])
    (;GM[4]RE[Ji\\
    go];B[hh];W[gi];B[ii])
    (;GM[4]RE[White+T];B[hh];W[hg])

    """
  with_files([("five.sgf", records)], () => {
    expect run_command("five.sgf") == printed("""
      (;FF[4]GM[4]CA[UTF-8]SZ[15]C[3 games: Black won 1, White won 1, drawn 1]
      ;B[hh]C[3 games: Black won 1, White won 1, drawn 1]
      (;W[ig]C[2 games: Black won 1, White won 0, drawn 1]
      ;B[ii]C[2 games: Black won 1, White won 0, drawn 1

      End of five.sgf #1: B\\+R
      End of five.sgf #2: Ji\\
      go])
      (;W[ih]C[1 game: Black won 0, White won 1

      End of five.sgf #3: White+T]))
      """)
  })
}

test "a result that isn't understood gets a warning, and the same tree" with scenarios {
  with_usual_files(() => {
    write_file("a.sgf", "(;RE[Black wins];B[qd])\n")
    write_file("b.sgf", "(;RE[Void]C[Played as 2 games: Black won 1, White won 1];B[qd])\n")
    expect run_command("a.sgf b.sgf") == CommandResult {
      stdout: """
        (;FF[4]GM[1]CA[UTF-8]SZ[19]C[2 games: Black won 0, White won 0, no result 2

        b.sgf:
        Played as 2 games: Black won 1, White won 1]
        ;B[qd]C[2 games: Black won 0, White won 0, no result 2

        End of a.sgf: Black wins
        End of b.sgf: Void])

        """,
      stderr: result_warning("a.sgf", "Black wins"),
    }
  })
}

table Spelling | text: Str     | is_decided: Bool | is_understood: Bool {
  resigned     | "B+R"         | true             | true
  spelled_out  | "white+2.5"   | true             | true
  drawn        | "Jigo"        | true             | true
  empty        | ""            | false            | true
  blank        | " "           | false            | true
  unknown      | "?"           | false            | true
  void         | "Void"        | false            | true
  loose_void   | ` \void `     | false            | true
  in_words     | "Black wins"  | false            | false
  no_plus      | "W 2.5"       | false            | false
  chinese      | "黑中盘胜"    | false            | false
  no_winner    | "+R"          | false            | false
  doubted      | "?+R"         | false            | false
  void_and_win | "Void, B won" | false            | false
}

data Scored { spelling: Spelling?, is_left_out: Bool }
type ScoredFile = List<Scored> where 1 <= it.size <= 4

fn Scored.text(self) -> Text {
  result = if @spelling is some(spelling) { "RE[{spelling.text}]" } else { "" }
  "(;SZ[{if @is_left_out { 9 } else { 19 }}]PB[Ann]{result};B[ee](;W[aa])(;W[bb]RE[Lost]))"
}

test "each merged game with no result either says so itself, or gets a warning" (
  files: [ScoredFile; 2],
) with scenarios {
  var expected = "", undecided_count = 1
  for number, games in files {
    for index, game in games {
      if game.is_left_out { continue }
      if game.spelling?.is_decided != true { undecided_count += 1 }
      if game.spelling is some(spelling) and not spelling.is_understood {
        name = if games.size == 1 { "{number}.sgf" } else { "{number}.sgf #{index + 1}" }
        expected.add(result_warning(name, spelling.text))
      }
    }
  }

  with_usual_files(() => {
    for number, games in files {
      write_file("{number}.sgf", games.map(game => game.text()).join(""))
    }

    result = run_command("--size 19 --depth 0 lesson.sgf 0.sgf 1.sgf ./0.sgf")
    expect result.exit_code == 0 and result.stderr.cut_text("sgf-merge: left out ").0 == expected
    expect result.stdout.lines()[0].ends_with(", no result {undecided_count}")
  })
}

test "a result's warning is one line of UTF-8, and isn't given if nothing is merged"
    with scenarios {
  with_usual_files(() => {
    write_file("a.sgf", concat(["(;CA[latin1]RE[Wei", [0xdf], "\ngewinnt])"]))
    expect run_command("a.sgf").stderr == result_warning("a.sgf", `Weiß\x0agewinnt`)
    expect run_command("a.sgf gone.sgf")
      == refused(1, ["gone.sgf: no such file or folder", "nothing was written"])
  })
}
