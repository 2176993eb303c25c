// Tests of which files the command reads. test/folders.sh has those that need real links and pipes.
import server/scenarios { CommandResult, read_file, run_command, write_file }
import ./command { by_ann, printed, refused, with_files, with_usual_files }

// ---- A file that's named twice

test "a file that's named twice counts once" with scenarios {
  with_usual_files(() => {
    write_file("a.sgf", by_ann)
    write_file("b.sgf", "(;RE[W+2.5];B[dc];W[dp])\n")
    expect run_command("a.sgf b.sgf ./a.sgf") == printed("""
      (;FF[4]GM[1]CA[UTF-8]SZ[19]C[2 games: Black won 1, White won 1]
      ;B[qd]C[2 games: Black won 1, White won 1]
      ;W[dd]C[2 games: Black won 1, White won 1

      End of a.sgf, Ann vs Bo: B+R
      End of b.sgf: W+2.5])
      """)
  })
}

// twin.sgf has the same contents as a.sgf, and pair.sgf has one game twice.
table Input | file: Str  | game_count: Int {
  a         | "a.sgf"    | 1
  b         | "b.sgf"    | 1
  twin      | "twin.sgf" | 1
  pair      | "pair.sgf" | 2
  bad       | "bad.sgf"  | 0
}

data Naming { input: Input, folder: Folder }
type Namings = List<Naming> where 1 <= it.size <= 6

table Folder | prefix: Str {
  plain      | ""
  dotted     | "./"
  roundabout | "../here/"
  absolute   | "/here/"
}

fn run_on(namings: [Naming]) -> CommandResult {
  run_command(namings.map(each => "{each.folder.prefix}{each.input.file}").join(" "))
}

test "each file counts once, as and where it was first named" (namings: Namings) with scenarios {
  var firsts = List<Naming>()
  for naming in namings {
    if firsts.all(first => first.input != naming.input) { firsts.push(naming) }
  }

  with_usual_files(() => {
    write_file("twin.sgf", read_file("a.sgf") else panic("it's there from the start"))
    write_file("pair.sgf", by_ann + by_ann)
    write_file("bad.sgf", "(;B[zz])")
    result = run_on(namings)
    expect result == run_on(firsts)
    if firsts.any(first => first.input is :bad) {
      expect result.exit_code == 1 and result.stderr.count("bad.sgf") == 1
    } else {
      expect result.stdout.contains("SZ[19]C[{firsts.sum(first => first.input.game_count)} game")
      expect result.exit_code == 0 and result.stderr == ""
    }
  })
}

// ---- Folders

// These are the two games of README.md's example.
const with_a_comment = "(;PB[Ann]PW[Bo]RE[B+R];B[qd];W[dd]C[Bo [2k\\]: solid];B[pq])\n"
const with_a_mark = "(;RE[W+2.5];B[dc];W[dp];B[pp]TR[pp])\n"

test "a folder stands for the records in it and below it, in capitals or not" with scenarios {
  with_files(
    [
      ("games/2026/spring/a.sgf", with_a_comment),
      ("games/2027/b.SGF", with_a_mark),
      ("games/pairings.txt", "Ann plays Bo\n"),
    ],
    () => {
      expect run_command("games") == printed("""
        (;FF[4]GM[1]CA[UTF-8]SZ[19]C[2 games: Black won 1, White won 1]
        ;B[qd]C[2 games: Black won 1, White won 1]
        ;W[dd]C[2 games: Black won 1, White won 1

        games/2026/spring/a.sgf, Ann vs Bo:
        Bo [2k\\]: solid]
        (;B[pq]C[1 game: Black won 1, White won 0

        End of games/2026/spring/a.sgf, Ann vs Bo: B+R])
        (;B[dp]TR[dp]C[1 game: Black won 0, White won 1

        End of games/2027/b.SGF: W+2.5]))
        """)
    },
  )
}

test "a folder's records are in the order of their whole paths" with scenarios {
  with_files(
    [
      ("games/a/z.sgf", "(;RE[B+1];B[qd])\n"),
      ("games/a.sgf", "(;RE[B+2];B[qd])\n"),
      ("games/B.sgf", "(;RE[W+3];B[qd])\n"),
      ("games/a-b/c.Sgf", "(;RE[W+4];B[qd])\n"),
      ("games/old.sgf/d.sgf", "(;RE[0];B[qd])\n"),
      ("games/a0.sgf", "(;RE[B+5];B[qd])\n"),
    ],
    () => {
      expect run_command("games/") == printed("""
        (;FF[4]GM[1]CA[UTF-8]SZ[19]C[6 games: Black won 3, White won 2, drawn 1]
        ;B[qd]C[6 games: Black won 3, White won 2, drawn 1

        End of games/B.sgf: W+3
        End of games/a-b/c.Sgf: W+4
        End of games/a.sgf: B+2
        End of games/a/z.sgf: B+1
        End of games/a0.sgf: B+5
        End of games/old.sgf/d.sgf: 0])
        """)
    },
  )
}

test "hidden names and other files in a folder are passed over" with scenarios {
  with_files(
    [
      ("a.sgf", "(;RE[B+R];B[qd])\n"),
      ("._a.sgf", "not a record\n"),
      (".trash/b.sgf", "(;RE[W+R];B[qd])\n"),
      ("a.sgf.bak", "(;RE[B+R];B[qd])\n"),
      ("club/.draft.sgf", "(;B["),
      ("club/c.sgf", "(;RE[W+T];B[qd])\n"),
      ("photos/list.txt", "none yet\n"),
    ],
    () => {
      expect run_command(".") == printed("""
        (;FF[4]GM[1]CA[UTF-8]SZ[19]C[2 games: Black won 1, White won 1]
        ;B[qd]C[2 games: Black won 1, White won 1

        End of ./a.sgf: B+R
        End of ./club/c.sgf: W+T])
        """)
    },
  )
}

test "files and folders are mixed, and a file that's reached twice is read once" with scenarios {
  with_files(
    [
      ("games/2026/a.sgf", "(;RE[B+R];B[qd])\n"),
      ("games/2027/b.sgf", "(;RE[W+R];B[qd])\n(;RE[B+T];B[qd])\n"),
      ("games/2027/c.sgf", "(;RE[0];B[qd])\n"),
      (".kept/d.sgf", "(;RE[W+0.5];B[qd])\n"),
      ("extra.txt", "(;RE[B+7];B[qd])\n"),
    ],
    () => {
      expect run_command("games/2027/c.sgf .kept extra.txt games ./games/2026") == printed("""
        (;FF[4]GM[1]CA[UTF-8]SZ[19]C[6 games: Black won 3, White won 2, drawn 1]
        ;B[qd]C[6 games: Black won 3, White won 2, drawn 1

        End of games/2027/c.sgf: 0
        End of .kept/d.sgf: W+0.5
        End of extra.txt: B+7
        End of games/2026/a.sgf: B+R
        End of games/2027/b.sgf #1: W+R
        End of games/2027/b.sgf #2: B+T])
        """)
    },
  )
}

test "the options work with a folder" with scenarios {
  with_files(
    [
      ("games/a.sgf", with_a_comment),
      ("games/lessons/small.sgf", "(;SZ[9]RE[B+R];B[ee])\n"),
      ("games/league/b.sgf", with_a_mark),
    ],
    () => {
      expect run_command("--size 19 --min-games 2 games") == CommandResult {
        stdout: """
          (;FF[4]GM[1]CA[UTF-8]SZ[19]C[2 games: Black won 1, White won 1]
          ;B[qd]C[2 games: Black won 1, White won 1]
          ;W[dd]C[2 games: Black won 1, White won 1

          games/a.sgf, Ann vs Bo:
          Bo [2k\\]: solid

          Cut here, 2 games: Black won 1, White won 1
          Goes on in games/a.sgf, Ann vs Bo: B+R
          Goes on in games/league/b.sgf: W+2.5 (notes cut)])

          """,
        stderr: "sgf-merge: left out 1 game of another size\n",
      }
    },
  )
}

test "a bad record in a folder is listed by its whole path" with scenarios {
  with_files(
    [("games/a.sgf", with_a_comment), ("games/2026/b.sgf", "(;B[qd];W[dd]\n;B[zz])\n")],
    () => {
      expect run_command("games")
        == refused(1, ["games/2026/b.sgf:2: B[zz] isn't on a 19x19 board", "nothing was written"])
    },
  )
}

test "an empty file in a folder is a broken record" with scenarios {
  with_files([("games/a.sgf", "(;RE[B+R];B[qd])\n"), ("games/b.sgf", "")], () => {
    expect run_command("games") == refused(1, [
      "games/b.sgf:1: expected ( to start a game, but the file ends",
      "nothing was written",
    ])
  })
}

test "a given folder with no records is listed, and nothing is written" with scenarios {
  with_files(
    [
      ("a.sgf", with_a_comment),
      ("photos/list.txt", "none yet\n"),
      ("photos/._a.sgf", "not a record\n"),
    ],
    () => {
      expect run_command("a.sgf photos", input: "(;RE[B+R];B[qd])\n")
        == refused(1, ["photos: no .sgf files", "nothing was written"])
    },
  )
}

test "a folder's problems are listed in their places among the others" with scenarios {
  with_usual_files(() => {
    write_file("games/a.sgf", "(;B[zz])")
    write_file("games/.trash/b.sgf", by_ann)
    write_file("games/locked/b.sgf", by_ann)
    write_file("games/photos/list.txt", "")
    write_file("games/z.sgf", "(;B[zz])")
    write_file("club/locked/b.sgf", by_ann)
    write_file("shut/b.sgf", by_ann)
    scenarios.main_host().edit_disk(disk => {
      disk.denied = ["games/.trash", "games/locked", "club/locked", "shut"]
    })

    expect run_command("games/photos gone.sgf games club/ shut") == refused(1, [
      "games/photos: no .sgf files",
      "gone.sgf: no such file or folder",
      "games/a.sgf:1: B[zz] isn't on a 19x19 board",
      "games/locked: access is denied",
      "games/z.sgf:1: B[zz] isn't on a 19x19 board",
      "club/locked: access is denied",
      "shut: access is denied",
      "nothing was written",
    ])
  })
}

// Some of these sort differently as whole paths than name by name.
table Subfolder | text: Str  | is_searched: Bool {
  hidden        | ".trash/"  | false
  capital       | "B/"       | true
  dashed        | "a-b/"     | true
  like_a_record | "a.sgf.d/" | true
  plain         | "a/"       | true
  accented      | "é.sgf/"   | true
}

table FileName | text: Str   | is_record: Bool {
  hidden       | "._a.sgf"   | false
  only_ending  | ".sgf"      | false
  capital      | "B.SGF"     | true
  plain        | "a.sgf"     | true
  backup       | "a.sgf.bak" | false
  numbered     | "a0.Sgf"    | true
  no_dot       | "asgf"      | false
  accented     | "ü.sgf"     | true
}

table Contents | text: Str {
  black_won    | "(;RE[B+R];B[pd];W[dp]C[Solid])"
  white_won    | "(;RE[W+R];B[dd];W[pp])"
  pair         | "(;B[qd])(;RE[0];B[pd];W[dd])"
  small        | "(;SZ[9];B[ee])"
  bad          | "(;B[zz])"
}

data Filed { folders: Subfolders, name: FileName, contents: Contents }
type Subfolders = List<Subfolder> where it.size <= 3
type Filing = List<Filed> where it.size <= 8

table Typed | text: Str     | prefix: Str {
  plain     | "games"       | "games/"
  slashed   | "games/"      | "games/"
  dotted    | "./games/."   | "./games/./"
  absolute  | "/here/games" | "/here/games/"
}

table Choice | options: Str {
  whole      | ""
  sized      | "--size 19"
  cut        | "--size 19 --depth 1"
  pruned     | "--size 19 --min-games 2 --keep-notes"
}

test "a folder does just what naming its records in order does" (
  filing: Filing,
  typed: Typed,
  choice: Choice,
) with scenarios {
  with_usual_files(() => {
    write_file("games/list.txt", "")
    var records = Set<Text>()
    for file in filing {
      below = file.folders.map(folder => folder.text).join("") + file.name.text
      write_file("games/{below}", file.contents.text)
      if file.name.is_record and file.folders.all(folder => folder.is_searched) {
        _ = records.add("{typed.prefix}{below}")
      }
    }

    result = run_command("{choice.options} b.sgf {typed.text} a.sgf")
    if records.is_empty() {
      expect result == refused(1, ["{typed.text}: no .sgf files", "nothing was written"])
    } else {
      names = records.keys().sorted().join(" ")
      expect result == run_command("{choice.options} b.sgf {names} a.sgf")
    }
  })
}

test "--help describes folders" with scenarios {
  with_usual_files(() => {
    expect run_command("--help").stdout.contains("A folder stands for the .sgf files")
  })
}
