# Opening Variation Merger

`sgf-merge` shows a study group which openings its games played, and how they turned out. It merges
SGF records of Go or Gomoku into one tree of variations, which is itself an SGF file. It turns each
game to a standard orientation, so openings that differ only by turning or mirroring the board share
a branch. Each branch shows how many games played it and who won, and the most played comes first.
The players' comments and board marks are kept.

## First steps
Run these commands from the top of the project. They build the program, write two short records and
merge them.

    stet build -o tmp/sgf-merge
    mkdir -p tmp/games
    echo '(;PB[Ann]PW[Bo]RE[B+R];B[qd];W[dd]C[Bo [2k\]: solid];B[pq])' > tmp/games/a.sgf
    echo '(;RE[W+2.5];B[dc];W[dp];B[pp]TR[pp])' > tmp/games/b.sgf
    tmp/sgf-merge tmp/games

The second game was recorded a quarter turn away from the first, so they share two moves:

    (;FF[4]GM[1]CA[UTF-8]SZ[19]C[2 games: Black won 1, White won 1]
    ;B[qd]C[2 games: Black won 1, White won 1]
    ;W[dd]C[2 games: Black won 1, White won 1

    tmp/games/a.sgf, Ann vs Bo:
    Bo [2k\]: solid]
    (;B[pq]C[1 game: Black won 1, White won 0

    End of tmp/games/a.sgf, Ann vs Bo: B+R])
    (;B[dp]TR[dp]C[1 game: Black won 0, White won 1

    End of tmp/games/b.sgf: W+2.5]))

To save the tree for an SGF viewer, run `tmp/sgf-merge tmp/games -o tmp/tree.sgf`. A thousand games
of 250 moves take about 0.3 s and 80 MB.

| Argument | Meaning |
|-|-|
| `FILE...` | The records, or folders of them. A file may hold several games. With none, it reads standard input. |
| `-o FILE` | Save the tree there, all or nothing. A file that isn't empty, or a link to one, is refused. |
| `--force` | Let `-o` replace such a file. An input is still refused, unless it's a saved tree in a given folder. |
| `--size N` | Merge only the games on N×N boards. Without it, mixed sizes are refused. |
| `--depth N` | Leave out each position after more than N moves, in side variations too. N is at least 0. |
| `--min-games N` | Leave out each position that fewer than N games reach. N is at least 1. |
| `--keep-notes` | Spare from `--min-games` each position that has a note, and those that lead to it. |

The next sections give the main rules, and NOTES.md has the finer ones.

## How games are merged
A position here is the moves and setups that lead to it, in order. The same stones played in another
order are another position, with a count of its own.

A game counts once, along its main line. Side variations stay in the tree, and count for nothing.
One turn moves a whole record, so a label still points to its variation. A side variation joins a
branch only where its moves, so turned, are that branch's. One that only mirrors a played branch
stays separate, with 0 games.

A result is understood in forms such as `B+R`, `White+2.5`, `0`, `Draw` and `Jigo`. Any other, such
as `Void`, `Black wins` or `W 2.5`, counts as no result, and so does a missing one.

A verdict such as `TE[1]` becomes words in the comment, here "Good move." If its value is neither
empty nor a whole number, as in `TE[9th Samsung Cup]`, that text is given in their place.

The tree is written in UTF-8. A game that's valid UTF-8 is read as that whatever its `CA` says,
since converters leave `CA` as it was. One that isn't, and has no `CA`, is read as Windows-1252.

## Giving files and folders
A file that's named twice, even by another path or a link, is read once, in the place and under the
name that it was first given. Two files with equal contents count twice, and so does a game that's
repeated within a file.

A folder stands for each file in it or below it whose name ends in `.sgf`, in capitals or not. Other
files are passed over without a word. So are files and folders whose names begin with a dot, and
links to other folders. A link to a file counts as a file, wherever that file is. What's given on
the command line is always used, whatever its name and even if it's a link, so `sgf-merge .` works.

The records take the folder's place among the arguments, in the order of their whole paths, byte by
byte: `B.sgf`, `a.sgf`, `a/z.sgf`. Each is named by the folder as it was typed and its path below
that, as in `games/2026/a.sgf`. The tree is the one that naming them in that order would give, so
files and folders can be mixed, every option works, and a file that's reached twice is read once.

A given folder with no records is listed as a problem, `games: no .sgf files`, but an empty one
further down isn't. A folder that can't be read is listed too, as is a path that's longer than the
system allows (4,095 bytes on Linux).

## Keeping the tree among its records
A game is taken for a saved tree if the comment on its first node begins with a count in this
program's form, as in `2 games: Black won 1, White won 1`. It's left out, whatever its board and
however it's given.

So the tree can be kept among its records, and `sgf-merge . --force -o tree.sgf` brings it up to
date. That's refused if the file is also named as an input or is on standard input, or if it holds a
game or can't be read or parsed.

## Cutting the tree down to the opening
`--depth` and `--min-games` choose which positions stay, and can be combined. The root always stays.
A pass is a move and a setup isn't, so `--depth 0` still shows handicap stones. Side variations
count for nothing, so `--min-games 1` removes just the positions that no game played. Records are
still read, checked, turned and counted whole, and a position that stays keeps all that it had.

A game whose main line is cut is named at the last position of that line that stays. With the two
games above, `tmp/sgf-merge --min-games 2 tmp/games` prints:

    (;FF[4]GM[1]CA[UTF-8]SZ[19]C[2 games: Black won 1, White won 1]
    ;B[qd]C[2 games: Black won 1, White won 1]
    ;W[dd]C[2 games: Black won 1, White won 1

    tmp/games/a.sgf, Ann vs Bo:
    Bo [2k\]: solid

    Cut here, 2 games: Black won 1, White won 1
    Goes on in tmp/games/a.sgf, Ann vs Bo: B+R
    Goes on in tmp/games/b.sgf: W+2.5 (notes cut)])

A note is a comment (names and verdicts included), a mark, or a move or setup of a side variation.
A dimming is a note only where the record writes `DD`. A note goes with its position, as b.sgf's
triangle did here, and its record's "Goes on in" or "End of" line then ends with `(notes cut)`.

`--keep-notes` keeps those positions, however few games reach them. It never overrides `--depth`,
and a note beyond the depth spares nothing. Without `--min-games` it does nothing.

## Problems and warnings
If any record can't be read, the program lists each problem by file and line, and writes nothing.

| Exit code | Meaning |
|-|-|
| 0 | The tree was written. |
| 1 | A record or a folder had a problem, or no game was left to merge. |
| 2 | The command line was wrong, or `-o` was refused. |
| 3 | The records were good, but the tree couldn't be written. |

These get a line on standard error, and don't change the exit code:
- A file has a saved tree, as in `./tree.sgf: left out a saved tree`.
- A file has a game that was read as Windows-1252 because it has no `CA`.
- A game's result isn't understood, unless it's `?`, `Void`, empty or missing.
- `--size` left out some games.

## Known limits
**Records**
- The words in a comment aren't turned, so "Q16" or "upper left" still means the board as it was
  recorded.
- SGF allows several games in one tree, but a variation with its own players and result isn't
  counted as a game here. Split such a record into its games first.
- Equal handicaps count apart if they're split over nodes differently, as `;AB[pd][dp]` and
  `;AB[pd];AB[dp]` are.
- Broken syntax is listed once for its file, and hides that file's other problems.
- If lines end in a lone CR, every problem is put on line 1.
- All the games are held in memory, so cutting saves little of it. 10,000 games of 220 moves take
  about 700 MB.

**Encodings**
- Records in Shift JIS, GB2312 or the like have to be converted to UTF-8 first, as by `iconv`. With
  no `CA` they're read as Windows-1252, which garbles their text. Shift JIS can even lose a move:
  `(;B[pd]C[表];W[dd]C[a])` loses `W[dd]`, because the second byte of 表 is a backslash, which
  escapes the bracket.
- A short text can be valid UTF-8 by chance. A GB2312 game whose only Chinese is 谢谢 comes out as
  лл, with no warning.
- File names that aren't UTF-8, and ISO-2022-JP text, are garbled with no warning.

**Files and folders**
- A folder that can be listed but not entered is reported as each of its files.
- A link in a folder is refused if its path has `..` beside a backslash.
- The program can't see where a pipe's contents came from, so
  `cat a.sgf | sgf-merge --force -o a.sgf` does replace a.sgf.
- Two runs that save to one file take turns, but another program that writes to it in the last
  instant before the save isn't seen.

**Saved trees**
- A saved tree is known by its first comment alone. A real game whose first comment begins with a
  count is left out too, and so are any moves or notes that you add to a saved tree. `--force` may
  replace either. A tree whose first count was removed, or has anything in front of it, counts as a
  game.
- A record that breaks off inside its first node can be taken for part of a saved tree that follows
  it in the same file.
- A tree has to be saved among its records by `-o` and not by `>`. The shell first makes an empty
  file, which stops that run and each later one until it's removed.

## What's proved
`stet prove` shows that these hold for every input, unless the program crashes or hangs. The rules
for turning, merging and cutting start from a game as it was read, and end at the tree in memory.

**Reading**
- A value in brackets is read up to its first `]` that isn't escaped.
- Once a record is parsed and found to be UTF-8, each of its comments is kept in its line, byte for
  byte. So is a verdict's value, if it has more than digits and spaces.
- Each record that's parsed is merged, noted as a problem, counted as left out by `--size`, or taken
  for a saved tree, whose file is then noted.
- A file that's taken to hold only saved trees changes nothing in the tree.
- If a file can't be read or parsed, or a folder can't be read, a problem is noted.
- A search of a folder finds at least one file, or notes a problem.

**Turning**
- The eight turns are the square's eight symmetries. Each keeps every point on the board, and keeps
  the distance between any two points.
- A turn moves each stone and mark to its turned point. Stones keep their colors, marks their kinds
  and labels, and arrows their directions.
- One turn moves all of a record's stones and marks, in its main line and its side variations,
  however they're nested.

**Merging**
- Two games share an opening exactly when turning or mirroring makes its moves and setups the same,
  in the same order. So no opening that was played is counted on two branches.
- A game that's merged adds one to its result's count at each position on its main line, and changes
  no other count, whatever its side variations are.
- `B+…`, `W+…`, `0` and `Draw` count as what they say, and `?`, `Void` or none as no result.
- All of a merged game's lines are in the tree under one turn, with each comment and mark at its own
  position, and no later game removes one.
- Pooling a position's marks loses no mark on a point and no label's text, and adds no mark.

**Cutting**
- Just the positions that the three options choose stay, along with the root, and the whole way to
  each of them stays. Without `--depth` or `--min-games`, all do.
- With `--keep-notes`, each note that was found within the depth stays.
- Each game is listed once, under the last position of its main line that stays, in the order read.
  Each position's count is that of the games whose main lines go through it, result by result.

**Writing**
- Each position that stays is written once, in balanced parentheses, below the position that leads
  to it. No other is written.
- Its node has its own count, unless it's the only branch and the count hasn't changed. It has each
  of its comments, byte for byte, and they can't close the node's comment early or escape its
  closing bracket.

**Saving**
- No tree is saved or printed if a problem was noted.
- The program changes no file but `--out`. Before it saves, it checks that `--out` isn't a file
  that's named as an input.
- A file that it found in a folder is only replaced if, just before the save, it's empty or all that
  it holds is taken for saved trees.
- Without `--force`, it saves to an ordinary file only if that's still missing or empty just before
  the save, or was taken for a stream such as `/dev/stdout`.

## What's only tested
Everything else is only tested, including that the program doesn't crash or hang. These are the main
things that the proofs leave out.

**Reading**
- SGF's trees, boards, moves, setups and marks are read rightly, and each node and fork is put at
  the right position of its line.
- The right encoding is chosen, and Windows-1252 is converted.
- A verdict becomes words, and none are added to one that has its own text.
- A good record is merged, and isn't taken for a problem.
- A saved tree is told from a game, and is left out of a file that has games too.
- Every file that's named or in a given folder is read just once, in order and under the right name.
  So a folder gives the same tree as naming its records.

**Turning, merging and cutting**
- If a main line is symmetric, so that several turns fit it, the tree is the same whichever way the
  game was recorded.
- Other spellings of a result, such as `White+2.5` and `Jigo`, are understood.
- A game's lines, comments and marks appear nowhere but at their own positions.
- Labels on one point are joined, and a dimming lasts as long as it should.
- All of a record's notes are found, for `--keep-notes` and `(notes cut)`.

**Writing and saving**
- Moves and marks are spelled rightly, the marks are written, and the branches are in order.
- Comments have their titles, and games get their "End of", "Cut here" and "Goes on in" lines.
- The file on standard input is refused as `--out`, and a stream is told from a file.
- `--force` does replace a saved tree, two runs take turns, and the whole tree is saved or nothing.
- The options are read rightly, and the user gets every problem and warning, and the right exit
  code.

Four things are checked at run time, by a panic that no test reaches: a fork or a note is within its
line, a value doesn't end inside an escape, a point that's written is on the board, and the text
that's written is UTF-8.

## Where the tests are
`stet test --scripts` runs them all. A subject's tests are in the .tests file of its name in src/,
such as output.tests for `-o`, sources.tests for folders and dimming.tests for `DD`. Many run the
whole command on a simulated machine, by the helpers in command.tests, and many draw their records,
folders and options at random. These tests cover several subjects:

- src/model.tests checks the written tree, whole and cut, against a model that tries all eight
  copies of each record. Its generated games have nested variations, every kind of setup and mark,
  comments full of escapes, and boards of 1 to 52 lines. It reads the output with a reader of its
  own.
- src/damage.tests damages generated records at random. Each has to be merged or listed.
- test/run.sh, test/folders.sh and test/output.sh run the built program on real links, pipes,
  streams, deep folders and names that aren't UTF-8.
- test/large.sh runs it on a thousand games, and on variations 100,000 deep, whole and cut.
- test/growth.sh repeats each part of the input 100,000 times, and gives it tens of thousands of
  files, under a time limit.
