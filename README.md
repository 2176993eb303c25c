# Opening Variation Merger

`sgf-merge` merges SGF records of Go or Gomoku into one tree of variations. It turns each game to a
standard orientation, so openings that differ only by turning or mirroring the board share a branch.
Each branch shows how many games played it and who won, and the most played comes first. The players'
comments and board marks are kept.

## Running it
Build it with `stet build -o tmp/sgf-merge`, and then:

    mkdir tmp/games
    echo '(;PB[Ann]PW[Bo]RE[B+R];B[qd];W[dd]C[Bo [2k\]: solid];B[pq])' > tmp/games/a.sgf
    echo '(;RE[W+2.5];B[dc];W[dp];B[pp]TR[pp])' > tmp/games/b.sgf
    tmp/sgf-merge tmp/games

The second game was recorded a quarter turn away from the first, so this prints:

    (;FF[4]GM[1]CA[UTF-8]SZ[19]C[2 games: Black won 1, White won 1]
    ;B[qd]C[2 games: Black won 1, White won 1]
    ;W[dd]C[2 games: Black won 1, White won 1

    tmp/games/a.sgf, Ann vs Bo:
    Bo [2k\]: solid]
    (;B[pq]C[1 game: Black won 1, White won 0

    End of tmp/games/a.sgf, Ann vs Bo: B+R])
    (;B[dp]TR[dp]C[1 game: Black won 0, White won 1

    End of tmp/games/b.sgf: W+2.5]))

| Argument | Meaning |
|-|-|
| `FILE...` | The records, or folders of them. A file may hold several games. With none, it reads standard input. |
| `-o FILE` | Save the tree there, all or nothing. A file that isn't empty, or a link to one, is refused. |
| `--force` | Let `-o` replace such a file. An input is still refused, unless it's a saved tree in a given folder. |
| `--size N` | Merge only the games on N×N boards. Without it, mixed sizes are refused. |
| `--depth N` | Leave out each position after more than N moves, in side variations too. N is at least 0. |
| `--min-games N` | Leave out each position that fewer than N games reach. N is at least 1. |
| `--keep-notes` | Spare from `--min-games` each position that has a note, and those that lead to it. |

If any record can't be read, it lists each by file and line, writes nothing and exits with 1. Broken
syntax is listed once for its file, and hides that file's other problems. It exits with 2 for a
wrong command line or a refused `-o`, and with 3 if the records are good but the tree can't be
written. It can't see where a pipe's contents came from, so `cat a.sgf | sgf-merge --force -o a.sgf`
does replace a.sgf.

Convert records in Shift JIS, GB2312 or the like to UTF-8 first, as by `iconv`. A game that isn't
UTF-8 and has no `CA` is read as Windows-1252, since its bytes can't settle what it is. Its file
gets a line on standard error, and the exit code stays the same. If it was in another encoding, its
text is garbled, and Shift JIS can even lose a move: `(;B[pd]C[表];W[dd]C[a])` loses `W[dd]`, because
the second byte of 表 is a backslash, which escapes the bracket.

A game that's valid UTF-8 is read as that whatever its `CA` says, since converters leave `CA` as it
was. But a short text can be valid by chance: a GB2312 game whose only Chinese is 谢谢 comes out as
лл, with no warning.

A file that's named twice, even by another path or a link, is read once, in the place and under the
name that it was first given. Two files with equal contents count twice, and so does a game that's
repeated within a file.

A game counts once, along its main line. Side variations stay in the tree, and count for nothing.
One turn moves a whole record, so a label still points to its variation. A side variation joins a
branch only where its moves, so turned, are that branch's. One that only mirrors a played branch
stays separate, with 0 games.

A result is understood in forms such as `B+R`, `White+2.5`, `0`, `Draw` and `Jigo`. Any other, such
as `Black wins` or `W 2.5`, counts as no result. Its game gets a line on standard error, unless the
result is `?`, `Void`, empty or missing. The exit code stays the same.

A verdict such as `TE[1]` becomes words in the comment, here "Good move." If its value is neither
empty nor a whole number, as in `TE[9th Samsung Cup]`, that text is given in their place.

SGF allows several games in one tree, but a variation with its own players and result isn't counted
as a game here. Split such a record into its games first.

The words in a comment aren't turned, so "Q16" or "upper left" still means the board as it was
recorded. NOTES.md has the finer rules. A thousand games of 250 moves take about 0.3 s and 80 MB.

## Saved trees
A game is taken for a saved tree if the comment on its first node begins with a count in this
program's form, as in `2 games: Black won 1, White won 1`. It's left out, whatever its board and
however it's given. Its file gets a line on standard error, `./tree.sgf: left out a saved tree`, and
the exit code stays the same. If no game is left, nothing is written and the exit code is 1.

So the tree can be kept among its records, and `sgf-merge . --force -o tree.sgf` brings it up to
date. That's refused if the file is also named as an input or is on standard input, or if it holds a
game or can't be read or parsed. Save it there by `-o` and not by `>`, since the shell first makes
an empty file, which is taken for a broken record.

The rule's limit is that it goes by that comment alone. A real game whose first comment begins that
way is left out too, and so are any moves or notes that you add to a saved tree. `--force` may
replace either. A tree whose first count was removed, or has anything in front of it, counts as a
game.

## Giving a folder
A folder stands for each file in it or below it whose name ends in `.sgf`, in capitals or not. Other
files are passed over without a word. So are files and folders whose names begin with a dot, and
links to other folders. A link to a file counts as a file, wherever that file is. What's given on
the command line is always used, whatever its name and even if it's a link, so `sgf-merge .` works.

The records take the folder's place among the arguments, in the order of their whole paths, byte by
byte: `B.sgf`, `a.sgf`, `a/z.sgf`. Each is named by the folder as it was typed and its path below
that, as in `games/2026/a.sgf`. The tree is the one that naming them in that order would give, so
files and folders can be mixed, every option works, and a file that's reached twice is read once.

A given folder with no records is listed as a problem, `games: no .sgf files`, but an empty one
further down isn't. A folder that can't be read is listed too, as is a path that's longer than the
system allows (4,095 bytes on Linux).

## Cutting the tree down to the opening
`--depth` and `--min-games` choose which positions stay, and can be combined. The root always stays.
A pass is a move and a setup isn't, so `--depth 0` still shows handicap stones. Side variations
count for nothing, so `--min-games 1` removes just the positions that no game played. Records are
still read, checked, turned and counted whole, and a position that stays keeps all that it had.

A game whose main line is cut is named at the last position of that line that stays. With the two
games above, `tmp/sgf-merge --min-games 2 tmp/games/*.sgf` prints:

    (;FF[4]GM[1]CA[UTF-8]SZ[19]C[2 games: Black won 1, White won 1]
    ;B[qd]C[2 games: Black won 1, White won 1]
    ;W[dd]C[2 games: Black won 1, White won 1

    tmp/games/a.sgf, Ann vs Bo:
    Bo [2k\]: solid

    Cut here, 2 games: Black won 1, White won 1
    Goes on in tmp/games/a.sgf, Ann vs Bo: B+R
    Goes on in tmp/games/b.sgf: W+2.5 (notes cut)])

A note is a comment (names and verdicts included), a mark, or a move or setup of a side variation.
A dimming is a note only where the record writes `DD`. A note goes with its position, as b.sgf's
triangle did here, and its record's "Goes on in" or "End of" line then ends with `(notes cut)`.

`--keep-notes` keeps those positions, however few games reach them. It never overrides `--depth`,
and a note beyond the depth spares nothing. Without `--min-games` it does nothing.

## What's proved
These hold for every input, unless the program crashes or hangs. That it doesn't is only tested.

A position here is the moves and setups that lead to it, in order. The same stones played in another
order are another position, with a count of its own. The rules for turning, merging and cutting
start from a game as it was read, and end at the tree in memory.

**Turning**
- The eight turns are the square's eight symmetries. Each keeps every point on the board, and keeps
  the distance between any two points.
- A turn moves each stone and mark to its turned point. Stones keep their colors, marks their kinds
  and labels, and arrows their directions.
- One turn moves all of a record's stones and marks, in its main line and its side variations,
  however they're nested. If the main line is symmetric, several turns fit it. That the tree is then
  the same whichever way the game was recorded is only tested.

**Merging**
- Two games share an opening exactly when turning or mirroring makes its moves and setups the same,
  in the same order. So no opening that was played is counted on two branches.
- A game that's merged adds one to its result's count at each position on its main line, and changes
  no other count, whatever its side variations are. `B+…`, `W+…`, `0` and `Draw` count as what they
  say, and `?`, `Void` or none as no result. Other spellings are only tested.
- All its lines are in the tree under one turn, with each comment and mark at its own position, and
  no later game removes one. That they appear nowhere else is only tested.
- Pooling a position's marks loses no mark on a point and no label's text, and adds no mark.

**Cutting**
- Just the positions that the three options choose stay, along with the root, and the whole way to
  each of them stays. Without `--depth` or `--min-games`, all do.
- With `--keep-notes`, each note that was found within the depth stays. Finding a record's notes is
  only tested.
- Each game is listed once, under the last position of its main line that stays, in the order read.
  Each position's count is that of the games whose main lines go through it, result by result.
  Writing that list as "End of", "Cut here" and "Goes on in" lines, and `(notes cut)`, are only
  tested.

**Reading**
- A value in brackets is read up to its first `]` that isn't escaped.
- Once a record is parsed and found to be UTF-8, each of its comments is kept in its line, byte for
  byte. So is a verdict's value, if it has more than digits and spaces. That no words are then
  added, and which of the line's positions a node or a fork belongs to, are only tested.
- Each record that's parsed is merged, noted as a problem, counted as left out by `--size`, or taken
  for a saved tree, whose file is then noted. That a good record is merged, and not taken for a
  problem, is only tested.
- A file that's taken to hold only saved trees changes nothing in the tree. Telling a saved tree
  from a game is only tested, and so is leaving one out of a file that has games too.
- If a file can't be read or parsed, or a folder can't be read, a problem is noted. That the user is
  told of every problem is only tested.
- A search of a folder finds at least one file, or notes a problem. The rest is only tested: that
  every file that's named or in a given folder is read, just once, in order and under the right
  name. So it isn't proved that a folder gives the same tree as naming its records.

**Writing**
- Each position that stays is written once, in balanced parentheses, below the position that leads
  to it. No other is written.
- Its node has its own count, unless it's the only branch and the count hasn't changed. It has each
  of its comments, byte for byte, and they can't close the node's comment early or escape its
  closing bracket. How moves and marks are spelled, and that the marks are written, are only tested.
- No tree is saved or printed if a problem was noted.
- The program changes no file but `--out`. Before it saves, it checks that `--out` isn't a named
  file. The same check on standard input is only tested.
- A file that it found in a folder is only replaced if, just before the save, it's empty or all that
  it holds is taken for saved trees. That `--force` does replace a saved tree is only tested.
- Without `--force`, it saves to an ordinary file only if that's still missing or empty just before
  the save. Two runs take turns, but another program that writes in that last instant isn't seen.
  Telling a stream such as `/dev/stdout` from a file is only tested.

## What's only tested
Besides what's named above: parsing SGF's trees, reading boards, moves, setups and marks, choosing
an encoding and warning of a guess, Windows-1252, the warning about a result, how labels are joined,
how far a dimming lasts, the titles and endings in comments, the order of branches, reading the
options, exit codes, and that the whole tree is saved, or nothing.

- src/model.tests checks the written tree against a model that tries all eight copies of each
  record. Its generated games have nested variations, every kind of setup and mark, comments full of
  escapes, and boards of 1 to 52 lines. It reads the output with a reader of its own. It also cuts
  each tree by drawn options, compares what stays with the uncut tree, and adds up the games that
  are named at and below each position. It works out each line's dimming as if the line were alone.
- src/saved_trees.tests puts drawn trees among drawn records, whose tree has to stay the same.
- src/main.tests follows generated text through the command, in UTF-8 and Latin-1.
  src/encoding.tests mixes the two in one game.
- src/main.tests also draws runs with and without `--force`, and checks every file after each. It
  has two runs save to one file at once. It draws bad paths as inputs and as `-o`, and compares the
  problems with those of a run without `-o`.
- src/main.tests draws folders too, and compares each run with one that names their records.
  test/folders.sh tries real links, pipes, deep folders and names that aren't UTF-8.
- src/damage.tests damages generated records at random. Each has to be merged or listed.
- test/large.sh runs the built program on a thousand games, and on variations 100,000 deep, whole
  and cut. It brings the thousand games' tree up to date in their folder.
- test/growth.sh repeats each part of the input 100,000 times, and names 20,000 files twice each and
  gives a folder of 40,000, under a time limit.

Checked at run time, by a panic that no test reaches: a fork or a note is within its line, a value
doesn't end inside an escape, a point that's written is on the board, and the text that's written is
UTF-8.
