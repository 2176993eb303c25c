# Notes

## Open questions about the spec
- Should an empty `.sgf` file in a folder be passed over? `sgf-merge g > g/tree.sgf` fails and
  leaves one, which stops each later run on `g` until it's removed. For now it's a broken record.

## Rules that must always hold
1. Games that differ only by turning or mirroring the board share one branch, and no others do.
   Turning a record before it's merged never changes the tree.
2. Turning a record never changes it: its stones keep their order and colors, and all its stones and
   marks keep their places relative to each other, side variations included.
3. Each game counts once, with its result, at each position on its main line and nowhere else. Side
   variations count for nothing.
4. No comment or mark is lost, and each stays at the position that it was written for. The one
   exception is a position that `--depth` or `--min-games` leaves out. Its notes go with it, and
   each record that loses one is marked `(notes cut)`.
5. A comment comes out as it went in, escaped brackets included, and can't break the tree around it.
6. No record is left out quietly, whether it can't be read or is taken for a saved tree.
7. Without `--force`, no file's contents are ever replaced. A named input, or the file on standard
   input, never is. Nor is a record in a given folder, unless it holds nothing but saved trees.
8. Every position that stays after a cut has the same stones, counts, marks and players' comments as
   in the uncut tree.
9. Every merged game is named in exactly one "End of" or "Goes on in" line. At each position, the
   games that end there, are cut there or go on in its branches add up to its count, result by
   result.
10. A folder gives exactly the tree that naming its records one by one, in the order of their paths'
    bytes, would give.
11. Saving a tree among its records never changes the next run's tree.
12. A line's dimming doesn't depend on whether it's the first branch or a later one.

## Other rules
- The standard orientation puts the first move as far right as it can go, and then as high. If that
  leaves a choice, the main line's later stones decide, and then its marks. After that the side
  variations decide in the order that they're written, each by its stones and then its marks.
- Handicap and other setup stones get a node of their own, and are part of the opening. A node with
  no move or setup is folded into the position before it.
- A branch is a sequence of moves, so the same position in another move order is another branch.
- Side variations stay in the tree, and count for nothing. One with its own players and result isn't
  a game, and its comments are headed by the main line's players.
- A game's board, result, players and date are the first that its main line gives. Any in a side
  variation are ignored.
- Mixed board sizes are refused, unless `--size` picks one. An oblong board, such as `SZ[19:13]`, is
  refused.
- An empty comment, result, name, date or list of stones or marks is as good as none. The exception
  is `DD[]`, which ends a dimming.
- Moves aren't checked for legality.
- Branches with equal counts are in the order that they were read.
- A count is shown at the root, at the start of each branch, at each position that several games
  reach, and wherever it changes. A node without one has the count before it.
- A result that isn't a win or a draw, such as `Void`, or one that's missing, counts as "no result".
- The warning about a result names the game as the tree does, as in `a.sgf #2`, and quotes the
  result as it's written. `?`, `Void` and an empty one get none, in capitals or not, and spaces
  aside.
- Each comment is headed by its file, players (Black first) and date. Those and the result are also
  given where the game ends. Node names and game comments become comments, and so do verdicts such
  as `BM` (bad move).
- A verdict is put in words only if its value is empty or all digits, apart from spaces around it.
  Any other value, even `-1`, is quoted as a comment is. Of several values, each text is quoted, and
  the words come at most once.
- Properties that aren't moves, setups, comments or marks are dropped. Those include komi, ranks,
  clocks, scores (`V`), the side to play (`PL`), the visible area (`VW`) and programs' own. The
  obsolete `RG`, `SC` and `SE` are dropped too, and so is a verdict's emphasis, as in `BM[2]`.
- Marks at one position are pooled. Different labels on a point are joined, as in `A/B`. An empty
  label is written only if it's alone on its point. Different shapes on a point are all written,
  though a viewer may show only one.
- A dimming (`DD`) lasts until its line changes it, as if that were the record's only line. A
  position that several lines share dims what any of them dims. The output has a `DD` just where
  that changes, or where a record has one.
- A setup that follows the last move that `--depth` allows still stays.
- After a cut, parentheses and counts are written for the branches that stay. So a branch whose
  rivals were all cut has no parentheses, and may show no count.
- A side variation's move or setup is a note even where a game played it too. `DD[]` is a note, and
  so is an empty label.
- "Cut here" is a comment's last paragraph. It counts just the games cut there, and names them in
  the order read. Cutting only a side variation adds no such paragraph.
- An N that's too large for 64 bits is a wrong command line.
- The output is UTF-8. A game that's valid UTF-8 is read as that, whatever its `CA` says. Otherwise
  it's read as Windows-1252 if `CA` names that or Latin-1, and refused if `CA` names another. With
  no `CA` it's read as Windows-1252 too, unless some other value in it is UTF-8 beyond ASCII. Such a
  mix is refused.
- The warnings about Windows-1252 and results are only for games that reach the tree. A game that
  `--size` leaves out gets none, and nor does any if a record can't be read. They're printed before
  the tree.
- Go and Gomoku can't be mixed, and other games are refused. With no `SZ`, their boards have 19 and
  15 lines. An empty file is refused, and so is text before, between or after a file's games.
- Hard links are paths to one file. A name that leads to no file is listed each time that it's
  given.
- In a folder, a link goes by its own name, and its file may be anywhere. One that ends in `.sgf`
  and leads nowhere is listed as a problem. So is a pipe, a socket or a device with such a name,
  since reading it might never end.
- A folder that can't be read is listed, at any depth, where its path sorts. The given folder then
  isn't also said to have no `.sgf` files. Nor is one whose records were all read before.
- A saved tree is known by its first node's `C`, read without escapes and soft line breaks. The noun
  has to fit, as in `1 game` and `2 games`, but the numbers needn't add up.
- A saved tree takes no number among a file's games, so that rule 11 holds for `cat *.sgf` too. The
  game after it may be `#1`, or have no number. Nothing in it is checked but its syntax, and
  `--size` doesn't count it as left out.
- The line about a saved tree comes first, and is printed even if a record can't be read.
- `-o` is checked before any record is read, and again as the tree is saved. A file that's filled in
  between, or a saved tree that gains a game, is refused in the same way.
- So a refused `-o` exits with 2 whatever is wrong with the records. One that can't be written is
  only reported once the records have no problem.
- The file on standard input is refused as `-o` even when files are named, though it isn't read
  then.
- `/dev/stdout`, `/dev/stderr` and `/dev/fd/N`, or a link straight to one, count as devices even
  when the shell has redirected them to a file.
