# Notes

## Rules that must always hold
1. Games that differ only by turning or mirroring the board share one branch, and no others do.
   Turning a record before it's merged never changes the tree.
2. Turning a record never changes it: its stones keep their order and colors, and all its stones and
   marks keep their places relative to each other, side variations included.
3. Each merged game counts once, with its result, at each position on its main line and nowhere
   else, and is named in exactly one "End of" or "Goes on in" line. So at each position, the games
   that end there, are cut there or go on in its branches add up to its count, result by result.
4. No comment or mark is lost, except by a cut, and each stays at the position that it was written
   for. A comment comes out as it went in, escaped brackets included, and can't break the tree
   around it.
5. Every position that stays after a cut has the same stones, counts, marks and players' comments as
   in the uncut tree. A position that's left out takes its notes with it, and each record that loses
   one is marked `(notes cut)`.
6. A dimming (`DD`) lasts until its line changes it, as if that were the record's only line. So it
   doesn't depend on whether the line is the first branch or a later one.
7. No record is left out quietly, whether it can't be read or is taken for a saved tree.
8. Without `--force`, no file's contents are ever replaced. A named input, or the file on standard
   input, never is. Nor is a record in a given folder, unless it holds nothing but saved trees.
9. A folder gives exactly the tree that naming its records one by one, in the order of their paths'
   bytes, would give.
10. Saving a tree among its records never changes the next run's tree.

## Other rules
These are the ones that neither SPEC.md nor README.md gives.

### Reading a record
- An empty file is a broken record, even in a folder, since it may be a game that was lost in
  copying. Text before, between or after a file's games is refused too.
- Go and Gomoku can't be mixed. Other games are refused, and so is an oblong board, such as
  `SZ[19:13]`. With no `SZ`, Go's board has 19 lines and Gomoku's has 15.
- Moves aren't checked for legality.
- A game's board, result, players and date are the first that its main line gives. Any in a side
  variation are ignored, so its comments are headed by the main line's players.
- An empty comment, result, name, date or list of stones or marks is as good as none. The exception
  is `DD[]`, which ends a dimming.
- Properties that aren't moves, setups, comments or marks are dropped. Those include komi, ranks,
  clocks, scores (`V`), the side to play (`PL`), the visible area (`VW`), programs' own, and the
  obsolete `RG`, `SC` and `SE`.
- A game that isn't UTF-8 is read as Windows-1252 if its `CA` names that or Latin-1, and refused if
  `CA` names another. With no `CA`, it's refused if some other value in it is UTF-8 beyond ASCII.
- A result is read in capitals or not, and spaces around it don't matter. The warning about one
  names the game as the tree does, as in `a.sgf #2`, and quotes the result as it's written.

### The tree
- The standard orientation puts the first move as far right as it can go, and then as high. If that
  leaves a choice, the main line's later stones decide, and then its marks. After that the side
  variations decide in the order that they're written, each by its stones and then its marks.
- Handicap and other setup stones get a node of their own, and are part of the opening. A node with
  no move or setup is folded into the position before it.
- Branches with equal counts are in the order that they were read.
- A count is shown at the root, at the start of each branch, at each position that several games
  reach, and wherever it changes. A node without one has the count before it.
- Each comment is headed by its file, players (Black first) and date. Those and the result are also
  given where the game ends. Node names and game comments become comments.
- A verdict's whole number is digits alone, apart from spaces around them, so `-1` is quoted. The
  emphasis that it gives, as in `BM[2]`, is dropped. Of several values, each text is quoted, and the
  words come at most once.
- Marks at one position are pooled. Different labels on a point are joined, as in `A/B`. An empty
  label is written only if it's alone on its point. Different shapes on a point are all written,
  though a viewer may show only one.
- A position that several lines share dims what any of them dims. The output has a `DD` just where
  that changes, or where a record has one.

### Cutting
- A setup that follows the last move that `--depth` allows still stays.
- Parentheses and counts are written for the branches that stay. So a branch whose rivals were all
  cut has no parentheses, and may show no count.
- A side variation's move or setup is a note even where a game played it too. `DD[]` is a note, and
  so is an empty label.
- "Cut here" is a comment's last paragraph. It counts just the games cut there, and names them in
  the order read. Cutting only a side variation adds no such paragraph.
- An N that's too large for 64 bits is a wrong command line.

### Files and folders
- Hard links are paths to one file. A name that leads to no file is listed each time that it's
  given.
- In a folder, a link goes by its own name. One that ends in `.sgf` and leads nowhere is listed as a
  problem. So is a pipe, a socket or a device with such a name, since reading it might never end.
- A folder that can't be read is listed, at any depth, where its path sorts. The given folder then
  isn't also said to have no `.sgf` files. Nor is one whose records were all read before.

### Saved trees
- A saved tree is known by its first node's `C`, read without escapes and soft line breaks. The noun
  has to fit, as in `1 game` and `2 games`, but the numbers needn't add up.
- A saved tree takes no number among a file's games, so that rule 10 holds for `cat *.sgf` too. The
  game after it may be `#1`, or have no number. Nothing in it is checked but its syntax, and
  `--size` doesn't count it as left out.

### Saving and messages
- `-o` is checked before any record is read, so a refusal exits with 2 whatever is wrong with the
  records. It's checked again as the tree is saved: a file that's filled in between, or a saved tree
  that gains a game, is refused in the same way.
- The file on standard input is refused as `-o` even when files are named, though it isn't read
  then.
- `/dev/stdout`, `/dev/stderr` and `/dev/fd/N`, or a link straight to one, count as devices even
  when the shell has redirected them to a file.
- The lines about saved trees come first, and then any problems, which end the run. Otherwise the
  warnings about Windows-1252 and then those about results come before the tree, or before the
  message that it can't be written. A game that `--size` leaves out gets no warning, and those games
  are counted in a last line once the tree is written.
