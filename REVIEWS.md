# Reviews

## 2027-01-07, at ea45fd7
Three small bugs. None loses a game, a comment or a file, or gives a wrong count.

### What I tried
- 2,000 drawn folders of records with nested variations, setups, passes, marks and escapes, on boards
  of 1 to 52 lines, against a model of my own. It checked the counts, where notes land, the three cut
  options, turning the records first, and naming them in place of the folder. All agreed.
- Folders given as `..`, through links, twice and inside each other; names with brackets, line breaks,
  backslashes or bytes that aren't UTF-8; broken and looping links; paths of 4,094 to 4,096 bytes.
- A record cut short at each byte; records removed, damaged and replaced during a run; `-o` filled
  during a run; six runs saving to one file; a full output; the program piped into itself.
- Odd results, sizes, encodings and dimmings, and each gap that README.md names.
- 30,000 small records take 0.7 s, and 40 MB of commented games take 0.9 s and 200 MB.
- Not tried: files and folders that the user may not read, since the review ran as root.

### Bugs, worst first
**1. With `-o`, one input that can't be looked up hides every other problem.**

    mkdir games photos
    echo '(;B[zz])' > games/a.sgf
    ln -s loop.sgf games/loop.sgf
    sgf-merge games photos -o tree.sgf

It should list games/a.sgf:1, games/loop.sgf and `photos: no .sgf files`, and say that nothing was
written, as it does without `-o`. README.md says that it lists each record that can't be read, and the
ticket that an empty folder is listed with the other problems. It exits with 1, but prints only:

    sgf-merge: can't compare --out with the inputs: games/loop.sgf: the path or the operation is invalid

A path that's too long gives that message too. So does an `-o` that's itself a looping link, with good
records, and that exits with 1, the code for a bad record, where README.md gives 2 or 3.

**2. A link in a folder is refused if its path has `..` beside a backslash, though naming it works.**

    mkdir g
    echo '(;B[qd])' > a.sgf
    ln -s ../a.sgf 'g/a\..sgf'
    sgf-merge g

It should print the tree that `sgf-merge 'g/a\..sgf'` prints, since a link to a file counts as a file,
wherever that is (NOTES.md, rule 10). It exits with 1 and `g/a\..sgf: access is denied`, after a
paragraph that tells the user to edit package.stet or use `Path.any_links`. A link with a plain name in
a subfolder named `a\..` fails too. Such names are rare.

**3. A dimming goes off for one node, where a side variation begins with a setup and a move together.**

    echo '(;B[pd]DD[ss](;W[dd])(;AB[cc]W[pp];B[dp]))' | sgf-merge

The point should stay dimmed throughout, since NOTES.md says that a dimming lasts until its line
changes it. It does when the same node is on the main line, or is written as `;AB[cc];W[pp]`. But this
prints `(;AB[qq]DD[]…;W[dd]DD[aa]`, which ends the dimming and starts it again. FF[4] forbids such a
node, but the program accepts it.

### For the owner to decide
README.md or NOTES.md allows each of these. I saw each, and each could hurt a user.
- **A saved tree is counted as a game, with no warning.** In a folder of two games, run
  `sgf-merge . -o tree.sgf` and then `sgf-merge .`. It says "3 games", adds one to the most played
  line, and repeats every comment. `sgf-merge . --force -o tree.sgf` is refused, which invites saving
  under a second name. This is the one that a study group is likeliest to meet.
- **A copy of a record counts twice, with no warning.** Folders make that easier, as when a game is
  filed under both its year and its event.
- **A win that's spelled another way counts as "no result", with no warning.** Examples are
  `RE[Black wins]`, `RE[W 2.5]` and `RE[黑中盘胜]`.
- **Shift JIS with no `CA` can lose a move.** README.md's example does. The warning speaks only of the
  encoding, and the exit code is 0.
- **`cat a.sgf | sgf-merge --force -o a.sgf` replaces the record** with its tree.
- **Already settled, and still so:** `CA[GB2312]` with only 谢谢 comes out as лл, and a second game in
  one tree counts for nothing and has its comments headed by the first game's players. Neither warns.

Also seen: a whole-board `DD[aa:ss]` above 20,000 side variations (280 KB) takes 4 s and 1.7 GB, against
0.05 s and 22 MB without the dimming. I know of no real record like that, so it isn't listed as a bug.

## 2027-01-07, second review, at 24cb9c2
The code hasn't changed since the review above, and its bugs aren't repeated here. Three more small
bugs, and a likelier way to meet its first. None loses a game, a comment or a file, or gives a wrong
count.

### What I tried
- Files and folders that can't be read, entered or written, as inputs and as `-o`. I ran as root,
  without the two capabilities that override permissions.
- `-o` as a descriptor, a pipe, a terminal, a link, a hard link and a 255-byte name; closed,
  non-blocking and socket streams; `<(…)` inputs; a file size limit; a failing sync, rename or folder
  listing. No file was damaged or left half written.
- 793 names, with every byte first and last, for files, subfolders and links. Each folder gave the
  same tree as its named records. File dates from 1901 to 2446 work too.
- 3,000 drawn collections against a model of how long a dimming lasts, whole and cut. All 42
  differences were bug 3. Each was also respelled, with long property names, `tt`, rectangles, extra
  parentheses, idle nodes and other line ends, and gave the same tree.
- 15,000 records with odd values in 23 properties, without a panic; 361 tied branches, which keep
  their order; repeated and extreme options; 300 games with 750 variations each (18 MB, 2 s, 860 MB).

### Bugs, worst first
**1. In a record whose lines end in a carriage return alone, every problem is put on line 1.**

    printf '(;B[pd]\r;W[dd]\r;B[zz])\r' | sgf-merge

It should say `standard input:3`, as it does with `\r\n`. README.md says that a problem is listed by
file and line, and SGF counts a lone CR as a line break, as old Mac programs wrote it. It says
`standard input:1`.

**2. A folder that can be listed but not entered is reported as its files, records or not.** As a user
whom permissions bind:

    mkdir -p g/photos
    echo '(;B[qd])' > g/a.sgf
    touch g/photos/1.jpg g/photos/2.jpg g/photos/3.jpg
    chmod 644 g/photos
    sgf-merge g

It should list `g/photos` once. NOTES.md says that a folder that can't be read is listed, and the
ticket that other files are passed over without a word. It rightly exits with 1, but prints
`g/photos/1.jpg: access is denied`, and such a line for every other photo. None is for the folder,
which is what has to be mended. `chmod -R 644` leaves folders like this.

**3. A dimming goes off for one node, where the first branch begins by changing it without a move.**

    echo '(;B[qd]DD[aa];W[dd](;DD[];B[pp])(;B[dp]))' | sgf-merge

`aa` should be dimmed at `W[dd]`. The line to `B[dp]` never changes it, and NOTES.md says that a
shared position dims what any of its lines dims. It is dimmed there if the branches are swapped, or if
the second is `(;C[x];B[dp])`. But this prints `;W[dd]DD[]` and then `(;B[dp]DD[aa]`. Unlike the
earlier dimming bug, this record is valid FF[4].

**The earlier review's bug 1 needs no looping link.** A folder that the user may not enter is enough.
With good records in `g`, `mkdir o; chmod 0 o; sgf-merge g -o o/t` should exit with 3, as it does
after `chmod 555 o`. It says `can't compare --out with the inputs` and exits with 1. And with `-o t`,
bug 2's folder gives only that message, for `g/photos/1.jpg`.

### For the owner to decide
I saw each of these. README.md or NOTES.md allows them, or doesn't say.
- **A verdict is written whatever its value, even where there's no move.**
  `(;TE[9th Samsung Cup]PB[Ann]PW[Bo];B[qd])` gets "Good move." on the empty board, under Ann's and
  Bo's names, and the text is dropped. That isn't SGF's use of `TE`, but as I recall some Asian servers
  put the event's title there. I had no such file to check.
- **Equal handicaps are counted apart if their stones are split over nodes differently.**
  `(;AB[pd][dp];W[dd])` and `(;AB[pd];AB[dp];W[dd])` give two branches of one game each.
- **`sgf-merge g > g/tree.sgf` fails, and so does each later run on `g`.** The shell leaves an empty
  file, which is taken for a broken record: `expected ( to start a game, but the file ends`.
- **A file name that isn't UTF-8 is unreadable in the tree, with no warning.** Latin-1 `Jörg.sgf` has
  the private-use character U+10FEF6 for its `ö`, and a Shift JIS name is mostly such characters.
- **ISO-2022-JP is garbled with no warning, even when `CA` names it,** since it's always valid UTF-8.
  README.md speaks only of short texts that are valid by chance.
- **Cutting saves little memory.** 20,000 games of 220 moves (25 MB) take 1.5 GB with
  `--depth 20 --min-games 2`. That's far beyond the spec's hundreds, but a game database is that large.
