# Reviews

## 2027-01-07, at ea45fd7
Three small bugs. None loses a game, a comment or a file, or gives a wrong count.

### What I tried
- 2,000 drawn folders of records with nested variations, setups, passes, marks and escapes, on boards
  of 1 to 52 lines, against a model of my own. It checked the counts, where notes land, the three cut
  options, turning the records first, and naming them in place of the folder. All agreed.
- Folders given as `..`, through links, twice and inside each other; names with brackets, line breaks,
  backslashes or bytes that aren't UTF-8; broken and looping links; paths of 4,094 to 4,096 bytes.
- A record cut short at each byte; records removed, damaged and replaced during a run; `-o` filled
  during a run; six runs saving to one file; a full output; the program piped into itself.
- Odd results, sizes, encodings and dimmings, and each gap that README.md names.
- 30,000 small records take 0.7 s, and 40 MB of commented games take 0.9 s and 200 MB.
- Not tried: files and folders that the user may not read, since the review ran as root.

### Bugs, worst first
**1. With `-o`, one input that can't be looked up hides every other problem.**

    mkdir games photos
    echo '(;B[zz])' > games/a.sgf
    ln -s loop.sgf games/loop.sgf
    sgf-merge games photos -o tree.sgf

It should list games/a.sgf:1, games/loop.sgf and `photos: no .sgf files`, and say that nothing was
written, as it does without `-o`. README.md says that it lists each record that can't be read, and the
ticket that an empty folder is listed with the other problems. It exits with 1, but prints only:

    sgf-merge: can't compare --out with the inputs: games/loop.sgf: the path or the operation is invalid

A path that's too long gives that message too. So does an `-o` that's itself a looping link, with good
records, and that exits with 1, the code for a bad record, where README.md gives 2 or 3.

**2. A link in a folder is refused if its path has `..` beside a backslash, though naming it works.**

    mkdir g
    echo '(;B[qd])' > a.sgf
    ln -s ../a.sgf 'g/a\..sgf'
    sgf-merge g

It should print the tree that `sgf-merge 'g/a\..sgf'` prints, since a link to a file counts as a file,
wherever that is (NOTES.md, rule 10). It exits with 1 and `g/a\..sgf: access is denied`, after a
paragraph that tells the user to edit package.stet or use `Path.any_links`. A link with a plain name in
a subfolder named `a\..` fails too. Such names are rare.

**3. A dimming goes off for one node, where a side variation begins with a setup and a move together.**

    echo '(;B[pd]DD[ss](;W[dd])(;AB[cc]W[pp];B[dp]))' | sgf-merge

The point should stay dimmed throughout, since NOTES.md says that a dimming lasts until its line
changes it. It does when the same node is on the main line, or is written as `;AB[cc];W[pp]`. But this
prints `(;AB[qq]DD[]…;W[dd]DD[aa]`, which ends the dimming and starts it again. FF[4] forbids such a
node, but the program accepts it.

### For the owner to decide
README.md or NOTES.md allows each of these. I saw each, and each could hurt a user.
- **A saved tree is counted as a game, with no warning.** In a folder of two games, run
  `sgf-merge . -o tree.sgf` and then `sgf-merge .`. It says "3 games", adds one to the most played
  line, and repeats every comment. `sgf-merge . --force -o tree.sgf` is refused, which invites saving
  under a second name. This is the one that a study group is likeliest to meet.
- **A copy of a record counts twice, with no warning.** Folders make that easier, as when a game is
  filed under both its year and its event.
- **A win that's spelled another way counts as "no result", with no warning.** Examples are
  `RE[Black wins]`, `RE[W 2.5]` and `RE[黑中盘胜]`.
- **Shift JIS with no `CA` can lose a move.** README.md's example does. The warning speaks only of the
  encoding, and the exit code is 0.
- **`cat a.sgf | sgf-merge --force -o a.sgf` replaces the record** with its tree.
- **Already settled, and still so:** `CA[GB2312]` with only 谢谢 comes out as лл, and a second game in
  one tree counts for nothing and has its comments headed by the first game's players. Neither warns.

Also seen: a whole-board `DD[aa:ss]` above 20,000 side variations (280 KB) takes 4 s and 1.7 GB, against
0.05 s and 22 MB without the dimming. I know of no real record like that, so it isn't listed as a bug.
