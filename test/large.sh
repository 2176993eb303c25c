#!/bin/sh
# Merges and cuts a large collection, and a very deep record, with the built program.
set -eu

# Writes 125 games of 250 moves, with comments and marks, in each of the eight orientations.
awk '
  function point(spot, turn,    x, y, old) {
    x = spot % 19; y = int(spot / 19)
    if (turn % 2) x = 18 - x
    if (int(turn / 2) % 2) y = 18 - y
    if (turn >= 4) { old = x; x = y; y = old }
    return sprintf("%c%c", 97 + x, 97 + y)
  }
  BEGIN {
    for (game = 0; game < 125; game++) for (turn = 0; turn < 8; turn++) {
      file = "game-" game "-" turn ".sgf"
      printf "(;SZ[19]RE[%s+R];B[%s]", (game < 75 ? "B" : "W"), point(73, turn) > file
      for (move = 1; move < 250; move++) {
        spot = point((100 + game + move * 7) % 361, turn)
        printf ";%s[%s]", (move % 2 ? "W" : "B"), spot > file
        if (move % 10 == 0) printf "TR[%s]C[Ann [2k\\]: hm]", spot > file
      }
      print ")" > file
      close(file)
    }
  }'

"$PROGRAM" game-*.sgf -o tree.out
[ "$(grep -c 'C\[1000 games: Black won 600, White won 400\]' tree.out)" = 2 ]
[ "$(grep -c '^(;W\[..\]C\[8 games' tree.out)" = 125 ]
[ "$(grep -cE '^\(?;[BW]\[' tree.out)" = $((1 + 125 * 249)) ]
[ "$(grep -cF 'Ann [2k\]: hm' tree.out)" = 24000 ]
[ "$(grep -c '^;B\[\(..\)\]TR\[\1\]C' tree.out)" = 3000 ]

# The folder that they're in gives the same tree as their names do, in the order of their bytes.
"$PROGRAM" $(ls ./game-*.sgf | LC_ALL=C sort) > named.out
"$PROGRAM" . | cmp - named.out

# A tree that's saved among them changes nothing, and can be brought up to date.
"$PROGRAM" . --depth 200 -o game-5-tree.sgf
"$PROGRAM" . --force -o game-5-tree.sgf 2> err
cmp game-5-tree.sgf named.out
[ "$(cat err)" = 'sgf-merge: ./game-5-tree.sgf: left out a saved tree' ]
rm game-5-tree.sgf

# Eight games reach each position after the first move, and each game's last note is on move 241.
"$PROGRAM" game-*.sgf --depth 250 --min-games 8 | cmp - tree.out
"$PROGRAM" game-*.sgf --depth 20 > cut.out
[ "$(grep -cE '^\(?;[BW]\[' cut.out)" = $((1 + 125 * 19)) ]
[ "$(grep -c '^Goes on in .* (notes cut)' cut.out)" = 1000 ]
"$PROGRAM" game-*.sgf --min-games 9 | grep -cx 'Cut here, 1000 games: Black won 600, White won 400' |
  grep -qx 1
"$PROGRAM" game-*.sgf --min-games 9 --keep-notes > noted.out
[ "$(grep -cE '^\(?;[BW]\[' noted.out)" = $((1 + 125 * 240)) ]
[ "$(grep -cF 'Ann [2k\]: hm' noted.out)" = 24000 ]
[ "$(grep -c '^Goes on in .*+R[])]*$' noted.out)" = 1000 ]

# Each of these moves has a side variation, so the output nests as deeply as the input.
awk 'BEGIN {
  for (move = 0; move < 100000; move++) printf "(;B[qd]"
  for (move = 1; move < 100000; move++) printf ")(;W[aa])"
  print ")"
}' > deep.sgf

"$PROGRAM" deep.sgf -o deep.out
[ "$(grep -c 'side variation' deep.out)" = 99999 ]
# Without its first count, the tree is read as a record.
sed '1s/C\[1 game/C[One game/' deep.out | "$PROGRAM" | grep -cF 'B[qd]' | grep -qx 100000
"$PROGRAM" deep.sgf --min-games 2 --keep-notes | grep -c 'side variation' | grep -qx 99999
"$PROGRAM" deep.sgf --depth 50000 | grep -c 'side variation' | grep -qx 49999
