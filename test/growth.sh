#!/bin/sh
# Gives the built program input that would take minutes if its work grew as the square of the size.
set -eu

ulimit -t 20  # Each run needs a second or two of the processor.

# The first game's board is the odd one, so all the others are listed.
awk 'BEGIN {
  print "(;SZ[9])"
  for (game = 0; game < 100000; game++) printf "(;B[qd]C[%200s])\n", ""
}' > in.sgf

code=0
"$PROGRAM" in.sgf 2> err || code=$?
[ "$code" = 1 ]
[ "$(grep -c '^sgf-merge: in.sgf:[0-9]*: this game is 19x19 Go' err)" = 100000 ]
grep -q '^sgf-merge: in.sgf:100001: ' err
