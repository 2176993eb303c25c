#!/bin/sh
# Gives the built program real files, links and pipes to read.
set -eu
. "$(dirname "$0")/helpers.sh"

echo '(;RE[B+R];B[qd];W[dd])' > a.sgf
echo '(;RE[W+R];B[dc];W[dp])' > b.sgf

expect_exit 0 a.sgf b.sgf -o tree.sgf
grep -qF ';W[dd]C[2 games: Black won 1, White won 1' tree.sgf

cat a.sgf b.sgf | expect_exit 0
grep -qF ';W[dd]C[2 games: Black won 1, White won 1' out

# A file is one file by any link, and two pipes are two.
"$PROGRAM" a.sgf > a.tree
ln -s a.sgf link.sgf
ln a.sgf hard.sgf
ln -s . folder
expect_exit 0 a.sgf link.sgf hard.sgf folder/a.sgf "$PWD/a.sgf"
cmp a.tree out
[ ! -s err ]
expect_exit 0 link.sgf b.sgf a.sgf
[ "$(grep -o 'End of [a-z]*' out | tr '\n' ,)" = 'End of link,End of b,' ]
cat a.sgf | { cat a.sgf | expect_exit 0 /dev/fd/3 /dev/stdin /dev/fd/3; } 3<&0
grep -qF 'SZ[19]C[2 games' out

expect_exit 1 missing.sgf
grep -qF 'missing.sgf: no such file or folder' err

expect_exit 0 --help
grep -qF usage out
