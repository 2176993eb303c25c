#!/bin/sh
# Tries --out and --force on real files, links, streams, saved trees and bad paths.
set -eu
. "$(dirname "$0")/helpers.sh"

echo '(;RE[B+R];B[qd];W[dd])' > a.sgf
echo '(;RE[W+R];B[dc];W[dp])' > b.sgf

# With --force, a tree is replaced by that of standard input, whether that's a file or a pipe.
expect_exit 0 a.sgf b.sgf -o tree.sgf
expect_exit 0 --force -o tree.sgf < a.sgf
grep -qF 'C[1 game: Black won 1, White won 0]' tree.sgf

cat b.sgf | expect_exit 0 --force -o tree.sgf
grep -qF 'C[1 game: Black won 0, White won 1]' tree.sgf

# A record is kept however it's named, and an input is kept even with --force.
ln -s a.sgf link.sgf
for name in a.sgf link.sgf; do
  expect_exit 2 -o $name b.sgf
  grep -qF -e --force err
  cat a.sgf | expect_exit 2 -o $name
  for force in '' --force; do
    expect_exit 2 $force -o $name a.sgf b.sgf
    expect_exit 2 $force -o $name < a.sgf
    expect_exit 2 $force -o $name b.sgf < a.sgf
  done
done
grep -qxF '(;RE[B+R];B[qd];W[dd])' a.sgf

# A link is followed to a file that's missing or empty, and with --force to one that's filled.
umask 022
"$PROGRAM" a.sgf > a.tree
ln -s target.sgf onward.sgf
expect_exit 0 a.sgf -o onward.sgf
cmp a.tree target.sgf
ls -l target.sgf | grep -q '^-rw-r--r--'
: > target.sgf
chmod 640 target.sgf
expect_exit 0 b.sgf -o onward.sgf
expect_exit 2 a.sgf -o onward.sgf
expect_exit 0 a.sgf -o onward.sgf --force
cmp a.tree target.sgf
ls -l target.sgf | grep -q '^-rw-r-----'
[ -L onward.sgf ]

# Devices, pipes and streams need no --force, even if a stream is added to a file.
expect_exit 0 a.sgf -o /dev/null < /dev/null
"$PROGRAM" a.sgf -o /dev/stdout | cmp - a.tree
"$PROGRAM" a.sgf -o /dev/fd/3 3> fd.tree
cmp a.tree fd.tree
ln -s /dev/stdout stream
"$PROGRAM" a.sgf -o stream > log
"$PROGRAM" a.sgf -o /dev/stdout >> log
"$PROGRAM" a.sgf -o /dev/stderr 2>> log
cat a.tree a.tree a.tree | cmp - log

# A record that a link in a folder leads to is an input, even with --force.
mkdir games elsewhere
record games/a.sgf elsewhere/b.txt
ln -s ../elsewhere/b.txt games/b.sgf
expect_refusal 2 '--out is one of the inputs' games --force -o elsewhere/b.txt
grep -qxF '(;B[qd])' elsewhere/b.txt

# A saved tree in a folder is replaced, even behind a link, unless it's an input in another way too.
mkdir week
record week/a.sgf
"$PROGRAM" week -o elsewhere/tree
ln -s ../elsewhere/tree week/tree.sgf
chmod 640 elsewhere/tree
record week/b.sgf
expect_refusal 2 '--out is one of the inputs' week --force -o week/tree.sgf < elsewhere/tree
expect_refusal 2 '--out is one of the inputs' week elsewhere/tree --force -o week/tree.sgf
expect_refusal 2 '--out is one of the inputs' week --force -o /dev/fd/3 3>> elsewhere/tree
"$PROGRAM" week --force -o week/tree.sgf 2> err
[ "$(cat err)" = 'sgf-merge: week/tree.sgf: left out a saved tree' ]
"$PROGRAM" week/a.sgf week/b.sgf | cmp - elsewhere/tree
ls -l elsewhere/tree | grep -q '^-rw-r-----'
[ -L week/tree.sgf ]

# A game that's added to it during a run is kept. The pipe opens once the folder has been read.
mkfifo late
{ echo '(;B[pp])' >> elsewhere/tree; echo '(;B[qd])'; } > late &
trap "kill $! 2> /dev/null || true" EXIT
expect_refusal 2 '--out is one of the inputs' week late --force -o week/tree.sgf
wait
trap - EXIT
grep -qxF '(;B[pp])' elsewhere/tree

# The same problems are listed with --out as without, even if that's a bad path, which is reported
# once nothing else is.
mkdir odd
record odd/good.sgf
ln -s ../games odd/games.sgf
ln -s nowhere odd/gone.sgf
ln -s loop.sgf odd/loop.sgf
ln -s /dev/null odd/null.sgf
mkfifo odd/pipe.sgf
expect_refusal 1 'odd/gone.sgf: no such file or folder' odd
mv err listed
long=$(awk 'BEGIN { for (letter = 0; letter < 300; letter++) printf "x" }')
for force in '' --force; do
  for name in new.sgf odd/loop.sgf "$long"; do
    expect_refusal 1 'nothing was written' odd $force -o "$name"
    cmp err listed
  done
  expect_refusal 3 "can't write the tree: odd/loop.sgf" odd/good.sgf $force -o odd/loop.sgf
  expect_refusal 3 "can't write the tree: $long" $force -o "$long" < odd/good.sgf
done
[ ! -e new.sgf ]
[ -L odd/loop.sgf ]
