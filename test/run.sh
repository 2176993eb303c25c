#!/bin/sh
# Tries the built program, $PROGRAM, on real files, links and pipes. It runs in an empty folder.
set -eu

# Runs the program, saves what it prints in the files out and err, and checks its exit code.
expect_exit() {
  expected_code=$1
  shift
  code=0
  "$PROGRAM" "$@" > out 2> err || code=$?
  if [ "$code" != "$expected_code" ]; then
    echo "$*: expected exit code $expected_code, but got $code: $(cat err)"
    exit 1
  fi
}

echo '(;RE[B+R];B[qd];W[dd])' > a.sgf
echo '(;RE[W+R];B[dc];W[dp])' > b.sgf

expect_exit 0 a.sgf b.sgf -o tree.sgf
grep -qF ';W[dd]C[2 games: Black won 1, White won 1' tree.sgf

cat a.sgf b.sgf | expect_exit 0
grep -qF ';W[dd]C[2 games: Black won 1, White won 1' out

expect_exit 0 --force -o tree.sgf < a.sgf
grep -qF 'C[1 game: Black won 1, White won 0]' tree.sgf

cat b.sgf | expect_exit 0 --force -o tree.sgf
grep -qF 'C[1 game: Black won 0, White won 1]' tree.sgf

# A record is kept however it's named, and an input is kept even with --force.
ln -s a.sgf link.sgf
for name in a.sgf link.sgf; do
  expect_exit 2 -o $name b.sgf
  grep -qF -e --force err
  cat a.sgf | expect_exit 2 -o $name
  for force in '' --force; do
    expect_exit 2 $force -o $name a.sgf b.sgf
    expect_exit 2 $force -o $name < a.sgf
    expect_exit 2 $force -o $name b.sgf < a.sgf
  done
done
grep -qxF '(;RE[B+R];B[qd];W[dd])' a.sgf

# A link is followed to a file that's missing or empty, and with --force to one that's filled.
umask 022
"$PROGRAM" a.sgf > a.tree
ln -s target.sgf onward.sgf
expect_exit 0 a.sgf -o onward.sgf
cmp a.tree target.sgf
ls -l target.sgf | grep -q '^-rw-r--r--'
: > target.sgf
chmod 640 target.sgf
expect_exit 0 b.sgf -o onward.sgf
expect_exit 2 a.sgf -o onward.sgf
expect_exit 0 a.sgf -o onward.sgf --force
cmp a.tree target.sgf
ls -l target.sgf | grep -q '^-rw-r-----'
[ -L onward.sgf ]

# Devices, pipes and streams need no --force, even if a stream is added to a file.
expect_exit 0 a.sgf -o /dev/null < /dev/null
"$PROGRAM" a.sgf -o /dev/stdout | cmp - a.tree
"$PROGRAM" a.sgf -o /dev/fd/3 3> fd.tree
cmp a.tree fd.tree
ln -s /dev/stdout stream
"$PROGRAM" a.sgf -o stream > log
"$PROGRAM" a.sgf -o /dev/stdout >> log
"$PROGRAM" a.sgf -o /dev/stderr 2>> log
cat a.tree a.tree a.tree | cmp - log

# A file is one file by any link, and two pipes are two.
ln a.sgf hard.sgf
ln -s . folder
expect_exit 0 a.sgf link.sgf hard.sgf folder/a.sgf "$PWD/a.sgf"
cmp a.tree out
[ ! -s err ]
expect_exit 0 link.sgf b.sgf a.sgf
[ "$(grep -o 'End of [a-z]*' out | tr '\n' ,)" = 'End of link,End of b,' ]
cat a.sgf | { cat a.sgf | expect_exit 0 /dev/fd/3 /dev/stdin /dev/fd/3; } 3<&0
grep -qF 'SZ[19]C[2 games' out

expect_exit 1 missing.sgf
grep -qF 'missing.sgf: no such file or folder' err

expect_exit 0 --help
grep -qF usage out
