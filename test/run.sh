#!/bin/sh
# Tries the built program, $PROGRAM, on real files, links and pipes. It runs in an empty folder.
set -eu

# Runs the program, saves what it prints in the files out and err, and checks its exit code.
expect_exit() {
  expected_code=$1
  shift
  code=0
  "$PROGRAM" "$@" > out 2> err || code=$?
  if [ "$code" != "$expected_code" ]; then
    echo "$*: expected exit code $expected_code, but got $code: $(cat err)"
    exit 1
  fi
}

echo '(;RE[B+R];B[qd];W[dd])' > a.sgf
echo '(;RE[W+R];B[dc];W[dp])' > b.sgf

expect_exit 0 a.sgf b.sgf -o tree.sgf
grep -qF ';W[dd]C[2 games: Black won 1, White won 1' tree.sgf

cat a.sgf b.sgf | expect_exit 0
grep -qF ';W[dd]C[2 games: Black won 1, White won 1' out

expect_exit 0 -o tree.sgf < a.sgf
grep -qF 'C[1 game: Black won 1, White won 0]' tree.sgf

cat b.sgf | expect_exit 0 -o tree.sgf
grep -qF 'C[1 game: Black won 0, White won 1]' tree.sgf

ln -s a.sgf link.sgf
expect_exit 2 a.sgf b.sgf -o link.sgf
expect_exit 2 -o a.sgf < a.sgf
grep -qxF '(;RE[B+R];B[qd];W[dd])' a.sgf

expect_exit 1 missing.sgf
grep -qF 'missing.sgf: no such file or folder' err

expect_exit 0 --help
grep -qF usage out
