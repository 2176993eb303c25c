#!/bin/sh
# Gives the built program real folders, with links, pipes and odd names in them.
set -eu

# Checks the names of the games that the arguments stand for, each followed by a comma.
expect_games() {
  expected=$1
  shift
  "$PROGRAM" "$@" > out 2> err || true
  found=$(sed -n 's/.*End of \([^]]*\).*/\1,/p' out | tr -d '\n')
  if [ "$found" != "$expected" ] || [ -s err ]; then
    echo "$*: expected $expected but got $found $(cat err)"
    exit 1
  fi
}

# Checks that the program exits with that code, says those words and prints no tree.
expect_refusal() {
  expected_code=$1 words=$2
  shift 2
  code=0
  "$PROGRAM" "$@" > out 2> err || code=$?
  if [ "$code" != "$expected_code" ] || [ -s out ] || ! grep -qF -e "$words" err; then
    echo "$*: expected exit code $expected_code and $words, but got $code: $(cat err)"
    exit 1
  fi
}

record() { for name in "$@"; do echo '(;B[qd])' > "$name"; done; }

mkdir -p games/club games/empty elsewhere
record games/club/a.sgf elsewhere/b.txt elsewhere/c.sgf elsewhere/d.sgf elsewhere/e.sgf

# A link to a file counts by its own name, wherever the file is. A link to a folder doesn't count.
ln -s ../elsewhere/b.txt games/b.sgf
ln -s "$PWD/elsewhere/c.sgf" games/club/c.SGF
ln -s ../elsewhere/d.sgf games/d.txt
ln -s ../elsewhere/e.sgf games/.e.sgf
ln -s ../elsewhere games/more
ln -s ../elsewhere games/more.sgf
ln -s .. games/club/up
ln -s nowhere games/gone.txt
ln -s loop games/loop
mkfifo games/pipe
for typed in games ./games games/. games/./club/.. elsewhere/../games "$PWD/games"; do
  expect_games "$typed/b.sgf,$typed/club/a.sgf,$typed/club/c.SGF," "$typed"
done
expect_games 'games//b.sgf,games//club/a.sgf,games//club/c.SGF,' games//

# A link that's given is used, and a file is one file by any link.
ln -s games .link
ln -s club/a.sgf games/a.sgf
ln games/club/a.sgf games/hard.sgf
expect_games '.link/a.sgf,.link/b.sgf,.link/club/c.SGF,' .link games
expect_games 'games/more/c.sgf,games/more/d.sgf,games/more/e.sgf,games/a.sgf,games/b.sgf,' \
  games/more games

# A record that a link leads to is an input, even with --force.
expect_refusal 2 '--out is one of the inputs' games --force -o elsewhere/b.txt
grep -qxF '(;B[qd])' elsewhere/b.txt

# A saved tree in a folder is replaced, even behind a link, unless it's an input in another way too.
mkdir week
record week/a.sgf
"$PROGRAM" week -o elsewhere/tree
ln -s ../elsewhere/tree week/tree.sgf
chmod 640 elsewhere/tree
record week/b.sgf
expect_refusal 2 '--out is one of the inputs' week --force -o week/tree.sgf < elsewhere/tree
expect_refusal 2 '--out is one of the inputs' week elsewhere/tree --force -o week/tree.sgf
expect_refusal 2 '--out is one of the inputs' week --force -o /dev/fd/3 3>> elsewhere/tree
"$PROGRAM" week --force -o week/tree.sgf 2> err
[ "$(cat err)" = 'sgf-merge: week/tree.sgf: left out a saved tree' ]
"$PROGRAM" week/a.sgf week/b.sgf | cmp - elsewhere/tree
ls -l elsewhere/tree | grep -q '^-rw-r-----'
[ -L week/tree.sgf ]

# A game that's added to it during a run is kept. The pipe opens once the folder has been read.
mkfifo late
{ echo '(;B[pp])' >> elsewhere/tree; echo '(;B[qd])'; } > late &
trap "kill $! 2> /dev/null || true" EXIT
expect_refusal 2 '--out is one of the inputs' week late --force -o week/tree.sgf
wait
trap - EXIT
grep -qxF '(;B[pp])' elsewhere/tree

mkdir odd
ln -s ../games odd/games.sgf
expect_refusal 1 'odd: no .sgf files' odd

# What's named as a record and can't be one is listed, and nothing waits for it.
record odd/good.sgf
ln -s nowhere odd/gone.sgf
ln -s loop.sgf odd/loop.sgf
ln -s /dev/null odd/null.sgf
mkfifo odd/pipe.sgf
expect_refusal 1 'odd/gone.sgf: no such file or folder' odd
[ "$(cut -d : -f 2 err | tr -d '\n')" = \
  ' odd/gone.sgf odd/loop.sgf odd/null.sgf odd/pipe.sgf nothing was written' ]

# The same is listed with --out, even if that's a bad path, which is reported once nothing else is.
mv err listed
long=$(awk 'BEGIN { for (letter = 0; letter < 300; letter++) printf "x" }')
for force in '' --force; do
  for name in new.sgf odd/loop.sgf "$long"; do
    expect_refusal 1 'nothing was written' odd $force -o "$name"
    cmp err listed
  done
  expect_refusal 3 "can't write the tree: odd/loop.sgf" odd/good.sgf $force -o odd/loop.sgf
  expect_refusal 3 "can't write the tree: $long" $force -o "$long" < odd/good.sgf
done
[ ! -e new.sgf ]
[ -L odd/loop.sgf ]

# Names are in the order of their bytes, even if they aren't UTF-8.
mkdir bytes
set -- 'bytes/ .sgf' 'bytes/-.sgf' 'bytes/a\..sgf' "$(printf 'bytes/b\n.sgf')" \
  "$(printf 'bytes/\200.sgf')" 'bytes/é.sgf' "$(printf 'bytes/\351.sgf')" 'bytes/😀.sgf'
record "$@"
"$PROGRAM" "$@" > named.out
"$PROGRAM" bytes | cmp - named.out

# Folders may be nested as deeply as the system lets a path be. Beyond that, they're listed.
deep=$(awk 'BEGIN { for (level = 0; level < 450; level++) printf "d/" }')
mkdir -p "deep/$deep"
record "deep/${deep}a.sgf"
expect_games "deep/${deep}a.sgf," deep
for _ in 1 2 3 4; do
  mv deep lower
  mkdir -p "deep/$deep"
  mv lower "deep/$deep"
done
expect_refusal 1 'nothing was written' games deep
rm -r deep
