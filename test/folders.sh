#!/bin/sh
# Gives the built program real folders, with links, pipes and odd names in them.
set -eu
. "$(dirname "$0")/helpers.sh"

# Checks the names of the games that the arguments stand for, each followed by a comma.
expect_games() {
  expected=$1
  shift
  "$PROGRAM" "$@" > out 2> err || true
  found=$(sed -n 's/.*End of \([^]]*\).*/\1,/p' out | tr -d '\n')
  if [ "$found" != "$expected" ] || [ -s err ]; then
    echo "$*: expected $expected but got $found $(cat err)"
    exit 1
  fi
}

mkdir -p games/club games/empty elsewhere
record games/club/a.sgf elsewhere/b.txt elsewhere/c.sgf elsewhere/d.sgf elsewhere/e.sgf

# A link to a file counts by its own name, wherever the file is. A link to a folder doesn't count.
ln -s ../elsewhere/b.txt games/b.sgf
ln -s "$PWD/elsewhere/c.sgf" games/club/c.SGF
ln -s ../elsewhere/d.sgf games/d.txt
ln -s ../elsewhere/e.sgf games/.e.sgf
ln -s ../elsewhere games/more
ln -s ../elsewhere games/more.sgf
ln -s .. games/club/up
ln -s nowhere games/gone.txt
ln -s loop games/loop
mkfifo games/pipe
for typed in games ./games games/. games/./club/.. elsewhere/../games "$PWD/games"; do
  expect_games "$typed/b.sgf,$typed/club/a.sgf,$typed/club/c.SGF," "$typed"
done
expect_games 'games//b.sgf,games//club/a.sgf,games//club/c.SGF,' games//

# A link that's given is used, and a file is one file by any link.
ln -s games .link
ln -s club/a.sgf games/a.sgf
ln games/club/a.sgf games/hard.sgf
expect_games '.link/a.sgf,.link/b.sgf,.link/club/c.SGF,' .link games
expect_games 'games/more/c.sgf,games/more/d.sgf,games/more/e.sgf,games/a.sgf,games/b.sgf,' \
  games/more games

mkdir odd
ln -s ../games odd/games.sgf
expect_refusal 1 'odd: no .sgf files' odd

# What's named as a record and can't be one is listed, and nothing waits for it.
record odd/good.sgf
ln -s nowhere odd/gone.sgf
ln -s loop.sgf odd/loop.sgf
ln -s /dev/null odd/null.sgf
mkfifo odd/pipe.sgf
expect_refusal 1 'odd/gone.sgf: no such file or folder' odd
[ "$(cut -d : -f 2 err | tr -d '\n')" = \
  ' odd/gone.sgf odd/loop.sgf odd/null.sgf odd/pipe.sgf nothing was written' ]

# Names are in the order of their bytes, even if they aren't UTF-8.
mkdir bytes
set -- 'bytes/ .sgf' 'bytes/-.sgf' 'bytes/a\..sgf' "$(printf 'bytes/b\n.sgf')" \
  "$(printf 'bytes/\200.sgf')" 'bytes/é.sgf' "$(printf 'bytes/\351.sgf')" 'bytes/😀.sgf'
record "$@"
"$PROGRAM" "$@" > named.out
"$PROGRAM" bytes | cmp - named.out

# Folders may be nested as deeply as the system lets a path be. Beyond that, they're listed.
deep=$(awk 'BEGIN { for (level = 0; level < 450; level++) printf "d/" }')
mkdir -p "deep/$deep"
record "deep/${deep}a.sgf"
expect_games "deep/${deep}a.sgf," deep
for _ in 1 2 3 4; do
  mv deep lower
  mkdir -p "deep/$deep"
  mv lower "deep/$deep"
done
expect_refusal 1 'nothing was written' games deep
rm -r deep
