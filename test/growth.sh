#!/bin/sh
# Repeats each part of the input that can be repeated, in games that are merged, left out and
# listed. If the work for any of them grew as the square of its count, it would take minutes.
set -eu

ulimit -t 20  # Each run needs a second or two of the processor.

count=100000
has_failed=false

# Runs the program on START, many copies of PART and then END. It checks the exit code, and that the
# output and the messages have that many lines with WORDS. A %d in PART is the copy's number, and
# padding after each copy makes it costly to go over the file again.
try() {
  start=$1 part=$2 end=$3 expected_code=$4 words=$5 expected_lines=$6
  shift 6
  awk -v start="$start" -v part="$part" -v end="$end" -v count=$count 'BEGIN {
    print start
    for (number = 0; number < count; number++) printf "%s%200s\n", sprintf(part, number), ""
    print end
  }' > in.sgf

  code=0
  "$PROGRAM" in.sgf "$@" > out 2>&1 || code=$?
  lines=$(grep -cF "$words" out || true)
  if [ "$code" != "$expected_code" ] || [ "$lines" != "$expected_lines" ]; then
    echo "$start $part $end: exit code $code, and $lines lines with $words"
    has_failed=true
  fi
}

try '(;SZ[9])' '(;B[qd])' '' 1 'this game is 19x19 Go' $count
grep -q "^sgf-merge: in.sgf:$((count + 1)): " out || has_failed=true
try '' '(;B[zz])' '' 1 "isn't on a 19x19 board" $count
try '(;SZ[9])' '(;B[qd])' '' 0 'left out 100,000 games' 1 --size 9
try '(;B[qd])' '(;C[2 games: Black won 1, White won 1])' '' 0 'left out a saved tree' 1

try '' '(;B[qd]C[said %d])' '' 0 said $count
try '' '(;RE[won by %d];B[qd])' '' 0 "isn't understood" $count
try '' '(;B[qd]LB[aa:%d])' '' 0 'End of' $count
try '(;B[qd]' ';W[dd]C[said %d]' ')' 0 said $count
try '(;B[qd]' ';C[said %d]TR[aa]' ')' 0 said $count
try '(;B[qd]' '(;W[dd]C[said %d])' ')' 0 said $count
try '(;B[qd]DD[aa]' '(;W[dd]C[said %d](;B[pp])(;B[dp]))' ')' 0 said $count
try '(;B[qd]' 'C[said %d]TR[aa]' ')' 0 said $count
try '(;B[qd]C' '[said %d]' ')' 0 said $count
try '(;B[qd]C[' 'said %d' '])' 0 said $count

# Many games are cut at one position, and many notes are lost or spared along one line.
try '' '(;B[qd];W[dd]C[said %d])' '' 0 '(notes cut)' $count --depth 1
try '(;B[qd]' ';W[dd]C[said %d]' ')' 0 said $count --min-games 2 --keep-notes
try '(;B[qd]' ';W[dd]C[said %d]' ')' 0 said 9 --min-games 2 --keep-notes --depth 10
try '(;B[qd]' '(;W[dd]C[said %d])' ')' 0 '(notes cut)' 1 --min-games 2

# Many files, each named twice. Their names have to fit on one command line.
mkdir many
cd many
awk 'BEGIN { for (file = 0; file < 20000; file++) { print "(;B[qd])" > file; close(file) } }'
"$PROGRAM" * ./* | grep -F 'SZ[19]C[20000 games' > /dev/null || has_failed=true

# As many records in a folder each, and as many again beside those. Every one is reached twice.
mkdir ../wide
cd ../wide
awk 'BEGIN { for (folder = 0; folder < 20000; folder++) print folder }' | xargs mkdir
awk 'BEGIN { for (number = 0; number < 40000; number++) {
  file = int(number / 2) (number % 2 ? "/a.sgf" : ".sgf")
  print "(;B[qd])" > file
  close(file)
} }'
"$PROGRAM" . ../wide -o ../wide.out || has_failed=true
grep -qF 'SZ[19]C[40000 games' ../wide.out || has_failed=true

[ $has_failed = false ]
