# Opening Variation Merger

`sgf-merge` merges SGF records of Go or Gomoku into one tree of variations. It turns each game to a
standard orientation, so openings that differ only by turning or mirroring the board share a branch.
Each branch shows how many games played it and who won, and the most played comes first. The players'
comments and board marks are kept.

## Running it
Build it with `stet build -o tmp/sgf-merge`, and then:

    mkdir tmp/games
    echo '(;PB[Ann]PW[Bo]RE[B+R];B[qd];W[dd]C[Bo [2k\]: solid];B[pq])' > tmp/games/a.sgf
    echo '(;RE[W+2.5];B[dc];W[dp];B[pp]TR[pp])' > tmp/games/b.sgf
    tmp/sgf-merge tmp/games/*.sgf

The second game was recorded a quarter turn away from the first, so this prints:

    (;FF[4]GM[1]CA[UTF-8]SZ[19]C[2 games: Black won 1, White won 1]
    ;B[qd]C[2 games: Black won 1, White won 1]
    ;W[dd]C[2 games: Black won 1, White won 1

    tmp/games/a.sgf, Ann vs Bo:
    Bo [2k\]: solid]
    (;B[pq]C[1 game: Black won 1, White won 0

    End of tmp/games/a.sgf, Ann vs Bo: B+R])
    (;B[dp]TR[dp]C[1 game: Black won 0, White won 1

    End of tmp/games/b.sgf: W+2.5]))

| Argument | Meaning |
|-|-|
| `FILE...` | The records. A file may hold several games. With no file, it reads standard input. |
| `-o FILE` | Save the tree there, all or nothing. It can't be one of the inputs. |
| `--size N` | Merge only the games on N×N boards. Without it, mixed sizes are refused. |

If any record can't be read, it lists each by file and line, writes nothing and exits with 1. It
exits with 2 for a wrong command line, and with 3 if the tree can't be written.

A game counts once, along its main line. Side variations stay in the tree, and count for nothing.
The words in a comment aren't turned, so "Q16" or "upper left" still means the board as it was
recorded. NOTES.md has the finer rules. A thousand games of 250 moves take about 0.3 s and 80 MB.

## What's proved
- Turning the board keeps every point on it, and keeps the distance between any two points.
- Once turned, two main lines begin with the same moves and setups exactly when some turning or
  mirroring of the originals makes those the same. That a turn leaves the stones' colors alone, and
  moves each stone to its turned point, is only tested.
- No two positions in the tree are reached by the same moves.
- Adding a turned game adds one to its result's count at each position on its main line, and changes
  no other count, whatever its side variations are.
- A value in brackets is read up to its first `]` that isn't escaped. Text that's escaped or joined
  for a comment or a label can't close its brackets early, or escape the closing one.

## What's only tested
The rest is tested: reading moves and results, turning side variations and marks, keeping each
comment unchanged at its position, encodings, writing the tree and its counts, and handling files.
Generated games are checked against a model that tries all eight copies of each, and
test/large.sh runs the built program on a thousand games.
