# Notes

## Open questions about the spec
- **Do side variations "add nothing" to the counts, or to the tree?** Taken as the counts. They stay
  in the tree, where they count for no game, since dropping them would drop their comments and marks.
- **What if the records have different board sizes?** One SGF tree has one size, so a mix is
  refused, and `--size` picks the games to merge.
- **Is a position that's reached in another order the same opening?** Taken as no. A branch is a
  sequence of moves.
- **Can a "square grid" be an oblong board?** Taken as no. A size such as `SZ[19:13]` is refused.

## Rules that must always hold
1. Games that differ only by turning or mirroring the board share one branch, and no others do.
2. Turning a game never changes it: its stones keep their order, colors and distances, and its marks
   turn with them.
3. Each game counts once, with its result, at each position on its main line and nowhere else. Side
   variations count for nothing.
4. No comment or mark is lost, and each stays at the position that it was written for.
5. A comment comes out as it went in, escaped brackets included, and can't break the tree around it.
6. A record that can't be read is never left out quietly, and no input is ever overwritten.
