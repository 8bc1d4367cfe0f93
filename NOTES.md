# Notes

## Open questions about the spec
- **Are squares that meet only at a corner joined?** The spec doesn't say, and either answer makes
  some figures look closed when they're open. So the case is ruled out: no figure has such a corner,
  and a move that would make one is refused.
- **What are pins and beads?** Here a pin is a square of clay that can't be lifted, and a bead is an
  empty square that can't be covered. Neither ever moves, so a hole has to keep hold of its bead.
- **How far may a square travel?** Here it's lifted from any edge and placed on any edge, even that
  of another piece. So the total amount of clay is fixed, but one piece's share isn't.
- **Should q always ask before it loses progress?** Here it asks only in the middle of a puzzle, where
  a slip from w or a is likely. Anywhere else, one press loses every star and unfinished puzzle.
- **Should r ask first, or should u take a restart back?** Here one press clears the puzzle's moves
  for good, though r is close to d.
- **Should a hint take the shortest way?** Here hints always finish, but may first take back much of
  my work. In puzzle 12, with 12 squares left to fill, they've taken 63 moves, where par is 44.

## Rules that must always hold
1. The amount of clay never changes, counting the square in my hand.
2. No lift or placement splits, joins, opens or closes anything.
3. Pins and beads stay where they are.
4. The squares that are marked are exactly those that I can move.
5. A pair is called impossible only for a difference that I'm shown, and that no moves could mend.
6. Every other pair can be solved by legal moves, whatever I've done to it so far.

## Other rules
- Everything beyond the board's edge is air, so clay can't trap a hole against the edge.
- A move is a lift and its placement. Taking back the latest, by undo or by hand, comes off the count.
- Undo takes back one press of Space, even one that took back the press before it.
- Par is the length of the route that the puzzle came with, which may not be the shortest. It's shown
  only after a match, since it would give away that the pair is possible.
- A hint or a wrong call costs its star for the rest of the session, even after a restart.
- A hint for an impossible pair says what to compare.
- An impossible pair always has the same amount of clay, pins and beads on both sides.
- About three kneaded puzzles in ten are impossible. Those take longer to make, so a rare pause after
  n can give one away.
- Each kind of square looks different with 16 colors or none, so spare clay is also underlined.
- Both boards always show each pin and bead, and which it is. Under my cursor it keeps its mark, on
  red and underlined. In a numbered region it keeps its mark too, or the first half, as in `(1`, if
  the number has nowhere else to go. One that the difference is about is `@`, and the message names it.
- Any puzzle can be skipped, and each is kept as it was left. Nothing is saved after the program ends.
- So in the middle of a puzzle, q has to be pressed twice once there's any progress to lose.
  Once it's over, on the help page, or in a terminal that's too small, once is enough.
