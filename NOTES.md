# Notes

## Rules that must always hold
1. The amount of clay never changes, counting the square in my hand.
2. No lift or placement splits, joins, opens or closes anything, or leaves clay meeting only at a corner.
3. Pins and beads stay where they are. A pin is fixed clay, and a bead is fixed air.
4. The squares that are marked are exactly those that I can move.
5. A pair is called impossible only for a difference that I'm shown, and that no moves could mend.
6. Every other pair can be solved, whatever I've done to it, with restarts and undos too. Every hinted
   move is legal, and following hints finishes it.
7. In an unfinished puzzle, u straight after a restart that changed something puts my clay, hand and
   count of moves back exactly.
8. A puzzle that f finishes has the moves and stars that the same moves by hand would have given me. So
   f never counts as help, and forgives none.
9. The list's Tab never skips a star that I can win, and never gives away whether a pair is possible.
10. One press of q never loses progress.
11. Quitting and resuming changes nothing: later moves, undos, hints and stars are as if I'd played on.
12. No crash, failed save or second copy damages the game that was last saved, and a save never
    overwrites a file that it finds something else has changed.
13. Once saving can work again, my game is saved within two seconds, with no key pressed.
14. Whatever a save contains, any puzzle that opens keeps every rule about clay and impossible pairs.

## Other rules
Playing:
- Everything beyond the board's edge is air, so clay can't trap a hole against the edge.
- A square may be carried to any edge, even another piece's. So one piece's share of the clay can change.
- A move is a lift and its placement. Taking back the latest, by undo or by hand, comes off the count.
- Undo takes back one press of Space, even one that took back the press before it, or one restart, in
  the order that they came. If the clay is as it began and no moves are counted, r changes nothing, not
  even the message. Once a puzzle is over, r begins afresh with nothing to undo.
- f leaves the cursor alone, and so does taking back a restart. A refused f changes only the message.
  In a finished puzzle, in the list and on the help page, f is ignored.
- Par is the length of the route that the puzzle came with, which may not be the shortest. It's shown
  only after a match, since it would give away that the pair is possible.
- A hint for an impossible pair says what to compare.
- About three kneaded puzzles in ten are impossible.

The screen:
- Each kind of square looks different with 16 colors or none, so spare clay is also underlined.
- Both boards always show each pin and bead, and which it is. Under my cursor it keeps its mark, on
  red and underlined. In a numbered region it keeps its mark too, or the first half, as in `(1`, if
  the number has nowhere else to go. One that the difference is about is `@`, and the message names it.
- Going to a different puzzle centers the cursor. Choosing the one that I'm on leaves it, and so does
  another `--seed` on a drawn puzzle.
- The list has the drawn puzzles, each kneaded one of this series that I've opened, and the lowest that
  I haven't. Listing one doesn't open it. A row that's too long takes a second line. Tab wraps round,
  and stays put if there's no star to win. Help that's opened from the list goes back to the list.

Quitting and saving:
- q's question is asked on any screen, for progress in any series, and the message that it replaces
  doesn't come back. Any other key that does something withdraws it. A key that's ignored leaves it up,
  and so does a retried save that works.
- The saved file counts as changed by its contents alone, so putting back what this copy last read or
  wrote there lets it save again. A change or a removal is noticed at the next save, and not while I'm idle.
- A game that's been saved isn't written again while I'm idle.
- If the program ends with my game unsaved, one line says why. Its status is the usual one.
- Passing messages, the help page and the list don't reopen when I resume.
- A folder's name that ends in `/.` means the same folder as it does without that.
- `--series` goes with `--save` alone. It makes a missing folder and refuses a bad one, a busy one or a
  damaged game, just as a start does. It needs no terminal, and with no saved game it prints nothing.
  Its numbers have no commas.
