# Notes

## Open questions about the spec
None.

## Rules that must always hold
1. The amount of clay never changes, counting the square in my hand.
2. No lift or placement splits, joins, opens or closes anything.
3. Pins and beads stay where they are. A pin is fixed clay, and a bead is fixed air.
4. The squares that are marked are exactly those that I can move.
5. A pair is called impossible only for a difference that I'm shown, and that no moves could mend.
6. Every other pair can be solved by legal moves, whatever I've done to it so far.
7. In an unfinished puzzle, u straight after a restart that changed something puts my clay, hand and
   count of moves back exactly.
8. Whatever I've done, with restarts and undos too, every hinted move is legal, and following hints
   finishes a pair that's possible.
9. One press of q never loses progress.
10. No clay meets only at a corner. A move that would leave it so is refused.
11. Quitting and resuming changes nothing: later moves, undos, hints and stars are as if I'd played on.
12. No crash, failed save or second copy damages the game that was last saved.
13. Whatever a save contains, any puzzle that opens keeps every rule about clay and impossible pairs.
14. A puzzle that f finishes has the moves and stars that the same moves by hand would have given me.
15. f never counts as help, and forgives none.
16. A save never overwrites a file that it finds something else has changed.
17. Once saving can work again, my game is saved within two seconds, with no key pressed.
18. The list's Tab never skips a star that I can win, and never gives away whether a pair is possible.

## Other rules
- Everything beyond the board's edge is air, so clay can't trap a hole against the edge.
- A square may be carried to any edge, even another piece's. So one piece's share of the clay can change.
- A move is a lift and its placement. Taking back the latest, by undo or by hand, comes off the count.
- Undo takes back one press of Space, even one that took back the press before it.
- A restart of an unfinished puzzle is one more step for undo, in order among those presses. Taking it
  back leaves the cursor alone. If the clay is as it began and no moves are counted, r changes
  nothing, not even the message. Once a puzzle is over, r begins afresh with nothing to undo.
- With 3 or less left to fill, f moves the square in my hand and the spare ones to the wanted places,
  each once, in the legal order that gives the lowest count. It leaves the cursor alone. With more left,
  it says "f only finishes the last three squares." and changes nothing else.
- If no order of those moves is legal, f takes no detour. It says "f can't finish from here by moving
  each square just once." and changes nothing else. The words are the same on an impossible pair.
- In a finished puzzle, in the list and on the help page, f is ignored.
- Par is the length of the route that the puzzle came with, which may not be the shortest. It's shown
  only after a match, since it would give away that the pair is possible.
- A hint or a wrong call costs its star until I've matched that puzzle and r begins it afresh.
  Quitting, undo and other restarts forgive nothing. On an impossible pair a hint counts for good.
- A hint looks for a short way on from my clay as it stands, and appears within half a second. The
  same seed and keys give the same hints.
- Hints that are typed ahead aren't dropped.
- A hint for an impossible pair says what to compare.
- An impossible pair always has the same amount of clay, pins and beads on both sides.
- About three kneaded puzzles in ten are impossible. A kneaded puzzle's title can hint that it's
  impossible, and so can a pause after n or l: 57 of 299 impossible pairs took over 50 ms to make.
- Each kind of square looks different with 16 colors or none, so spare clay is also underlined.
- Both boards always show each pin and bead, and which it is. Under my cursor it keeps its mark, on
  red and underlined. In a numbered region it keeps its mark too, or the first half, as in `(1`, if
  the number has nowhere else to go. One that the difference is about is `@`, and the message names it.
- Any puzzle can be skipped, and each is kept as it was left.
- Going to a different puzzle centers the cursor. Choosing the one that I'm on leaves it, and so does
  another `--seed` on a drawn puzzle.
- With `--no-save`, or if q's save fails, q asks first, on any screen, if a puzzle of any series has a
  star or something to undo. A second q quits. Any other key that does something withdraws the
  question, and one that's ignored leaves it up. So does a retried save that works.
- Ctrl-C never asks, even if my game isn't saved.
- The saved file counts as changed by its contents alone, so putting back what this copy last read or
  wrote there lets it save again. A change or a removal is noticed at the next save, and not while I'm idle.
- If the program ends with my game unsaved, one line says why. Its status is the usual one.
- A folder's name that ends in `/.` means the same folder as it does without that.
- `--series` goes with `--save` alone. It makes a missing folder and refuses a bad one, a busy one or a
  damaged game, just as a start does. With no saved game it prints nothing. Its numbers have no commas.
- Passing messages, the help page and the list don't reopen when I resume.
- The list has the drawn puzzles, each kneaded one of this series that I've opened, and the lowest that
  I haven't. Listing one doesn't open it. A row that's too long takes a second line.
- Help that's opened from the list goes back to the list.
