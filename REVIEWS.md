# Reviews

## 2027-01-08, at ce3852a
No bug found. "Play N" means Tab and then Space, N times over.

### What I tried
All of it was in the built program, on a terminal.
- 8,300 random moves, hints, undos, restarts, resumes and presses of f, on the drawn puzzles and 200
  kneaded ones. The clay, safe marks, counts, stars and f's result all agreed with a model of my own.
  Each pair that I called out had the regions numbered as its message said.
- f with a full hand, twice, after help, after an undone restart, and on a save from before f existed.
- Hints from wherever Tab gets stuck in seed 5's first 213 puzzles, and after up to 3,000 random
  steps. They finished every possible pair, and the slowest took 0.3 s.
- Signals, a closed terminal, 60 kills during play, and a second copy. A save that's cut short,
  doubled, replaced or linked, a folder that's removed during play, and odd folder names and homes.
- The largest puzzle number and seed, 3,000 opened puzzles, tiny terminals, pasted text and pipes.

### For the owner to decide
1. **Should f take a detour?** `--puzzle 7`, play 30, f: 3 are left to fill, but "f can't finish from
   here by moving each square just once." That's NOTES.md's open question, and it's common. In seed 5's
   first 213 puzzles, Tab and Space brought 105 possible pairs down to 3 left, and f refused 29 of them.
2. **Should the game list the series that it holds?** Start a new game with `--puzzle 14`, play 2 and
   quit. Then run README.md's example, `--puzzle 14 --seed 42`. Later starts stay in series 42. The
   first series is kept, but you need its random seed to get it back, and nothing shows that any more.
3. **Should a save that's replaced during play be overwritten?** Copy a backup with three stars over
   `game` while a new game is running, and press q. The new game replaces it, with no warning.
4. **Should Ctrl-C ask, as q does, when the game can't be saved?** It quits at once, and the unsaved
   play is lost. After a failed save one line says so, and with `--no-save` nothing does.
5. **Should hints that are typed ahead be dropped?** On puzzle 13, play 2 and send 90 h's at once: the
   hint takes 3 s to show. Moves that were made before such a burst were still saved.

Two smaller things lose nothing. Backspace is ignored where a terminal sends it as Ctrl-H, though u
works. If `game` is a link out of its folder, the program won't start, and its refusal comes after a
line about package.stet that's meant for a programmer. A link to the whole folder works.
