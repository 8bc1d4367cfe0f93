# Reviews

## 2027-01-08, at ce3852a
No bug found. "Play N" means Tab and then Space, N times over.

### What I tried
All of it was in the built program, on a terminal.
- 8,300 random moves, hints, undos, restarts, resumes and presses of f, on the drawn puzzles and 200
  kneaded ones. The clay, safe marks, counts, stars and f's result all agreed with a model of my own.
  Each pair that I called out had the regions numbered as its message said.
- f with a full hand, twice, after help, after an undone restart, and on a save from before f existed.
- Hints from wherever Tab gets stuck in seed 5's first 213 puzzles, and after up to 3,000 random
  steps. They finished every possible pair, and the slowest took 0.3 s.
- Signals, a closed terminal, 60 kills during play, and a second copy. A save that's cut short,
  doubled, replaced or linked, a folder that's removed during play, and odd folder names and homes.
- The largest puzzle number and seed, 3,000 opened puzzles, tiny terminals, pasted text and pipes.

### For the owner to decide
1. **Should f take a detour?** `--puzzle 7`, play 30, f: 3 are left to fill, but "f can't finish from
   here by moving each square just once." That's NOTES.md's open question, and it's common. In seed 5's
   first 213 puzzles, Tab and Space brought 105 possible pairs down to 3 left, and f refused 29 of them.
2. **Should the game list the series that it holds?** Start a new game with `--puzzle 14`, play 2 and
   quit. Then run README.md's example, `--puzzle 14 --seed 42`. Later starts stay in series 42. The
   first series is kept, but you need its random seed to get it back, and nothing shows that any more.
3. **Should a save that's replaced during play be overwritten?** Copy a backup with three stars over
   `game` while a new game is running, and press q. The new game replaces it, with no warning.
4. **Should Ctrl-C ask, as q does, when the game can't be saved?** It quits at once, and the unsaved
   play is lost. After a failed save one line says so, and with `--no-save` nothing does.
5. **Should hints that are typed ahead be dropped?** On puzzle 13, play 2 and send 90 h's at once: the
   hint takes 3 s to show. Moves that were made before such a burst were still saved.

Two smaller things lose nothing. Backspace is ignored where a terminal sends it as Ctrl-H, though u
works. If `game` is a link out of its folder, the program won't start, and its refusal comes after a
line about package.stet that's meant for a programmer. A link to the whole folder works.

## 2027-01-08, at 8cb4331
A second review, which looked where the first didn't. It found one small bug, which loses nothing.

### The bug: a folder's name can't end in `/.`
- **Input:** `--save kept`, play 2, q. Then `--save kept/.`.
- **Right answer:** the game resumes, with 1 move and 3 left. That's the same folder, and README.md has
  the program refuse only a folder that it can't use. `kept/`, `kept/./` and `.` all work.
- **What it did:** it exits with 1, and says `can't read the folder kept/.: "(an invalid path, such as
  one with a name that's empty, . or .., or contains a slash)"`. The game is untouched. `--save new/.`
  makes the folder, and then refuses it in the same words.

### What I tried
The first two called the program's code from a scratch caller. The rest were in the built program.
- 40,000 kneaded puzzles, from 200 seeds. None panicked, and a model of my own agreed with each answer.
- Hints from where Tab gets stuck in 356 puzzles, most of seed 77. They finished each, and took at most
  2 moves more than a restart at par.
- 370 pairs called out, with every kind of difference that those seeds gave. The clay, the numbers and
  the marks on pins and beads were right.
- Ten settings of terminal, color and locale, odd key sequences, resizing up to 1000 by 500, and 1,500
  random keys under tmux, where the screen's text always matched a fresh redraw.
- Ctrl-Z with fg, bg, kill and a second copy. Keys typed ahead of q and Ctrl-C, and after them.
- A write that fails partway, a folder that's moved away and back, and 40 spellings of folder and home.
- 1,500 restarts in one puzzle, resumed and undone to the start. A key still showed in under 10 ms.
- 700 saves with a changed byte and a good checksum. Each was refused, or played without a panic.
  Control codes in a saved title don't reach the terminal.

### For the owner to decide
1. **Should a title hint at the answer?** "From Lump to" Snail, Fish or Brooch was impossible 62% of the
   time, and the other titles 21%. The list shows the title before the puzzle is opened.
2. **Should the pause before an impossible pair be hidden?** NOTES.md calls it rare. But 13% of them took
   over 50 ms to make, and no possible pair took 1 ms. With `--seed 254 --puzzle 211`, n takes 0.3 s.
3. **Should a failed save be tried again unprompted?** Move the folder away, play 2, and move it back.
   Five seconds later it still says "Not saved", and a kill loses that move. A key or q would save it.
4. **Should the list's Tab skip a star that can't be won?** After h and ! in puzzle 4, it has two stars
   for good. Tab, which is labeled "next with a star to win", still stops there.

Two smaller things lose no move that was shown. While the terminal takes no output, SIGTERM and SIGHUP
hadn't ended the program after 9 s. And `--save x/../y`, where x is missing, is refused with the line
about package.stet that the first review saw.
