// The words of the help page.

pub const text = """
  Make your clay match the target. Lift a square from an edge, and place it
  on another. You may never split, join, open or close anything, or leave
  clay touching only at a corner. Pins and beads stay where they are.
  Some pairs are impossible, because they differ in their pieces, in their
  holes, or in what lies inside what. Call those out instead.
  A puzzle is worth three stars. You lose one for more moves than par, and
  one for a hint or a wrong call, until you match it and start over. On an
  impossible pair, a hint costs its star for good.

  Arrows, w a s d   Move the cursor. It's [] on a safe square, or else ][.
                    On a pin or a bead, it's red and underlined.
  Tab               Jump to a safe square that differs from the target.
  Space, Enter      Lift or place a square.
  f                 Finish the last three squares. That isn't help.
  u, Backspace      Undo a lift, a placement or a restart.
  r                 Start over. Once a puzzle is won, u can't undo that.
  !                 Call the pair impossible.
  h                 Get a hint. It looks for a short way on from here.
  n, p              Go to the next or the previous puzzle.
  l                 List the puzzles, and choose one.
  """
