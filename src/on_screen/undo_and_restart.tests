// What u and r take back.
import /src/app { App }
import /src/figure { Square }
import /src/screens { play, screen_after, typed }

test "Backspace undoes too, and the cursor goes to the square that was taken back" {
  var app = App.new()
  expect typed(edit app, " waa ddd\x7f").contains("Hand: full     Moves: 0")
  expect app.cursor == Square { column: 6, row: 5 }
}

test "u takes back a Space that was pressed twice by mistake" {
  expect screen_after(" waa  u") == screen_after(" waa ")
  expect screen_after("  u") == screen_after(" ")
}

test "u takes a restart back, even after a visit to another puzzle, and then carries on" {
  var app = App.new()
  expect typed(edit app, play(3)).contains("Hand: full     Moves: 1    Left to fill: 3")
  screen = typed(edit app, "r")
  expect screen.contains("Hand: empty    Moves: 0    Left to fill: 4")
  expect screen.contains("Started over. Press u to take that back.")
  expect typed(edit app, "rnpu").contains("Hand: full     Moves: 1    Left to fill: 3")
  expect not typed(edit app, "uuu").contains("nothing to undo")
  expect app.game.clay() == app.game.puzzle.start
  expect typed(edit app, "u").contains("There's nothing to undo.")
}

test "u goes back through several restarts, and each leaves the cursor alone" {
  expect screen_after(" waa rsdd ruuu") == screen_after(" waa sdd")
  expect screen_after(" rssu") == screen_after(" ss")
}

test "r changes nothing if the clay is as it began and no moves are counted" {
  (keys, next) = (each("", "  ", " u", " r", "h"), each("", "u"))
  expect screen_after("{keys}r{next}") == screen_after("{keys}{next}")
}

test "once a puzzle is over, r begins afresh with nothing to undo" {
  (number, keys) = each((1, play(8)), (1, " r" + play(8)), (4, "!"), (4, "\t r\t !"))
  var app = App.new(number)
  expect not typed(edit app, "{keys}r").contains("Started over")
  screen = typed(edit app, "u")
  expect screen.contains("There's nothing to undo.") and screen.contains("3 stars in all")
}
