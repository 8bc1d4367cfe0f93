// Where h leads.
import /src/app { App }
import /src/screens { drawn_app, look, play, screen_after, typed }

test "h moves the cursor to a step toward the target" {
  expect screen_after("h").contains("Hint: press Space here.")
  expect screen_after("h ".repeat(8)).contains("It matches")
}

test "hints find a short way on from where the player got stuck" {
  (number, steps, unfilled, max_moves) = each((12, 52, 12, 35), (59, 22, 5, 14), (16, 16, 5, 13))
  var app = App.new(number, seed: 5), again = App.new(number, seed: 5)
  expect typed(edit app, play(steps)).contains("Moves: {steps / 2}    Left to fill: {unfilled}")
  _ = typed(edit again, play(steps))
  for _ in 0..2 * max_moves { expect typed(edit app, "h ") == typed(edit again, "h ") }
  expect app.game.is_matched()
}

test "a hint for an impossible pair says what to compare" {
  var app = drawn_app("###. #.##")
  expect typed(edit app, "h").contains("no move will help. Compare the numbers of pieces.")
}

test "hints go on the same way after a restart that's undone, or a visit to another puzzle" {
  var app = App.new(12)
  expect typed(edit app, play(52) + "h ".repeat(4)).contains("Hand: empty    Moves: 27")
  _ = typed(edit app, each("", "ru", "np"))
  while not app.game.is_over() { _ = typed(edit app, "h ") }
  expect look(edit app).message()
    == ["It matches! ★☆☆", "You took 48 moves and some help. Par is 44."]
}
