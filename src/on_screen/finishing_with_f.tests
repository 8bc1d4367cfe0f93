// What f does with the last few squares, and when it refuses.
import /src/app { App }
import /src/screens { down, play, right, screen_after, typed }

const too_many_left = "f only finishes the last three squares."
const no_straight_way = "f can't finish from here by moving each square just once."

fn expect_match(screen: Str, stars: Str, score: Str) {
  expect screen.contains("It matches! {stars}") and screen.contains(score)
}

fn App.expect_f_only_says(edit self, message: Str) {
  before = copy self
  expect typed(edit self, "f").contains(message) and App { ..self, notice: before.notice } == before
}

test "f finishes the last squares, with an empty hand or a full one" {
  (steps, status) = each(
    (4, "Hand: empty    Moves: 2    Left to fill: 2"),
    (5, "Hand: full     Moves: 2    Left to fill: 2"),
    (7, "Hand: full     Moves: 3    Left to fill: 1"),
  )
  var app = App.new()
  expect typed(edit app, play(steps)).contains(status)
  cursor = app.cursor
  expect_match(typed(edit app, "f"), "★★★", "You took 4 moves. Par is 4.")
  expect app.cursor == cursor
}

test "f finishes three squares, but not four" {
  var app = App.new(35, seed: 5)
  expect typed(edit app, play(12)).contains("Moves: 6    Left to fill: 4")
  app.expect_f_only_says(too_many_left)
  expect typed(edit app, play(2)).contains("Left to fill: 3")
  expect_match(typed(edit app, "f"), "★★★", "You took 10 moves. Par is 10.")
}

test "f that comes too early leaves nothing to undo, and costs no star" {
  var app = App.new()
  app.expect_f_only_says(too_many_left)
  expect typed(edit app, "u").contains("There's nothing to undo.")
  expect typed(edit app, play(8)).contains("It matches! ★★★")
}

test "f puts a square that was just lifted straight back, which isn't a move" {
  var app = App.new()
  screen = typed(edit app, play(4) + down.repeat(4) + " ")
  expect screen.contains("Hand: full     Moves: 2    Left to fill: 3")
  expect_match(typed(edit app, "f"), "★★★", "You took 4 moves. Par is 4.")
}

test "f takes back a wrong placement only if it's the latest" {
  var app = App.new()
  expect typed(edit app, play(5) + right + " ")
    .contains("Hand: empty    Moves: 3    Left to fill: 2")
  var played_on = copy app
  expect_match(typed(edit app, "f"), "★★★", "You took 4 moves. Par is 4.")

  expect typed(edit played_on, right + " " + play(1)).contains("Moves: 4    Left to fill: 1")
  expect_match(typed(edit played_on, "f"), "★★☆", "You took 5 moves. Par is 4.")
}

test "f forgives no help, but r after its match does" {
  var app = App.new()
  expect_match(
    typed(edit app, "!" + play(4) + "f"),
    "★★☆",
    "You took 4 moves and some help. Par is 4.",
  )
  expect_match(typed(edit app, "r" + play(4) + "f"), "★★★", "You took 4 moves. Par is 4.")
}

test "f does nothing in the list, on the help page or in a finished puzzle" {
  keys = each(play(4) + "l", play(4) + "?", play(4) + "f", "nnn!") + each("", "q")
  var app = App.new()
  _ = typed(edit app, keys)
  before = copy app
  expect typed(edit app, "f") == screen_after(keys) and app == before
}

test "f says the same whether a pair needs a detour or is impossible, and moves nothing" {
  (number, steps, unfilled, is_possible) =
    each((7, 30, 3, true), (14, 24, 1, true), (22, 14, 3, false))
  var app = App.new(number, seed: 5)
  expect typed(edit app, play(steps)).contains("Left to fill: {unfilled}")
  expect (app.game.puzzle.par() is not none) == is_possible
  app.expect_f_only_says(no_straight_way)
}
