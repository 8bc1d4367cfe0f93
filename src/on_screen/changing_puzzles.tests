// Going between puzzles with n and p.
import /src/app { App }
import /src/levels
import /src/screens { play, screen_after, typed }

test "each puzzle is kept as it was left, and the stars add up" {
  expect screen_after("p").contains("1. From Brick to Boot")
  expect screen_after(" n").contains("2. From Doughnut to Mug")
  expect screen_after(" n").contains("Hand: empty") and screen_after(" np").contains("Hand: full")
  expect screen_after(play(8) + "nnn!ppp").contains("6 stars in all")
  expect screen_after(play(8) + "r" + play(8)).contains("3 stars in all")
}

test "a notice doesn't follow the player to another puzzle" {
  expect not screen_after("!n").contains("this one can be done")
}

test "kneaded puzzles follow the drawn ones, up to the largest number" {
  var app = App.new(levels.all.size, seed: 7)
  screen = typed(edit app, "n")
  expect screen.contains("14. From Lump to") and screen.contains("Kneaded from seed 7.")
  expect app.game.puzzle.start == App.new(levels.all.size + 1, seed: 7).game.puzzle.start

  var last = App.new(Int.max_value(), seed: u64.max_value())
  expect not typed(edit last, "n").contains("…") and last.number == Int.max_value()
}
