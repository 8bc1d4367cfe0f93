// The stars that a puzzle earns, and how long help counts against them.
import /src/app { App }
import /src/screens { drawn_app, play, screen_after, typed }

test "a match shows the moves, the par and the stars" {
  expect screen_after(play(8)).contains("It matches! ★★★")
  expect screen_after(play(8)).contains("You took 4 moves. Par is 4.")
  expect screen_after("h" + play(8)).contains("It matches! ★★☆")
  expect screen_after("h" + play(8)).contains("You took 4 moves and some help. Par is 4.")
}

test "a worse match shows its own moves and stars, and the heading keeps the best" {
  var app = drawn_app("###.. ..###", "g7>j7 h7>k7")
  expect typed(edit app, play(4)).contains("You took 2 moves. Par is 2.")
  expect typed(edit app, "r").contains("From A to B  ★★★")

  // The first square is put down below the others, and has to be moved again.
  screen = typed(edit app, "\t dds wa \t \t \t ")
  expect screen.contains("It matches! ★★☆") and screen.contains("You took 3 moves. Par is 2.")
  expect screen.contains("From A to B  ★★★")
}

test "taking a restart back doesn't give back the star that help has cost" {
  var app = App.new()
  screen = typed(edit app, play(4) + each("r!", "rh") + play(1) + "uu")
  expect screen.contains("Hand: empty    Moves: 2    Left to fill: 2")
  ending = typed(edit app, play(4))
  expect ending.contains("It matches! ★★☆") and ending.contains("You took 4 moves")
}

test "help is forgiven once the puzzle is matched and begun afresh" {
  var app = App.new()
  expect typed(edit app, each("!", "h", "h r", "! u", "!np") + play(8)).contains("It matches! ★★☆")
  expect typed(edit app, "np").contains("It matches! ★★☆")
  expect typed(edit app, "r" + play(8)).contains("It matches! ★★★")
  expect typed(edit app, "r!" + play(8)).contains("It matches! ★★☆")
}

test "a hint for an impossible pair counts for good" {
  var app = App.new(4)
  expect typed(edit app, "h!r!r!").contains("From Bagel to Magnet  ★★☆")
}
