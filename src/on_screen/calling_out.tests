// Calling a pair impossible. board.tests checks the numbers on the boards for each difference.
import /src/screens { drawn_app, screen_after, typed }

// Returns the rows of the two boards that have any text, and the message, with spaces squeezed.
fn squeezed_difference(drawing: Str, keys: Str = "") -> List<Text> {
  var app = drawn_app(drawing)
  lines = typed(edit app, "{keys}!")
    .lines()
    .map(line => line.replace("│  │", "││").words().list().join(" "))
  lines.filter(line => {
    is_marked_row = line.starts_with("│") and not line.replace("│", "").is_blank()
    is_marked_row or line.starts_with("Right") or line.starts_with("Your clay has")
  })
}

test "calling out a pair that can be solved is a mistake, and the game goes on" {
  expect screen_after("!").contains("No, this one can be done.")
  expect screen_after("! ").contains("Hand: full")
}

test "once a pair is called out, the clay stays put" {
  var app = drawn_app("###. #.##")
  screen = typed(edit app, "!")
  expect typed(edit app, "\t h") == screen and app.game.clay() == app.game.puzzle.start
}

test "a difference in the holes is shown by numbering them, even with a square in the hand" {
  drawing = "#####.. ######.\n#.#.#.. #..##..\n####### ######."
  expect squeezed_difference(drawing, each("", "\t ")) == [
    "│ 1 2 ││ 1 1 │",
    "Right, it's impossible! Count the holes.",
    "Your clay has 2 and the target has 1, and no move can change that.",
  ]
}

test "a difference in the pins marks them" {
  expect squeezed_difference("+#+.# +.+##") == [
    "│ @1 1@1 ││ @1 @2 2 2 │",
    "Right, it's impossible! Count the pieces that have the pins at @.",
    "Your clay has 1 and the target has 2, and no move can change that.",
  ]
}

test "a difference in a bead numbers the walls around it" {
  expect squeezed_difference("###... ...###\n#o#... .o.#.#\n###... ...###") == [
    "│ 1 1 1 ││ │",
    "│ 1@@ 1 ││ @@ │",
    "│ 1 1 1 ││ │",
    "Right, it's impossible! Count the walls around the bead at @.",
    "Your clay has 1 and the target has 0, and no move can change that.",
  ]
}

test "nothing on the screen says whether a pair is possible until it's over" {
  var solvable = drawn_app("###. .###", "g7>j7"), impossible = drawn_app("###. #.##")
  keys = each("", "a ", "u", "a r", "a ru")
  (ours, theirs) = (typed(edit solvable, keys).lines(), typed(edit impossible, keys).lines())
  expect ours.filter(line => not line.starts_with("│"))
    == theirs.filter(line => not line.starts_with("│"))
}
