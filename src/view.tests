// What's on each page, and that it fits. The tests of what the keys do are in on_screen/.
import ./levels
import ./screens { play, screen_after, typed }

test "the whole screen fits in the size that it asks for" {
  screen = screen_after("")
  expect screen.contains("From Brick to Boot") and screen.contains("q quit")
  expect screen.contains("Hand: empty    Moves: 0    Left to fill: 4") and not screen.contains("…")
}

test "a terminal that's too small says so, and nothing is moved unseen" {
  var app = App.new()
  size = each((screen_columns - 1, screen_rows), (screen_columns, screen_rows - 1))
  expect typed(edit app, " ", size).contains("at least 74 by 23") and not app.game.clay().is_holding
}

test "the row of keys says what Space does now" {
  expect screen_after("").contains("Space lift") and screen_after(" ").contains("Space place")
}

test "the rows of keys and the help page name f, and still fit" {
  expect screen_after(" ").lines().last_items(2) == [
    "Arrows move   Tab jump   Space place   f finish   u undo   r restart",
    "! it's impossible   h hint   n/p next/previous   l list   ? help   q quit",
  ]
  expect screen_after("?").contains("\nf                 Finish the last three squares.")
}

test "each level's tip, hint and ending fit on the screen" {
  number = each(1..=levels.all.size)
  var app = App.new(number)
  expect typed(edit app, "").contains(levels.all[number - 1].tip)
  expect not typed(edit app, "h").contains("…") and not typed(edit app, "!").contains("…")
}

test "the help fits, and holds the game still until it's closed" {
  screen = screen_after("?")
  expect help_page.text.lines().all(line => screen.contains(line)) and screen.contains("Esc back")
  expect screen_after("?hn!?") == screen_after("") and screen_after("? ") == screen_after("")
  expect screen_after("?\r") == screen_after("") and screen_after("?\x1b[27u") == screen_after("")
}

test "any keys, on a terminal of any size, leave a screen" (choices: List<u8>, size: (u8, u8)) {
  set_time_limit(480s)  // A long run of n kneads a puzzle for each.
  keys = "wasd\t\t  \ruhhh!rnp?lfx"
  var app = App.new(levels.all.size - 1)
  for choice in choices {
    expect not typed(edit app, keys[choice % keys.size..][..1]).contains("…")
  }

  expect typed(edit app, "", (Int(size.0), Int(size.1))).lines().size <= size.1
}

test "every screen says so when the game isn't saved, and loses nothing by it" {
  var app = App.new()
  screen = typed(edit app, each("", "l", "?", play(8), "nnn!") + each("", " q"))
  expect not screen.contains("Not saved")

  app.has_save_failed = true
  (before, some(after)) = typed(edit app, "").cut_text("Not saved") else panic("it doesn't say so")
  expect "{before}{after}".words().list() == screen.words().list()
  expect typed(edit app, "", (60, 10)).contains("Not saved")
}
