import ./app { PuzzleId }
import ./screens {
  down, escape, left, look, page_down, page_up, play, right, screen_after, typed, up,
}
import ./figure

// The lines of the list that aren't blank, without the target, and with spaces squeezed.
fn App.rows_after(edit self, keys: Str) -> List<Text> {
  look(edit self, keys).lines[2..20]
    .map(line => line.char_list().first_items(40).map(char => "{char}").join(""))
    .filter(line => not line.is_blank())
    .map(line => line.words().list().join(" "))
}

fn App.selected_after(edit self, keys: Str) -> Int? {
  [row] = @rows_after(keys).filter(line => line.starts_with(">")) else return none
  (try row[1..].words().first()).to_int()
}

fn long_game() -> App {
  var app = App.new(4, seed: 5)
  _ = typed(edit app, "!")
  app.go_to(19, seed: 5)
  _ = typed(edit app, "!")
  app.go_to(16, seed: 6)
  app.go_to(16, seed: 5)
  _ = typed(edit app, play(16))
  app
}

test "the list gives each puzzle's number, title, best stars and standing" {
  var app = long_game()
  rows = app.rows_after("l")
  expect rows.size == 16 and rows[3] == "4 From Bagel to Magnet ★★★ called out"
  expect rows[7..9] == ["8 From Brooch to Mask ☆☆☆", "9 From Eye to Fish ☆☆☆"]
  expect rows[13..15] == ["14 From Lump to Eye ☆☆☆", ">16 From Lump to Doughnut ☆☆☆ begun"]
  expect rows[15].starts_with("19 From Lump to") and rows[15].ends_with("★★★ called out")

  for (key, number) in [("\t", 1), (up, 1), (page_down, 11), (page_down, 19)] {
    expect app.selected_after(key) == number
  }

  screen = typed(edit app, "\r")
  expect screen.starts_with("19. From Lump") and screen.contains("Right, it's impossible! Count")
  expect app.rows_after("lw") == rows
}

test "the list opens after a match, and draws the selected target and not its clay" {
  var app = App.new(seed: 5)
  expect app.rows_after(play(8) + "l")[0] == "> 1 From Brick to Boot ★★★ matched"
  for number in 2..=14 {
    var opened = App { ..App.new(number, seed: 5), cursor: figure.squares[0] }
    expect look(edit app, "s").listed_target()[1..] == look(edit opened).board(:target)[1..]
  }
}

test "the selection moves by one or ten, stops at the ends and is always in view" (
  choices: List<u8>,
) {
  set_time_limit(120s)
  var app = App.new()
  for number in 2..=45 { app.set_aside[PuzzleId.of(number, 0)] = Frozen.of(app.game) }

  moves = [(up, -1), ("w", -1), (down, 1), ("s", 1), (page_up, -10), (page_down, 10)]
  var expected = 1
  expect app.selected_after("l") == expected
  for choice in choices + [5, 5, 5, 5, 5] {
    (key, by) = moves[choice % moves.size]
    expected = min(max(expected + by, 1), 46)
    expect app.selected_after(key) == expected and app.rows_after("").size == 18
  }
}

test "Enter or Space goes to a puzzle as n does, and leaves the current one alone" {
  go = each("\r", " ")
  expect screen_after("als{go}") == screen_after("an")
  expect screen_after(" waanlw{go}") == screen_after(" waanp")
  expect screen_after(" waal{go}") == screen_after(" waa")
}

test "Esc or l goes back, and changes nothing" {
  var app = App.new(14)
  _ = typed(edit app, play(3) + "h")
  before = copy app
  _ = typed(edit app, "ls\t" + each(escape, "l"))
  expect app == before
}

test "other keys do nothing in the list, and help goes back to it" {
  var app = App.new()
  screen = typed(edit app, " ls")
  before = copy app
  expect typed(edit app, "adurh!np\x7f{left}{right}\x1b[H\x1b[F\x1b[Z") == screen and app == before
  expect typed(edit app, "?sl") == screen_after("?") and typed(edit app, escape) == screen
}

test "a row that's too long goes on in a second line" {
  target = App.new().game.puzzle.target.figure
  (number, expected) = each(
    (14, ">14 From Lump to Spectacles\n★★★ called out"),
    (Int.max_value(), ">9223372036854775807\nFrom Lump to Spectacles ★★★ called out"),
  )
  row = Row {
    number,
    title: "From Lump to Spectacles",
    best_stars: 3,
    has_star_to_win: false,
    standing: :called_out,
    target,
  }

  var app = App { ..App.new(), listing: Listing { rows: List.filled(30, row), selected: 29 } }
  expect app.rows_after("")[16..].join("\n") == expected and not typed(edit app, "").contains("…")
}

test "the rows of keys and the help offer the list" {
  expect screen_after("").contains("l list") and screen_after(play(8)).contains("l list")
  expect screen_after("?").contains("List the puzzles")
}

test "Tab passes a hinted impossible pair once it's called out, even after a restart" {
  var app = App.new(4)
  expect app.selected_after("hpl\t") == 4
  expect app.selected_after("\r!pl\t") == 5
  expect app.selected_after("{escape}nrpl\t") == 5
}

test "Tab goes back to a star that a wrong call cost" {
  var app = App.new()
  expect typed(edit app, "!" + play(8)).contains("It matches! ★★☆")
  app.go_to(13, app.seed)
  expect app.selected_after("l\t") == 14 and app.selected_after("\t") == 1
}
