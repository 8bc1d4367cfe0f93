import ./figure { Square, squares }
import ./levels
import ./screens { down, drawn_app, left, look, play, right, screen_after, typed, up }

test "the whole screen fits in the size that it asks for" {
  screen = screen_after("")
  expect screen.contains("From Brick to Boot") and screen.contains("q quit")
  expect screen.contains("Hand: empty    Moves: 0    Left to fill: 4") and not screen.contains("…")
}

test "a terminal that's too small says so, and nothing is moved unseen" {
  var app = App.new()
  size = each((screen_columns - 1, screen_rows), (screen_columns, screen_rows - 1))
  expect typed(edit app, " ", size).contains("at least 74 by 23") and not app.game.clay().is_holding
}

test "the arrows and wasd move the cursor, which stops at the edge" {
  var app = App.new()
  _ = typed(edit app, up + up + down + left + left + right)
  expect app.cursor == Square { column: 7, row: 5 }
  _ = typed(edit app, "wwsaad")
  expect app.cursor == Square { column: 6, row: 4 }
  _ = typed(edit app, "a".repeat(20) + "s".repeat(20))
  expect app.cursor == Square { column: 0, row: 12 }
}

test "Space lifts and places, and u and r take that back" {
  expect screen_after(" ").contains("Hand: full     Moves: 0    Left to fill: 4")
  expect screen_after(" waa\r").contains("Hand: empty    Moves: 1    Left to fill: 3")
  expect screen_after(" waa u").contains("Hand: full     Moves: 0")
  expect screen_after(" waa r").contains("Hand: empty    Moves: 0    Left to fill: 4")
  expect screen_after("u").contains("nothing to undo")
}

test "Backspace undoes too, and the cursor goes to the square that was taken back" {
  var app = App.new()
  expect typed(edit app, " waa ddd\x7f").contains("Hand: full     Moves: 0")
  expect app.cursor == Square { column: 6, row: 5 }
}

test "u takes back a Space that was pressed twice by mistake" {
  expect screen_after(" waa  u") == screen_after(" waa ")
  expect screen_after("  u") == screen_after(" ")
}

test "u takes a restart back, even after a visit to another puzzle, and then carries on" {
  var app = App.new()
  expect typed(edit app, play(3)).contains("Hand: full     Moves: 1    Left to fill: 3")
  screen = typed(edit app, "r")
  expect screen.contains("Hand: empty    Moves: 0    Left to fill: 4")
  expect screen.contains("Started over. Press u to take that back.")
  expect typed(edit app, "rnpu").contains("Hand: full     Moves: 1    Left to fill: 3")
  expect not typed(edit app, "uuu").contains("nothing to undo")
  expect app.game.clay() == app.game.puzzle.start
  expect typed(edit app, "u").contains("There's nothing to undo.")
}

test "u goes back through several restarts, and each leaves the cursor alone" {
  expect screen_after(" waa rsdd ruuu") == screen_after(" waa sdd")
  expect screen_after(" rssu") == screen_after(" ss")
}

test "taking a restart back doesn't give back the star that help has cost" {
  var app = App.new()
  screen = typed(edit app, play(4) + each("r!", "rh") + play(1) + "uu")
  expect screen.contains("Hand: empty    Moves: 2    Left to fill: 2")
  ending = typed(edit app, play(4))
  expect ending.contains("It matches! ★★☆") and ending.contains("You took 4 moves")
}

test "help is forgiven once the puzzle is matched and begun afresh" {
  var app = App.new()
  expect typed(edit app, each("!", "h", "h r", "! u", "!np") + play(8)).contains("It matches! ★★☆")
  expect typed(edit app, "np").contains("It matches! ★★☆")
  expect typed(edit app, "r" + play(8)).contains("It matches! ★★★")
  expect typed(edit app, "r!" + play(8)).contains("It matches! ★★☆")
}

test "a hint for an impossible pair counts for good" {
  var app = App.new(4)
  expect typed(edit app, "h!r!r!").contains("From Bagel to Magnet  ★★☆")
}

test "r changes nothing if the clay is as it began and no moves are counted" {
  (keys, next) = (each("", "  ", " u", " r", "h"), each("", "u"))
  expect screen_after("{keys}r{next}") == screen_after("{keys}{next}")
}

test "once a puzzle is over, r begins afresh with nothing to undo" {
  (number, keys) = each((1, play(8)), (1, " r" + play(8)), (4, "!"), (4, "\t r\t !"))
  var app = App.new(number)
  expect not typed(edit app, "{keys}r").contains("Started over")
  screen = typed(edit app, "u")
  expect screen.contains("There's nothing to undo.") and screen.contains("3 stars in all")
}

test "the row of keys says what Space does now" {
  expect screen_after("").contains("Space lift") and screen_after(" ").contains("Space place")
}

test "the rows of keys and the help page name f, and still fit" {
  expect screen_after(" ").lines().last_items(2) == [
    "Arrows move   Tab jump   Space place   f finish   u undo   r restart",
    "! it's impossible   h hint   n/p next/previous   l list   ? help   q quit",
  ]
  expect screen_after("?").contains("\nf                 Finish the last three squares.")
}

test "Tab goes round the safe squares that differ from the target, in reading order" {
  var app = App.new(), columns = List<Int>()
  for _ in 0..5 {
    _ = typed(edit app, "\t")
    expect app.cursor.row == 6
    columns.push(app.cursor.column)
  }

  expect columns == [9, 10, 7, 8, 9]
}

test "Tab says so if only a detour will help" {
  // The one spare square holds the clay together.
  var app = drawn_app("###. #.##")
  expect typed(edit app, "\t").contains("No safe square gets you closer just now.")
}

test "a refusal is explained until the next key" {
  expect screen_after("s ").contains("That would make a new hole.")
  expect not screen_after("s s").contains("That would")
}

test "once the target is matched, the clay stays put" {
  expect screen_after(play(8)).contains("It matches")
  expect screen_after(play(8) + "\t u").contains("Moves: 4    Left to fill: 0")
}

type Key = north | south | east | west | tab | space | undo

test "the squares that are marked are exactly those that Space moves" (keys: List<Key>) {
  var app = App.new()
  text = keys.map(key => ["w", "s", "d", "a", "\t", " ", "u"][Int(key)]).join("")
  tiles = look(edit app, text).board(:work)
  for square in squares {
    var tried = App { ..app, cursor: square }
    if not app.game.is_over() { tried.lift_or_place() }
    has_moved = tried.game.clay() != app.game.clay()
    expect (tiles[square.index()].text is "::" | "[]") == has_moved
  }
}

test "the first tip says to place clay on the kind of square that takes it" {
  var app = App.new()
  tiles = look(edit app, " ").board(:work)
  (_, some(advice)) = app.tip().cut_text("place") else panic("it doesn't say how to place")
  mark = if advice.contains("shaded") { "░░" } else { "::" }
  named = squares.filter(square => tiles[square.index()].text == mark)
  expect not named.is_empty() and named.all(square => app.game.clay().can_move(square))
}

test "h moves the cursor to a step toward the target" {
  expect screen_after("h").contains("Hint: press Space here.")
  expect screen_after("h ".repeat(8)).contains("It matches")
}

test "hints find a short way on from where the player got stuck" {
  (number, steps, unfilled, max_moves) = each((12, 52, 12, 35), (59, 22, 5, 14), (16, 16, 5, 13))
  var app = App.new(number, seed: 5), again = App.new(number, seed: 5)
  expect typed(edit app, play(steps)).contains("Moves: {steps / 2}    Left to fill: {unfilled}")
  _ = typed(edit again, play(steps))
  for _ in 0..2 * max_moves { expect typed(edit app, "h ") == typed(edit again, "h ") }
  expect app.game.is_matched()
}

const too_many_left = "f only finishes the last three squares."
const no_straight_way = "f can't finish from here by moving each square just once."

fn expect_match(screen: Str, stars: Str, score: Str) {
  expect screen.contains("It matches! {stars}") and screen.contains(score)
}

fn App.expect_f_only_says(edit self, message: Str) {
  before = copy self
  expect typed(edit self, "f").contains(message) and App { ..self, notice: before.notice } == before
}

test "f finishes the last squares, with an empty hand or a full one" {
  (steps, status) = each(
    (4, "Hand: empty    Moves: 2    Left to fill: 2"),
    (5, "Hand: full     Moves: 2    Left to fill: 2"),
    (7, "Hand: full     Moves: 3    Left to fill: 1"),
  )
  var app = App.new()
  expect typed(edit app, play(steps)).contains(status)
  cursor = app.cursor
  expect_match(typed(edit app, "f"), "★★★", "You took 4 moves. Par is 4.")
  expect app.cursor == cursor
}

test "f finishes three squares, but not four" {
  var app = App.new(35, seed: 5)
  expect typed(edit app, play(12)).contains("Moves: 6    Left to fill: 4")
  app.expect_f_only_says(too_many_left)
  expect typed(edit app, play(2)).contains("Left to fill: 3")
  expect_match(typed(edit app, "f"), "★★★", "You took 10 moves. Par is 10.")
}

test "f that comes too early leaves nothing to undo, and costs no star" {
  var app = App.new()
  app.expect_f_only_says(too_many_left)
  expect typed(edit app, "u").contains("There's nothing to undo.")
  expect typed(edit app, play(8)).contains("It matches! ★★★")
}

test "f puts a square that was just lifted straight back, which isn't a move" {
  var app = App.new()
  screen = typed(edit app, play(4) + down.repeat(4) + " ")
  expect screen.contains("Hand: full     Moves: 2    Left to fill: 3")
  expect_match(typed(edit app, "f"), "★★★", "You took 4 moves. Par is 4.")
}

test "f takes back a wrong placement only if it's the latest" {
  var app = App.new()
  expect typed(edit app, play(5) + right + " ")
    .contains("Hand: empty    Moves: 3    Left to fill: 2")
  var played_on = copy app
  expect_match(typed(edit app, "f"), "★★★", "You took 4 moves. Par is 4.")

  expect typed(edit played_on, right + " " + play(1)).contains("Moves: 4    Left to fill: 1")
  expect_match(typed(edit played_on, "f"), "★★☆", "You took 5 moves. Par is 4.")
}

test "f forgives no help, but r after its match does" {
  var app = App.new()
  expect_match(
    typed(edit app, "!" + play(4) + "f"),
    "★★☆",
    "You took 4 moves and some help. Par is 4.",
  )
  expect_match(typed(edit app, "r" + play(4) + "f"), "★★★", "You took 4 moves. Par is 4.")
}

test "f does nothing in the list, on the help page or in a finished puzzle" {
  keys = each(play(4) + "l", play(4) + "?", play(4) + "f", "nnn!") + each("", "q")
  var app = App.new()
  _ = typed(edit app, keys)
  before = copy app
  expect typed(edit app, "f") == screen_after(keys) and app == before
}

test "f says the same whether a pair needs a detour or is impossible, and moves nothing" {
  (number, steps, unfilled, is_possible) =
    each((7, 30, 3, true), (14, 24, 1, true), (22, 14, 3, false))
  var app = App.new(number, seed: 5)
  expect typed(edit app, play(steps)).contains("Left to fill: {unfilled}")
  expect (app.game.puzzle.par() is not none) == is_possible
  app.expect_f_only_says(no_straight_way)
}

test "calling out a pair that can be solved is a mistake, and the game goes on" {
  expect screen_after("!").contains("No, this one can be done.")
  expect screen_after("! ").contains("Hand: full")
}

// Returns the rows of the two boards that have any text, and the message, with spaces squeezed.
fn squeezed_difference(drawing: Str, keys: Str = "") -> List<Text> {
  var app = drawn_app(drawing)
  lines = typed(edit app, "{keys}!")
    .lines()
    .map(line => line.replace("│  │", "││").words().list().join(" "))
  lines.filter(line => {
    is_marked_row = line.starts_with("│") and not line.replace("│", "").is_blank()
    is_marked_row or line.starts_with("Right") or line.starts_with("Your clay has")
  })
}

test "a difference in the holes is shown by numbering them, even with a square in the hand" {
  drawing = "#####.. ######.\n#.#.#.. #..##..\n####### ######."
  expect squeezed_difference(drawing, each("", "\t ")) == [
    "│ 1 2 ││ 1 1 │",
    "Right, it's impossible! Count the holes.",
    "Your clay has 2 and the target has 1, and no move can change that.",
  ]
}

test "once a pair is called out, the clay stays put" {
  var app = drawn_app("###. #.##")
  screen = typed(edit app, "!")
  expect typed(edit app, "\t h") == screen and app.game.clay() == app.game.puzzle.start
}

test "a difference in the pins marks them" {
  expect squeezed_difference("+#+.# +.+##") == [
    "│ @1 1@1 ││ @1 @2 2 2 │",
    "Right, it's impossible! Count the pieces that have the pins at @.",
    "Your clay has 1 and the target has 2, and no move can change that.",
  ]
}

test "a difference in a bead numbers the walls around it" {
  expect squeezed_difference("###... ...###\n#o#... .o.#.#\n###... ...###") == [
    "│ 1 1 1 ││ │",
    "│ 1@@ 1 ││ @@ │",
    "│ 1 1 1 ││ │",
    "Right, it's impossible! Count the walls around the bead at @.",
    "Your clay has 1 and the target has 0, and no move can change that.",
  ]
}

test "a hint for an impossible pair says what to compare" {
  var app = drawn_app("###. #.##")
  expect typed(edit app, "h").contains("no move will help. Compare the numbers of pieces.")
}

test "a match shows the moves, the par and the stars" {
  expect screen_after(play(8)).contains("It matches! ★★★")
  expect screen_after(play(8)).contains("You took 4 moves. Par is 4.")
  expect screen_after("h" + play(8)).contains("It matches! ★★☆")
  expect screen_after("h" + play(8)).contains("You took 4 moves and some help. Par is 4.")
}

test "a worse match shows its own moves and stars, and the heading keeps the best" {
  var app = drawn_app("###.. ..###", "g7>j7 h7>k7")
  expect typed(edit app, play(4)).contains("You took 2 moves. Par is 2.")
  expect typed(edit app, "r").contains("From A to B  ★★★")

  // The first square is put down below the others, and has to be moved again.
  screen = typed(edit app, "\t dds wa \t \t \t ")
  expect screen.contains("It matches! ★★☆") and screen.contains("You took 3 moves. Par is 2.")
  expect screen.contains("From A to B  ★★★")
}

test "nothing on the screen says whether a pair is possible until it's over" {
  var solvable = drawn_app("###. .###", "g7>j7"), impossible = drawn_app("###. #.##")
  keys = each("", "a ", "u", "a r", "a ru")
  (ours, theirs) = (typed(edit solvable, keys).lines(), typed(edit impossible, keys).lines())
  expect ours.filter(line => not line.starts_with("│"))
    == theirs.filter(line => not line.starts_with("│"))
}

test "a notice doesn't follow the player to another puzzle" {
  expect not screen_after("!n").contains("this one can be done")
}

test "each puzzle is kept as it was left, and the stars add up" {
  expect screen_after("p").contains("1. From Brick to Boot")
  expect screen_after(" n").contains("2. From Doughnut to Mug")
  expect screen_after(" n").contains("Hand: empty") and screen_after(" np").contains("Hand: full")
  expect screen_after(play(8) + "nnn!ppp").contains("6 stars in all")
  expect screen_after(play(8) + "r" + play(8)).contains("3 stars in all")
}

test "each level's tip, hint and ending fit on the screen" {
  number = each(1..=levels.all.size)
  var app = App.new(number)
  expect typed(edit app, "").contains(levels.all[number - 1].tip)
  expect not typed(edit app, "h").contains("…") and not typed(edit app, "!").contains("…")
}

test "the help fits, and holds the game still until it's closed" {
  screen = screen_after("?")
  expect help_page.text.lines().all(line => screen.contains(line)) and screen.contains("Esc back")
  expect screen_after("?hn!?") == screen_after("") and screen_after("? ") == screen_after("")
  expect screen_after("?\r") == screen_after("") and screen_after("?\x1b[27u") == screen_after("")
}

test "kneaded puzzles follow the drawn ones, up to the largest number" {
  var app = App.new(levels.all.size, seed: 7)
  screen = typed(edit app, "n")
  expect screen.contains("14. From Lump to") and screen.contains("Kneaded from seed 7.")
  expect app.game.puzzle.start == App.new(levels.all.size + 1, seed: 7).game.puzzle.start

  var last = App.new(Int.max_value(), seed: u64.max_value())
  expect not typed(edit last, "n").contains("…") and last.number == Int.max_value()
}

test "any keys, on a terminal of any size, leave a screen" (choices: List<u8>, size: (u8, u8)) {
  set_time_limit(480s)  // A long run of n kneads a puzzle for each.
  keys = "wasd\t\t  \ruhhh!rnp?lfx"
  var app = App.new(levels.all.size - 1)
  for choice in choices {
    expect not typed(edit app, keys[choice % keys.size..][..1]).contains("…")
  }

  expect typed(edit app, "", (Int(size.0), Int(size.1))).lines().size <= size.1
}

fn quits(keys: Str, columns: Int) -> Bool {
  var app = App.new()
  look(edit app, keys, (columns, screen_rows)).has_quit
}

test "q has to be pressed twice in a row if a slip would lose progress" {
  expect quits("q", 80) and quits("q", 20) and quits("?q", 80)
  expect quits(" uq", 80) and quits("h!rq", 80) and quits(" ruuq", 80)
  expect not quits(" ?q", 80) and not quits(play(8) + "q", 80)
  expect not quits(" q", 80) and not quits(" qaq", 80) and quits(" qq", 80)
  expect not quits(" nq", 80) and not quits(play(8) + "nq", 80)
  expect not quits("nnn!rq", 80)  // There are stars to lose, though no clay has moved.
  expect not quits("  q", 80) and not quits(" rnq", 80)  // There's only something to undo.
  expect screen_after(" q").contains("Press q again")
}

const question = "Press q again to quit. Your progress won't be saved."

test "q asks after a match, and again on the help page" {
  var app = App.new()
  ending = typed(edit app, play(8) + "q")
  expect ending.contains(question) and ending.contains("You took 4 moves.")
  expect typed(edit app, "?") == screen_after("?")
  asking = typed(edit app, "q")
  expect asking.contains(question)
    and asking.contains(help_page.text)
    and asking.contains("Esc back")
  expect not quits(play(8) + "q?q", 80) and quits(play(8) + "q?qq", 80)
}

test "a terminal that's too small shows as much of the question as fits" {
  (size, shown) =
    each(((60, 10), question), ((60, 1), question), ((24, 1), "Press q again to quit."))
  var app = App.new()
  _ = typed(edit app, play(2) + "r")
  expect not look(edit app, "q", size).has_quit and typed(edit app, "", size).starts_with(shown)
  expect look(edit app, "q", size).has_quit
}

test "any other key that does something withdraws the question, and does its usual job" {
  (before, keys) = each(
    ("n\t \t ", "w a s d \t \r u \x7f r h ! n p ? l f"),
    ("\t \t ", "f"),
    ("nnn!", "r n p ? l"),
    (" l", "w s \x1b[5~ \x1b[6~ \t \r \x1b[27u l ?"),
    (" ?", "? \r \x1b[27u"),
  )
  for key in keys.split(' ') {
    expect screen_after("{before}q{key}") == screen_after("{before}{key}")
    expect not quits("{before}q{key}q", 80)
  }
}

test "on any screen, q quits just if the question is showing or there's nothing to lose" (
  presses: List<(u8, Bool)>,
) {
  keys: List<Str> = ["q", "q", " ", "\t ", play(8), "u", "r", "!", "n", "nnn", "p", "?", "l", "x"]
  var app = App.new()
  for (choice, is_small) in presses {
    key = keys[choice % keys.size]
    if key != "q" { _ = typed(edit app, key) }

    size = if is_small { (60, 10) } else { (screen_columns, screen_rows) }
    was_asked = typed(edit app, "", size).contains(question)
    games = app.set_aside.map((_, other) => copy other.value) + [app.game]
    has_progress = app.total_stars() > 0 or games.any(game => {
      var tried = copy game
      tried.undo() is not none
    })

    var asked = copy app
    has_quit = look(edit asked, "q", size).has_quit
    expect has_quit == (was_asked or not has_progress)
    if has_quit { continue }

    expect typed(edit asked, "", size).contains(question)
    if key == "q" { app = asked }
  }
}

test "every screen says so when the game isn't saved, and loses nothing by it" {
  var app = App.new()
  screen = typed(edit app, each("", "l", "?", play(8), "nnn!") + each("", " q"))
  expect not screen.contains("Not saved")

  app.has_save_failed = true
  (before, some(after)) = typed(edit app, "").cut_text("Not saved") else panic("it doesn't say so")
  expect "{before}{after}".words().list() == screen.words().list()
  expect typed(edit app, "", (60, 10)).contains("Not saved")
}
