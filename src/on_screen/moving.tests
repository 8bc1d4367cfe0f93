// Moving the cursor and the clay, and the marks that say where that's safe.
import /src/app { App }
import /src/figure { Square, squares }
import /src/screens { down, drawn_app, left, look, play, right, screen_after, typed, up }

test "the arrows and wasd move the cursor, which stops at the edge" {
  var app = App.new()
  _ = typed(edit app, up + up + down + left + left + right)
  expect app.cursor == Square { column: 7, row: 5 }
  _ = typed(edit app, "wwsaad")
  expect app.cursor == Square { column: 6, row: 4 }
  _ = typed(edit app, "a".repeat(20) + "s".repeat(20))
  expect app.cursor == Square { column: 0, row: 12 }
}

test "Space lifts and places, and u and r take that back" {
  expect screen_after(" ").contains("Hand: full     Moves: 0    Left to fill: 4")
  expect screen_after(" waa\r").contains("Hand: empty    Moves: 1    Left to fill: 3")
  expect screen_after(" waa u").contains("Hand: full     Moves: 0")
  expect screen_after(" waa r").contains("Hand: empty    Moves: 0    Left to fill: 4")
  expect screen_after("u").contains("nothing to undo")
}

test "Tab goes round the safe squares that differ from the target, in reading order" {
  var app = App.new(), columns = List<Int>()
  for _ in 0..5 {
    _ = typed(edit app, "\t")
    expect app.cursor.row == 6
    columns.push(app.cursor.column)
  }

  expect columns == [9, 10, 7, 8, 9]
}

test "Tab says so if only a detour will help" {
  // The one spare square holds the clay together.
  var app = drawn_app("###. #.##")
  expect typed(edit app, "\t").contains("No safe square gets you closer just now.")
}

test "a refusal is explained until the next key" {
  expect screen_after("s ").contains("That would make a new hole.")
  expect not screen_after("s s").contains("That would")
}

test "once the target is matched, the clay stays put" {
  expect screen_after(play(8)).contains("It matches")
  expect screen_after(play(8) + "\t u").contains("Moves: 4    Left to fill: 0")
}

type Key = north | south | east | west | tab | space | undo

test "the squares that are marked are exactly those that Space moves" (keys: List<Key>) {
  var app = App.new()
  text = keys.map(key => ["w", "s", "d", "a", "\t", " ", "u"][Int(key)]).join("")
  tiles = look(edit app, text).board(:work)
  for square in squares {
    var tried = App { ..app, cursor: square }
    if not app.game.is_over() { tried.perform(:lift_or_place) }
    has_moved = tried.game.clay() != app.game.clay()
    expect (tiles[square.index()].text is "::" | "[]") == has_moved
  }
}

test "the first tip says to place clay on the kind of square that takes it" {
  var app = App.new()
  tiles = look(edit app, " ").board(:work)
  (_, some(advice)) = app.tip().cut_text("place") else panic("it doesn't say how to place")
  mark = if advice.contains("shaded") { "░░" } else { "::" }
  named = squares.filter(square => tiles[square.index()].text == mark)
  expect not named.is_empty() and named.all(square => app.game.clay().can_move(square))
}
