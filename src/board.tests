// These read the boards off the whole screen, so they also check what the view passes to them.
import random
import ./app { App }
import ./figure { Cell }
import ./levels
import ./screens { Screen, drawn_app, look }

// Clay is whatever is in reverse video, as it is on a terminal without colors.
fn expect_cell(tile: Tile, cell: Cell, screen: Screen) {
  expect tile.style.reverse == (cell is :clay | :pin)
  expect (tile.style == screen.legend("pin").style) == (cell == :pin)
  expect (tile.style == screen.legend("bead").style) == (cell == :bead)
}

table plain_text(cell: Cell) -> Str {
  :pin          => "><"
  :bead         => "()"
  :air or :clay => "  "
}

fn expect_figure(screen: Screen, tiles: [Tile], figure: Figure, cursor: Square?) {
  for index, square in squares {
    expect_cell(tiles[index], figure.at(square), screen)
    expect tiles[index].text == if square == cursor { "[]" } else { plain_text(figure.at(square)) }
  }
}

// Whether Space would change the clay, if the cursor were on this square.
fn does_space_move(app: App, square: Square) -> Bool {
  var tried = App { ..app, cursor: square }
  tried.lift_or_place()
  tried.game.clay() != app.game.clay()
}

fn expect_work(screen: Screen, app: App) {
  tiles = screen.board(:work)
  for index, square in squares {
    (tile, cell) = (tiles[index], app.game.clay().figure.at(square))
    moves = does_space_move(app, square)
    if square == app.cursor {
      expect tile.text == if moves { "[]" } else { "][" }
      expect tile.style.color == if moves { green } else { red }
      expect tile.style.reverse == (cell is :clay | :pin)
      continue
    }

    expect_cell(tile, cell, screen)
    goal = app.game.puzzle.target.figure.at(square)
    (is_wanted, is_spare) = (cell == :air and goal == :clay, cell == :clay and goal == :air)
    expect tile.text == if moves { "::" } else if is_wanted { "░░" } else { plain_text(cell) }
    expect (tile.style == screen.legend("spare").style) == is_spare

    // The mark takes the place of a wanted square's shading, so it has a background instead.
    if cell == :air {
      expect (tile.style.background != :usual) == (moves and is_wanted)
    }
  }
}

fn expect_boards(edit app: App, keys: Str = "") {
  screen = look(edit app, keys)
  target = app.game.puzzle.target.figure
  if app.game.is_matched() {
    expect_figure(screen, screen.board(:work), target, cursor: none)
    expect_figure(screen, screen.board(:target), target, cursor: none)
  } else {
    expect_work(screen, app)
    expect_figure(screen, screen.board(:target), target, app.cursor)
  }
}

test "the legend has the marks that README.md and the boards use" {
  var app = App.new()
  screen = look(edit app)
  meanings: List<Str> = ["safe to move", "spare", "wanted", "pin", "bead"]
  expect meanings.map(meaning => screen.legend(meaning).text) == ["::", "  ", "░░", "><", "()"]
  expect meanings.map(meaning => screen.legend(meaning).style.reverse)
    == [true, true, false, true, false]
}

test "each level shows its clay, its safe squares and its target, with either hand" {
  var app = App.new(each(1..=levels.all.size))
  expect_boards(edit app)
  expect_boards(edit app, "\t ")
  expect app.game.clay().is_holding
  expect_boards(edit app, "\t ")
}

test "the boards are right with the cursor on each kind of square, and after a match" {
  // The cursor begins on the pin, and each of the other kinds of square is in its row.
  var app = drawn_app("...##+#..o. ....#+##.o.", "g7>k7")
  for keys in ["", "a", "a", "a", "dddd", "d", "d", "d"] { expect_boards(edit app, keys) }
  expect_boards(edit app, "\t ")
  for keys in ["d", "d", "d", "d"] { expect_boards(edit app, keys) }
  expect_boards(edit app, " ")
  expect app.game.is_matched()
}

test "the boards stay right, whatever is played on a drawn or a kneaded puzzle" (seed: u32) {
  var rng = random.new(seed)
  var app = App.new(rng.between(1, levels.all.size + 3), seed: u64(seed))
  keys: List<Str> = ["w ", "a ", "s ", "d ", "\t ", "\t ", "h ", "u", "np"]
  for _ in 0..3 {
    expect_boards(edit app, List.filled_by(9, _ => keys[rng.below(keys.size)]).join(""))
  }
}
