// These read the boards off the whole screen, so they also check what the view passes to them.
import colors { ColorSupport }
import random
import ./app { App }
import ./drawings { square_in }
import ./levels
import ./screens { Panel, Screen, drawn_app, look }

// Clay is whatever is in reverse video, as it is on a terminal without colors.
fn expect_cell(tile: Tile, cell: Cell, screen: Screen) {
  expect tile.style.reverse == (cell is :clay | :pin)
  expect (tile.style == screen.legend("pin").style) == (cell == :pin)
  expect (tile.style == screen.legend("bead").style) == (cell == :bead)
}

table plain_text(cell: Cell) -> Str {
  :pin          => "><"
  :bead         => "()"
  :air or :clay => "  "
}

fn expect_figure(screen: Screen, tiles: [Tile], figure: Figure, cursor: Square?) {
  for index, square in squares {
    expect_cell(tiles[index], figure.at(square), screen)
    if square != cursor { expect tiles[index].text == plain_text(figure.at(square)) }
  }
}

// Whether Space would change the clay, if the cursor were on this square.
fn does_space_move(app: App, square: Square) -> Bool {
  var tried = App { ..app, cursor: square }
  tried.perform(:lift_or_place)
  tried.game.clay() != app.game.clay()
}

fn cursor_text(app: App) -> Str {
  cell = app.game.clay().figure.at(app.cursor)
  if cell is :pin | :bead { return plain_text(cell) }
  if does_space_move(app, app.cursor) { "[]" } else { "][" }
}

fn expect_work(screen: Screen, app: App) {
  tiles = screen.board(:work)
  for index, square in squares {
    (tile, cell) = (tiles[index], app.game.clay().figure.at(square))
    moves = does_space_move(app, square)
    if square == app.cursor {
      expect tile.text == cursor_text(app)
      expect tile.style.color == if moves { green } else if cell == :bead { turquoise } else { red }
      expect (tile.style.background == maroon) == (cell == :bead)
      expect tile.style.reverse == (cell is :clay | :pin)
      continue
    }

    expect_cell(tile, cell, screen)
    goal = app.game.puzzle.target.figure.at(square)
    (is_wanted, is_spare) = (cell == :air and goal == :clay, cell == :clay and goal == :air)
    expect tile.text == if moves { "::" } else if is_wanted { "░░" } else { plain_text(cell) }
    expect (tile.style == screen.legend("spare").style) == is_spare

    // The mark takes the place of a wanted square's shading, so it has a background instead.
    if cell == :air {
      expect (tile.style.background != :usual) == (moves and is_wanted)
    }
  }
}

fn expect_boards(edit app: App, keys: Str = "") {
  screen = look(edit app, keys)
  target = app.game.puzzle.target.figure
  if app.game.is_matched() {
    expect_figure(screen, screen.board(:work), target, cursor: none)
    expect_figure(screen, screen.board(:target), target, cursor: none)
  } else {
    expect_work(screen, app)
    expect_figure(screen, screen.board(:target), target, app.cursor)
    expect screen.board(:target)[app.cursor.index()].text == cursor_text(app)
  }
}

test "the legend has the marks that README.md and the boards use" {
  var app = App.new()
  screen = look(edit app)
  meanings: List<Str> = ["safe to move", "spare", "wanted", "pin", "bead"]
  expect meanings.map(meaning => screen.legend(meaning).text) == ["::", "  ", "░░", "><", "()"]
  expect meanings.map(meaning => screen.legend(meaning).style.reverse)
    == [true, true, false, true, false]
}

const palettes: List<ColorSupport> = [:ansi256, :ansi16, :no_color]

fn each_palette() -> ColorSupport { each(palettes) }

// What a terminal with this palette is sent for the tile. A blank can't be seen to be bold or dim.
fn seen_as(tile: Tile, palette: ColorSupport) -> Text {
  style = if tile.text.is_blank() {
    Style { ..tile.style, bold: false, dim: false }
  } else {
    tile.style
  }

  tui.format_runs([tui.Run { text: tile.text, style }], palette)
}

test "clay that should stay doesn't look like the legend's spare clay, on any terminal" {
  var app = App.new()
  (screen, palette) = (look(edit app), each_palette())
  inside_brick = screen.board(:work)[Square { column: 8, row: 7 }.index()]
  expect seen_as(inside_brick, palette) != seen_as(screen.legend("spare"), palette)
}

test "squares that look alike mean the same, on any terminal" {
  var app = App.new(), meanings = Map<Text, (Cell, Cell, Bool)>()
  palette = each_palette()
  for _ in levels.all {
    for keys in ["", "\t "] {
      tiles = look(edit app, keys).board(:work)
      (clay, target) = (app.game.clay(), app.game.puzzle.target.figure)
      for index, square in squares {
        if square == app.cursor { continue }
        meaning = (clay.figure.at(square), target.at(square), clay.can_move(square))
        expect meanings.get_or_insert(seen_as(tiles[index], palette), meaning) == meaning
      }
    }

    app.perform(:next_puzzle)
  }

  // Pins and beads, and clay or air that matches the target or not, and is safe or not.
  expect meanings.size == 10
}

test "both boards show the pin or the bead that a puzzle opens on" {
  (number, mark, refusal) = each(
    (10, "><", "That square is pinned down."),
    (12, "()", "That's a bead. It can't be moved or covered."),
  )
  var app = App.new(number)
  (screen, middle, palette) = (look(edit app), Square { column: 8, row: 6 }, each_palette())
  expect app.cursor == middle
  for panel in Panel.all { expect screen.board(panel)[middle.index()].text == mark }

  expect look(edit app, " ").message() == [refusal]
  expect seen_as(look(edit app, "a").board(:work)[middle.index()], palette)
    != seen_as(screen.board(:work)[middle.index()], palette)
}

test "both boards show each pin and bead under the cursor, which can still be found" {
  var app = App.new(each(1..=2 * levels.all.size), seed: 5)
  for keys in ["", "\t "] {
    _ = look(edit app, keys)
    app.cursor = squares[0]
    elsewhere = look(edit app).board(:work)
    for (square, cell) in app.game.clay().figure.landmarks() {
      app.cursor = square
      screen = look(edit app)
      for panel in Panel.all {
        expect screen.board(panel)[square.index()].text == plain_text(cell)
      }

      for palette in palettes {
        cursor = seen_as(screen.board(:work)[square.index()], palette)
        expect elsewhere.all(tile => seen_as(tile, palette) != cursor)
      }
    }
  }
}

test "both boards show each pin and bead of a pair that's been called out" {
  var app = App.new(each(1..=60), seed: 5)
  if app.game.puzzle.answer is :solvable(_) { return }

  screen = look(edit app, "!")
  for (square, cell) in app.game.clay().figure.landmarks() {
    for panel in Panel.all {
      text = screen.board(panel)[square.index()].text
      is_named = text.starts_with("@") and screen.message()[0].contains(cell.name)
      expect is_named or text.starts_with(plain_text(cell)[..1])
    }
  }
}

test "each level shows its clay, its safe squares and its target, with either hand" {
  var app = App.new(each(1..=levels.all.size))
  expect_boards(edit app)
  expect_boards(edit app, "\t ")
  expect app.game.clay().is_holding
  expect_boards(edit app, "\t ")
}

test "the boards are right with the cursor on each kind of square, and after a match" {
  // The cursor begins on the pin, and each of the other kinds of square is in its row.
  var app = drawn_app("...##+#..o. ....#+##.o.", "g7>k7")
  for keys in ["", "a", "a", "a", "dddd", "d", "d", "d"] { expect_boards(edit app, keys) }
  expect_boards(edit app, "\t ")
  for keys in ["d", "d", "d", "d"] { expect_boards(edit app, keys) }
  expect_boards(edit app, " ")
  expect app.game.is_matched()
}

test "the target's cursor doesn't call a square safe that Space refuses" {
  var app = App.new()
  screen = look(edit app, "s ")
  expect screen.message() == ["That would make a new hole."]
  expect screen.board(:target)[app.cursor.index()].text == "]["
}

test "the boards stay right, whatever is played on a drawn or a kneaded puzzle" (seed: u32) {
  var rng = random.new(seed)
  var app = App.new(rng.between(1, levels.all.size + 3), seed: u64(seed))
  keys: List<Str> = ["w ", "a ", "s ", "d ", "\t ", "\t ", "h ", "u", "np"]
  for _ in 0..3 {
    expect_boards(edit app, List.filled_by(9, _ => keys[rng.below(keys.size)]).join(""))
  }
}

// A symbol for each tile of a difference. Marked pins and beads are @, or A and B in regions 1
// and 2. Any other that has a number is given in full.
fn symbol_of(tile: Tile) -> Text {
  match tile.text {
    "  " => if tile.style.reverse { "#" } else { "." }
    "><" => "+"
    "()" => "o"
    "@@" => "@"
    "@1" => "A"
    "@2" => "B"
    else => tile.text.trim_start()
  }
}

// Calls the pair out, and returns the two boards laid out as its drawing is, and then the message.
fn difference_as_drawing(drawing: Str) -> Text {
  var app = drawn_app(drawing)
  screen = look(edit app, "!")
  sides = [screen.board(:work), screen.board(:target)]
  for tiles in sides {
    expect tiles.all(tile => (tile.style.color == red) == tile.text.starts_with("@"))
  }

  one_side = drawing.lines().map(line => line.cut(' ').0).join(" ")
  var lines = List<Text>()
  for row, symbols in one_side.words().list() {
    lines.push(
      sides
        .map(tiles => {
          List
            .filled_by(symbols.size, column => {
              symbol_of(tiles[square_in(one_side, column, row).index()])
            })
            .join("")
        })
        .join(" ")
    )
  }

  (lines + screen.message()).join("\n")
}

fn hint_for(drawing: Str) -> Text {
  var app = drawn_app(drawing)
  look(edit app, "h").message().join("\n")
}

test "pieces are numbered" {
  drawing = """
    ##.#. ###..
    """
  expect difference_as_drawing(drawing) == """
    11.2. 111..
    Right, it's impossible! Count the pieces.
    Your clay has 2 and the target has 1, and no move can change that.
    """
  expect hint_for(drawing) == "Hint: no move will help. Compare the numbers of pieces."
}

test "holes are numbered, and the outside isn't one" {
  drawing = """
    #####.. ######.
    #.#.#.. #..##..
    ####### ######.
    """
  expect difference_as_drawing(drawing) == """
    #####.. ######.
    #1#2#.. #11##..
    ####### ######.
    Right, it's impossible! Count the holes.
    Your clay has 2 and the target has 1, and no move can change that.
    """
  expect hint_for(drawing) == "Hint: no move will help. Compare the numbers of holes."
}

test "a numbered region shows its pins and beads, and its number even if they fill it" {
  expect difference_as_drawing("+#.+.# +##+..").lines()[0] == "+1.>2.3 +11+.."
  holes = "######. ######.\n#o#o.#. #o.o.##\n######. ######."
  expect difference_as_drawing(holes).lines()[1] == "#(1#o2#. #o1o1##"
}

test "islands are numbered, and other pieces aren't" {
  drawing = """
    #####.. #####..
    #...#.. #...#..
    #.#.#.. #...#.#
    #...#.. #...#..
    #####.. #####..
    """
  expect difference_as_drawing(drawing) == """
    #####.. #####..
    #...#.. #...#..
    #.1.#.. #...#.#
    #...#.. #...#..
    #####.. #####..
    Right, it's impossible! Count the islands inside holes.
    Your clay has 1 and the target has 0, and no move can change that.
    """
  expect hint_for(drawing) == "Hint: no move will help. Compare which islands are in which holes."
}

test "the walls around a pin are numbered, and its own piece isn't one" {
  drawing = """
    #####...... ......#####
    #...#...... ......#...#
    #.+.#...#.. ..+...#.#.#
    #...#...... ......#...#
    #####...... ......#####
    """
  expect difference_as_drawing(drawing) == """
    11111...... ......#####
    1...1...... ......#...#
    1.@.1...#.. ..@...#.#.#
    1...1...... ......#...#
    11111...... ......#####
    Right, it's impossible! Count the walls around the pin at @.
    Your clay has 1 and the target has 0, and no move can change that.
    """
  expect hint_for(drawing) == "Hint: no move will help. Compare where the pins and beads lie."
}

test "the walls around a bead are numbered from the inside out" {
  drawing = """
    ######### #########
    #.......# #.......#
    #.###...# #...###.#
    #.#o#...# #..o#.#.#
    #.###...# #...###.#
    #.......# #.......#
    ######### #########
    """
  expect difference_as_drawing(drawing) == """
    222222222 111111111
    2.......2 1.......1
    2.111...2 1...###.1
    2.1@1...2 1..@#.#.1
    2.111...2 1...###.1
    2.......2 1.......1
    222222222 111111111
    Right, it's impossible! Count the walls around the bead at @.
    Your clay has 2 and the target has 1, and no move can change that.
    """
  expect hint_for(drawing) == "Hint: no move will help. Compare where the pins and beads lie."
}

test "the pieces that have two pins are numbered, and a third pin isn't marked" {
  drawing = """
    +#+.#.+ +.+##.+
    """
  expect difference_as_drawing(drawing) == """
    A1A.#.+ A.B22.+
    Right, it's impossible! Count the pieces that have the pins at @.
    Your clay has 1 and the target has 2, and no move can change that.
    """
  expect hint_for(drawing) == "Hint: no move will help. Compare where the pins and beads lie."
}

test "the holes that have two beads are numbered" {
  drawing = """
    ####### #######
    #o.o#.# #o#o..#
    ####### #######
    """
  expect difference_as_drawing(drawing) == """
    ####### #######
    #A1A#.# #A#B22#
    ####### #######
    Right, it's impossible! Count the holes that have the beads at @.
    Your clay has 1 and the target has 2, and no move can change that.
    """
  expect hint_for(drawing) == "Hint: no move will help. Compare where the pins and beads lie."
}

test "the pieces with some number of holes are numbered" {
  drawing = """
    ###.### #####.#
    #.#.#.# #.#.#.#
    ###.### #####.#
    """
  expect difference_as_drawing(drawing) == """
    111.222 #####.#
    1.1.2.2 #.#.#.#
    111.222 #####.#
    Right, it's impossible! Count the pieces that have just 1 hole.
    Your clay has 2 and the target has 0, and no move can change that.
    """
  expect hint_for(drawing) == "Hint: no move will help. Compare which holes are in which pieces."
}

test "the holes with some number of islands are numbered" {
  drawing = """
    ######### #########
    #.....#.# #...#...#
    #.#.#.#.# #.#.#.#.#
    #.....#.# #...#...#
    ######### #########
    """
  expect difference_as_drawing(drawing) == """
    ######### #########
    #11111#.# #...#...#
    #1#1#1#.# #.#.#.#.#
    #11111#.# #...#...#
    ######### #########
    Right, it's impossible! Count the holes that have just 2 islands.
    Your clay has 1 and the target has 0, and no move can change that.
    """
  expect hint_for(drawing) == "Hint: no move will help. Compare which islands are in which holes."
}

// Checks that the board still shows this figure, and returns the number of its numbered regions.
fn count_numbered(tiles: [Tile], figure: Figure) -> Int {
  for index, square in squares {
    expect tiles[index].style.reverse == figure.at(square).is_clay
  }

  numbers = Set.of(tiles.filter_map(tile => tile.text.trim_chars(ascii_set(" @>(")).to_int()))
  expect numbers.all(number => 1 <= number <= numbers.size)
  numbers.size
}

test "an island that's just a pin can be counted" {
  var app = App.new(43, seed: 5)
  screen = look(edit app, "!")
  expect screen.message()[1].starts_with("Your clay has 0 and the target has 1,")
  expect count_numbered(screen.board(:target), app.game.puzzle.target.figure) == 1
}

test "after any wandering, a player who counts the numbered regions gets the message's numbers" (
  seed: u32,
) {
  var rng = random.new(seed)
  var app = App.new(rng.between(1, 2 * levels.all.size), seed: u64(seed))
  while app.game.puzzle.answer is :solvable(_) { app.perform(:next_puzzle) }
  for _ in 0..rng.below(100) {
    app.game.move(rng.choice(app.game.clay().safe_squares()) else panic("one is safe"))
  }

  screen = look(edit app, "!")
  ours = count_numbered(screen.board(:work), app.game.clay().figure)
  theirs = count_numbered(screen.board(:target), app.game.puzzle.target.figure)
  expect ours != theirs
  expect screen.message()[1].starts_with("Your clay has {ours} and the target has {theirs},")
}
