// Helpers for tests that draw their figures and pairs. A figure's rows are separated by spaces.
import ./clay { Clay }
import ./figure { Figure, Square, height, width }
import ./game { Game }
import ./levels { Level }

pub fn drawn_figure(drawing: Str) -> Figure {
  Figure.parse(drawing.words().list()) else panic("{drawing} isn't a drawing")
}

pub fn drawn_clay(drawing: Str) -> Clay {
  Clay.of(drawn_figure(drawing)) else panic("{drawing} is pinched")
}

// The square of the board that has this column and row of the drawing.
pub fn square_in(drawing: Str, column: Int, row: Int) -> Square {
  rows = drawing.words().list()
  Square.at(column + (width - rows[0].size) / 2, row + (height - rows.size) / 2)
    else panic("that's off the board")
}

// A pair is drawn as a Level is, with its sides next to each other. It's impossible unless it has
// moves.
pub fn drawn_level(drawing: Str, moves: Str = "") -> Level {
  Level { start_name: "A", target_name: "B", tip: "", drawing, moves }
}

pub fn game_of(level: Level) -> Game {
  Game.new(level.puzzle() else panic("the level has a mistake"))
}

pub fn drawn_game(drawing: Str, moves: Str = "") -> Game { game_of(drawn_level(drawing, moves)) }
