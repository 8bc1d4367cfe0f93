// Helpers for tests that draw their figures. A drawing's rows are separated by spaces.
import ./clay { Clay }
import ./figure { Figure, Square, height, width }

pub fn drawn_figure(drawing: Str) -> Figure {
  Figure.parse(drawing.words().list()) else panic("{drawing} isn't a drawing")
}

pub fn drawn_clay(drawing: Str) -> Clay {
  Clay.of(drawn_figure(drawing)) else panic("{drawing} is pinched")
}

// The square of the board that has this column and row of the drawing.
pub fn square_in(drawing: Str, column: Int, row: Int) -> Square {
  rows = drawing.words().list()
  Square.at(column + (width - rows[0].size) / 2, row + (height - rows.size) / 2)
    else panic("that's off the board")
}
