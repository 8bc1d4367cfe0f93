// The board, and what lies on it. Everything beyond the board's edge is air.

pub const width = 17
pub const height = 13
pub const square_count = width * height

pub type Column = Int where 0 <= it < width
pub type Row = Int where 0 <= it < height
pub data Square { column: Column, row: Row }

// Every square of the board, in reading order.
pub const squares: List<Square> =
  List.filled_by(square_count, index => Square { column: index % width, row: index / width })

pub proof fn squares_are_in_order(index: Int) {
  require 0 <= index < square_count
  claim squares.size == square_count and squares[index].index() == index
}

// Returns none if the place is off the board.
pub fn Square.at(column: Int, row: Int) -> Square? {
  Square { column: try Column.of(column), row: try Row.of(row) }
}

// The square's position in `squares`.
pub fn Square.index(self) -> Int { @row * width + @column }

// The number of steps between two squares, along rows and columns.
pub fn Square.distance_to(self, other: Square) -> Int {
  (@column - other.column).abs() + (@row - other.row).abs()
}

// The squares of the board that share a side with this one.
pub fn Square.neighbors(self) -> List<Square> {
  claim every other: Square { result.has(other) == (@distance_to(other) == 1) }
  claim (result.size < 4)
    == (@column is 0 or @column == width - 1 or @row is 0 or @row == height - 1)

  [(0, -1), (1, 0), (0, 1), (-1, 0)].filter_map(
    ((right, down)) => Square.at(@column + right, @row + down)
  )
}

// A pin holds a square of clay down, and a bead keeps a square of air open.
pub table Cell | symbol: Char | is_clay: Bool | is_fixed: Bool {
  air          | '.'          | false         | false
  clay         | '#'          | true          | false
  pin          | '+'          | true          | true
  bead         | 'o'          | false         | true
}

pub data Figure { cells: [Cell; square_count] }

// Reads rows of the cells' symbols, and centers them on the board. Returns none if the rows differ
// in length, don't fit or have another symbol.
pub fn Figure.parse(rows: [Str]) -> Figure? {
  columns = (try rows.first()).size
  if columns > width or rows.size > height or rows.any(row => row.size != columns) { return none }

  var figure = Figure { cells: [:air; square_count] }
  for row, symbols in rows {
    for column, symbol in symbols.bytes {
      square = try Square.at(column + (width - columns) / 2, row + (height - rows.size) / 2)
      figure.cells[square.index()] = try Cell.all.first_where(cell => cell.symbol == Char(symbol))
    }
  }

  figure
}

pub fn Figure.at(self, square: Square) -> Cell { @cells[square.index()] }

// This takes any place, on the board or off it.
pub fn Figure.has_clay(self, column: Int, row: Int) -> Bool {
  0 <= column < width and 0 <= row < height and @cells[row * width + column].is_clay
}

// The number of squares of clay, including those that are pinned.
pub fn Figure.amount(self) -> Int { @cells.count(cell => cell.is_clay) }

// The number of squares where the target has clay and this figure doesn't.
pub fn Figure.squares_short_of(self, target: Figure) -> Int {
  squares.count(square => target.at(square).is_clay and not @at(square).is_clay)
}

// Whether both figures have their pins and beads on the same squares.
pub spec fn Figure.has_landmarks_of(self, other: Figure) -> Bool {
  every square: Square {
    if @at(square).is_fixed or other.at(square).is_fixed { @at(square) == other.at(square) }
  }
}

// The pins and beads, in reading order.
pub fn Figure.landmarks(self) -> List<(Square, Cell)> {
  claim every (square, cell) in result { cell == @at(square) and cell.is_fixed }
  claim every square: Square {
    if @at(square).is_fixed { result.has((square, @at(square))) }
  }

  prove every square: Square { squares[square.index()] == square }

  squares.map(square => (square, @at(square))).filter(((_, cell)) => cell.is_fixed)
}

// Returns the figure with this square's clay taken away, or with clay put there if it had none.
// This follows no rules. Legal moves are in clay.stet.
pub fn Figure.flipped(self, square: Square) -> Figure {
  var cells = @cells
  cells[square.index()] = if @at(square).is_clay { :air } else { :clay }
  Figure { cells }
}

// Whether the four squares from this one down and to the right look like a checkerboard.
pub fn Figure.is_pinched_at(self, column: Column, row: Row) -> Bool {
  here = @has_clay(column, row)
  @has_clay(column + 1, row + 1) == here
    and @has_clay(column + 1, row) != here
    and @has_clay(column, row + 1) != here
}

// Whether any clay meets only at a corner, where nobody could say if it's joined or has a gap.
pub fn Figure.is_pinched(self) -> Bool {
  claim result == any column in 0..width {
    any row in 0..height { @is_pinched_at(column, row) }
  }

  for column in 0..width {
    for row in 0..height {
      if @is_pinched_at(column, row) { return true }
    }
  }

  false
}
