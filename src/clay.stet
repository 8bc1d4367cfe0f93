// The rules for moving clay. A Clay can only be changed by a legal move.
import ./figure { Figure, Square, height, squares, width }

// A figure, and the player's hand, which has room for one square.
pub type Clay { pub readonly figure: Figure, pub readonly is_holding: Bool }
  // Clay never meets only at a corner.
  claim every column in 0..width {
    every row in 0..height { not @figure.is_pinched_at(column, row) }
  }

pub Clay is Equal

// The hand starts empty. Returns none if the figure has clay that meets only at a corner.
pub fn Clay.of(figure: Figure) -> Clay? {
  claim (result is none) == figure.is_pinched()
  claim if result is some(clay) { clay.figure == figure and not clay.is_holding }

  if figure.is_pinched() { return none }
  Clay { figure, is_holding: false }
}

pub fn Clay.amount(self) -> Int { @figure.amount() + Int(@is_holding) }

// Whether the eight squares around this one are one unbroken arc of clay and one of air, which both
// touch its sides. Each arc is then a way around the square, so it doesn't matter which it joins.
fn is_on_plain_edge(figure: Figure, square: Square) -> Bool {
  Square { column, row } = square
  north = figure.has_clay(column, row - 1)
  east = figure.has_clay(column + 1, row)
  south = figure.has_clay(column, row + 1)
  west = figure.has_clay(column - 1, row)
  if north == east and east == south and south == west { return false }

  arc_ends = changes(north, figure.has_clay(column + 1, row - 1), east)
    + changes(east, figure.has_clay(column + 1, row + 1), south)
    + changes(south, figure.has_clay(column - 1, row + 1), west)
    + changes(west, figure.has_clay(column - 1, row - 1), north)
  arc_ends == 2
}

// Counts the changes between clay and air, on the way from one side round a corner to the next.
fn changes(side: Bool, corner: Bool, next_side: Bool) -> Int {
  Int(side != corner) + Int(corner != next_side)
}

// Whether the square can be lifted by an empty hand, or filled from a full one.
pub fn Clay.can_move(self, square: Square) -> Bool {
  cell = @figure.at(square)
  not cell.is_fixed and cell.is_clay != @is_holding and is_on_plain_edge(@figure, square)
}

// Only the hand and the nine squares at a place decide, so a test can try every case of the rule.
// It isn't proved that a move which harms those nine squares harms every figure that has them.
pub proof fn rule_is_local(one: Clay, here: Square, other: Clay, there: Square) {
  require one.is_holding == other.is_holding, one.figure.at(here) == other.figure.at(there)
  require every right in -1..=1 {
    every down in -1..=1 {
      one.figure.has_clay(here.column + right, here.row + down)
        == other.figure.has_clay(there.column + right, there.row + down)
    }
  }

  claim one.can_move(here) == other.can_move(there)
}

pub fn Clay.safe_squares(self) -> List<Square> { squares.filter(square => @can_move(square)) }

// Lifts the square, or places the one that's in the hand there.
pub fn Clay.moved(self, square: Square) -> Clay {
  proved require @can_move(square)
  claim result.figure == @figure.flipped(square) and result.is_holding != @is_holding

  // No clay is made or lost.
  claim result.amount() == @amount()

  // No pin or bead moves, appears or disappears.
  claim every other: Square {
    if @figure.at(other).is_fixed or result.figure.at(other).is_fixed {
      result.figure.at(other) == @figure.at(other)
    }
  }

  // A move can always be taken back.
  claim result.can_move(square) and result.figure.flipped(square) == @figure

  Clay { figure: @figure.flipped(square), is_holding: not @is_holding }
}
