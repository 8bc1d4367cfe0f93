// The list of puzzles, and its selection. This module knows nothing about the screen.
import ./figure { Figure }
import ./game { Game }

pub table Standing | label: Str {
  untouched        | ""
  begun            | "begun"
  matched          | "matched"
  called_out       | "called out"
}

// A row has no Puzzle, so that whatever draws it can't give the answer away.
pub data Row {
  number: Int,
  title: Text,
  best_stars: Int,
  has_star_to_win: Bool,
  standing: Standing,
  target: Figure,
}

pub fn Row.of(number: Int, game: Game) -> Row {
  Row {
    number,
    title: game.puzzle.title,
    best_stars: game.best_stars,
    has_star_to_win: game.has_star_to_win(),
    standing: standing_of(game),
    target: game.puzzle.target.figure,
  }
}

fn standing_of(game: Game) -> Standing {
  if game.is_matched() { return :matched }
  if game.called_out is not none { return :called_out }
  if game.can_undo() { :begun } else { :untouched }
}

pub data Listing { rows: List<Row>, selected: Size } where selected < rows.size

pub fn Listing.selected_row(self) -> read Row { @rows[@selected] }

// The selection stops at the ends.
pub fn Listing.move_selection(edit self, down: Int) {
  @selected = (@selected + down).clamp(0, @rows.size - 1)
}

// Selects the next row with a star to win, wrapping round.
pub fn Listing.jump(edit self) {
  claim @rows == old @rows
  claim if any row in @rows { row.has_star_to_win } {
    @rows[@selected].has_star_to_win
  } else {
    @selected == old @selected
  }

  // It passes no star on the way.
  claim every index, row in @rows {
    is_passed = if @selected > old @selected {
      old @selected < index < @selected
    } else {
      index > old @selected or index < @selected
    }

    not (is_passed and row.has_star_to_win)
  }

  below = @selected + 1
  if @rows[below..].find_where(row => row.has_star_to_win) is some(offset) {
    @selected = below + offset
  } else if @rows.find_where(row => row.has_star_to_win) is some(index) {
    @selected = index
  }
}
