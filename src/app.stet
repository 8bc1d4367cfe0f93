// The state of the interface, and what the player can do to it. This module knows nothing about
// the screen.
import ./figure { Square, height, width }
import ./game { Game, Hint }
import ./levels
import ./refusals { Refusal }

// What the last key has to say for itself.
pub type Notice = refused(Refusal) | nothing_to_undo | needs_detour | hinted(Hint) | wrong_call

pub data App {
  game: Game,
  cursor: Square = Square { column: width / 2, row: height / 2 },
  notice: Notice? = none,
}

pub fn App.new() -> App {
  App { game: Game.new(levels.all[0].puzzle() else panic("each level is tested")) }
}

// The cursor stops at the board's edge.
pub fn App.move_cursor(edit self, right: Int, down: Int) {
  @notice = none
  if Square.at(@cursor.column + right, @cursor.row + down) is some(square) { @cursor = square }
}

// Goes to the next safe square that differs from the target, in reading order.
pub fn App.jump(edit self) {
  @notice = none
  (clay, target) = (@game.clay(), @game.puzzle.target.figure)
  useful = clay.safe_squares().filter(square => clay.figure.at(square) != target.at(square))
  next = useful.first_where(square => square.index() > @cursor.index()) else useful.first()
  if next is some(square) { @cursor = square } else { @notice = :needs_detour }
}

pub fn App.lift_or_place(edit self) {
  @notice = none
  @game.move(@cursor) catch refusal { @notice = :refused(refusal) }
}

pub fn App.undo(edit self) {
  @notice = none
  if @game.undo() is some(square) { @cursor = square } else { @notice = :nothing_to_undo }
}

pub fn App.start_over(edit self) {
  @notice = none
  @game.start_over()
}

pub fn App.call_out(edit self) {
  @game.call_out()
  @notice = if @game.is_over() { none } else { :wrong_call }
}

pub fn App.hint(edit self) {
  hint = @game.hint()
  if hint is :move(square) { @cursor = square }
  @notice = :hinted(hint)
}
