// Says why a square can't move. The decision itself is made in clay.stet.
import ./clay { Clay }
import ./figure { Square }
import ./regions { Survey }

pub table Refusal | message: Str {
  pinned          | "That square is pinned down."
  bead            | "That's a bead. It can't be moved or covered."
  nothing_to_lift | "There's no clay here to lift."
  no_room         | "Your hand is full. Place its square first."
  pinches         | "That would leave clay touching only at a corner."
  splits          | "That would split the clay."
  joins           | "That would join two pieces."
  removes_piece   | "That's the last square of its piece."
  starts_piece    | "That would start a new piece."
  pierces         | "That would make a new hole."
  fills_hole      | "That would fill in a hole."
  opens_hole      | "That would break a hole open."
  closes_hole     | "That would close off a new hole."
}

pub fn explain(clay: Clay, square: Square) -> Refusal {
  proved require not clay.can_move(square)

  match clay.figure.at(square) {
    :pin => return :pinned
    :bead => return :bead
    :air => if not clay.is_holding { return :nothing_to_lift }
    :clay => if clay.is_holding { return :no_room }
  }

  forced = clay.figure.flipped(square)
  if forced.is_pinched() { return :pinches }

  (before, after) = (Survey.of(clay.figure), Survey.of(forced))
  new_pieces = after.pieces().size - before.pieces().size
  new_holes = after.holes().size - before.holes().size
  damage(clay.is_holding, new_pieces.sign(), new_holes.sign())
    else panic("a square that's refused would change the pieces or the holes")
}

table damage(is_placing: Bool, new_pieces: Int, new_holes: Int) -> Refusal? {
  false | 1  | _  => :splits
  false | -1 | _  => :removes_piece
  false | _  | 1  => :pierces
  false | _  | -1 => :opens_hole
  true  | 1  | _  => :starts_piece
  true  | -1 | _  => :joins
  true  | _  | 1  => :closes_hole
  true  | _  | -1 => :fills_hole
  _     | _  | _  => none
}
