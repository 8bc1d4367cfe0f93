import ./drawings { drawn_figure, square_in }
import ./figure { Figure }

// Returns the figure's clay with a square in the hand, which comes from a stick in the corner.
fn holding(figure: Figure) -> Clay? {
  (end, next) = (Square { column: 0, row: 0 }, Square { column: 1, row: 0 })
  clay = try Clay.of(figure.flipped(end).flipped(next))
  if clay.can_move(end) { clay.moved(end) } else { panic("the stick's end is free") }
}

// Tries the square in the middle of the drawing.
fn refusal(drawing: Str, is_holding: Bool) -> Refusal? {
  figure = drawn_figure(drawing)
  clay = (if is_holding { holding(figure) } else { Clay.of(figure) }) else panic("it isn't pinched")
  middle = Square { column: 8, row: 6 }
  if clay.can_move(middle) { none } else { explain(clay, middle) }
}

test refusal {
  ".##", false                           => none
  "..#", true                            => none
  ".+#", false                           => :pinned
  ".o#", true                            => :bead
  "..#", false                           => :nothing_to_lift
  ".##", true                            => :no_room
  "... .## .#.", false                   => :pinches
  "#.. ... ...", true                    => :pinches
  "###", false                           => :splits
  "#.#", true                            => :joins
  "#", false                             => :removes_piece
  ".", true                              => :starts_piece
  "### ### ###", false                   => :pierces
  "### #.# ###", true                    => :fills_hole
  "..... ..### ..#.# ..### .....", false => :opens_hole
  "..... ..### ....# ..### .....", true  => :closes_hole
}

test "a square is refused exactly if moving it would do damage, whatever is around it" {
  pattern = each(0..512)
  var drawing = ""
  for bit in 0..9 {
    drawing.add(if ((pattern >> bit) & 1) == 1 { "#" } else { "." })
    if bit % 3 == 2 { drawing.add(" ") }
  }

  (figure, middle) = (drawn_figure(drawing), square_in(drawing, 1, 1))
  if figure.is_pinched() { return }

  forced = figure.flipped(middle)
  (before, after) = (Survey.of(figure), Survey.of(forced))
  does_damage = forced.is_pinched()
    or before.pieces().size != after.pieces().size
    or before.holes().size != after.holes().size
  expect (refusal(drawing, not figure.at(middle).is_clay) is not none) == does_damage
}
