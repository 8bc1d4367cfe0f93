import random
import ./drawings { drawn_figure, square_in }
import ./figure { Figure, squares }
import ./levels
import ./model { pieces_and_holes, shape_of }

// Returns the figure's clay with a square in the hand, which comes from a stick in the corner.
fn holding(figure: Figure) -> Clay? {
  (end, next) = (Square { column: 0, row: 0 }, Square { column: 1, row: 0 })
  clay = try Clay.of(figure.flipped(end).flipped(next))
  if clay.can_move(end) { clay.moved(end) } else { panic("the stick's end is free") }
}

// Tries the square in the middle of the drawing.
fn refusal(drawing: Str, is_holding: Bool) -> Refusal? {
  figure = drawn_figure(drawing)
  clay = (if is_holding { holding(figure) } else { Clay.of(figure) }) else panic("it isn't pinched")
  middle = Square { column: 8, row: 6 }
  if clay.can_move(middle) { none } else { explain(clay, middle) }
}

test refusal {
  ".##", false                           => none
  "..#", true                            => none
  ".+#", false                           => :pinned
  ".o#", true                            => :bead
  "..#", false                           => :nothing_to_lift
  ".##", true                            => :no_room
  "... .## .#.", false                   => :pinches
  "#.. ... ...", true                    => :pinches
  "###", false                           => :splits
  "#.#", true                            => :joins
  "#", false                             => :removes_piece
  ".", true                              => :starts_piece
  "### ### ###", false                   => :pierces
  "### #.# ###", true                    => :fills_hole
  "..... ..### ..#.# ..### .....", false => :opens_hole
  "..... ..### ....# ..### .....", true  => :closes_hole
}

test "a square is refused exactly if moving it would do damage, whatever is around it" {
  pattern = each(0..512)
  var drawing = ""
  for bit in 0..9 {
    drawing.add(if ((pattern >> bit) & 1) == 1 { "#" } else { "." })
    if bit % 3 == 2 { drawing.add(" ") }
  }

  (figure, middle) = (drawn_figure(drawing), square_in(drawing, 1, 1))
  if figure.is_pinched() { return }

  forced = figure.flipped(middle)
  (before, after) = (Survey.of(figure), Survey.of(forced))
  does_damage = forced.is_pinched()
    or before.pieces().size != after.pieces().size
    or before.holes().size != after.holes().size
  expect (refusal(drawing, not figure.at(middle).is_clay) is not none) == does_damage
}

// What a forced move would do, by the model alone, or none if it would be harmless.
fn harm(before: Str, after: Str, is_placing: Bool) -> Text? {
  ((pieces, holes), (new_pieces, new_holes)) = (pieces_and_holes(before), pieces_and_holes(after))
  if new_pieces > pieces {
    return if is_placing { "start a new piece" } else { "split the clay" }
  }

  if new_pieces < pieces {
    return if is_placing { "join two pieces" } else { "the last square" }
  }

  if new_holes > holes {
    return if is_placing { "close off a new hole" } else { "make a new hole" }
  }

  if new_holes < holes {
    return if is_placing { "fill in a hole" } else { "break a hole open" }
  }

  expect after == before
  none
}

fn expect_true_reasons(clay: Clay, tried: [Square]) {
  shape = shape_of(clay.figure)
  for square in tried {
    forced = clay.figure.flipped(square)
    reason: Text? = match (clay.figure.at(square), clay.is_holding) {
      (:pin, _) => "pinned down"
      (:bead, _) => "a bead"
      (:air, false) => "no clay here"
      (:clay, true) => "hand is full"
      else => if forced.is_pinched() {
        "only at a corner"
      } else {
        harm(shape, shape_of(forced), clay.is_holding)
      }
    }

    expect clay.can_move(square) == (reason is none)
    if reason is some(words) and not clay.can_move(square) {
      expect explain(clay, square).message.contains(words)
    }
  }
}

fn level_start(index: Int) -> Clay {
  (levels.all[index].puzzle() else panic("it has a mistake")).start
}

test "on each level, a square is refused just for what the model says that it would do" {
  clay = level_start(each(0..levels.all.size))
  expect_true_reasons(clay, squares)
  expect_true_reasons(clay.moved(clay.safe_squares()[0]), squares)
}

test "the reasons stay true after any wandering" (seed: u32, length: u8) {
  var rng = random.new(seed)
  var clay = level_start(rng.below(levels.all.size))
  for _ in 0..length {
    clay = clay.moved(rng.choice(clay.safe_squares()) else panic("one is safe"))
  }

  expect_true_reasons(clay, List.filled_by(20, _ => squares[rng.below(squares.size)]))
}
