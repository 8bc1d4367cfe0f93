// The proof that a legal move never splits, joins, opens or closes anything. Nothing here runs.
//
// The rule in clay.stet looks at just eight squares. The claims here are about walks of any length
// over the endless plane, through clay and through air alike, so they cover pieces, holes and the
// outside at once. The file ends with the facts about walks that regions.stet needs.
import ./clay { Clay }
import ./figure { Figure, Square, height, width }

pub spec data Place { column: Int, row: Int }
pub spec data Steps { count: Int }

pub spec fn place_of(square: Square) -> Place { Place { column: square.column, row: square.row } }

pub spec fn Place.shifted(self, right: Int, down: Int) -> Place {
  Place { column: @column + right, row: @row + down }
}

pub spec fn is_clay(figure: Figure, place: Place) -> Bool {
  0 <= place.column < width
    and 0 <= place.row < height
    and figure.cells[place.row * width + place.column].is_clay
}

// Whether the places share a side, and are both clay or both air.
pub spec fn is_step(figure: Figure, from: Place, to: Place) -> Bool {
  (from.column - to.column).abs() + (from.row - to.row).abs() == 1
    and is_clay(figure, from) == is_clay(figure, to)
}

pub spec fn is_within(figure: Figure, from: Place, to: Place, steps: Int) -> Bool {
  decreases steps

  if from == to { return true }
  if steps <= 0 { return false }

  (north, east, south, west) =
    (to.shifted(0, -1), to.shifted(1, 0), to.shifted(0, 1), to.shifted(-1, 0))
  (is_step(figure, north, to) and is_within(figure, from, north, steps - 1))
    or (is_step(figure, east, to) and is_within(figure, from, east, steps - 1))
    or (is_step(figure, south, to) and is_within(figure, from, south, steps - 1))
    or (is_step(figure, west, to) and is_within(figure, from, west, steps - 1))
}

// Whether the places are in the same piece, in the same hole, or both outside.
pub spec fn are_joined(figure: Figure, from: Place, to: Place) -> Bool {
  any steps: Steps {
    steps.count >= 0 and is_within(figure, from, to, steps.count)
  }
}

// Any two other places are joined after a move exactly if they were before it.
pub proof fn nothing_splits_or_joins(clay: Clay, square: Square, from: Place, to: Place) {
  require clay.can_move(square), from != place_of(square), to != place_of(square)
  claim are_joined(clay.moved(square).figure, from, to) == are_joined(clay.figure, from, to)

  stays_joined(clay, square, from, to)

  // Taking the move back is a move too, and a join would be a split by that one.
  stays_joined(clay.moved(square), square, from, to)
}

// The square is joined to a neighbor both before and after a move, so it's never a whole piece or
// a whole hole.
pub proof fn nothing_appears_or_vanishes(clay: Clay, square: Square) {
  require clay.can_move(square)
  claim has_company(clay.figure, place_of(square))
  claim has_company(clay.moved(square).figure, place_of(square))
}

pub spec fn has_company(figure: Figure, place: Place) -> Bool {
  is_step(figure, place, place.shifted(0, -1))
    or is_step(figure, place, place.shifted(1, 0))
    or is_step(figure, place, place.shifted(0, 1))
    or is_step(figure, place, place.shifted(-1, 0))
}

proof fn stays_joined(clay: Clay, square: Square, from: Place, to: Place) {
  require clay.can_move(square), from != place_of(square), to != place_of(square)
  claim if are_joined(clay.figure, from, to) { are_joined(clay.figure.flipped(square), from, to) }

  prove every steps: Steps {
    if is_within(clay.figure, from, to, steps.count) {
      are_joined(clay.figure.flipped(square), from, to)
    }
  } by {
    reroute(clay, square, from, to, steps.count)
  }
}

// A walk that crossed the square can go around it. If it ended on the square, it can still reach
// each neighbor that it could have gone on to.
proof fn reroute(clay: Clay, square: Square, from: Place, to: Place, steps: Int) {
  require clay.can_move(square), from != place_of(square), is_within(clay.figure, from, to, steps)
  claim if to != place_of(square) { are_joined(clay.figure.flipped(square), from, to) }
  claim if to == place_of(square) {
    every next: Place {
      if is_step(clay.figure, to, next) { are_joined(clay.figure.flipped(square), from, next) }
    }
  }

  decreases steps

  after = clay.figure.flipped(square)
  if from == to { return }

  last = last_step(clay.figure, from, to, steps)
  reroute(clay, square, from, last, steps - 1)
  if to == place_of(square) {
    prove every next: Place {
      if is_step(clay.figure, to, next) { are_joined(after, from, next) }
    } by {
      go_around(clay, square, from, last, next)
    }
  } else if last != place_of(square) {
    // The last step is away from the square, so it's still there.
    extend(after, from, last, to)
  }
}

// Where a walk was just before its end.
spec fn last_step(figure: Figure, from: Place, to: Place, steps: Int) -> Place {
  claim if from != to and is_within(figure, from, to, steps) {
    steps > 0 and is_step(figure, result, to) and is_within(figure, from, result, steps - 1)
  }

  (north, east, south) = (to.shifted(0, -1), to.shifted(1, 0), to.shifted(0, 1))
  if is_step(figure, north, to) and is_within(figure, from, north, steps - 1) { return north }
  if is_step(figure, east, to) and is_within(figure, from, east, steps - 1) { return east }
  if is_step(figure, south, to) and is_within(figure, from, south, steps - 1) { return south }
  to.shifted(-1, 0)
}

// Two neighbors that were joined through the square are still joined by the ring around it.
proof fn go_around(clay: Clay, square: Square, from: Place, entry: Place, exit: Place) {
  require clay.can_move(square)
  require is_step(clay.figure, entry, place_of(square)),
    is_step(clay.figure, place_of(square), exit)
  require are_joined(clay.figure.flipped(square), from, entry)
  claim are_joined(clay.figure.flipped(square), from, exit)

  center = place_of(square)
  link(clay.figure, square, from, center.shifted(0, -1), center.shifted(1, -1))
  link(clay.figure, square, from, center.shifted(1, -1), center.shifted(1, 0))
  link(clay.figure, square, from, center.shifted(1, 0), center.shifted(1, 1))
  link(clay.figure, square, from, center.shifted(1, 1), center.shifted(0, 1))
  link(clay.figure, square, from, center.shifted(0, 1), center.shifted(-1, 1))
  link(clay.figure, square, from, center.shifted(-1, 1), center.shifted(-1, 0))
  link(clay.figure, square, from, center.shifted(-1, 0), center.shifted(-1, -1))
  link(clay.figure, square, from, center.shifted(-1, -1), center.shifted(0, -1))
}

// A step that doesn't use the square still works both ways once the square is flipped.
proof fn link(figure: Figure, square: Square, from: Place, one: Place, other: Place) {
  require one != place_of(square), other != place_of(square)
  claim if is_step(figure, one, other) {
    are_joined(figure.flipped(square), from, one) == are_joined(figure.flipped(square), from, other)
  }

  extend(figure.flipped(square), from, one, other)
  extend(figure.flipped(square), from, other, one)  // A step can be taken either way.
}

// A walk can be made one step longer.
pub proof fn extend(figure: Figure, from: Place, last: Place, to: Place) {
  claim if are_joined(figure, from, last) and is_step(figure, last, to) {
    are_joined(figure, from, to)
  }

  prove every steps: Steps {
    if steps.count >= 0
        and is_within(figure, from, last, steps.count)
        and is_step(figure, last, to) {
      are_joined(figure, from, to)
    }
  } by {
    joined_by(figure, from, to, Steps { count: steps.count + 1 })
  }
}

proof fn joined_by(figure: Figure, from: Place, to: Place, steps: Steps) {
  require steps.count >= 0, is_within(figure, from, to, steps.count)
  claim are_joined(figure, from, to)
}

pub spec fn Place.is_on_board(self) -> Bool { 0 <= @column < width and 0 <= @row < height }

// A place that's outside every figure.
pub spec fn far_corner() -> Place { Place { column: -1, row: -1 } }

// All the air beyond the board is joined.
pub proof fn joined_beyond_board(figure: Figure, place: Place) {
  require not place.is_on_board()
  claim are_joined(figure, far_corner(), place)
  decreases (place.column + 1).abs() + (place.row + 1).abs()

  if place == far_corner() { return }

  // This heads for the corner, and goes around the board.
  along_row = place.shifted(if place.column < -1 { 1 } else { -1 }, 0)
  along_column = place.shifted(0, if place.row < -1 { 1 } else { -1 })
  last = if place.column == -1 or along_row.is_on_board() { along_column } else { along_row }
  joined_beyond_board(figure, last)
  extend(figure, far_corner(), last, place)
}

// Two places that are joined to a third are joined to each other.
pub proof fn joined_through(figure: Figure, hub: Place, from: Place, to: Place) {
  require are_joined(figure, hub, from), are_joined(figure, hub, to)
  claim are_joined(figure, from, to)

  joined_alike(figure, from, hub, from)
  joined_alike(figure, from, hub, to)  // `from` is joined to the hub, and so to `to`.
}

// Whatever is joined to one end of a walk is joined to the other.
pub proof fn joined_alike(figure: Figure, origin: Place, from: Place, to: Place) {
  claim if are_joined(figure, from, to) {
    are_joined(figure, origin, from) == are_joined(figure, origin, to)
  }

  prove every steps: Steps {
    if is_within(figure, from, to, steps.count) {
      are_joined(figure, origin, from) == are_joined(figure, origin, to)
    }
  } by {
    follow(figure, origin, from, to, steps.count)
  }
}

proof fn follow(figure: Figure, origin: Place, from: Place, to: Place, steps: Int) {
  require is_within(figure, from, to, steps)
  claim are_joined(figure, origin, from) == are_joined(figure, origin, to)
  decreases steps

  if from == to { return }

  last = last_step(figure, from, to, steps)
  follow(figure, origin, from, last, steps - 1)
  extend(figure, origin, last, to)
  extend(figure, origin, to, last)  // A step can be taken either way.
}

// Whatever no step changes is the same at both ends of a walk.
pub proof fn same_when_joined(figure: Figure, from: Place, to: Place, label: fn(Place) -> Int) {
  require every one: Place {
    every other: Place {
      if is_step(figure, one, other) { label(one) == label(other) }
    }
  }

  claim if are_joined(figure, from, to) { label(from) == label(to) }

  prove every steps: Steps {
    if is_within(figure, from, to, steps.count) { label(from) == label(to) }
  } by {
    same_along(figure, from, to, steps.count, label)
  }
}

proof fn same_along(figure: Figure, from: Place, to: Place, steps: Int, label: fn(Place) -> Int) {
  require every one: Place {
    every other: Place {
      if is_step(figure, one, other) { label(one) == label(other) }
    }
  }

  require is_within(figure, from, to, steps)
  claim label(from) == label(to)
  decreases steps

  if from != to {
    same_along(figure, from, last_step(figure, from, to, steps), steps - 1, label)
  }
}
