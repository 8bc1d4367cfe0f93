// Finds the best order for a puzzle's last few squares. It tries them all, since one square can be
// in another's way, and a step that takes back the latest comes off the count.
import ./clay { Clay }
import ./figure { Square, squares }
import ./routes { Route, leads, with_step }

// Whether the steps are legal, and move each square that differs just once, and no other. As in a
// route, the last in the list is the first to take.
pub spec fn is_straight(from: Clay, steps: [Square], to: Clay) -> Bool {
  leads(from, steps, to) and every square: Square {
    steps.count(step => step == square) == Int(from.figure.at(square) != to.figure.at(square))
  }
}

// A way is straight just if its first step moves a square that differs, and the rest is straight.
proof fn straight_step(from: Clay, rest: [Square], first: Square, to: Clay) {
  claim is_straight(from, rest + [first], to)
    == (from.figure.at(first) != to.figure.at(first)
      and from.can_move(first)
      and is_straight(from.moved(first), rest, to))

  if from.can_move(first) and leads(from.moved(first), rest, to) {
    routes.steps_keep_landmarks(from.moved(first), rest, to)
  }
}

pub proof fn straight_begins(from: Clay, steps: [Square], to: Clay) {
  require is_straight(from, steps, to)
  claim steps.is_empty() == (from == to)
  claim if steps.last() is some(first) {
    from.figure.at(first) != to.figure.at(first)
      and from.can_move(first)
      and is_straight(from.moved(first), steps[..steps.size - 1], to)
  }

  if steps.last() is some(first) { straight_step(from, steps[..steps.size - 1], first, to) }
}

// What a trail becomes as these steps are taken, one at a time.
pub spec fn with_steps(trail: [Square], steps: [Square]) -> [Square] {
  next = steps.last() else return trail
  with_steps(with_step(trail, next), steps[..steps.size - 1])
}

// The straight way that leaves the fewest moves on the trail. Returns none if no order is legal.
pub fn best_way(trail: Route, target: Clay) -> List<Square>? {
  claim if result is some(best) { is_straight(trail.here, best, target) }
  claim every other: List<Square> {
    if is_straight(trail.here, other, target) {
      result is some(best)
        and with_steps(trail.steps, best).size / 2 <= with_steps(trail.steps, other).size / 2
    }
  }

  straight_ways(trail.here, target).min_by(steps => moves_after(copy trail, steps))
}

// Three squares have at most 36 ways, and each further square multiplies that.
fn straight_ways(from: Clay, to: Clay) -> List<List<Square>> {
  claim every steps in result { is_straight(from, steps, to) }
  claim every steps: List<Square> {
    if is_straight(from, steps, to) { result.has(steps) }
  }

  prove every steps: List<Square> {
    if is_straight(from, steps, to) { steps.is_empty() == (from == to) }
  }

  if from == to { return [[]] }

  var ways = List<List<Square>>()
  for index, square in squares {
    invariant every steps: List<Square> {
      if is_straight(from, steps, to) and steps.last() is some(first) and first.index() < index {
        ways.has(steps)
      }
    }

    proof figure.squares_are_in_order(index)
    ways.append(ways_beginning(square, from, to))
  }

  ways
}

fn ways_beginning(first: Square, from: Clay, to: Clay) -> List<List<Square>> {
  claim every steps in result { is_straight(from, steps, to) }
  claim every steps: List<Square> {
    if is_straight(from, steps, to) and steps.last() == first { result.has(steps) }
  }

  prove every rest: List<Square> {
    is_straight(from, rest + [first], to)
      == (from.figure.at(first) != to.figure.at(first)
        and from.can_move(first)
        and is_straight(from.moved(first), rest, to))
  } by {
    straight_step(from, rest, first, to)
  }

  prove every steps: List<Square> {
    if steps.last() == first { steps == steps[..steps.size - 1] + [first] }
  }

  if from.figure.at(first) == to.figure.at(first) or not from.can_move(first) { return [] }
  straight_ways(from.moved(first), to).map(rest => rest + [first])
}

fn moves_after(take trail: Route, steps: [Square]) -> Int {
  claim result == with_steps((old trail).steps, steps).size / 2

  for index, square in reverse steps {
    invariant with_steps(trail.steps, steps[..index]) == with_steps((old trail).steps, steps)

    trail.step(square)
  }

  trail.move_count()
}
