// Finds the best order for a puzzle's last few squares. It tries them all, since one square can be
// in another's way, and a step that takes back the latest comes off the count.
import ./clay { Clay }
import ./figure { Square, squares }
import ./routes { Route }

// The steps that move each square that differs from the target just once, and leave the fewest
// moves on the trail. The last in the list is the first to take. Returns none if no order is legal.
pub fn best_way(trail: Route, target: Clay) -> List<Square>? {
  straight_ways(trail.here, target).min_by(steps => moves_after(copy trail, steps))
}

// Three squares have at most 36 ways, and each further square multiplies that.
fn straight_ways(from: Clay, to: Clay) -> List<List<Square>> {
  if from == to { return [[]] }

  var ways = List<List<Square>>()
  for square in squares {
    if from.figure.at(square) == to.figure.at(square) or not from.can_move(square) { continue }
    for rest in straight_ways(from.moved(square), to) { ways.push(rest + [square]) }
  }

  ways
}

fn moves_after(take trail: Route, steps: [Square]) -> Int {
  for square in reverse steps { trail.step(square) }
  trail.move_count()
}
