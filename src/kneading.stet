// Makes the puzzles that come after the drawn ones. Each target is one of the drawings, and its
// start is a lump that was kneaded from it. An impossible pair's lump is also torn on the way.
import random { Rng }
import ./clay { Clay }
import ./differences
import ./figure { Cell, Figure, Square, height, squares, width }
import ./levels
import ./puzzle { Puzzle }
import ./routes { Route }

const impossible_share = 0.3
const pushes = 3
const moves_per_push = 7
const tear_attempts = 200

// A lump with fewer squares out of place would look too much like its target.
const min_misplaced = 8

// The same seed and number always give the same puzzle.
pub fn kneaded_puzzle(seed: u64, number: Int) -> Puzzle {
  var rng = random.stream(seed, number)
  is_impossible = rng.chance(impossible_share)

  // Most tears change the number of pieces or holes, which is too easy to see every time.
  is_subtle = rng.chance(0.6)
  loop {
    (name, target) = choose_target(edit rng)
    title = "From Lump to {name}"
    made: Puzzle? = if is_impossible {
      lump = torn_lump(target, is_subtle, edit rng) else continue
      Puzzle.impossible(title, lump, target) else panic("kneading can't mend a tear")
    } else {
      Puzzle.solvable(title, knead(target, pushes, edit rng).shortened())
    }

    if made is some(puzzle)
        and puzzle.start.figure.squares_short_of(target.figure) >= min_misplaced {
      return puzzle
    }
  }
}

fn choose_target(edit rng: Rng) -> (Text, Clay) {
  level = levels.all[rng.below(levels.all.size)]
  drawn = level.puzzle() else panic("each level is tested")
  if rng.chance(0.5) { (level.start_name, drawn.start) } else { (level.target_name, drawn.target) }
}

// Each push takes clay from around a thumb, and heaps it up somewhere else. The route leads back.
fn knead(clay: Clay, push_count: Int, edit rng: Rng) -> Route {
  var route = Route.at(clay)
  for _ in 0..push_count {
    (thumb, heap) = (central_square(edit rng), central_square(edit rng))
    var touched = List<Square>()
    for _ in 0..moves_per_push {
      lift = best_square(route.here, thumb, touched, edit rng) else break
      route.step(lift)
      touched.push(lift)

      // If there's nowhere else, the square goes back where it was.
      placement = best_square(route.here, heap, touched, edit rng) else lift
      route.step(placement)
      touched.push(placement)
    }
  }

  route
}

fn central_square(edit rng: Rng) -> Square {
  Square.at(rng.between(4, width - 5), rng.between(3, height - 4)) else panic("it's on the board")
}

// Prefers a square that's near the focus, and one whose move leaves a smooth edge.
fn best_square(clay: Clay, focus: Square, touched: [Square], edit rng: Rng) -> Square? {
  figure = clay.figure
  var costs = List<(Int, Square)>()
  for square in clay.safe_squares() {
    if touched.has(square) { continue }
    alike = square.neighbors().count(other => figure.at(other).is_clay == figure.at(square).is_clay)
    costs.push((square.distance_to(focus) + 3 * alike + rng.below(3), square))
  }

  costs.min_by(((cost, _)) => cost).map(((_, square)) => square)
}

// The kneading that follows the tear hides it.
fn torn_lump(target: Clay, is_subtle: Bool, edit rng: Rng) -> Clay? {
  whole = knead(target, pushes - 1, edit rng).here
  for _ in 0..tear_attempts {
    lifted = force(whole.figure, :clay, edit rng) else continue
    torn = Clay.of(force(lifted, :air, edit rng) else continue) else continue
    feature = differences.find(torn.figure, target.figure) else continue
    if is_subtle and feature is :pieces | :holes { continue }
    return knead(torn, 1, edit rng).here
  }

  none
}

// Flips a square of this kind that has clay beside it, whether or not that's legal.
fn force(figure: Figure, kind: Cell, edit rng: Rng) -> Figure? {
  choices = squares.filter(square => {
    figure.at(square) == kind and square.neighbors().any(other => figure.at(other).is_clay)
  })

  figure.flipped(try rng.choice(choices))
}
