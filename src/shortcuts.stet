// Searches for a shorter route, which may move a square more than once.
//
// This is a beam search. Many walks set out together, and after each step just those that look most
// like the wanted figure go on. Its work is limited by counts and not by a clock, so that the same
// route always gives the same result.
import ./clay { Clay }
import ./figure { Figure, Square, height, square_count, squares, width }
import ./routes { Route }

// These two keep a hint well within half a second.
const max_walks = 60
const max_steps = 300

// Without this limit, all the walks would take the same tempting step, and get stuck together.
const max_walks_per_square = 4

// Returns a route between the same ends. It's never longer, but it may not be the shortest.
pub fn improved(route: Route) -> Route {
  claim result.here == route.here and result.goal == route.goal
  claim result.steps.size <= route.steps.size
  claim never panics
  claim terminates

  // A search that gets stuck from one end often gets through from the other.
  var best = route.shortened()
  if search(best.goal, best.here, best.steps.size) is some(found) { best = found }
  if search(best.here, best.goal, best.steps.size) is some(found) { best = found.reversed() }
  best
}

// The fewest changes between air and clay on the way from beyond the board to a square. It's 1 in
// an outer piece, 2 in its holes and 3 on their islands. Comparing depths, and not just clay, tells
// a hole from the outside, and so shows where a wall has to pass over a square.
type Depth = Int where 0 <= it <= height
type Depths = [Depth; square_count]

const neighbors: List<List<Square>> = squares.map(square => square.neighbors())

fn depths_of(figure: Figure) -> Depths {
  var depths: Depths = [height; square_count]
  for _ in squares {
    before = copy depths
    for square in squares {
      (at, is_clay) = (square.index(), figure.at(square).is_clay)
      if neighbors[at].size < 4 { depths[at] = Int(is_clay) }
      for other in neighbors[at] {
        depths[at] =
          min(depths[at], depths[other.index()] + Int(figure.at(other).is_clay != is_clay))
      }
    }

    if depths == before { break }
  }

  depths
}

// A square that moves joins the other region that it touches, which may be beyond the board.
fn depth_after_step(depths: Depths, square: Square) -> Depth {
  for other in neighbors[square.index()] {
    if depths[other.index()] != depths[square.index()] { return depths[other.index()] }
  }

  0
}

// The figure that the walks are heading for. For each depth, `distances` says how far each square
// is from the nearest one that has it.
type Aim { depths: Depths, distances: [[u8; square_count]; height + 1] }

fn Aim.of(figure: Figure) -> Aim {
  depths = depths_of(figure)
  var distances = [[u8(width + height); square_count]; height + 1]
  for home in squares {
    edit nearest = distances[depths[home.index()]]
    for square in squares {
      nearest[square.index()] = min(nearest[square.index()], u8(square.distance_to(home)))
    }
  }

  Aim { depths, distances }
}

// A step changes one square's depth by one, so this square needs at least so many more.
fn Aim.steps_needed(self, square: Square, depth: Depth) -> Int {
  (depth - @depths[square.index()]).abs()
}

// No square costs more than this, so a walk's cost can't overflow.
const max_cost = 1000

// How wrong this square would look with this depth. It counts the steps that it needs, how far it
// is from where that depth belongs, and the edges beside it that aren't wanted. The weights were
// found by trial.
fn Aim.cost(self, depths: Depths, square: Square, depth: Depth) -> Int {
  claim 0 <= result <= max_cost

  at = square.index()
  stray_edges = neighbors[at].count(other => {
    depths[other.index()] != depth and @depths[other.index()] == @depths[at]
  })

  4 * @steps_needed(square, depth) + 2 * Int(@distances[depth][at]) + stray_edges
}

// `cost` is how much worse the clay looks than it did when the walk set out.
type Walk { route: Route, depths: Depths, cost: Int }

// The walks that are left after `length` steps away from `goal`, and each figure that any has
// reached.
type Beam { goal: Clay, length: Int, walks: List<Walk>, seen: Set<Figure> }
  claim 0 <= @length <= max_steps
  claim every walk in @walks { walk.is_within(@length, @goal) }

spec fn Walk.is_within(self, length: Int, goal: Clay) -> Bool {
  @route.goal == goal
    and @route.steps.size <= length
    and -max_cost * length <= @cost <= max_cost * length
}

// One more step for the walk at this position in a beam, and that walk's cost after it.
type Choice { walk: Size, square: Square, cost: Int }

spec fn Beam.allows(self, choice: Choice) -> Bool {
  choice.walk < @walks.size
    and @walks[choice.walk].route.here.can_move(choice.square)
    and -max_cost * (@length + 1) <= choice.cost <= max_cost * (@length + 1)
}

// Looks for a route from `wanted` to `goal` that has fewer than `to_beat` steps.
fn search(goal: Clay, wanted: Clay, to_beat: Size) -> Route? {
  claim if result is some(route) {
    route.here == wanted and route.goal == goal and route.steps.size < to_beat
  }

  aim = Aim.of(wanted.figure)
  first = Walk { route: Route.at(goal), depths: depths_of(goal.figure), cost: 0 }
  var beam = Beam { goal, length: 0, walks: [first], seen: Set.of([goal.figure]) }
  while beam.length < min(to_beat - 1, max_steps) {
    decreases max_steps - beam.length

    beam.advance(beam.choices(aim, to_beat))
    arrived = beam.walks.first_where(walk => walk.route.here == wanted) else continue
    return arrived.route
  }

  none
}

// The steps after which a walk could still arrive in fewer than `to_beat`.
fn Beam.choices(self, aim: Aim, to_beat: Size) -> List<Choice> {
  claim every choice in result { @allows(choice) }

  var found = List<Choice>()
  for index, walk in @walks {
    needed = squares.sum(square => aim.steps_needed(square, walk.depths[square.index()]))
    for square in walk.route.here.safe_squares() {
      (before, after) = (walk.depths[square.index()], depth_after_step(walk.depths, square))
      still_needed = needed + aim.steps_needed(square, after) - aim.steps_needed(square, before)
      if @length + 1 + still_needed >= to_beat { continue }

      change = aim.cost(walk.depths, square, after) - aim.cost(walk.depths, square, before)
      found.push(Choice { walk: index, square, cost: walk.cost + change })
    }
  }

  found
}

// Takes the cheapest choices that reach a new figure.
fn Beam.advance(edit self, take choices: List<Choice>) {
  proved require @length < max_steps, every choice in choices { @allows(choice) }
  claim @length == old @length + 1 and @goal == old @goal

  choices.sort_by_int(choice => choice.cost)
  var taken = List<Walk>(), uses = [0; square_count]
  for choice in choices {
    if taken.size == max_walks { break }
    (walk, square) = (@walks[choice.walk], choice.square)
    if uses[square.index()] >= max_walks_per_square { continue }
    if not @seen.add(walk.route.here.figure.flipped(square)) { continue }

    var next = Walk { ..walk, cost: choice.cost }
    next.depths[square.index()] = depth_after_step(walk.depths, square)
    next.route.step(square)
    taken.push(next)
    uses[square.index()] += 1
  }

  (@walks, @length) = (taken, @length + 1)
}
