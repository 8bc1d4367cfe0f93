// Routes of legal moves. A route can only be made by walking away from its goal, so whatever makes
// or improves one needn't be trusted.
import ./clay { Clay }
import ./figure { Square, squares }

// Each step is one lift or one placement. The last in the list is the next to take.
pub type Route {
  pub readonly here: Clay,
  pub readonly goal: Clay,
  pub readonly steps: List<Square>,
}
  claim leads(@here, @steps, @goal)
  claim never_turns_back(@steps)

pub spec fn leads(from: Clay, steps: [Square], to: Clay) -> Bool {
  next = steps.last() else return from == to
  from.can_move(next) and leads(from.moved(next), steps[..steps.size - 1], to)
}

pub spec fn never_turns_back(steps: [Square]) -> Bool {
  every index in 1..steps.size { steps[index - 1] != steps[index] }
}

// What's left when each step that's taken straight back is left out.
pub spec fn net_steps(steps: [Square]) -> [Square] {
  claim never_turns_back(result)

  last = steps.last() else return []
  with_step(net_steps(steps[..steps.size - 1]), last)
}

pub spec fn with_step(steps: [Square], square: Square) -> [Square] {
  if steps.last() == square { steps[..steps.size - 1] } else { steps + [square] }
}

proof fn no_step_is_left_out(steps: [Square]) {
  require never_turns_back(steps)
  claim net_steps(steps) == steps
  decreases steps.size

  if steps.size > 0 { no_step_is_left_out(steps[..steps.size - 1]) }
}

// The clay after these steps, first to last. It's none if any of them isn't legal.
pub spec fn reached(from: Clay, steps: [Square]) -> Clay? {
  last = steps.last() else return from
  before = try reached(from, steps[..steps.size - 1])
  if before.can_move(last) { before.moved(last) } else { none }
}

proof fn stuck_for_good(from: Clay, steps: [Square], count: Int) {
  require 0 <= count <= steps.size, reached(from, steps[..count]) is none
  claim reached(from, steps) is none
  decreases steps.size

  if count < steps.size { stuck_for_good(from, steps[..steps.size - 1], count) }
}

pub proof fn steps_can_be_walked(from: Clay, steps: [Square], to: Clay) {
  require leads(from, steps, to)
  claim reached(to, steps) == from
  decreases steps.size

  if steps.last() is some(next) {
    steps_can_be_walked(from.moved(next), steps[..steps.size - 1], to)
  }
}

// A route can be made again from just its goal and its steps.
pub proof fn route_comes_back(route: Route) {
  claim reached(route.goal, route.steps) == route.here and net_steps(route.steps) == route.steps

  steps_can_be_walked(route.here, route.steps, route.goal)
  no_step_is_left_out(route.steps)
}

// However many moves are made, the pins and beads stay where they are.
pub proof fn steps_keep_landmarks(from: Clay, steps: [Square], to: Clay) {
  require leads(from, steps, to)
  claim to.figure.has_landmarks_of(from.figure)
  decreases steps.size

  if steps.last() is some(next) {
    steps_keep_landmarks(from.moved(next), steps[..steps.size - 1], to)
  }
}

// A route that's already at its goal.
pub fn Route.at(goal: Clay) -> Route {
  claim result.here == goal and result.goal == goal and result.steps.is_empty()

  Route { here: goal, goal, steps: [] }
}

// The way back to `goal` after these steps away from it. Returns none if any of them isn't legal.
pub fn Route.walked(goal: Clay, steps: [Square]) -> Route? {
  claim if result is some(route) {
    route.goal == goal and leads(route.here, steps, goal) and route.here.amount() == goal.amount()
  }

  claim reached(goal, steps) == if result is some(route) { route.here } else { none }
  claim if result is some(route) { route.steps == net_steps(steps) }

  var route = Route.at(goal)
  for index, square in steps {
    invariant reached(goal, steps[..index]) == route.here

    if not route.here.can_move(square) {
      proof stuck_for_good(goal, steps, index + 1)
      return none
    }

    route.step(square)
  }

  route
}

pub fn Route.next(self) -> Square? {
  claim result == @steps.last()
  claim if result is some(square) { @here.can_move(square) }

  @steps.last()
}

// A lift and its placement are one move, which is counted once both are made.
pub fn Route.move_count(self) -> Int { @steps.size / 2 }

// Takes any legal step. If it's not the route's own, the route now begins by taking it back.
pub fn Route.step(edit self, square: Square) {
  require @here.can_move(square)
  claim @here == (old @here).moved(square) and @goal == old @goal
  claim @steps.size == (old @steps).size + if (old @steps).last() == square { -1 } else { 1 }
  claim @steps == with_step(old @steps, square)

  if @steps.last() == square { _ = @steps.pop() } else { @steps.push(square) }
  @here = @here.moved(square)
}

pub fn Route.reversed(self) -> Route {
  claim result.here == @goal and result.goal == @here and result.steps.size <= @steps.size

  var back = Route.at(@here)
  for index, square in reverse @steps {
    invariant back.steps.size <= @steps.size - index and leads(back.here, @steps[..index], @goal)

    back.step(square)
  }

  back
}

// A longer route is only tried at evenly spaced points, so that a hint stays quick after long play.
const max_points_tried = 1000

// Returns a route between the same ends that goes straight to the latest point that it can, and
// follows this one from there. It's never longer, but it may not be the shortest.
pub fn Route.shortened(self) -> Route {
  claim result.here == @here and result.goal == @goal
  claim result.steps.size <= @steps.size

  spacing = 1 + @steps.size / max_points_tried
  var ending = Route.at(@goal)
  for index, square in @steps {
    // The ending is the route's last steps, and the others lead to where it begins.
    invariant ending.steps.size <= index and leads(@here, @steps[index..], ending.here)

    proof steps_limit_differences(@here, @steps[index..], ending.here)
    if index % spacing == 0 and ending.walked_straight_to(@here) is some(shorter) { return shorter }
    proof take_back_final_step(@here, @steps[index..], ending.here)
    ending.step(square)
  }

  self
}

// Moves each square that differs just once, taking the nearest first so that hints don't jump
// about. Returns none if that gets stuck.
fn Route.walked_straight_to(self, wanted: Clay) -> Route? {
  claim if result is some(route) { route.here == wanted and route.goal == @goal }
  claim if result is some(route) { route.steps.size <= @steps.size + differing(@here, wanted) }

  var route = self
  var left = squares.filter(square => @here.figure.at(square) != wanted.figure.at(square))
  while route.here != wanted {
    invariant route.goal == @goal
    invariant route.steps.size + left.size <= @steps.size + differing(@here, wanted)
    decreases left.size

    last = route.next() else squares[0]
    square =
      try left.filter(each => route.here.can_move(each)).min_by(each => each.distance_to(last))
    route.step(square)
    left.retain(each => each != square)
  }

  route
}

spec fn differing(one: Clay, other: Clay) -> Int {
  squares.count(square => one.figure.at(square) != other.figure.at(square))
}

// Each step changes one square.
proof fn steps_limit_differences(from: Clay, steps: [Square], to: Clay) {
  require leads(from, steps, to)
  claim differing(to, from) <= steps.size
  decreases steps.size

  if steps.last() is some(next) {
    after = from.moved(next)
    steps_limit_differences(after, steps[..steps.size - 1], to)
    prove every index, square in squares { square.index() == index }

    count_differs_at(
      squares,
      next.index(),
      square => to.figure.at(square) != from.figure.at(square),
      square => to.figure.at(square) != after.figure.at(square),
    )
  }
}

proof fn take_back_final_step(from: Clay, steps: [Square], to: Clay) {
  require leads(from, steps, to), steps.size > 0
  claim to.can_move(steps[0]) and leads(from, steps[1..], to.moved(steps[0]))
  decreases steps.size

  if steps.size > 1 {
    take_back_final_step(from.moved(steps[steps.size - 1]), steps[..steps.size - 1], to)
  }
}
