// A pair of figures, with the evidence for its answer.
import ./clay { Clay }
import ./differences { Feature }
import ./routes { Route }

pub type Answer = solvable(Route) | impossible(Feature)

pub type Puzzle {
  pub readonly title: Text,
  pub readonly start: Clay,
  pub readonly target: Clay,
  pub readonly answer: Answer,
}
  // A pair is called impossible only for a difference that can be shown, and every other pair comes
  // from legal moves.
  claim match @answer {
    :solvable(route) => route.here == @start and route.goal == @target
    :impossible(feature) => feature.count(@start.figure) != feature.count(@target.figure)
  }
  claim not @start.is_holding and not @target.is_holding

// Returns none if there's nothing to do, or if the route starts or ends with a square in the hand.
pub fn Puzzle.solvable(title: Str, route: Route) -> Puzzle? {
  if route.here == route.goal or route.here.is_holding or route.goal.is_holding { return none }
  Puzzle { title, start: route.here, target: route.goal, answer: :solvable(route) }
}

// Returns none unless there's a difference to show. The figures have to be alike in their clay,
// pins and beads, since those would give the answer away.
pub fn Puzzle.impossible(title: Str, start: Clay, target: Clay) -> Puzzle? {
  if start.is_holding or target.is_holding or start.amount() != target.amount() { return none }
  if start.figure.landmarks() != target.figure.landmarks() { return none }

  feature = try differences.find(start.figure, target.figure)
  Puzzle { title, start, target, answer: :impossible(feature) }
}

pub fn Puzzle.route(self) -> Route? {
  if @answer is :solvable(route) { route } else { none }
}

// The number of moves in the route that the puzzle came with. A player may find a shorter one.
pub fn Puzzle.par(self) -> Int? { @route().map(route => route.move_count()) }
