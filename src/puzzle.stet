// A pair of figures, with the evidence for its answer.
import ./clay { Clay }
import ./differences { Feature }
import ./figure { Square }
import ./invariance
import ./routes { Route, leads }

pub type Answer = solvable(Route) | impossible(Feature)

pub type Puzzle {
  pub readonly title: Text,
  pub readonly start: Clay,
  pub readonly target: Clay,
  pub readonly answer: Answer,
}
  // A pair is called impossible only for a difference that can be shown, and every other pair comes
  // from legal moves.
  claim match @answer {
    :solvable(route) => route.here == @start and route.goal == @target
    :impossible(feature) =>
      feature.suits(@start.figure) and feature.count(@start.figure) != feature.count(@target.figure)
  }
  claim not @start.is_holding and not @target.is_holding
  claim @start != @target

  // The difference is the plainest one, so it needn't be saved.
  claim if @answer is :impossible(feature) {
    differences.find(@start.figure, @target.figure) == feature
  }

  // Neither the amount of clay nor the pins and beads give the answer away.
  claim if @answer is :impossible(_) { @start.amount() == @target.amount() }
  claim if @answer is :impossible(_) { @start.figure.landmarks() == @target.figure.landmarks() }
  claim @target.figure.has_landmarks_of(@start.figure)

// No legal moves, however many, solve a pair that's called impossible.
pub proof fn impossible_pair_has_no_route(puzzle: Puzzle, steps: [Square]) {
  require puzzle.answer is :impossible(_)
  claim not leads(puzzle.start, steps, puzzle.target)

  if puzzle.answer is :impossible(feature) and leads(puzzle.start, steps, puzzle.target) {
    invariance.steps_keep_count(puzzle.start, steps, puzzle.target, feature)
  }
}

// Returns none if there's nothing to do, or if the route starts or ends with a square in the hand.
pub fn Puzzle.solvable(title: Str, route: Route) -> Puzzle? {
  if route.here == route.goal or route.here.is_holding or route.goal.is_holding { return none }

  proof routes.steps_keep_landmarks(route.here, route.steps, route.goal)
  Puzzle { title, start: route.here, target: route.goal, answer: :solvable(route) }
}

// Returns none unless there's a difference to show. The figures have to be alike in their clay,
// pins and beads, since those would give the answer away.
pub fn Puzzle.impossible(title: Str, start: Clay, target: Clay) -> Puzzle? {
  if start.is_holding or target.is_holding or start.amount() != target.amount() { return none }
  if start.figure.landmarks() != target.figure.landmarks() { return none }

  feature = try differences.find(start.figure, target.figure)
  Puzzle { title, start, target, answer: :impossible(feature) }
}

pub fn Puzzle.route(self) -> Route? {
  if @answer is :solvable(route) { route } else { none }
}

// The number of moves in the route that the puzzle came with. A player may find a shorter one.
pub fn Puzzle.par(self) -> Int? { @route().map(route => route.move_count()) }
