// One go at a puzzle. A game has the current one, and those that its restarts set aside.
part of game

type Attempt {
  // The way back to the start. It counts the moves, so it omits a step that's taken straight back.
  trail: Route,
  // Each lift and placement, including those that the trail leaves out.
  history: List<Square>,
  // The way on to the target, if there is one.
  plan: Route?,
}
  // The clay got where it is by legal moves, and there's as much of it as there was at the start.
  claim leads(@trail.here, @history, @trail.goal)
  claim @trail.here.amount() == @trail.goal.amount()

  // The count of moves follows from the history, so it needn't be saved.
  claim @trail.steps == net_steps(@history)

  // The plan goes on from the clay as it stands.
  claim if @plan is some(route) { route.here == @trail.here }

// Whether it began at this puzzle's start, and has a way to its target just if the pair is
// solvable.
spec fn Attempt.suits(self, puzzle: Puzzle) -> Bool {
  @trail.goal == puzzle.start
    and (@plan is not none) == (puzzle.answer is :solvable(_))
    and if @plan is some(route) { route.goal == puzzle.target }
}

fn Attempt.new(puzzle: Puzzle) -> Attempt {
  Attempt { trail: Route.at(puzzle.start), history: [], plan: puzzle.route() }
}

fn Attempt.step(edit self, square: Square) {
  proved require @trail.here.can_move(square)

  @history.push(square)
  follow(square, edit @trail, edit @plan)
}

// A step is taken back by moving the same square again.
fn Attempt.step_back(edit self) {
  proved require not @history.is_empty()

  square = @history.remove(@history.size - 1)
  follow(square, edit @trail, edit @plan)
}

// Keeps both routes beginning where the clay is, once this square has moved.
fn follow(square: Square, edit trail: Route, edit plan: Route?) {
  trail.step(square)
  if edit plan is some(route) { route.step(square) }
}
