// What's saved of a game. It has steps and no clay, so the clay can only come back by legal moves.
part of game

// The plan is kept because the next hint depends on it.
pub data SavedAttempt { history: List<Square>, plan: List<Square>? }

pub data Progress {
  latest: SavedAttempt,
  earlier: List<SavedAttempt>,
  is_called_out: Bool,
  was_helped: Bool,
  best_stars: Int,
}

fn SavedAttempt.of(history: [Square], plan: Route?) -> SavedAttempt {
  SavedAttempt { history, plan: if plan is some(route) { route.steps } else { none } }
}

pub fn Game.progress(self) -> Progress {
  Progress {
    latest: SavedAttempt.of(@history, @plan),
    earlier: @earlier.map(attempt => SavedAttempt.of(attempt.history, attempt.plan)),
    is_called_out: @called_out is not none,
    was_helped: @was_helped,
    best_stars: @best_stars,
  }
}

fn SavedAttempt.restored(self, puzzle: Puzzle) -> Attempt? {
  claim if result is some(attempt) { attempt.suits(puzzle) }

  trail = try Route.walked(puzzle.start, @history)
  if (@plan is not none) != (puzzle.answer is :solvable(_)) { return none }
  steps = @plan else return Attempt { trail, history: @history, plan: none }
  plan = try Route.walked(puzzle.target, steps)
  if plan.here == trail.here { Attempt { trail, history: @history, plan } } else { none }
}

// Returns none if this isn't progress that could be made on the puzzle.
pub fn Progress.restored(self, take puzzle: Puzzle) -> Game? {
  Attempt { trail, history, plan } = try @latest.restored(puzzle)
  var earlier = List<Attempt>()
  for attempt in @earlier { earlier.push(try attempt.restored(puzzle)) }

  var called_out: Feature? = none
  if @is_called_out {
    :impossible(feature) = puzzle.answer else return none
    called_out = feature
  }

  (was_helped, best_stars) = (@was_helped, @best_stars)
  game = Game { puzzle, trail, history, plan, earlier, called_out, was_helped, best_stars }
  if game.stars() <= best_stars <= max_stars { game } else { none }
}
