// What's saved of a game. It has steps and no clay, so the clay can only come back by legal moves.
part of game

// The plan is kept because the next hint depends on it.
pub data SavedAttempt { history: List<Square>, plan: List<Square>? }

pub data Progress {
  latest: SavedAttempt,
  earlier: List<SavedAttempt>,
  is_called_out: Bool,
  was_helped: Bool,
  best_stars: Int,
}

fn SavedAttempt.of(attempt: Attempt) -> SavedAttempt {
  plan = if attempt.plan is some(route) { route.steps } else { none }
  SavedAttempt { history: attempt.history, plan }
}

pub fn Game.progress(self) -> Progress {
  Progress {
    latest: SavedAttempt.of(@attempt),
    earlier: @earlier.map(attempt => SavedAttempt.of(attempt)),
    is_called_out: @called_out is not none,
    was_helped: @was_helped,
    best_stars: @best_stars,
  }
}

fn SavedAttempt.restored(self, puzzle: Puzzle) -> Attempt? {
  claim if result is some(attempt) { attempt.suits(puzzle) }

  trail = try Route.walked(puzzle.start, @history)
  if (@plan is not none) != (puzzle.answer is :solvable(_)) { return none }
  steps = @plan else return Attempt { trail, history: @history, plan: none }
  plan = try Route.walked(puzzle.target, steps)
  if plan.here == trail.here { Attempt { trail, history: @history, plan } } else { none }
}

fn restored_restarts(saved: [SavedAttempt], puzzle: Puzzle) -> List<Attempt>? {
  claim if result is some(attempts) {
    attempts.size == saved.size
      and every index, attempt in attempts { saved[index].restored(puzzle) == attempt }
  } else {
    any index in 0..saved.size {
      not (saved[index].restored(puzzle) is some(attempt) and attempt.trail.here != puzzle.target)
    }
  }

  var attempts = List<Attempt>()
  for each in saved {
    attempt = try each.restored(puzzle)

    // A restart after a match can't be taken back.
    if attempt.trail.here == puzzle.target { return none }
    attempts.push(attempt)
  }

  attempts
}

// Returns none if this isn't progress that could be made on the puzzle.
pub fn Progress.restored(self, take puzzle: Puzzle) -> Game? {
  attempt = try @latest.restored(puzzle)
  earlier = try restored_restarts(@earlier, puzzle)

  var called_out: Feature? = none
  if @is_called_out {
    :impossible(feature) = puzzle.answer else return none
    called_out = feature
  }

  (was_helped, best_stars) = (@was_helped, @best_stars)
  if not (stars_for(puzzle, attempt.trail, called_out, was_helped) <= best_stars <= max_stars) {
    return none
  }

  Game { puzzle, attempt, earlier, called_out, was_helped, best_stars }
}

// Whatever the player has done, the game that's restored is the game that was saved.
pub proof fn game_comes_back(game: Game) {
  claim game.progress().restored(game.puzzle) == game

  attempt_comes_back(game.attempt, game.puzzle)
  prove every attempt in game.earlier {
    SavedAttempt.of(attempt).restored(game.puzzle) == attempt
  } by {
    attempt_comes_back(attempt, game.puzzle)
  }
}

proof fn attempt_comes_back(attempt: Attempt, puzzle: Puzzle) {
  require attempt.suits(puzzle)
  claim SavedAttempt.of(attempt).restored(puzzle) == attempt

  routes.steps_can_be_walked(attempt.trail.here, attempt.history, puzzle.start)
  if attempt.plan is some(plan) { routes.route_comes_back(plan) }
}
