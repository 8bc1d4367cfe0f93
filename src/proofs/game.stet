// What's proved of a game beyond any one of its operations. The three plain functions are here only
// for their claims, since a claim can't make a call that edits. Nothing calls them.
part of game

import /src/invariance

// Whatever the player has done, the pins and beads are where they were at the start.
pub proof fn landmarks_stay_put(game: Game) {
  claim game.clay().figure.has_landmarks_of(game.puzzle.start.figure)
  claim game.puzzle.target.figure.has_landmarks_of(game.clay().figure)

  trail = game.attempt.trail
  routes.steps_keep_landmarks(trail.here, trail.steps, trail.goal)
}

// Whatever the player has done to an impossible pair, its difference is still there to be shown.
pub proof fn difference_remains(game: Game, feature: Feature) {
  require game.puzzle.answer == :impossible(feature)
  claim feature.count(game.clay().figure) != feature.count(game.puzzle.target.figure)
  claim not game.is_matched()

  landmarks_stay_put(game)
  trail = game.attempt.trail
  invariance.steps_keep_count(trail.here, trail.steps, trail.goal, feature)
}

// Undo takes back exactly the step that was just made, whichever it was.
pub fn undo_takes_back_step(take game: Game, square: Square) -> Bool {
  require game.clay().can_move(square)
  claim succeeds and result
  claim never panics

  before = game.clay()
  game.move(square)
  game.undo() == :step(square) and game.clay() == before
}

// Undo takes back a restart of an unfinished puzzle, if that changed anything.
pub fn undo_takes_back_restart(take game: Game) -> Bool {
  require not game.is_over()
  claim result
  claim never panics

  before = (game.clay(), game.move_count())
  game.start_over()
  if (game.clay(), game.move_count()) == before { return true }
  game.undo() == :restart and (game.clay(), game.move_count()) == before
}

// A hint's move shortens the way that's left, so following hints finishes a solvable puzzle.
pub fn hint_brings_target_closer(take game: Game) -> Bool {
  require game.attempt.plan is not none, not game.is_matched()
  claim succeeds and result
  claim never panics

  before = game.attempt.plan else return false
  :move(square) = game.hint() else return false
  game.move(square)
  game.attempt.plan is some(after) and after.steps.size < before.steps.size
}
