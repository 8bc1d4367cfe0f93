import ./drawings { drawn_game, game_of }
import ./levels

test "a game comes back exactly, after any steps, hints, restarts and undos" (
  actions: List<Action>,
  is_impossible: Bool,
  calls_out: Bool,
) {
  var game = game_of(levels.all[if is_impossible { 3 } else { 0 }])
  for action in actions {
    game.perform(action)
    expect game.progress().restored(game.puzzle) == game
  }

  if calls_out { game.call_out() } else { game.follow_hints() }
  expect game.progress().restored(game.puzzle) == game
}

type Forgery =
  | illegal_step
  | illegal_step_before_restart
  | match_before_restart
  | illegal_plan
  | plan_from_elsewhere
  | no_plan
  | called_out
  | too_many_stars
  | too_few_stars

test "progress that couldn't have been made is refused" {
  var game = slide()
  game.play([at(0), at(3)])
  var progress = game.progress()
  split: List<Square> = [at(1), at(1)]
  match each(Forgery.all) {
    :illegal_step => progress.latest.history = split + progress.latest.history
    :illegal_step_before_restart =>
      progress.earlier = [SavedAttempt { ..slide().progress().latest, history: split }]
    :match_before_restart => progress.earlier = [progress.latest]
    :illegal_plan => progress.latest.plan = [at(2), at(2)]
    :plan_from_elsewhere => progress.latest.plan = [at(3)]
    :no_plan => progress.latest.plan = none
    :called_out => progress.is_called_out = true
    :too_many_stars => progress.best_stars = 4
    :too_few_stars => progress.best_stars = each(2, -1)
  }

  expect progress.restored(game.puzzle) is none
}

test "an impossible pair can't come back with a plan" {
  expect slide().progress().restored(drawn_game("###. #.##").puzzle) is none
}
