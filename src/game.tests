import random
import ./drawings { drawn_game, game_of, square_in }
import ./levels

// Three squares, which have to move one to the right.
fn slide() -> Game { drawn_game("###. .###", "g7>j7") }

fn at(column: Int, row: Int = 0) -> Square { square_in("###.", column, row) }

fn Game.play(edit self, squares: [Square]) {
  for square in squares { @move(square) }
}

test "matching the target within par earns three stars" {
  var game = slide()
  game.move(at(0))
  expect not game.is_over() and game.stars() == 0
  game.move(at(3))
  expect game.is_matched() and game.stars() == 3 and game.best_stars == 3
}

test "a move over par costs a star, and the best result is kept" {
  var game = slide()
  game.play([at(0), at(1, 1)])
  game.start_over()
  expect game.clay() == game.puzzle.start and game.move_count() == 0

  game.play([at(2), at(-1), at(1), at(-2), at(-2), at(1), at(-1), at(2), at(0), at(3)])
  expect game.move_count() == 1 and game.stars() == 3  // The detour was taken back.

  game.start_over()
  game.play([at(0), at(2, 1), at(1), at(2, -1), at(2, 1), at(1), at(2, -1), at(3)])
  expect game.move_count() == 4 and game.stars() == 2 and game.best_stars == 3
}

test "just one move over par costs a star" {
  var game = drawn_game("####.. ..####", "f7>j7 g7>k7")
  game.play([at(-1), at(2, 1), at(0), at(3), at(2, 1), at(4)])
  expect game.puzzle.par() == 2 and game.move_count() == 3 and game.stars() == 2
  expect game.has_star_to_win()
}

test "a refused move says why, and changes nothing" {
  var game = slide()
  expect game.move(at(1)) fails :splits
  expect game.clay() == game.puzzle.start and game.undo() is none
}

test "undo takes back a placement, and then its lift" {
  var game = slide()
  game.play([at(0), at(1, 1)])
  expect game.undo() == :step(at(1, 1)) and game.clay().is_holding
  expect game.undo() == :step(at(0)) and game.clay() == game.puzzle.start
}

type Action = step(u8) | step_again | follow_hint | undo | start_over

fn Game.perform(edit self, action: Action) {
  safe = @clay().safe_squares()
  match action {
    :step(choice) => @move(safe[choice % safe.size])
    :step_again => @move(@attempt.history.last() else return)
    :follow_hint => if not @is_over() and @hint() is :move(square) { @move(square) }
    :undo => _ = @undo()
    :start_over => @start_over()
  }
}

test "undo goes back through each position and its count of moves" (actions: List<Action>) {
  var game = game_of(levels.all[0]), past = List<(Undone, Clay, Int)>()
  for action in actions + List.filled(actions.size + 1, Action.undo) {
    safe = game.clay().safe_squares()
    square = match action {
      :step(choice) => safe[choice % safe.size]
      :step_again => if past.last() is some((:step(last), _, _)) { last } else { continue }
      :follow_hint => {
        if game.is_matched() { continue }
        :move(hinted) = game.hint() else panic("the level is solvable")
        hinted
      }
      :undo => {
        undone = game.undo()
        expect undone.map(last => (last, game.clay(), game.move_count())) == past.pop()
        continue
      }
      :start_over => {
        if game.is_over() {
          past.clear()
        } else if game.clay() != game.puzzle.start or game.move_count() > 0 {
          past.push((:restart, game.clay(), game.move_count()))
        }

        game.start_over()
        continue
      }
    }

    past.push((:step(square), game.clay(), game.move_count()))
    game.move(square)
  }
}

test "a restart is a step if moves are counted, even with the clay as it began" {
  var game = slide()
  game.play([at(0), at(1, 1), at(2), at(0), at(1, 1), at(2)])
  expect game.clay() == game.puzzle.start and game.move_count() == 3
  expect game.start_over() and game.move_count() == 0
  expect game.undo() == :restart and game.move_count() == 3
}

test "a wrong call costs a star, even after starting over" {
  var game = slide()
  game.call_out()
  expect not game.is_over()
  game.start_over()
  game.play([at(0), at(3)])
  expect game.stars() == 2
}

test "an impossible pair is won by calling it out" {
  var game = drawn_game("###. #.##")
  var hinted = copy game
  game.call_out()
  expect game.called_out == :pieces and game.stars() == 3 and game.best_stars == 3

  expect hinted.hint() == :compare(:pieces)
  hinted.call_out()
  expect hinted.stars() == 2
}

fn Game.follow_hints(edit self) {
  while not @is_over() {
    match @hint() {
      :move(square) => @move(square)
      :compare(_) => @call_out()
    }
  }
}

test "hints finish each level within par" {
  var game = game_of(levels.all[each(0..levels.all.size)])
  game.follow_hints()
  expect game.stars() == 2
}

test "hints finish a level after any wandering" (seed: u32, length: u8) {
  set_time_limit(120s)
  var rng = random.new(seed)
  var game = game_of(levels.all[rng.below(levels.all.size)])
  for _ in 0..length {
    game.move(rng.choice(game.clay().safe_squares()) else panic("one is safe"))
  }

  game.follow_hints()
  expect game.is_matched() == (game.puzzle.par() is not none)
}

test "hints finish a level after any steps, hints, restarts and undos" (actions: List<Action>) {
  var game = game_of(levels.all[1])
  for action in actions {
    if game.is_over() { break }
    game.perform(action)
  }

  game.follow_hints()
  expect game.is_matched()
}
