// The player's progress on one puzzle. This module knows nothing about the screen.
import ./clay { Clay }
import ./differences { Feature }
import ./figure { Square }
import ./finishing { is_straight, with_steps }
import ./puzzle { Puzzle }
import ./refusals
import ./routes { Route, leads, net_steps, with_step }
import ./shortcuts

part attempt, progress, proofs/game

pub const max_stars = 3
const max_left_to_finish = 3

pub type Hint = move(Square) | compare(Feature)

// What undo can take back: a lift or a placement, or a restart.
pub type Undone = step(Square) | restart

// Why the last squares weren't moved for the player. An impossible pair has no reason of its own,
// since that would give its answer away.
pub type FinishRefusal = too_many_left | no_straight_way

// What can win stars. `call_out` is a right call, for this difference.
type Change = step(Square) | step_back | call_out(Feature)

pub type Game {
  pub readonly puzzle: Puzzle,
  attempt: Attempt,
  // What each restart set aside, for undo to bring back. The last is the latest.
  earlier: List<Attempt> = [],
  // The difference, once the player has called the pair out.
  pub readonly called_out: Feature? = none,
  // Whether a hint or a wrong call still counts against the player.
  pub readonly was_helped: Bool = false,
  pub readonly best_stars: Int = 0,
}
  // Whatever the player has done, a pair that was solvable still is. That's so after a restart is
  // taken back too, which never leads to a match.
  claim @attempt.suits(@puzzle)
  claim every attempt in @earlier { attempt.suits(@puzzle) }
  claim every attempt in @earlier { attempt.trail.here != @puzzle.target }

  // The best stars take in this attempt's.
  claim stars_for(@puzzle, @attempt.trail, @called_out, @was_helped) <= @best_stars <= max_stars

  // A pair is only called out for its puzzle's own difference.
  claim if @called_out is some(feature) { @puzzle.answer == :impossible(feature) }

  // The puzzle stays the same, and stars that were won aren't lost.
  claim every method {
    @puzzle.start == old @puzzle.start
      and @puzzle.target == old @puzzle.target
      and @best_stars >= old @best_stars
  }

  // Once there's said to be no star to win, nothing that the player does wins one.
  claim every method {
    if not (old self).has_star_to_win() {
      @best_stars == old @best_stars and not @has_star_to_win()
    }
  }

  // Help is only forgiven after a match, along with every move that it could have helped with.
  claim every method {
    if old @was_helped and not @was_helped {
      old @attempt.trail.here == @puzzle.target
        and @attempt.history.is_empty()
        and @earlier.is_empty()
    }
  }

pub fn Game.new(take puzzle: Puzzle) -> Game { Game { attempt: Attempt.new(puzzle), puzzle } }

pub fn Game.clay(self) -> Clay { @attempt.trail.here }

pub fn Game.move_count(self) -> Int { @attempt.trail.move_count() }

pub fn Game.is_at_start(self) -> Bool { @clay() == @puzzle.start and @move_count() == 0 }

pub fn Game.is_matched(self) -> Bool { @clay() == @puzzle.target }

pub fn Game.is_over(self) -> Bool { @is_matched() or @called_out is not none }

pub fn Game.left_to_fill(self) -> Int { @clay().figure.squares_short_of(@puzzle.target.figure) }

pub fn Game.stars(self) -> Int { stars_for(@puzzle, @attempt.trail, @called_out, @was_helped) }

// One star is for finishing, one for needing no help, and one for taking no more moves than par.
fn stars_for(puzzle: Puzzle, trail: Route, called_out: Feature?, was_helped: Bool) -> Int {
  if trail.here != puzzle.target and called_out is none { return 0 }
  is_over_par = puzzle.par() is some(par) and trail.move_count() > par
  max_stars - Int(was_helped) - Int(is_over_par)
}

// Whether the best stars can still be raised. Only a hint on an impossible pair costs one for good.
pub fn Game.has_star_to_win(self) -> Bool {
  // It doesn't give the answer away: until a star is won, it's the same for both kinds of pair.
  claim if @best_stars == 0 { result }

  is_star_lost = @was_helped and @puzzle.answer is :impossible(_)
  @best_stars < max_stars - Int(is_star_lost)
}

// Makes the change, and records the stars if they're the best so far.
fn Game.apply(edit self, change: Change) {
  proved require match change {
    :step(square) => @clay().can_move(square)
    :step_back => not @attempt.history.is_empty()
    :call_out(feature) => @puzzle.answer == :impossible(feature)
  }

  match change {
    :step(square) => @attempt.step(square)
    :step_back => @attempt.step_back()
    :call_out(feature) => @called_out = feature
  }

  @best_stars = max(@best_stars, stars_for(@puzzle, @attempt.trail, @called_out, @was_helped))
}

// Lifts or places at this square, or fails with the reason why not.
pub fn Game.move(edit self, square: Square) {
  claim succeeds == (old self).clay().can_move(square)
  claim if succeeds {
    @clay() == (old self).clay().moved(square)
  } else {
    @clay() == (old self).clay()
  }

  if not @clay().can_move(square) { fail refusals.explain(@clay(), square) }
  @apply(:step(square))
}

// Moves the last few squares as the player would, or fails with the reason why not.
pub fn Game.finish(edit self) {
  claim if fails { identical(self, old self) } else { @is_matched() }
  claim @was_helped == old @was_helped
  claim if (old self).left_to_fill() > 3 { fails }

  // Its steps go in the history, and count as they would have by hand.
  claim if succeeds {
    any steps: List<Square> {
      is_straight((old self).clay(), steps, @puzzle.target)
        and @attempt.history == old @attempt.history + steps.reversed()
        and @attempt.trail.steps == with_steps(old @attempt.trail.steps, steps)
    }
  }

  claim @best_stars == max(old @best_stars, @stars())

  // With three or fewer left, it's never refused if there's a way, and no way takes fewer moves.
  claim every steps: List<Square> {
    if (old self).left_to_fill() <= 3 and is_straight((old self).clay(), steps, @puzzle.target) {
      succeeds and @move_count() <= with_steps(old @attempt.trail.steps, steps).size / 2
    }
  }

  if @left_to_fill() > max_left_to_finish { fail FinishRefusal.too_many_left }
  steps = finishing.best_way(@attempt.trail, @puzzle.target) else fail FinishRefusal.no_straight_way
  for index, square in reverse steps {
    invariant is_straight(@clay(), steps[..index], @puzzle.target)
    invariant @attempt.history == old @attempt.history + steps[index..].reversed()
    invariant with_steps(@attempt.trail.steps, steps[..index])
      == with_steps(old @attempt.trail.steps, steps)

    proof finishing.straight_begins(@clay(), steps[..index + 1], @puzzle.target)
    @apply(:step(square))

    // Once no steps are left, the clay is at its target.
    proof finishing.straight_begins(@clay(), steps[..index], @puzzle.target)
  }
}

pub fn Game.can_undo(self) -> Bool { not @attempt.history.is_empty() or not @earlier.is_empty() }

pub fn Game.has_progress(self) -> Bool { @best_stars > 0 or @can_undo() }

// Takes back the last lift, placement or restart.
pub fn Game.undo(edit self) -> Undone? {
  claim (result is not none) == (old self).can_undo()

  // Undo only runs out at the start.
  claim if result is none { @clay() == @puzzle.start }

  if @attempt.history.last() is some(square) {
    @apply(:step_back)
    return :step(square)
  }

  @attempt = try @earlier.pop()
  :restart
}

// Returns whether this made a step for undo to take back.
pub fn Game.start_over(edit self) -> ignorable Bool {
  claim @clay() == @puzzle.start and @move_count() == 0 and @called_out is none
  claim result == (not (old self).is_over() and not (old self).is_at_start())
  claim if (old self).is_over() { not @can_undo() } else { result or identical(self, old self) }
  claim @was_helped == (old @was_helped and not (old self).is_matched())

  if @is_over() {
    // The hint for an impossible pair gave its answer, so that counts for good.
    if @puzzle.answer is :impossible(feature) {
      // Such a pair is never matched.
      proof difference_remains(self, feature)
    }

    was_helped = @was_helped and not @is_matched()
    self = Game { ..Game.new(@puzzle), was_helped, best_stars: @best_stars }
    return false
  }

  if @is_at_start() { return false }

  @earlier.push(replace(edit @attempt, Attempt.new(@puzzle)))
  true
}

// The player says that the pair is impossible.
pub fn Game.call_out(edit self) {
  claim (@called_out is not none) == (@puzzle.answer is :impossible(_))

  match @puzzle.answer {
    :solvable(_) => @was_helped = true
    :impossible(feature) => @apply(:call_out(feature))
  }
}

pub fn Game.hint(edit self) -> Hint {
  require not @is_matched()
  claim if result is :move(square) { @clay().can_move(square) }
  claim (result is :move(_)) == (@puzzle.answer is :solvable(_))
  claim never panics
  claim terminates

  @was_helped = true
  if @puzzle.answer is :impossible(feature) { return :compare(feature) }

  route = shortcuts.improved(@attempt.plan else panic("a solvable pair has a plan"))
  @attempt.plan = route
  :move(route.next() else panic("the clay isn't at its target yet"))
}
