import ./model { shape_of }

// Checks the puzzle's answer against the model alone.
fn expect_fair(puzzle: Puzzle) {
  (start, target) = (puzzle.start.figure, puzzle.target.figure)
  expect start.amount() == target.amount()
  route = puzzle.route() else {
    expect shape_of(start) != shape_of(target)
    return
  }

  var figure = start, is_lift = true
  for square in reverse route.steps {
    expect figure.at(square) == if is_lift { :clay } else { :air }
    (figure, is_lift) = (figure.flipped(square), not is_lift)
    expect shape_of(figure) == shape_of(start)
  }

  expect figure == target
}

test "the model agrees with each drawn puzzle" {
  expect_fair(levels.all[each(0..levels.all.size)].puzzle() else panic("it has a mistake"))
}

test "the model agrees with any kneaded puzzle" (seed: u64, number: Int) {
  puzzle = kneaded_puzzle(seed, number)
  expect_fair(puzzle)
  expect puzzle.start.figure.squares_short_of(puzzle.target.figure) >= 8
}

test "a seed repeats its puzzles, and another seed has others" {
  expect kneaded_puzzle(1, 20).start == kneaded_puzzle(1, 20).start
  expect kneaded_puzzle(1, 20).start != kneaded_puzzle(2, 20).start
  expect kneaded_puzzle(1, 20).start != kneaded_puzzle(1, 21).start
}

test "some pairs are impossible, some subtly, and many of the others need a detour" {
  set_time_limit(120s)
  puzzles = List.filled_by(60, number => kneaded_puzzle(1, number))
  expect 10 <= puzzles.count(puzzle => puzzle.answer is :impossible(_)) <= 26
  expect puzzles.count(
    puzzle => puzzle.answer is :impossible(feature) and feature is not :pieces | :holes
  ) >= 5
  with_detour = puzzles.count(puzzle => {
    puzzle.par() is some(par) and par > puzzle.start.figure.squares_short_of(puzzle.target.figure)
  })

  expect with_detour >= 15
}
