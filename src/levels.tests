import ./differences { Feature }
import ./drawings { drawn_level }

fn puzzle_of(level: Level) -> Puzzle {
  level.puzzle() else panic("the level from {level.start_name} has a mistake")
}

test "each level has its par, or its difference" {
  pars = all.map(level => puzzle_of(level).par() else 0)
  expect pars == [4, 10, 12, 0, 21, 28, 22, 0, 36, 41, 0, 44, 56]

  features = all.filter_map(level => if puzzle_of(level).answer is :impossible(feature) {
    feature
  } else {
    none
  })

  expect features is [:holes, :homes_of(_, _), :holes_with_islands(1)]
}

test "no difference is found in a level that can be solved" {
  for puzzle in all.map(puzzle_of) {
    is_solvable = puzzle.answer is :solvable(_)
    expect (differences.find(puzzle.start.figure, puzzle.target.figure) is none) == is_solvable
  }
}

fn is_accepted(drawing: Str, moves: Str) -> Bool {
  drawn_level(drawing, moves).puzzle() is not none
}

test is_accepted {
  "##. .##", "h7>j7"   => true
  "##. .##", ""        => false  // There's no difference to show.
  "##. .##", "i7>j7"   => false  // The moves start from another figure.
  "###. #.##", "h7>j7" => false  // The move splits the clay.
  "###. #.##", ""      => true
  "###. #.#.", ""      => false  // The amounts differ.
  "+##. #.#+", ""      => false  // The pins differ.
  "##. ##.", "h7>h7"   => false  // There's nothing to do.
}
