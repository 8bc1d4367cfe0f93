import random
import ./clay { Clay }
import ./drawings { drawn_clay, drawn_figure, square_in }
import ./figure { squares }

fn between(start: Str, target: Str) -> Feature? { find(drawn_figure(start), drawn_figure(target)) }

test between {
  "### #.# ###", "#### #..# ####"                      => none
  "###", "#.#"                                         => :pieces
  "### #.# ###", "### #.. ###"                         => :holes
  "#####.. #...#.. #.#.#.. #...#.. #####..", "#####.. #...#.. #...#.# #...#.. #####.." => :islands
  "#####.# #.#.#.. #####..", "###.### #.#.#.# ###.###" => :pieces_with_holes(2)
}

test "two islands in one hole differ from one in each" {
  together = "######### #.....#.# #.#.#.#.# #.....#.# #########"
  apart = "######### #...#...# #.#.#.#.# #...#...# #########"
  expect between(together, apart) == :holes_with_islands(2)
  expect between(apart, together) == :holes_with_islands(1)
}

test "a bead can't leave its hole" {
  (trapped, free) = ("###.... #o#.... ###....", "....### .o..#.# ....###")
  expect between(trapped, free) == :walls_around(square_in(trapped, 1, 1))
}

test "two beads in one hole can't be parted, and nor can two pins in one piece" {
  (sharing, parted) = ("####### #o.o#.# #######", "####### #o#o..# #######")
  expect between(sharing, parted) == :homes_of(square_in(sharing, 1, 1), square_in(sharing, 3, 1))
  expect between("+#+.#", "+.+##") == :homes_of(square_in("+#+.#", 0, 0), square_in("+#+.#", 2, 0))
}

// Two holes, one of which has two islands, with pins and beads at every depth.
const crowded = """
  #############.. #.........#.#.o #.###.....#o#.. #.#o#.#+..#.#.# #.+##.##..#o#.+
  #.........#.#.. +###########+..
  """

test "no legal moves change any count" (seed: u32) {
  var rng = random.new(seed), clay = drawn_clay(crowded)
  start = clay.figure
  for _ in 0..400 {
    square = rng.choice(clay.safe_squares()) else panic("it can go back")
    clay = clay.moved(square)
    expect find(start, clay.figure) is none and find(clay.figure, start) is none
  }
}

test "in the board's corner, no legal lift from any figure of four by three changes a count" {
  for pattern in 0..4096 {
    var figure = drawn_figure(".")
    window = squares.filter(square => square.column < 4 and square.row < 3)
    for bit, square in window {
      if ((pattern >> bit) & 1) == 1 { figure = figure.flipped(square) }
    }

    clay = Clay.of(figure) else continue
    for square in window {
      if clay.can_move(square) { expect find(figure, clay.moved(square).figure) is none }
    }
  }
}
