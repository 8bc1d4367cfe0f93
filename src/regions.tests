import ./drawings { drawn_figure, square_in }
import ./figure { height, width }

// Returns the numbers of pieces, holes and islands.
fn counts(drawing: Str) -> (Int, Int, Int) {
  survey = Survey.of(drawn_figure(drawing))
  (survey.pieces().size, survey.holes().size, survey.islands().size)
}

const ring_in_ring = "####### #.....# #.###.# #.#o#.# #.###.# #.....# #######"

test counts {
  "."                                       => (0, 0, 0)
  "#.#"                                     => (2, 0, 0)
  "### #.# ###"                             => (1, 1, 0)
  "### #.. ###"                             => (1, 0, 0)
  "##### #.#.# #####"                       => (1, 2, 0)
  "#####.. #...#.. #.#.#.# #...#.. #####.." => (3, 1, 1)
  ring_in_ring                              => (2, 2, 1)
}

test "air that clay traps against the board's edge is still outside" {
  expect counts("#".repeat(width)) == (1, 0, 0)
  expect counts("# ".repeat(height)) == (1, 0, 0)
}

test "a ring along the board's edge has a hole" {
  (wall, middle) = ("#".repeat(width), "#" + ".".repeat(width - 2) + "# ")
  expect counts("{wall} {middle.repeat(height - 2)} {wall}") == (1, 1, 0)
}

test "each region knows what surrounds it" {
  survey = Survey.of(drawn_figure(ring_in_ring))
  [outer, moat, inner, center] = [0, 1, 2, 3].map(
    at => survey.region_at(square_in(ring_in_ring, at, 3))
  ) else panic("there are four")
  expect survey.children(outside) == [outer] and survey.children(outer) == [moat]
  expect survey.children(moat) == [inner] and survey.children(inner) == [center]
  expect survey.walls_around(square_in(ring_in_ring, 3, 3)) == [inner, outer]
  expect survey.walls_around(square_in(ring_in_ring, 2, 3)) == [outer]
  expect survey.walls_around(square_in(ring_in_ring, -1, 3)).is_empty()
}
