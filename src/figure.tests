test "a drawing is centered on the board" {
  figure = Figure.parse(["#+#", "#o#", "##."]) else panic("it's a drawing")
  expect figure.at(Square { column: 8, row: 5 }) == :pin
  expect figure.at(Square { column: 8, row: 6 }) == :bead
  expect figure.has_clay(7, 7) and not figure.has_clay(9, 7)
  expect figure.amount() == 7
}

test "there's only air around a full board" {
  row = "#".repeat(width)
  figure = Figure.parse(List.filled(height, row[..])) else panic("it fits")
  expect figure.amount() == square_count
  expect not figure.has_clay(-1, 1) and not figure.has_clay(width, 1)
  expect not figure.has_clay(1, -1) and not figure.has_clay(1, height)
}

test "a drawing that's empty, ragged, misspelled or too large is refused" {
  expect Figure.parse([]) is none
  expect Figure.parse(["##", "#"]) is none
  expect Figure.parse(["#x"]) is none
  expect Figure.parse(["#".repeat(width + 1)[..]]) is none
  expect Figure.parse(List.filled(height + 1, "#"[..])) is none
}

test "each square is at its own index" {
  for index, square in squares { expect square.index() == index }
}
