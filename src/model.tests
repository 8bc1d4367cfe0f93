// A slow, plain account of a figure's shape, from the spec's words. It only reads the figure's
// cells, and shares nothing with the rules for moving or the search for differences.
import ./figure { Figure, height, width }

type Place = (Int, Int)

// Two figures have the same shape if the same things lie inside one another in both.
pub fn shape_of(figure: Figure) -> Text {
  var seen = Set<Place>()
  describe(figure, (-1, -1), edit seen)
}

// Returns the numbers of pieces and holes, which take turns on the way in from the outside.
pub fn pieces_and_holes(shape: Str) -> (Int, Int) {
  var pieces = 0, holes = 0, depth = 0
  for char in shape.chars {
    if char == ')' { depth -= 1 }
    if char != '(' { continue }
    if depth % 2 == 1 { pieces += 1 } else if depth > 0 { holes += 1 }
    depth += 1
  }

  (pieces, holes)
}

fn symbol(figure: Figure, place: Place) -> Char {
  (x, y) = place
  if 0 <= x < width and 0 <= y < height { figure.cells[y * width + x].symbol } else { '.' }
}

// Lists the pins and beads in the region around `first`, and then the regions inside it.
fn describe(figure: Figure, first: Place, edit seen: Set<Place>) -> Text {
  is_clay = symbol(figure, first) is '#' | '+'
  var waiting: List<Place> = [first], beside = List<Place>(), parts = List<Text>()
  while waiting.pop() is some((x, y)) {
    if not (-1 <= x <= width and -1 <= y <= height) or seen.has((x, y)) { continue }
    here = symbol(figure, (x, y))
    if (here is '#' | '+') != is_clay {
      beside.push((x, y))
      continue
    }

    seen.add((x, y))
    if here is '+' | 'o' { parts.push("{here}{x},{y}") }
    waiting.extend([(x + 1, y), (x - 1, y), (x, y + 1), (x, y - 1)])
  }

  for place in beside {
    if not seen.has(place) { parts.push(describe(figure, place, edit seen)) }
  }

  "({parts.sorted().join(" ")})"
}
