import random
import ./drawings { drawn_clay, square_in }

const bar = ".###."

test "a step off the route is added to it, and the route's own step is used up" {
  (left, right) = (square_in(bar, 1, 0), square_in(bar, 4, 0))
  var route = Route.at(drawn_clay(bar))
  route.step(left)
  expect route.next() == left and route.move_count() == 0
  route.step(right)
  expect route.here == drawn_clay("..###") and route.move_count() == 1
  route.step(right)
  route.step(left)
  expect route.here == route.goal and route.next() is none
}

test "a detour is cut out" {
  var route = Route.at(drawn_clay(bar))
  for (column, row) in [(1, 0), (2, 1), (3, 0), (1, 0), (2, 1), (0, 0)] {
    route.step(square_in(bar, column, row))
  }

  expect route.here == drawn_clay("###..") and route.move_count() == 3
  expect route.shortened().steps == [square_in(bar, 3, 0), square_in(bar, 0, 0)]
}

test "shortening at each step reaches the goal, and never adds a step" (seed: u32, length: u8) {
  var rng = random.new(seed)
  var route = Route.at(drawn_clay("####### #.....# #.+#..# #....o# ####### #######"))
  for _ in 0..length {
    route.step(rng.choice(route.here.safe_squares()) else panic("one is safe"))
  }

  while route.here != route.goal {
    shorter = route.shortened()
    expect shorter.steps.size <= route.steps.size
    route = shorter
    route.step(route.next() else panic("it isn't there yet"))
  }
}
