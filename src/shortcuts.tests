import random
import ./drawings { drawn_clay, drawn_figure, square_in }

test "depth rises at each wall, even one on the board's edge" {
  drawing =
    "################# #...............# #.+.o...........# #...............# #################"
  depths = depths_of(drawn_figure(drawing))
  expect List.filled_by(5, column => depths[square_in(drawing, column, 2).index()])
    == [1, 2, 3, 2, 2]
  expect depths[0] == 0
}

fn wandered(drawing: Str, seed: u32, length: Int) -> Route {
  var rng = random.new(seed), route = Route.at(drawn_clay(drawing))
  for _ in 0..length {
    route.step(rng.choice(route.here.safe_squares()) else panic("one is safe"))
  }

  route
}

// Tries every step from every position.
fn fewest_steps(from: Clay, to: Clay) -> Int {
  var reached: List<Clay> = [from], seen = Set.of([from.figure]), count = 0
  while not reached.has(to) {
    next = reached.flat_map(clay => clay.safe_squares().map(square => clay.moved(square)))
    reached = next.filter(clay => seen.add(clay.figure))
    count += 1
  }

  count
}

test "a small figure's route is as short as any" {
  route = wandered(each("+##o", "+#o .#."), u32(each(0..20)), 60)
  expect improved(route).steps.size == fewest_steps(route.here, route.goal)
}

test "a route is never worse than going straight" (seed: u32, length: u8) {
  route = wandered("####### #.....# #.+#..# #....o# ####### #######", seed, length)
  expect improved(route).steps.size <= route.shortened().steps.size
}

test "a very long wander still has a short way back" {
  route = wandered("####### #.....# #.+#..# #....o# ####### #######", 1, 6000)
  expect route.steps.size > 4000 and improved(route).move_count() <= 50
}
