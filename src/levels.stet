// The puzzles that were drawn by hand, in the order that they're played.
import ./clay { Clay }
import ./figure { Figure, Square }
import ./puzzle { Puzzle }
import ./routes { Route }

// `drawing` has the start and the target side by side, in the symbols of `figure.Cell`.
//
// `moves` solves the pair, and sets its par. In "f5>g3", the square in the board's sixth column and
// fifth row is lifted and placed on g3. An impossible pair has no moves.
//
// A tip mustn't give away whether its pair is possible.
pub data Level { start_name: Str, target_name: Str, tip: Str, drawing: Str, moves: Str = "" }

// Returns none if the level has a mistake, such as an illegal move or no difference to show.
pub fn Level.puzzle(self) -> Puzzle? {
  title = "From {@start_name} to {@target_name}"
  (start, target) = (try @side(0), try @side(1))
  if @moves.is_empty() { return Puzzle.impossible(title, start, target) }

  var route = Route.at(target)
  for name in reverse @moves.replace(">", " ").words().list() {
    square = try parse_square(name)
    if not route.here.can_move(square) { return none }
    route.step(square)
  }

  if route.here == start { Puzzle.solvable(title, route) } else { none }
}

fn Level.side(self, index: Int) -> Clay? {
  var rows = List<Str>()
  for line in @drawing.lines() { rows.push(try line.words().get(index)) }
  Clay.of(try Figure.parse(rows))
}

fn parse_square(name: Str) -> Square? {
  Square.at(Int(try name.get(0)) - Int('a'), (try name[1..].to_int()) - 1)
}

pub const all: List<Level> = [
  Level {
    start_name: "Brick",
    target_name: "Boot",
    tip: "Fill the shaded area. Space lifts or places clay on any dotted square.",
    drawing: """
      ......   ##....
      ......   ##....
      ######   ##....
      ######   ######
      ######   ######
      """,
    moves: "k7>f6 j7>f5 i7>g5 h7>g6",
  },
  Level {
    start_name: "Doughnut",
    target_name: "Mug",
    tip: "You can't close the hole and make another, so it has to travel.",
    drawing: """
      ..#####..   .........
      .#######.   .#####...
      .##...##.   .#######.
      .##...##.   .#####.#.
      .##...##.   .#####.#.
      .#######.   .#######.
      ..#####..   .#####...
      """,
    moves: "h4>h6 l5>h7 k8>j6 k4>i6 j4>i7 k10>h8 k5>i8 g4>j7 i4>f10 k7>j8",
  },
  Level {
    start_name: "Pretzel",
    target_name: "Skull",
    tip: "Beads can't be moved or covered. From here on, some pairs are impossible.",
    drawing: """
      .####.####.   ..#######..
      ##..###..##   .#########.
      #..o.#.o..#   .#.o.#.o.#.
      ##..###..##   .#...#...#.
      .#########.   .#########.
      ..##...##..   ..###.###..
      ..#######..   ...#####...
      ...........   ...#.#.#...
      """,
    moves: "h6>m5 n6>g10 f9>j8 n4>h8 l9>e5 d5>g4 n5>k4 d4>f4 e3>i3 j6>l4 d6>i10 m3>k10",
  },
  Level {
    start_name: "Bagel",
    target_name: "Magnet",
    tip: "Before you start on a pair, compare them. Press ! if it can't be done.",
    drawing: """
      ..#####..   .........
      .###.###.   ###...###
      .##...##.   ###...###
      .##...##.   ##.....##
      .##...##.   ###...###
      .###.###.   .#######.
      ..#####..   ..#####..
      """,
  },
  Level {
    start_name: "Washer",
    target_name: "Key",
    tip: "A wall that's one square thick can't be lifted. Thicken it first.",
    drawing: """
      ...#####.....   .............
      ..##...##....   .#####.......
      ..#o....#....   .#.o.#.......
      ..##...##....   .#...########
      ...#####.....   .#####...#.##
      ...#####.....   .........#...
      """,
    moves: """
      j9>j6 k5>h5 i9>i7 k6>g5 f4>i5 j4>i6 j6>l7 i4>l8 h4>m7 j5>n7 g4>o7 j8>h6 i5>d6 h9>e8 f9>d8
      f7>d7 e7>h7 i6>d5 i8>n8 g9>o8 e6>l9
      """,
  },
  Level {
    start_name: "Arch",
    target_name: "Hammock",
    tip: "A pin holds its square down for good.",
    drawing: """
      ..#######..   ...........
      .##.....##.   ##.......##
      .+.......+.   .+.......+.
      ##.......##   .##.....##.
      ...........   ..#######..
      """,
    moves: """
      d8>k6 l5>j6 k5>i6 j5>h6 i5>g6 h5>f8 g5>l7 f5>k7 l6>j7 k6>i7 j6>h7 i6>f7 n8>g7 h6>l8 f6>g8
      g6>h8 g7>i8 h7>h9 f7>j8 i7>k8 k7>g9 j7>i9 h8>f9 g8>k9 l7>j9 j8>l9 k8>n6 i8>d6
      """,
  },
  Level {
    start_name: "Padlock",
    target_name: "Teapot",
    tip: "Two holes in each. Which should become which?",
    drawing: """
      ....#####....   .............
      ....#...#....   .....###.....
      ....#...#....   .....#.#.....
      ...#######...   #..#######...
      ...+#####+...   ##.+#####+##.
      ...###.###...   .#########.#.
      ...###.###...   ...#########.
      ...###.###...   ....#####....
      ...#######...   .............
      """,
    moves: """
      g11>j5 l11>j4 k4>i10 i11>i9 k11>h4 j11>h5 g5>m7 k3>i4 j3>n7 g3>e8 f11>d8 h3>d7 i3>c7 h11>c6
      l10>m9 k5>n9 j8>i8 k8>j8 f10>m8 l8>n8 m8>k8 g4>l8
      """,
  },
  Level {
    start_name: "Brooch",
    target_name: "Mask",
    tip: "Holes can change their size and shape as much as you like.",
    drawing: """
      ...#####...   ##.......##
      .###...###.   ###########
      .##o...o##.   #..o.#.o..#
      .###...###.   #...###...#
      ..#######..   #####.#####
      ..###.###..   .###...###.
      ...#####...   ...........
      """,
  },
  Level {
    start_name: "Eye",
    target_name: "Fish",
    tip: "An island has to stay inside its hole. It can give clay to other pieces.",
    drawing: """
      ......#######....   ........###......
      ....###.....###..   .......######....
      ...##...###...##.   ##...###...###...
      ...#....#+#....#.   .#######.+.####..
      ...##...###...##.   ##...###...###...
      ....###.....###..   .......######....
      ......#######....   ........##.......
      """,
    moves: """
      k6>o7 i6>h5 g4>f8 e9>n7 p8>m7 k8>n8 j6>m8 n9>e7 p6>f6 e5>f7 e6>l9 m10>g6 f5>g8 i8>n6 j8>m6
      o9>h9 g10>g7 i7>h8 g9>i5 h4>k9 l10>h6 g5>l5 p7>h7 k7>l7 o8>k5 l4>c7 o5>i9 h10>b7 e8>j9
      k10>b8 m4>l6 o6>l8 f9>j5 d6>a8 n5>b6 d8>a6
      """,
  },
  Level {
    start_name: "Eight",
    target_name: "Spectacles",
    tip: "Sometimes a square has to go where it doesn't belong, for a while.",
    drawing: """
      .....#####.....   ...............
      ....##...##....   ...............
      ....##...##....   .#####...#####.
      ....###+###....   ##...##+##...##
      ....##...##....   .#...#...#...#.
      ....##...##....   .#####...#####.
      .....#####.....   ...............
      """,
    moves: """
      l5>j5 k4>i5 j4>h5 i4>i9 h4>j9 j10>h9 i10>j6 h10>i6 j5>h8 g4>i8 h7>h6 i5>m7 h5>n7 f5>o7 g5>e7
      k10>d7 h9>c7 j6>d8 k5>m8 k8>j8 i9>e8 g7>h7 i8>m9 l8>k8 j8>e6 f7>g7 h8>n8 i6>n9 m8>o9 h6>o8
      n8>e9 f8>m6 l7>d9 e8>n6 g10>o6 m7>d6 n7>c9 j9>c8 d8>c6 d7>p7 e7>b7
      """,
  },
  Level {
    start_name: "Domino",
    target_name: "Face",
    tip: "An island can move, if you lift from one side and place on the other.",
    drawing: """
      ###########   .#########.
      #....#....#   ##.......##
      #.##.#.##.#   #..##.##..#
      #.##.#.##.#   #..##.##..#
      #.##.#.##.#   ##.......##
      #....#....#   .#########.
      ###########   ..##...##..
      ...........   ..#######..
      """,
  },
  Level {
    start_name: "Bullseye",
    target_name: "Snail",
    tip: "An island can have a hole of its own.",
    drawing: """
      ...#########.....   .................
      ..###.....###....   .....#######.....
      ..#...###...#....   ....##.....##.#.#
      ..#..##.##..#....   ....#..###..#.#.#
      ..#..#..o#..#....   ....#..#o#..#.###
      ..#..##.##..#....   ....#..###..#.##.
      ..#...###...#....   ....##.....##.##.
      ..###.....###....   ################.
      ...#########.....   .................
      """,
    moves: """
      d3>h6 g5>g7 f6>h8 g9>f10 i9>d7 i5>d5 f7>d6 c6>h7 f8>e7 g6>e8 g7>j10 c4>j4 k3>e6 c5>f4 h5>g4
      f3>h4 g3>e5 h9>h10 e3>i10 j11>g10 i11>d8 c7>n10 d4>f5 l11>d9 c8>e9 d8>o10 d9>o9 c9>o8 e4>o7
      g8>p9 f11>l5 d7>p7 k11>q7 h11>q6 e11>q5 d6>i4 j3>o6 h3>l9 g11>o5 i3>p10 d5>b10 d11>a10 l3>p8
      m4>f9
      """,
  },
  Level {
    start_name: "Dresser",
    target_name: "Owl",
    tip: "Two holes and two islands, all in the wrong place.",
    drawing: """
      .###########.   .............
      ..#.......#..   .##.......##.
      ..#..###..#..   .###########.
      ..#.......#..   .#....#....#.
      ..####+####..   .#.#..+..#.#.
      ..#.......#..   .#....#....#.
      ..#..###..#..   .###########.
      ..#.......#..   ..####.####..
      ..#########..   ...##...##...
      ..#.......#..   .............
      """,
    moves: """
      m11>l4 h8>g9 j4>f9 i4>f8 e11>l3 e10>k3 l2>k4 l3>j3 k2>j4 k3>g8 i8>h9 n2>f7 m2>g7 d2>h7 g6>h8
      g7>l5 f7>k5 l6>j5 k6>n4 l5>d6 k5>n6 f6>n5 m5>n7 m6>g4 h4>i3 j2>i4 j3>i5 j5>d7 j6>d5 e6>d8
      e7>k8 j8>i7 h6>d4 e5>i8 h7>g5 g4>f3 e2>g3 f2>h3 h2>g6 g5>g4 g2>f4 f3>h4 h3>k7 k8>l9 m10>i9
      g3>j9 i10>k9 j10>k6 k7>n8 m7>f6 i2>j8 i9>k8 i3>n3 g6>l6 k6>l8 h10>d3
      """,
  },
]
