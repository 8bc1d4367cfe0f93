import random
import ./app { App }
import ./drawings { drawn_game, square_in }
import ./game { Game }
import ./levels

fn orders_of(items: [Square]) -> List<List<Square>> {
  if items.is_empty() { return [[]] }
  items.flat_map(first => {
    orders_of(items.filter(other => other != first)).map(rest => [first] + rest)
  })
}

fn squares_only_in(one: Clay, other: Clay) -> List<Square> {
  squares.filter(square => one.figure.at(square).is_clay and not other.figure.at(square).is_clay)
}

// A slow, plain model of f, which shares no code with the search. It gives each game that comes of
// carrying the square in the hand, and then the spare ones, to the wanted places by hand.
fn endings_by_hand(game: Game) -> List<Game> {
  (clay, target) = (game.clay(), game.puzzle.target)
  var endings = List<Game>()
  for spare in orders_of(squares_only_in(clay, target)) {
    for wanted in orders_of(squares_only_in(target, clay)) {
      var tried = copy game, to_lift = copy spare
      {
        for place in wanted {
          if not tried.clay().is_holding { tried.move(to_lift.remove(0)) }
          tried.move(place)
        }
      } catch _ {
        continue
      }

      endings.push(tried)
    }
  }

  endings
}

fn expect_finish_as_by_hand(game: Game) {
  var finished = copy game
  if squares_only_in(game.puzzle.target, game.clay()).size > 3 {
    expect finished.finish() fails :too_many_left
    expect finished == game
    return
  }

  endings = endings_by_hand(game)
  if endings.is_empty() {
    expect finished.finish() fails :no_straight_way
    expect finished == game
    return
  }

  finished.finish()
  expect finished.is_matched() and endings.has(finished)
  expect endings.all(ending => finished.move_count() <= ending.move_count())
}

// Lifts and places at these columns and rows of the pair's start.
fn played(start: Str, target: Str, moves: Str, steps: [(Int, Int)]) -> Game {
  rows = target.words().list()
  drawing = List.filled_by(rows.size, row => "{start.words().list()[row]} {rows[row]}").join("\n")
  var game = drawn_game(drawing, moves)
  for (column, row) in steps { game.move(square_in(start, column, row)) }
  game
}

test "squares that have to go in one order do" {
  var game = played("####...", "...####", "f7>j7 g7>k7 h7>l7", [])
  expect endings_by_hand(game).size == 1
  game.finish()
  expect game.is_matched() and game.move_count() == 3 and game.stars() == 3
}

test "several wrong moves in a row all come off the count" {
  wrong_moves = [(0, 0), (3, 1), (3, 1), (0, 0), (0, 0), (4, 0), (1, 0), (3, 1), (2, 0), (4, 1)]
  var game = played("####..", "..####", "f7>j7 g7>k7", wrong_moves)
  expect game.move_count() == 3 and game.left_to_fill() == 2
  expect endings_by_hand(game).any(ending => ending.move_count() == 5)
  game.finish()
  expect game.move_count() == 2 and game.stars() == 3
}

test "finishing is the best that can be done by hand, near the end of any level" (
  seed: u32,
  is_helped: Bool,
) {
  var rng = random.new(seed)
  var game = App.new(1 + rng.below(levels.all.size)).game
  route = game.puzzle.route() else return expect_finish_as_by_hand(game)
  if is_helped { game.call_out() }
  for square in reverse route.steps[1 + rng.below(7)..] { game.move(square) }
  for _ in 0..6 {
    expect_finish_as_by_hand(game)
    game.move(rng.choice(game.clay().safe_squares()) else panic("one is safe"))
  }
}

// These pairs are so small that their squares are often in each other's way.
const small_pairs: List<(Str, Str)> = [
  ("###. .###", "g7>j7"),
  ("####.. ..####", "f7>j7 g7>k7"),
  ("###. #.##", ""),
]

test "finishing is the best that can be done by hand, after any play on a small pair" (seed: u32) {
  var rng = random.new(seed)
  (drawing, moves) = small_pairs[rng.below(small_pairs.size)]
  var game = drawn_game(drawing, moves)
  for _ in 0..30 {
    expect_finish_as_by_hand(game)
    match rng.below(10) {
      0 => game.start_over()
      1..=2 => _ = game.undo()
      else => game.move(rng.choice(game.clay().safe_squares()) else panic("one is safe"))
    }
  }
}
