// The bytes of a saved game, which are a checksum and then a Save.
import bytes { Bytes }
import crc
import ./app { App, PuzzleId, PuzzleNumber }
import ./clay { Clay }
import ./figure { Cell, Figure, Square, square_count }
import ./game { Game, Progress }
import ./levels
import ./puzzle { Puzzle }
import ./routes { Route }

// A figure, with a byte for each square, which is its position in `Cell.all`.
type Cells = [CellIndex; square_count]
type CellIndex = u8 where it < 4

fn cells_of(clay: Clay) -> Cells {
  var indexes: Cells = [0; square_count]
  for at, cell in clay.figure.cells { indexes[at] = CellIndex(Int(cell)) }
  indexes
}

fn clay_of(indexes: Cells) -> Clay? {
  var cells = [Cell.air; square_count]
  for at, index in indexes { cells[at] = Cell.all[index] }
  Clay.of(Figure { cells })
}

// A kneaded puzzle is saved whole, since kneading hundreds again would take seconds.
data Pair { title: Text, target: Cells, start: Start }
type Start = solvable(steps: List<Square>) | impossible(Cells)

fn Pair.of(puzzle: Puzzle) -> Pair {
  start: Start = match puzzle.answer {
    :solvable(route) => :solvable(route.steps)
    :impossible(_) => :impossible(cells_of(puzzle.start))
  }

  Pair { title: puzzle.title, target: cells_of(puzzle.target), start }
}

// The answer isn't taken on trust: the route is walked, or the difference is found again.
fn Pair.restored(self) -> Puzzle? {
  target = try clay_of(@target)
  match @start {
    :solvable(steps) => Puzzle.solvable(@title, try Route.walked(target, steps))
    :impossible(cells) => Puzzle.impossible(@title, try clay_of(cells), target)
  }
}

// A drawn puzzle has no `pair`.
data SavedGame { pair: Pair?, progress: Progress }

fn SavedGame.of(id: PuzzleId, game: Game) -> SavedGame {
  SavedGame { pair: id.seed.map(_ => Pair.of(game.puzzle)), progress: game.progress() }
}

fn SavedGame.restored(self, id: PuzzleId) -> Game? {
  puzzle = match (levels.all.get(id.number - 1), id.seed, @pair) {
    (some(level), none, none) => try level.puzzle()
    (none, some(_), some(pair)) => try pair.restored()
    else => return none
  }

  @progress.restored(puzzle)
}

data Save {
  seed: u64,
  number: PuzzleNumber,
  cursor: Square,
  game: SavedGame,
  set_aside: Map<PuzzleId, SavedGame>,
}

Save is Bytes { is_saved = true }

fn Save.of(app: App) -> Save {
  var set_aside = Map<PuzzleId, SavedGame>()
  for id, other in app.set_aside { set_aside[id] = SavedGame.of(id, other.value) }

  game = SavedGame.of(app.id(), app.game)
  Save { seed: app.seed, number: app.number, cursor: app.cursor, game, set_aside }
}

fn Save.restored(self) -> App? {
  current = PuzzleId.of(@number, @seed)
  if @set_aside.has(current) { return none }

  var set_aside = Map<PuzzleId, Frozen<Game>>()
  for id, other in @set_aside { set_aside[id] = Frozen.of(try other.restored(id)) }

  game = try @game.restored(current)
  App { seed: @seed, number: @number, cursor: @cursor, game, set_aside }
}

fn with_checksum(body: [u8]) -> List<u8> { concat([crc.crc32(0, body).be_bytes(), body]) }

pub fn encode(app: App) -> List<u8> { with_checksum(bytes.encode(Save.of(app))) }

// Returns none if any part is damaged, in any series.
pub fn decode(contents: [u8]) -> App? {
  checksum = try contents.be32(0)
  body = contents[4..]
  if crc.crc32(0, body) != checksum { return none }
  (try bytes.try_decode<Save>(body)).restored()
}

// The kneaded puzzle that's restored is the one that was saved, with the same answer and par.
pub proof fn puzzle_comes_back(puzzle: Puzzle) {
  claim Pair.of(puzzle).restored() == puzzle

  clay_comes_back(puzzle.start)
  if puzzle.answer is :solvable(route) { routes.route_comes_back(route) }
}

proof fn clay_comes_back(clay: Clay) {
  require not clay.is_holding
  claim clay_of(cells_of(clay)) == clay
}
