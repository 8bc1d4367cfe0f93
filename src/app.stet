// The state of the interface, and what the player can do to it. This module knows nothing about
// the screen.
import ./figure { Square, height, width }
import ./game { FinishRefusal, Game, Hint }
import ./kneading
import ./levels
import ./listing { Listing, Row }
import ./refusals { Refusal }

// What the last key has to say for itself.
pub type Notice =
  | refused(Refusal)
  | not_finished(FinishRefusal)
  | nothing_to_undo
  | started_over
  | needs_detour
  | hinted(Hint)
  | wrong_call

// What a key can ask for, apart from quitting.
pub type Command =
  | move_cursor(right: Int, down: Int)
  | jump
  | lift_or_place
  | finish
  | undo
  | start_over
  | call_out
  | hint
  | next_puzzle
  | previous_puzzle
  | toggle_help
  | open_list
  | move_selection(down: Int)
  | jump_selection
  | go_to_selection
  | close_list

// The drawn puzzles come first, and kneaded ones follow without end.
pub type PuzzleNumber = Int where it >= 1

// All series share the drawn puzzles, so only a kneaded one has a seed.
pub data PuzzleId { number: PuzzleNumber, seed: u64? }

pub fn PuzzleId.of(number: PuzzleNumber, seed: u64) -> PuzzleId {
  PuzzleId { number, seed: if number > levels.all.size { seed } else { none } }
}

fn PuzzleId.is_in_series(self, seed: u64) -> Bool { @seed is none or @seed == seed }

fn PuzzleId.new_game(self) -> Game {
  if @seed is some(seed) { return Game.new(kneading.kneaded_puzzle(seed, @number)) }
  Game.new(levels.all[@number - 1].puzzle() else panic("each level is tested"))
}

const middle = Square { column: width / 2, row: height / 2 }

pub data App {
  seed: u64 = 0,
  number: PuzzleNumber = 1,
  game: Game,
  // The other puzzles that have been opened, in any series, as the player left them. They're frozen
  // because each key copies the App.
  set_aside: Map<PuzzleId, Frozen<Game>> = Map(),
  cursor: Square = middle,
  notice: Notice? = none,
  // Whether q has asked its question, so that the next q quits.
  is_asking_to_quit: Bool = false,
  is_showing_help: Bool = false,
  // The list of puzzles, while it's open.
  listing: Listing? = none,
  has_save_failed: Bool = false,
}

pub fn App.new(number: PuzzleNumber = 1, seed: u64 = 0) -> App {
  App { seed, number, game: PuzzleId.of(number, seed).new_game() }
}

pub fn App.id(self) -> PuzzleId { PuzzleId.of(@number, @seed) }

// This is none unless the puzzle has been opened.
fn App.game_of(self, id: PuzzleId) -> Game? {
  if id == @id() { @game } else { @set_aside.get(id).map(other => other.value) }
}

pub fn App.tip(self) -> Text {
  level =
    levels.all.get(@number - 1) else return "Kneaded from seed {@seed}. Was it torn on the way?"
  level.tip
}

pub fn App.total_stars(self) -> Int {
  var total = @game.best_stars
  for id, other in @set_aside {
    if id.is_in_series(@seed) { total += other.best_stars }
  }

  total
}

// Every key but q comes through here, so this is the one place where q's question is withdrawn.
pub fn App.perform(edit self, command: Command) {
  // The question only stays up if nothing has changed.
  claim if @is_asking_to_quit { identical(self, old self) }

  if @ignores(command) { return }

  @is_asking_to_quit = false
  match command {
    :move_cursor(right, down) => @move_cursor(right, down)
    :jump => @jump()
    :lift_or_place => @lift_or_place()
    :finish => @finish()
    :undo => @undo()
    :start_over => @start_over()
    :call_out => @call_out()
    :hint => @hint()
    :next_puzzle => @go_to(@number + 1, @seed)
    :previous_puzzle => @go_to(@number - 1, @seed)
    :toggle_help => @is_showing_help = not @is_showing_help
    :open_list => @open_list()
    :move_selection(down) => if edit @listing is some(listing) { listing.move_selection(down) }
    :jump_selection => if edit @listing is some(listing) { listing.jump() }
    :go_to_selection => @go_to_selection()
    :close_list => @listing = none
  }
}

// Whether the command has nothing to do, and so leaves even the notice and q's question alone.
fn App.ignores(self, command: Command) -> Bool {
  match command {
    :next_puzzle => @number == Int.max_value()
    :previous_puzzle => @number == 1
    :start_over => @game.is_at_start() and not @game.is_over()
    else => false
  }
}

// Returns whether to quit now. This asks first if there's progress to lose.
pub fn App.request_quit(edit self, is_saved: Bool) -> Bool {
  // One press quits just if the game is saved, or no puzzle has a star or anything to undo.
  // Otherwise the second does.
  claim result
    == (is_saved
      or (old self).is_asking_to_quit
      or (is_untouched(@game) and every _, other in @set_aside { is_untouched(other.value) }))
  claim result or identical(self, App { ..old self, notice: none, is_asking_to_quit: true })

  has_progress = @game.has_progress() or @set_aside.any((_, other) => other.has_progress())
  if is_saved or not has_progress or @is_asking_to_quit { return true }

  // The question takes the place of any notice, for good.
  (@notice, @is_asking_to_quit) = (none, true)
  false
}

spec fn is_untouched(game: Game) -> Bool {
  game.best_stars <= 0 and not game.can_undo() and game.clay() == game.puzzle.start
}

pub fn App.go_to(edit self, number: PuzzleNumber, seed: u64) {
  claim @number == number and @seed == seed
  claim @cursor == if @id() == (old self).id() { old @cursor } else { middle }

  // Every puzzle is kept as it was left, and no other is opened.
  claim every id: PuzzleId {
    @game_of(id) == (old self).game_of(id) or (id == @id() and (old self).game_of(id) is none)
  }

  (left, wanted) = (@id(), PuzzleId.of(number, seed))
  (@number, @seed) = (number, seed)
  if wanted == left { return }

  opened = if @set_aside.swap_remove(wanted) is some(kept) { kept.value } else { wanted.new_game() }
  @set_aside[left] = Frozen.of(replace(edit @game, opened))
  (@cursor, @notice) = (middle, none)
}

// The cursor stops at the board's edge.
fn App.move_cursor(edit self, right: Int, down: Int) {
  @notice = none
  if Square.at(@cursor.column + right, @cursor.row + down) is some(square) { @cursor = square }
}

// Goes to the next safe square that differs from the target, in reading order.
fn App.jump(edit self) {
  @notice = none
  (clay, target) = (@game.clay(), @game.puzzle.target.figure)
  useful = clay.safe_squares().filter(square => clay.figure.at(square) != target.at(square))
  next = useful.first_where(square => square.index() > @cursor.index()) else useful.first()
  if next is some(square) { @cursor = square } else { @notice = :needs_detour }
}

fn App.lift_or_place(edit self) {
  // The square under the cursor moves if it's safe. If it isn't, the player is told why.
  claim if (old @game).clay().can_move(old @cursor) {
    @game.clay() == (old @game).clay().moved(old @cursor) and @notice is none
  } else {
    @game.clay() == (old @game).clay() and @notice is :refused(_)
  }

  @notice = none
  @game.move(@cursor) catch refusal { @notice = :refused(refusal) }
}

fn App.finish(edit self) {
  @notice = none
  @game.finish() catch refusal { @notice = :not_finished(refusal) }
}

fn App.undo(edit self) {
  @notice = none
  match @game.undo() {
    some(:step(square)) => @cursor = square
    some(:restart) => {}
    none => @notice = :nothing_to_undo
  }
}

fn App.start_over(edit self) {
  @notice = if @game.start_over() { :started_over } else { none }
}

fn App.call_out(edit self) {
  @game.call_out()
  @notice = if @game.is_over() { none } else { :wrong_call }
}

fn App.hint(edit self) {
  hint = @game.hint()
  if hint is :move(square) { @cursor = square }
  @notice = :hinted(hint)
}

// The drawn puzzles, this series' kneaded ones that have been opened, and the lowest that hasn't.
fn App.listed_numbers(self) -> List<PuzzleNumber> {
  var numbers = Set<PuzzleNumber>()
  for number in 1..=levels.all.size { numbers.add(number) }
  numbers.add(@number)
  for id, _ in @set_aside {
    if id.is_in_series(@seed) { numbers.add(id.number) }
  }

  var unopened: PuzzleNumber = 1
  while numbers.has(unopened) { unopened += 1 }
  numbers.add(unopened)
  numbers.keys().sorted()
}

fn App.open_list(edit self) {
  // Listing a puzzle doesn't open it.
  claim identical(self, App { ..old self, listing: @listing })

  rows = @listed_numbers().map(number => {
    id = PuzzleId.of(number, @seed)
    Row.of(number, @game_of(id) else id.new_game())
  })

  selected = rows.find_where(row => row.number == @number) else panic("this puzzle is listed")
  @listing = Listing { rows, selected }
}

fn App.go_to_selection(edit self) {
  if @listing.take() is some(listing) { @go_to(listing.selected_row().number, @seed) }
}
