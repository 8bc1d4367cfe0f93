test "all series share the drawn puzzles, and a kneaded one waits in its own" {
  var app = App.new(4, seed: 5)
  app.perform(:call_out)
  app.go_to(19, seed: 5)
  app.perform(:call_out)
  expect app.total_stars() == 6

  app.go_to(19, seed: 6)
  expect app.game == App.new(19, seed: 6).game and app.total_stars() == 3
  app.go_to(4, seed: 6)
  expect app.game.is_over() and app.total_stars() == 3
  app.go_to(19, seed: 5)
  expect app.game.is_over() and app.total_stars() == 6
}

test "another seed centers the cursor only if it's another puzzle" {
  (number, column) = each((13, 9), (14, 8))
  var app = App.new(number, seed: 5)
  app.move_cursor(1, 0)
  app.go_to(number, seed: 6)
  expect app.cursor == Square { column, row: 6 }
}

fn App.listed(edit self) -> List<Row> {
  @open_list()
  (@listing else panic("it was just opened")).rows
}

test "the list has the drawn puzzles, this series' opened ones and the lowest other" {
  var app = App.new(17, seed: 5)
  for (number, seed) in [(15, 6), (20, 6), (14, 5), (2, 5)] { app.go_to(number, u64(seed)) }
  for _ in 0..2 {
    expect app.listed().map(row => row.number) == List.filled_by(15, index => index + 1) + [17]
  }
}

test "a row says how its puzzle stands now, whatever its best stars" {
  var app = App.new(4)
  app.perform(:jump)
  app.perform(:lift_or_place)
  app.perform(:start_over)
  expect app.listed()[3] is Row { best_stars: 0, standing: :begun, .. }
  app.perform(:call_out)
  expect app.listed()[3] is Row { best_stars: 3, standing: :called_out, .. }
  app.perform(:start_over)
  expect app.listed()[3] is Row { best_stars: 3, standing: :untouched, .. }
}

fn Game.play_perfectly(edit self) {
  @start_over()
  if @puzzle.route() is some(route) {
    for square in reverse route.steps { @move(square) }
  } else {
    @call_out()
  }
}

// The first time through may be needed to forgive help.
fn can_raise_stars(take game: Game) -> Bool {
  before = game.best_stars
  for _ in 0..2 { game.play_perfectly() }
  game.best_stars > before
}

type Deed = hint | call_out | restart | undo | step | solve
type Deeds = List<Deed> where it.size <= 12

fn App.carry_out(edit self, deed: Deed) {
  if @game.is_over() and deed is not :restart { return }
  match deed {
    :hint => @hint()
    :call_out => @call_out()
    :restart => @start_over()
    :undo => @undo()
    :step => {
      @jump()
      @lift_or_place()
    }
    :solve => @game.play_perfectly()
  }
}

test "whatever I've done in a puzzle, the list's jump stops there just if I could win a star" (
  deeds: Deeds,
) {
  set_time_limit(120s)

  // Puzzle 2 is possible, and puzzle 4 isn't.
  for number in [2, 4] {
    var app = App.new(number)
    for deed in deeds { app.carry_out(deed) }
    expected = if can_raise_stars(app.game) { number } else { number + 1 }

    app.perform(:previous_puzzle)
    app.perform(:open_list)
    app.perform(:jump_selection)
    expect app.listing?.selected_row().number == expected
  }
}
