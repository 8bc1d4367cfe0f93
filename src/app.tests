test "all series share the drawn puzzles, and a kneaded one waits in its own" {
  var app = App.new(4, seed: 5)
  app.call_out()
  app.go_to(19, seed: 5)
  app.call_out()
  expect app.total_stars() == 6

  app.go_to(19, seed: 6)
  expect app.game == App.new(19, seed: 6).game and app.total_stars() == 3
  app.go_to(4, seed: 6)
  expect app.game.is_over() and app.total_stars() == 3
  app.go_to(19, seed: 5)
  expect app.game.is_over() and app.total_stars() == 6
}

test "another seed centers the cursor only if it's another puzzle" {
  (number, column) = each((13, 9), (14, 8))
  var app = App.new(number, seed: 5)
  app.move_cursor(1, 0)
  app.go_to(number, seed: 6)
  expect app.cursor == Square { column, row: 6 }
}
