// Times the built program on a game of 500 finished puzzles, and then kills it and resumes.
import exec
import tasks
import /src/app { App }
import /src/save_folder { SaveFolder }
import ./terminals

fn save_long_game() {
  var app = App.new(seed: 5)
  for _ in 0..500 {
    if app.game.puzzle.route() is some(route) {
      for square in reverse route.steps { app.game.move(square) }
    } else {
      app.perform(:call_out)
    }

    app.perform(:next_puzzle)
  }

  var folder = SaveFolder.open("kept")
  folder.save(app)
}

fn play_and_kill() {
  var game = terminals.start()
  game.expect_within(1s, "", "1,500 stars in all")
  game.expect_within(1s, "l", "502 From Lump")
  game.expect_within(1s, "l", "Hand: empty")
  game.expect_within(100ms, "\t ", "Hand: full")
  game.expect_within(100ms, "\t ", "Moves: 1")

  _ = tasks.sleep(1s)
  game.kill()
}

fn expect_series() {
  printed = exec.output("{terminals.program()} --save kept --series", timeout: 10s)
  if printed != "seed 5: 488 opened, 1461 stars, current\n" { panic("it printed {printed}") }
}

fn main() {
  save_long_game()
  expect_series()
  play_and_kill()

  var game = terminals.start()
  game.wait_for("Moves: 1")
  game.quit()
}
