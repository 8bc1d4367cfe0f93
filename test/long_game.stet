// Times the built program on a game of 500 finished puzzles, and then kills it and resumes.
import exec
import tasks
import extra/tui
import /src/app { App }
import /src/save_folder { SaveFolder }
import ./terminals { expect_within, wait_for }

fn save_long_game() {
  var app = App.new(seed: 5)
  for _ in 0..500 {
    if app.game.puzzle.route() is some(route) {
      for square in reverse route.steps { app.game.move(square) }
    } else {
      app.call_out()
    }

    app.turn(1)
  }

  var folder = SaveFolder.open("kept")
  folder.save(app)
}

fn play_and_kill() {
  child = terminals.start()
  terminal = Exec.stream(child, :input) else panic("it has no terminal")
  var screen = tui.Pane.new(80, 24, 0)
  expect_within(1s, terminal, edit screen, "", "1,500 stars in all")
  expect_within(1s, terminal, edit screen, "l", "502 From Lump")
  expect_within(1s, terminal, edit screen, "l", "Hand: empty")
  expect_within(100ms, terminal, edit screen, "\t ", "Hand: full")
  expect_within(100ms, terminal, edit screen, "\t ", "Moves: 1")

  _ = tasks.sleep(1s)
  _ = exec.stop(child, :kill, 5s)
}

fn expect_series() {
  program = Env.get("PROGRAM") else panic("PROGRAM isn't set")
  printed = exec.output("{program} --save kept --series", timeout: 10s)
  if printed != "seed 5: 488 opened, 1461 stars, current\n" { panic("it printed {printed}") }
}

fn main() {
  save_long_game()
  expect_series()
  play_and_kill()

  child = terminals.start()
  terminal = Exec.stream(child, :input) else panic("it has no terminal")
  var screen = tui.Pane.new(80, 24, 0)
  wait_for(terminal, edit screen, "Moves: 1")
  terminals.quit(child, terminal)
}
