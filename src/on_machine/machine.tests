// Helpers for the tests in this folder, which run copies of the whole program, in turn or at once,
// on a simulated machine.
import extra/tui
import server/scenarios { HostProcess, becomes_true, start_command, wait }
import /src/main
import /src/screens { play }

pub const home_game = "/home/me/.doughnut/game"
pub const kept_game = "kept/game"

pub fn on_machine(scene: fn()) {
  scenarios.run(main.main, autostart: false, settings: ["HOME=/home/me"], scene)
}

pub fn screen_of(game: HostProcess) -> Text {
  var pane = tui.Pane.new(80, 24, 0)
  _ = pane.push(game.terminal_output().bytes)
  pane.frame(0).text()
}

pub fn press(game: HostProcess, keys: Str) -> Text {
  game.type_text(keys)
  wait(250ms)
  screen_of(game)
}

pub fn begin(arguments: Str = "") -> HostProcess {
  game = start_command(arguments, has_terminal: true)
  expect becomes_true(1s, () => screen_of(game).contains("q quit"))
  game
}

pub fn quit(game: HostProcess, keys: Str = "") {
  game.type_text("{keys}q")
  expect game.wait_for_exit(1s) == 0
}

pub fn expect_refusal(arguments: Str, reason: Str, folder: Str) {
  game = start_command(arguments, has_terminal: true)
  expect game.wait_for_exit(1s) == 1
  said = game.stderr()
  expect said.lines().size == 1 and said.contains(reason)
  expect said.contains(folder) and said.contains("--no-save")
}

pub fn play_three_puzzles() {
  quit(begin("--seed 5 --puzzle 4"), "!")
  quit(begin("--puzzle 19"), "!")
  quit(begin("--puzzle 16"), play(16))
}

// Expects the game in the folder `kept` to be saved within two seconds, with no key pressed, and so
// to come back with this status after a kill.
pub fn expect_saved_unprompted(game: HostProcess, status: Str) {
  wait(2s)
  expect not screen_of(game).contains("Not saved")

  again = kill_and_resume(game)
  expect screen_of(again).contains(status)
  quit(again)
}

fn kill_and_resume(game: HostProcess) -> HostProcess {
  game.signal(:kill)
  expect game.wait_for_exit(1s) is not none
  begin("--save kept")
}
