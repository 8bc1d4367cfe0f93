// The terminal, while the game is on it.
import screen_io { ScreenIo }
import tasks
import terminal
import extra/term_ui as ui
import ./app { App }
import ./errors

// How long the program has to finish after a signal such as SIGTERM.
const time_to_stop = 5s

// Takes over the terminal until `run` ends, and returns the exit code.
pub fn take_over(run: fn(terminal.Screen) -> ui.Ending) -> u8 {
  (ending, received) = terminal.full_screen(time_to_stop, screen => run(screen)) catch e {
    return errors.report("can't use the terminal: {e}")
  }

  // If a signal stopped the program, it exits by that signal once main has returned.
  if received is some(signal) { Signals.exit_with_signal(signal) }
  match ending {
    :quit => 0
    :interrupted => 130  // as a shell reports Ctrl-C
  }
}

// Calls `show` after each key, and whenever `redraw_on` wakes, until the player quits.
pub fn run_view(
  screen: terminal.Screen,
  edit app: App,
  redraw_on: tasks.Notify? = none,
  show: concurrent fn(edit App, edit ui.ViewProvider),
) -> ui.Ending {
  options = ui.Options { uses_mouse: false, uses_alt: false, redraw_on }
  with ScreenIo = screen.io() { ui.run(edit app, options, show) }
}
