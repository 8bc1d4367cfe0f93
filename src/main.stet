// doughnut
//
// Runs the puzzle on the terminal until the player quits.
import cli
import io
import screen_io { ScreenIo }
import terminal
import extra/term_ui as ui
import ./app { App, PuzzleNumber }
import ./view

// A puzzle: reshape clay without tearing it or changing its holes.
data Options {
  puzzle: PuzzleNumber = 1,  // begin at this puzzle
  seed: u64?,                // repeat the kneaded puzzles of an earlier game
}

Options is cli.Cli { puzzle as "--puzzle N", seed as "--seed N" }

// A seed is shown on the screen, so a fresh one is kept short enough to type.
const fresh_seeds = 1_000_000

// How long the program has to finish after a signal such as SIGTERM.
const time_to_stop = 5s

// Takes over the terminal, runs the view until it ends, and then puts the terminal back.
fn run_on_screen(edit app: App) -> ui.Ending {
  (ending, received) = terminal.full_screen(time_to_stop, screen => with ScreenIo = screen.io() {
    ui.run(
      edit app,
      ui.Options { uses_mouse: false, uses_alt: false },
      (edit draft, edit provider) => with ui.View = edit provider { view.show(edit draft) },
    )
  })

  // If a signal stopped the program, it exits by that signal once main has returned.
  if received is some(signal) { Signals.exit_with_signal(signal) }
  ending
}

fn main() -> u8 {
  options = cli.read<Options>("doughnut") catch e { return cli.report(e) }
  var app = App.new(options.puzzle, options.seed else u64(Random.below(fresh_seeds)))
  ending = run_on_screen(edit app) catch e {
    return io.report(1, "doughnut: can't use the terminal: {e}")
  }

  match ending {
    :quit => 0
    :interrupted => 130  // as a shell reports Ctrl-C
  }
}
