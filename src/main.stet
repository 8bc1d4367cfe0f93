// doughnut
//
// Runs the puzzle on the terminal until the player quits.
import cli
import io
import screen_io { ScreenIo }
import settings
import tasks
import terminal
import extra/term_ui as ui
import ./app { App, PuzzleNumber }
import ./autosave { Saves, Tray }
import ./save_folder { Problem, SaveFolder }
import ./series
import ./view

// A puzzle: reshape clay without tearing it or changing its holes.
// Your game is kept in ~/.doughnut, and carries on where you left it.
data Options {
  puzzle: PuzzleNumber?,  // go to this puzzle
  seed: u64?,             // switch to this series of kneaded puzzles
  save: cli.File?,        // keep the game in this folder instead of ~/.doughnut
  no_save: Bool,          // don't read or write a saved game
  series: Bool,           // list the saved game's series, and don't play
}
  where save is none or not no_save, "--save and --no-save can't be used together",
    not series or (puzzle is none and seed is none and not no_save),
    "--series can't be used with --puzzle, --seed or --no-save"

Options is cli.Cli {
  puzzle as "--puzzle N", seed as "--seed N", save as "--save FOLDER"
}

// A seed is shown on the screen, so a fresh one is kept short enough to type.
const fresh_seeds = 1_000_000

// How long the program has to finish after a signal such as SIGTERM.
const time_to_stop = 5s

// Returns none if there's no home folder to keep the game under.
fn Options.folder(self) -> Path? {
  if @save is some(chosen) {
    // A Path that ends in /. can't take a slash, as the lock needs. This way the dot is dropped.
    return if chosen.text().ends_with("/.") { "{chosen.setting()}/" } else { chosen.path() }
  }

  settings.path("HOME/.doughnut") catch _ { none }
}

fn Options.applied_to(self, take saved: App?) -> App {
  var app = saved else return App.new(@puzzle else 1, @seed else u64(Random.below(fresh_seeds)))
  app.go_to(@puzzle else app.number, @seed else app.seed)
  app
}

fn screen_options() -> ui.Options { ui.Options { uses_mouse: false, uses_alt: false } }

fn run_unsaved(edit app: App) -> ui.Ending {
  ui.run(edit app, screen_options(), (edit draft, edit provider) => with ui.View = edit provider {
    view.show(edit draft)
  })
}

fn show_and_save(edit app: App) {
  // Ctrl-Z stops the task that saves too, perhaps for good.
  ui.intercept_keys(event => {
    if event is :key(:char('z'), :ctrl) { _ = autosave.save_now(app) }
    false
  })

  app.has_save_failed = Saves.has_failed()
  view.show(edit app, save: latest => autosave.save_now(latest))
  Saves.offer(app)
}

fn run_and_save(edit app: App, edit folder: SaveFolder) -> ui.Ending {
  options = ui.Options { ..screen_options(), redraw_on: autosave.has_news }
  ending = with Saves = Tray {} {
    tasks.cancel_when_with(
      edit folder,
      () => ui.run(edit app, options, (edit draft, edit provider) => with ui.View = edit provider {
        show_and_save(edit draft)
      }),
      lent => autosave.keep_saving(edit lent),
    )
  }

  as_cleanup(() => folder.save(app)) catch e {
    Log.line("doughnut: the game wasn't saved: {save_failure_text(e)}")
  }

  ending
}

fn save_failure_text(failure: io.Error) -> LogLine {
  if failure.reason is :changed { "something else changed the saved game" } else { "{failure}" }
}

// Takes over the terminal until `run` ends, and returns the exit code.
fn on_screen(run: fn(terminal.Screen) -> ui.Ending) -> u8 {
  (ending, received) = terminal.full_screen(time_to_stop, screen => run(screen)) catch e {
    return io.report(1, "doughnut: can't use the terminal: {e}")
  }

  // If a signal stopped the program, it exits by that signal once main has returned.
  if received is some(signal) { Signals.exit_with_signal(signal) }
  match ending {
    :quit => 0
    :interrupted => 130  // as a shell reports Ctrl-C
  }
}

fn problem_text(problem: Problem, folder: Path) -> LogLine {
  match problem {
    :not_made(e) => "can't make the folder {folder}: {e}"
    :unreadable(e) => "can't read the folder {folder}: {e}"
    :in_use => "another copy is using the folder {folder}"
    :damaged => "the game in the folder {folder} is damaged"
  }
}

fn refuse(reason: LogLine) -> u8 {
  io.report(1, "doughnut: {reason}. Use --no-save to play without saving.")
}

fn print_series(saved: App?) -> u8 {
  app = saved else return 0
  for line in series.lines(app) { Console.print(line) }
  0
}

fn use_saved_game(options: Options) -> u8 {
  // A start that's refused leaves the game untouched.
  claim before run_and_save(_, _) { SaveFolder.open returned _ and SaveFolder.load returned _ }
  claim never uses files except [run_and_save, io.make_folders, io.lock, io.read]

  // --series writes no game.
  claim if options.series { run_and_save never called }

  path = options.folder() else return refuse("can't find the folder ~/.doughnut without HOME")
  var folder = SaveFolder.open(path) catch e { return refuse(problem_text(e, path)) }
  saved = folder.load() catch e { return refuse(problem_text(e, path)) }
  if options.series { return print_series(saved) }

  var app = options.applied_to(saved)
  on_screen(screen => with ScreenIo = screen.io() { run_and_save(edit app, edit folder) })
}

fn play(options: Options) -> u8 {
  // With --no-save, nothing is read or written.
  claim never uses files except [use_saved_game]
  claim if options.no_save { use_saved_game never called }

  if not options.no_save { return use_saved_game(options) }

  var app = options.applied_to(none)
  on_screen(screen => with ScreenIo = screen.io() { run_unsaved(edit app) })
}

pub fn main() -> u8 {
  options = cli.read<Options>("doughnut") catch e { return cli.report(e) }
  play(options)
}
