// The command line, and the folder and the game that it asks for.
import cli
import settings
import ./app { App, PuzzleNumber }

// A puzzle: reshape clay without tearing it or changing its holes.
// Your game is kept in ~/.doughnut, and carries on where you left it.
pub data Options {
  puzzle: PuzzleNumber?,  // go to this puzzle
  seed: u64?,             // switch to this series of kneaded puzzles
  save: cli.File?,        // keep the game in this folder instead of ~/.doughnut
  no_save: Bool,          // don't read or write a saved game
  series: Bool,           // list the saved game's series, and don't play
}
  where save is none or not no_save, "--save and --no-save can't be used together",
    not series or (puzzle is none and seed is none and not no_save),
    "--series can't be used with --puzzle, --seed or --no-save"

pub Options is cli.Cli {
  puzzle as "--puzzle N", seed as "--seed N", save as "--save FOLDER"
}

// A seed is shown on the screen, so a fresh one is kept short enough to type.
const fresh_seeds = 1_000_000

// Returns none if there's no home folder to keep the game under.
pub fn Options.folder(self) -> Path? {
  if @save is some(chosen) {
    // A Path that ends in /. can't take a slash, as the lock needs. This way the dot is dropped.
    return if chosen.text().ends_with("/.") { "{chosen.setting()}/" } else { chosen.path() }
  }

  settings.path("HOME/.doughnut") catch _ { none }
}

pub fn Options.applied_to(self, take saved: App?) -> App {
  var app = saved else return App.new(@puzzle else 1, @seed else u64(Random.below(fresh_seeds)))
  app.go_to(@puzzle else app.number, @seed else app.seed)
  app
}
