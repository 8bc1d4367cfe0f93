// doughnut
//
// Runs the puzzle on the terminal until the player quits, or lists the saved game's series.
import cli
import io
import ./app { App }
import ./autosave { run_and_save }
import ./errors { StartRefusal }
import ./full_screen
import ./options { Options }
import ./save_folder { SaveFolder }
import ./series
import ./view

// The game is none if nothing has been saved in the folder yet.
fn open_saved_game(options: Options) -> (SaveFolder, App?) {
  path = options.folder() else fail StartRefusal.no_home
  folder = SaveFolder.open(path) catch e { fail StartRefusal.bad_folder(path, e) }
  saved = folder.load() catch e { fail StartRefusal.bad_folder(path, e) }
  (folder, saved)
}

fn print_series(options: Options) -> u8 {
  // --series writes no game.
  claim never uses files except [io.make_folders, io.lock, io.read]

  (_folder, saved) = open_saved_game(options) catch e { return errors.report_refusal(e) }
  app = saved else return 0
  for line in series.lines(app) { Console.print(line) }
  0
}

fn play_saved(options: Options) -> u8 {
  // A start that's refused leaves the game untouched.
  claim before run_and_save(_, _, _) { SaveFolder.open returned _ and SaveFolder.load returned _ }
  claim never uses files except [run_and_save, io.make_folders, io.lock, io.read]

  var (folder, saved) = open_saved_game(options) catch e { return errors.report_refusal(e) }
  var app = options.applied_to(saved)
  full_screen.take_over(screen => run_and_save(screen, edit app, edit folder))
}

fn play_unsaved(options: Options) -> u8 {
  var app = options.applied_to(none)
  full_screen.take_over(screen => full_screen.run_view(screen, edit app, show: view.show_unsaved))
}

fn carry_out(options: Options) -> u8 {
  // With --no-save, nothing is read or written.
  claim never uses files except [print_series, play_saved]
  claim if options.no_save { print_series never called and play_saved never called }

  // --series doesn't play, so it saves nothing.
  claim if options.series { play_saved never called }

  if options.no_save { return play_unsaved(options) }
  if options.series { print_series(options) } else { play_saved(options) }
}

pub fn main() -> u8 {
  options = cli.read<Options>("doughnut") catch e { return cli.report(e) }
  carry_out(options)
}
