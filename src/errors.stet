// The lines that the program writes to standard error.
import io
import ./save_folder { Problem }

// Why the saved game can't be used.
pub type StartRefusal = no_home | bad_folder(Path, Problem)

// Returns the exit code.
pub fn report(message: LogLine) -> u8 { io.report(1, "doughnut: {message}") }

// Returns the exit code.
pub fn report_refusal(refusal: StartRefusal) -> u8 {
  report("{refusal_text(refusal)}. Use --no-save to play without saving.")
}

fn refusal_text(refusal: StartRefusal) -> LogLine {
  match refusal {
    :no_home => "can't find the folder ~/.doughnut without HOME"
    :bad_folder(folder, :not_made(e)) => "can't make the folder {folder}: {e}"
    :bad_folder(folder, :unreadable(e)) => "can't read the folder {folder}: {e}"
    :bad_folder(folder, :in_use) => "another copy is using the folder {folder}"
    :bad_folder(folder, :damaged) => "the game in the folder {folder} is damaged"
  }
}

pub fn report_unsaved(failure: io.Error) {
  Log.line("doughnut: the game wasn't saved: {save_failure_text(failure)}")
}

fn save_failure_text(failure: io.Error) -> LogLine {
  if failure.reason is :changed { "something else changed the saved game" } else { "{failure}" }
}
