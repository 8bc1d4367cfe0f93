// Helpers for the scripts, which run the built program, PROGRAM, on a terminal of its own.
import exec
import net
import tasks
import extra/tui

// The running program, and an emulator that its output is played on.
pub type Running { child: exec.Child, terminal: net.ConnId, screen: tui.Pane }

pub fn program() -> Setting { Env.get("PROGRAM") else panic("PROGRAM isn't set") }

// The program keeps its game in the folder `kept`.
pub fn start() -> Running {
  options = exec.Start {
    input: :terminal,
    output: :terminal,
    rows: 24,
    columns: 80,
    input_permit: exec.any_input(),
  }

  :started(child) = exec.start("{program()} --save kept", options) else panic("it didn't start")
  terminal = Exec.stream(child, :input) else panic("it has no terminal")
  Running { child, terminal, screen: tui.Pane.new(options.columns, options.rows, 0) }
}

pub fn Running.text(self) -> Text { @screen.frame(0).text() }

pub fn Running.press(self, keys: [u8]) { @terminal.add(keys) }

// Reads the program's output until the screen shows `text`.
pub fn Running.wait_for(edit self, text: Str) {
  while not @text().contains(text) {
    output = tasks.limit_waits(10s, () => @terminal.next()) catch _ { none }
    _ = @screen.push(output else panic("it didn't show {text}, but {@text()}"))
  }
}

pub fn Running.expect_within(edit self, limit: Duration, keys: Str, text: Str) {
  typed = Clock.monotonic()
  @press(keys)
  @wait_for(text)
  taken = Clock.monotonic() - typed
  if taken > limit { panic("it took {taken} to show {text}, in {@text()}") }
}

pub fn Running.quit(self) {
  @press("q")

  // Read to the end, since it can't end while the terminal's buffer is full.
  while tasks.limit_waits(10s, () => @terminal.next()) is not none {}
  if not exec.wait_for_end(@child) is :exited(0) { panic("it didn't end cleanly") }
}

pub fn Running.kill(self) { _ = exec.stop(@child, :kill, 5s) }
