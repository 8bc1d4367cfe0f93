// These tests run the real main on a fake terminal. Time is simulated, so waiting takes no time.
import sockets { FakeSignals }
import system { FakeDisk, FakeEnv, FakeLog, FakeStdin, FakeStdout }
import unix { FakeTerminal }
import extra/tui

fn env_with_home() -> FakeEnv {
  var env = FakeEnv.new()
  env.vars["HOME"] = "/home/me"
  env
}

with Env = env_with_home(),
  Fs, Disk, FileInfo, FileControl = FakeDisk.new(),
  Log = FakeLog.new(),
  Signals = FakeSignals.new(),
  Stdin = FakeStdin { input: [], stays_open: true },
  Stdout, Console = FakeStdout.new(),
  Terminal = FakeTerminal.new()

// Plays the output on a terminal emulator, up to where the program leaves the full screen.
fn last_screen() -> Text {
  var pane = tui.Pane.new(80, 24, 0)
  _ = pane.push(Stdout.out.cut_bytes("\x1b[?1049l").0)
  pane.frame(0).text()
}

test "q quits, and the terminal is put back" {
  // If the q were lost, the program would rightly keep running.
  run_as_written()
  Stdin.after(2s, "q")
  expect main() == 0 and Terminal.mode is :normal
  expect Stdout.out.contains("Brick")
}

test "Ctrl-C isn't a success" {
  run_as_written()
  Stdin.after(1s, "\x03")
  expect main() == 130
}

test "the terminal is put back after SIGTERM" {
  run_as_written()  // If the signal were lost, the program would rightly keep running.
  Signals.after(1s, :term)
  _ = main()
  expect Terminal.mode is :normal and Signals.exit_signal == :term
}

test "it says so if there's no terminal" {
  Terminal.attached = false
  expect main() == 1 and Log.lines.any(line => line.contains("can't use the terminal"))
}

test "--puzzle and --seed choose where to begin" {
  run_as_written()
  Env.arguments = ["--puzzle", "20", "--seed", "42"]
  Stdin.after(1s, "q")
  expect main() == 0
    and last_screen().contains("20. From Lump")
    and last_screen().contains("seed 42.")
}

test "there's no puzzle 0" {
  Env.arguments = ["--puzzle", "0"]
  expect main() == 2 and Terminal.mode is :normal
}

test "--save with --no-save is a usage error" {
  Env.arguments = ["--save", "folder", "--no-save"]
  run_as_written()
  expect main() == 2 and not Fs.is_folder("folder")
}

test "--series with --puzzle, --seed or --no-save is a usage error" {
  Env.arguments = each("--seed 5", "--puzzle 14", "--no-save").words().map(word => copy word)
  Env.arguments.push("--series")
  run_as_written()
  expect main() == 2 and not Fs.is_folder("/home/me/.doughnut")
  expect Log.lines.any(line => line.contains("--series can't be used with"))
}
