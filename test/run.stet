// Types into the built program, PROGRAM, on a terminal of its own, and checks what it draws.
// It wins each drawn puzzle and some kneaded ones by following hints, each after a long wander.
// The kneaded ones differ from run to run, but a failure prints the screen, which has their seed.
import exec
import net
import random
import extra/tui
import ./terminals { wait_for }

const puzzle_count = 20

// Random keys that move the cursor and the clay. They're too few to fill the terminal's buffer.
fn wandering(edit rng: random.Rng) -> List<u8> {
  keys = "wasdwasd\t   "
  List.filled_by(600, _ => keys[rng.below(keys.size)])
}

// Once the help page shows, the keys before it have all been handled.
fn wait_for_keys(terminal: net.Conn, edit screen: tui.Pane) {
  terminal.add("?".bytes)
  wait_for(terminal, edit screen, "Esc back")
  terminal.add("?".bytes)
  wait_for(terminal, edit screen, "previous   ")  // The keys are drawn after the message.
}

// Nothing is drawn while keys are waiting, and 20 hints may take the 10 s that `wait_for` allows.
fn follow_hints(terminal: net.Conn, edit screen: tui.Pane) {
  for _ in 0..400 by 20 {
    terminal.add("h ".repeat(20).bytes)
    wait_for_keys(terminal, edit screen)
  }
}

// The first hint after a wander has the most to search.
fn expect_quick_hint(terminal: net.Conn, edit screen: tui.Pane) {
  wait_for_keys(terminal, edit screen)
  if screen.frame(0).text().contains("It matches") { return }

  asked = Clock.monotonic()
  terminal.add("h".bytes)
  wait_for(terminal, edit screen, "Hint:")
  taken = Clock.monotonic() - asked
  if taken > 500ms { panic("a hint took {taken}, for {screen.frame(0).text()}") }
}

fn main() {
  child = terminals.start()
  terminal = Exec.stream(child, :input) else panic("it has no terminal")
  var screen = tui.Pane.new(80, 24, 0)
  wait_for(terminal, edit screen, "From Brick to Boot")

  var rng = random.new(1)
  for number in 1..=puzzle_count {
    terminal.add(wandering(edit rng))
    expect_quick_hint(terminal, edit screen)
    follow_hints(terminal, edit screen)
    terminal.add("!".bytes)
    wait_for(terminal, edit screen, "n next puzzle")
    terminal.add("n".bytes)
    wait_for(terminal, edit screen, "{number + 1}. From")
  }

  terminals.quit(child, terminal)
}
