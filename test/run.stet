// Types into the built program, PROGRAM, on a terminal of its own, and checks what it draws.
// It wins each drawn puzzle and some kneaded ones by following hints, each after a long wander.
// The kneaded ones differ from run to run, but a failure prints the screen, which has their seed.
import exec
import net
import random
import extra/tui
import ./terminals { wait_for }

const puzzle_count = 20

// Random keys that move the cursor and the clay. They're too few to fill the terminal's buffer.
fn wandering(edit rng: random.Rng) -> List<u8> {
  keys = "wasdwasd\t   "
  List.filled_by(600, _ => keys[rng.below(keys.size)])
}

// The first hint after a wander has the most to search.
fn expect_quick_hint(terminal: net.Conn, edit screen: tui.Pane) {
  // Once the help page shows, the keys before it have all been handled.
  terminal.add("?".bytes)
  wait_for(terminal, edit screen, "Esc back")
  terminal.add("?".bytes)
  wait_for(terminal, edit screen, "previous   ")  // The keys are drawn after the message.
  if screen.frame(0).text().contains("It matches") { return }

  asked = Clock.monotonic()
  terminal.add("h".bytes)
  wait_for(terminal, edit screen, "Hint:")
  taken = Clock.monotonic() - asked
  if taken > 500ms { panic("a hint took {taken}, for {screen.frame(0).text()}") }
}

fn main() {
  child = terminals.start()
  terminal = Exec.stream(child, :input) else panic("it has no terminal")
  var screen = tui.Pane.new(80, 24, 0)
  wait_for(terminal, edit screen, "From Brick to Boot")

  var rng = random.new(1)
  for number in 1..=puzzle_count {
    terminal.add(wandering(edit rng))
    expect_quick_hint(terminal, edit screen)
    terminal.add(concat(["h ".repeat(400), "!"]))
    wait_for(terminal, edit screen, "n next puzzle")
    terminal.add("n".bytes)
    wait_for(terminal, edit screen, "{number + 1}. From")
  }

  terminals.quit(child, terminal)
}
