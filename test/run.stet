// Types into the built program, PROGRAM, on a terminal of its own, and checks what it draws.
// It wins each drawn puzzle and some kneaded ones by following hints, each after a long wander.
// The kneaded ones differ from run to run, but a failure prints the screen, which has their seed.
import random
import ./terminals { Running }

const puzzle_count = 20

// Random keys that move the cursor and the clay. They're too few to fill the terminal's buffer.
fn wandering(edit rng: random.Rng) -> List<u8> {
  keys = "wasdwasd\t   "
  List.filled_by(600, _ => keys[rng.below(keys.size)])
}

// Once the help page shows, the keys before it have all been handled.
fn wait_for_keys(edit game: Running) {
  game.press("?")
  game.wait_for("Esc back")
  game.press("?")
  game.wait_for("previous   ")  // The keys are drawn after the message.
}

// Nothing is drawn while keys are waiting, and 20 hints may take the 10 s that `wait_for` allows.
fn follow_hints(edit game: Running) {
  for _ in 0..400 by 20 {
    game.press("h ".repeat(20))
    wait_for_keys(edit game)
  }
}

// The first hint after a wander has the most to search.
fn expect_quick_hint(edit game: Running) {
  wait_for_keys(edit game)
  if not game.text().contains("It matches") { game.expect_within(500ms, "h", "Hint:") }
}

fn main() {
  var game = terminals.start()
  game.wait_for("From Brick to Boot")

  var rng = random.new(1)
  for number in 1..=puzzle_count {
    game.press(wandering(edit rng))
    expect_quick_hint(edit game)
    follow_hints(edit game)
    game.press("!")
    game.wait_for("n next puzzle")
    game.press("n")
    game.wait_for("{number + 1}. From")
  }

  game.quit()
}
