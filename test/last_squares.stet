// Times f in the built program, with three squares left to fill after some ten thousand moves.
import /src/app { App }
import /src/figure { Square }
import /src/save_folder { SaveFolder }
import ./terminals

// Three moves that leave the first puzzle's clay as it was, and don't come off the count.
const round_trip: List<Square> = [
  Square { column: 5, row: 8 },
  Square { column: 7, row: 9 },
  Square { column: 10, row: 8 },
  Square { column: 5, row: 8 },
  Square { column: 7, row: 9 },
  Square { column: 10, row: 8 },
]

fn save_long_attempt() {
  var app = App.new()
  for _ in 0..3333 {
    for square in round_trip { app.game.move(square) }
  }

  for _ in 0..2 {
    app.perform(:jump)
    app.perform(:lift_or_place)
  }

  var folder = SaveFolder.open("kept")
  folder.save(app)
}

fn main() {
  save_long_attempt()

  var game = terminals.start()
  game.wait_for("Moves: 10000    Left to fill: 3")
  game.expect_within(500ms, "f", "You took 10,003 moves.")
  game.quit()
}
