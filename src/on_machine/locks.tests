// One copy at a time has the folder.
import server/scenarios { start_command, wait }
import /src/screens { play }
import ./machine { begin, expect_refusal, on_machine, press, quit, screen_of }

test "a second copy is refused, unless it doesn't save" with scenarios {
  on_machine(() => {
    first = begin()
    _ = press(first, play(2))
    expect_refusal("", "another copy", "/home/me/.doughnut")

    unsaved = begin("--no-save")
    expect screen_of(unsaved).contains("Moves: 0")
    expect press(unsaved, play(1) + "q").contains("Press q again")
    quit(first)
    quit(unsaved)

    again = begin()
    expect screen_of(again).contains("Moves: 1    Left to fill: 3")
    quit(again)
  })
}

test "of copies that start together, just one gets the folder" with scenarios {
  on_machine(() => {
    copies = List.filled_by(3, _ => start_command("", has_terminal: true))
    wait(1s)
    expect copies.count(game => game.exit_code() == 1) == 2
    for game in copies.filter(game => game.exit_code() is none) { quit(game) }
  })
}
