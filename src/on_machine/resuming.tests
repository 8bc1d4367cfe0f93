// The game carries on as it was left, however the program ended.
import server/scenarios { read_file_bytes, set_disk_fault, wait }
import /src/screens { play }
import ./machine { begin, home_game, on_machine, play_three_puzzles, press, quit, screen_of }

test "undo goes back through a restart from before quitting" with scenarios {
  (arguments, file) = each(("", home_game), ("--save new/folder", "new/folder/game"))
  on_machine(() => {
    quit(begin(arguments), play(3) + "r")
    expect read_file_bytes(file) is not none

    game = begin(arguments)
    expect screen_of(game).contains("Hand: empty    Moves: 0    Left to fill: 4\n\n\n")
    expect press(game, "u").contains("Hand: full     Moves: 1    Left to fill: 3")
    expect press(game, "uuu").contains("Hand: empty    Moves: 0    Left to fill: 4\n\n\n")
    expect press(game, "u").contains("There's nothing to undo.")
    quit(game)
  })
}

test "neither Ctrl-C nor q forgives help" with scenarios {
  on_machine(() => {
    first = begin()
    first.type_text("!\x03")
    expect first.wait_for_exit(1s) == 130

    second = begin()
    expect press(second, play(8)).contains("It matches! ★★☆")
    quit(second)

    third = begin()
    expect screen_of(third).contains("It matches! ★★☆")
    expect press(third, "r" + play(8)).contains("It matches! ★★★")
    quit(third)
  })
}

test "a puzzle that f finished is still matched after quitting" with scenarios {
  on_machine(() => {
    first = begin("--puzzle 2")
    _ = press(first, play(18))
    for keys in ["lf", "\x1b", "?f", "\x1b"] { _ = press(first, keys) }
    expect screen_of(first).contains("Moves: 9    Left to fill: 1")
    ending = press(first, "f")
    expect ending.contains("It matches! ★★★") and ending.contains("You took 10 moves.")
    expect press(first, "f") == ending
    quit(first)

    second = begin()
    expect screen_of(second) == ending
    expect press(second, "l")
      .lines()
      .any(line => line.contains("> 2 ") and line.contains("matched"))
    quit(second)
  })
}

test "--seed keeps the puzzle's number, and the other series waits" with scenarios {
  on_machine(() => {
    play_three_puzzles()
    for (seed, title, status, stars) in [
      (6, "16. From Lump to Snail", "Moves: 0    Left to fill: 12", 3),
      (5, "16. From Lump to Doughnut", "Moves: 8    Left to fill: 5", 6),
    ] {
      game = begin("--seed {seed}")
      screen = screen_of(game)
      expect screen.contains(title) and screen.contains(status)
      expect screen.contains(" {stars} stars in all")
      quit(game)
    }
  })
}

test "a signal saves the seed, the puzzle, the clay and the cursor" with scenarios {
  on_machine(() => {
    first = begin("--puzzle 14")
    screen = press(first, play(3) + "w")
    first.signal(each(:term, :hup))
    expect first.wait_for_exit(1s) is not none

    second = begin(each("", "--puzzle 14"))
    expect screen_of(second) == screen
    quit(second)
  })
}

test "a game that's killed comes back, and its hints go through the same squares" with scenarios {
  set_time_limit(120s)
  on_machine(() => {
    (killed, unbroken) = (begin("--puzzle 12"), begin("--puzzle 12 --no-save"))
    for game in [killed, unbroken] { _ = press(game, play(52) + "h h h ") }
    wait(750ms)
    killed.signal(:kill)
    expect killed.wait_for_exit(1s) is not none

    resumed = begin()
    expect screen_of(resumed).contains("Hand: full     Moves: 26")
    expect screen_of(resumed) == screen_of(unbroken)
    while not screen_of(resumed).contains("It matches") {
      expect press(resumed, "h ") == press(unbroken, "h ")
    }

    quit(resumed)
    quit(unbroken, "q")
  })
}

test "q on a slow disk waits for the latest change, and not just the save under way"
    with scenarios {
  on_machine(() => {
    game = begin()
    set_disk_fault(:slow(300ms))
    for _ in 0..5 { _ = press(game, play(1)) }
    game.type_text(play(1) + each("q", "\x03"))
    expect game.wait_for_exit(5s) is not none

    set_disk_fault(:ok)
    again = begin()
    expect screen_of(again).contains("Hand: empty    Moves: 3")
    quit(again)
  })
}

test "SIGTERM and Ctrl-Z save a change that was still waiting its turn" with scenarios {
  on_machine(() => {
    game = begin()
    for _ in 0..2 {
      game.type_text(play(1))
      wait(10ms)
    }

    if each(true, false) { game.signal(:term) } else { game.type_text("\x1a") }
    wait(1s)
    game.signal(:kill)
    expect game.wait_for_exit(1s) is not none

    again = begin()
    expect screen_of(again).contains("Hand: empty    Moves: 1")
    quit(again)
  })
}
