// A saved file that something else changes during play is left alone.
import server/scenarios {
  HostProcess, read_file_bytes, remove_file, set_disk_fault, wait, write_file,
}
import /src/screens { play }
import ./machine { begin, expect_saved_unprompted, kept_game, on_machine, press, quit, screen_of }

// The saved file of another game, which has three stars.
fn make_backup() -> List<u8> {
  quit(begin("--save other"), play(8))
  read_file_bytes("other/game") else panic("it wasn't saved")
}

fn expect_change_reported(game: HostProcess) {
  said = game.terminal_output().lines().filter(line => line.contains("doughnut:"))
  expect said.size == 1
  expect said[0].ends_with("the game wasn't saved: something else changed the saved game")
}

test "q leaves a backup that was copied over a new game, and says why" with scenarios {
  on_machine(() => {
    backup = make_backup()
    game = begin("--save kept")
    wait(1s)
    write_file(kept_game, backup)
    quit(game)
    expect read_file_bytes(kept_game) == backup
    expect_change_reported(game)

    again = begin("--save kept")
    expect screen_of(again).contains("It matches! ★★★")
    quit(again)
  })
}

test "a backup that's copied in during play outlasts a move, and each way of ending"
    with scenarios {
  on_machine(() => {
    backup = make_backup()
    game = begin("--save kept")
    _ = press(game, play(2))
    wait(1s)
    write_file(kept_game, backup)
    expect press(game, play(1)).contains("Not saved")
    match each("q", "Ctrl-C", "SIGTERM") {
      "q" => {
        expect press(game, "q").contains("Press q again")
        quit(game)
      }
      "Ctrl-C" => game.type_text("\x03")
      else => game.signal(:term)
    }

    expect game.wait_for_exit(1s) is not none and read_file_bytes(kept_game) == backup
    expect_change_reported(game)
  })
}

test "a backup that's copied in while a slow save is being written is left alone" with scenarios {
  on_machine(() => {
    backup = make_backup()
    game = begin("--save kept")
    wait(1s)
    if each(false, true) { remove_file(kept_game) }
    set_disk_fault(:slow(300ms))
    game.type_text(play(1))
    wait(150ms)
    write_file(kept_game, backup)
    wait(2s)
    expect read_file_bytes(kept_game) == backup and screen_of(game).contains("Not saved")
    set_disk_fault(:ok)
    quit(game, "q")
  })
}

test "a damaged file is left alone, and once it's removed the game is saved with no key"
    with scenarios {
  on_machine(() => {
    game = begin("--save kept")
    wait(1s)
    write_file(kept_game, "hello")
    expect press(game, play(2)).contains("Not saved")
    wait(2s)
    expect read_file_bytes(kept_game) == "hello".bytes

    remove_file(kept_game)
    expect_saved_unprompted(game, "Hand: empty    Moves: 1    Left to fill: 3")
  })
}

test "once the file's contents are put back, the game is saved with no key" with scenarios {
  on_machine(() => {
    game = begin("--save kept")
    _ = press(game, play(2))
    wait(1s)
    own = read_file_bytes(kept_game) else panic("it wasn't saved")
    write_file(kept_game, "hello")
    expect press(game, play(1)).contains("Not saved")

    write_file(kept_game, own)
    expect_saved_unprompted(game, "Hand: full     Moves: 1    Left to fill: 3")
  })
}

test "a change is noticed at the next save, and not while the game is idle" with scenarios {
  on_machine(() => {
    game = begin("--save kept")
    wait(1s)
    write_file(kept_game, "hello")
    wait(2s)
    expect not screen_of(game).contains("Not saved")
    expect press(game, play(1)).contains("Not saved")
    quit(game, "q")
  })
}
