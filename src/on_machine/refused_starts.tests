// The program won't start with a game or a folder that it can't use.
import server/scenarios { read_file_bytes, write_file }
import /src/main
import ./machine { begin, expect_refusal, home_game, on_machine, play_three_puzzles, quit }

test "a damaged game is refused, and left as it was" with scenarios {
  on_machine(() => {
    play_three_puzzles()
    saved = read_file_bytes(home_game) else panic("it wasn't saved")
    for damaged in [saved[..saved.size / 2], saved[..0], "hello".bytes] {
      write_file(home_game, damaged)
      expect_refusal("", "is damaged", "/home/me/.doughnut")
      expect read_file_bytes(home_game) == damaged
    }
  })
}

test "a folder that can't be found, made or read is refused" with scenarios {
  scenarios.run(main.main, autostart: false, settings: ["HOME="], () => {
    write_file("plain", "a file")
    write_file("odd/game/inside", "a file")
    expect_refusal("", "can't find", "~/.doughnut")
    expect_refusal("--save plain/below", "can't make", "plain/below")
    expect_refusal("--save odd", "can't read", "odd")
    quit(begin("--no-save"))
  })
}
