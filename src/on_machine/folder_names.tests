// Each spelling of a folder's name means the same folder.
import io
import server/scenarios { CommandResult, main_host, run_command, write_file }
import /src/screens { play }
import ./machine { begin, expect_refusal, on_machine, press, quit, screen_of }

// Each of these leads back to the folder whose name it follows.
table Suffix  | text: Str {
  slash       | "/"
  dot         | "/."
  up_and_back | "/../kept"
}

type Suffixes = List<Suffix> where it.size <= 4

test "a folder's name can end in /." with scenarios {
  on_machine(() => {
    for (first, second) in [("kept", each("kept/.", "kept/./.")), ("new/.", "new")] {
      quit(begin("--save {first}"), play(2))
      game = begin("--save {second}")
      expect screen_of(game).contains("Moves: 1    Left to fill: 3")
      expect_refusal("--save {first}", "another copy", first.trim_suffix("/."))
      quit(game)
    }
  })
}

test "however a folder's name is spelled, it has the same game and the same lock" (
  suffixes: Suffixes,
) with scenarios {
  set_time_limit(120s)
  on_machine(() => {
    spelled = "--save kept" + suffixes.map(suffix => suffix.text).join("")
    quit(begin("--save kept --seed 5"), play(2))

    game = begin(spelled)
    expect press(game, play(2)).contains("Moves: 2")
    expect_refusal("--save kept", "another copy", "kept")
    quit(game)
    expect run_command("{spelled} --series").stdout == "seed 5: 0 opened, 0 stars, current\n"

    again = begin("--save kept")
    expect screen_of(again).contains("Moves: 2")
    quit(again)
  })
}

test "--series makes a folder whose name ends in /., and names it without the dot" with scenarios {
  on_machine(() => {
    expect run_command("--save a/b/. --series") == CommandResult {}
    expect main_host().run_function(() => io.list_names("a/b")).is_empty()

    write_file("a/b/game", "hello")
    expect run_command("--save a/b/. --series") == CommandResult {
      exit_code: 1,
      stderr: "doughnut: the game in the folder a/b/ is damaged. Use --no-save to play without saving.\n",
    }
  })
}
