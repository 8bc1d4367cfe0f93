// What --series prints, and what it refuses.
import server/scenarios { CommandResult, read_file_bytes, run_command, write_file }
import /src/screens { play }
import ./machine { begin, kept_game, on_machine, press, quit, screen_of }

// The seeds are in another order as text. In seed 5, puzzles 4 and 19 are impossible.
const seeds: List<u64> = [5, 9, 10, u64.max_value()]
const numbers: List<Int> = [4, 13, 14, 19]
const visit_keys: List<Text> = ["", "!", "h!", "!r"]

type Pick = Int where 0 <= it < 4
data Visit { seed: Pick, number: Pick, keys: Pick }
type Visits = List<Visit> where 1 <= it.size <= 6

fn expect_series(lines: Str) {
  saved = read_file_bytes(kept_game)
  expect run_command("--save kept --series") == CommandResult { stdout: lines }
  expect read_file_bytes(kept_game) == saved
}

test "--series shows the seed that leads back to a series" with scenarios {
  on_machine(() => {
    expect_series("")
    quit(begin("--save kept --seed 9"), play(8))
    expect_series("seed 9: 0 opened, 0 stars, current\n")

    quit(begin("--save kept --seed 5 --puzzle 35"), play(14) + "fn")
    quit(begin("--save kept --puzzle 14 --seed 42"))
    expect_series("seed 5: 2 opened, 3 stars\nseed 42: 1 opened, 0 stars, current\n")

    game = begin("--save kept --seed 5 --puzzle 35")
    expect screen_of(game).contains("It matches! ★★★")
    quit(game)
  })
}

test "--series gives each series that I've played in, with the stars that I saw" (visits: Visits)
    with scenarios {
  set_time_limit(120s)
  on_machine(() => {
    var seen = Map<(u64, Int), Int>(), current: u64 = 0
    for visit in visits {
      current = seeds[visit.seed]
      number = numbers[visit.number]
      game = begin("--save kept --seed {current} --puzzle {number}")
      heading = copy press(game, visit_keys[visit.keys]).lines()[0]
      if number >= 14 { seen[(current, number)] = heading.count("★") }
      quit(game)
    }

    var expected = ""
    for seed in seeds {
      stars = seen.filter_map((id, best) => if id.0 == seed { best } else { none })
      if stars.is_empty() and seed != current { continue }
      expected += "seed {seed}: {stars.size} opened, {stars.sum().with_noun("star", "stars")}"
      expected += if seed == current { ", current\n" } else { "\n" }
    }

    expect_series(expected)
  })
}

test "--series refuses a folder or a game just as a start does" with scenarios {
  on_machine(() => {
    running = begin("--save busy")
    write_file(kept_game, "hello")
    write_file("plain", "a file")
    for (folder, reason) in [
      ("busy", "another copy is using"),
      ("kept", "is damaged"),
      ("plain/below", "can't make"),
    ] {
      refusal = run_command("--save {folder} --series")
      expect refusal.exit_code == 1 and refusal.stdout == "" and refusal.stderr.contains(reason)
      expect refusal == run_command("--save {folder}")
    }

    quit(running)
  })
}
