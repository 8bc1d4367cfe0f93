// These run several copies of the program, in turn or at once, on a simulated machine.
import io
import extra/tui
import server/scenarios {
  CommandResult, HostProcess, becomes_true, run_command, main_host, read_file_bytes, remove_file,
  set_disk_fault, start_command, wait, write_file,
}
import ./app { App }
import ./main
import ./save_file
import ./screens { look, play }

const home_game = "/home/me/.doughnut/game"

fn on_machine(scene: fn()) {
  scenarios.run(main.main, autostart: false, settings: ["HOME=/home/me"], scene)
}

fn screen_of(game: HostProcess) -> Text {
  var pane = tui.Pane.new(80, 24, 0)
  _ = pane.push(game.terminal_output().bytes)
  pane.frame(0).text()
}

fn press(game: HostProcess, keys: Str) -> Text {
  game.type_text(keys)
  wait(250ms)
  screen_of(game)
}

fn begin(arguments: Str = "") -> HostProcess {
  game = start_command(arguments, has_terminal: true)
  expect becomes_true(1s, () => screen_of(game).contains("q quit"))
  game
}

fn quit(game: HostProcess, keys: Str = "") {
  game.type_text("{keys}q")
  expect game.wait_for_exit(1s) == 0
}

fn expect_refusal(arguments: Str, reason: Str, folder: Str) {
  game = start_command(arguments, has_terminal: true)
  expect game.wait_for_exit(1s) == 1
  said = game.stderr()
  expect said.lines().size == 1 and said.contains(reason)
  expect said.contains(folder) and said.contains("--no-save")
}

test "undo goes back through a restart from before quitting" with scenarios {
  (arguments, file) = each(("", home_game), ("--save new/folder", "new/folder/game"))
  on_machine(() => {
    quit(begin(arguments), play(3) + "r")
    expect read_file_bytes(file) is not none

    game = begin(arguments)
    expect screen_of(game).contains("Hand: empty    Moves: 0    Left to fill: 4\n\n\n")
    expect press(game, "u").contains("Hand: full     Moves: 1    Left to fill: 3")
    expect press(game, "uuu").contains("Hand: empty    Moves: 0    Left to fill: 4\n\n\n")
    expect press(game, "u").contains("There's nothing to undo.")
    quit(game)
  })
}

test "neither Ctrl-C nor q forgives help" with scenarios {
  on_machine(() => {
    first = begin()
    first.type_text("!\x03")
    expect first.wait_for_exit(1s) == 130

    second = begin()
    expect press(second, play(8)).contains("It matches! ★★☆")
    quit(second)

    third = begin()
    expect screen_of(third).contains("It matches! ★★☆")
    expect press(third, "r" + play(8)).contains("It matches! ★★★")
    quit(third)
  })
}

test "a puzzle that f finished is still matched after quitting" with scenarios {
  on_machine(() => {
    first = begin("--puzzle 2")
    _ = press(first, play(18))
    for keys in ["lf", "\x1b", "?f", "\x1b"] { _ = press(first, keys) }
    expect screen_of(first).contains("Moves: 9    Left to fill: 1")
    ending = press(first, "f")
    expect ending.contains("It matches! ★★★") and ending.contains("You took 10 moves.")
    expect press(first, "f") == ending
    quit(first)

    second = begin()
    expect screen_of(second) == ending
    expect press(second, "l")
      .lines()
      .any(line => line.contains("> 2 ") and line.contains("matched"))
    quit(second)
  })
}

test "a signal saves the seed, the puzzle, the clay and the cursor" with scenarios {
  on_machine(() => {
    first = begin("--puzzle 14")
    screen = press(first, play(3) + "w")
    first.signal(each(:term, :hup))
    expect first.wait_for_exit(1s) is not none

    second = begin(each("", "--puzzle 14"))
    expect screen_of(second) == screen
    quit(second)
  })
}

fn play_three_puzzles() {
  quit(begin("--seed 5 --puzzle 4"), "!")
  quit(begin("--puzzle 19"), "!")
  quit(begin("--puzzle 16"), play(16))
}

test "--seed keeps the puzzle's number, and the other series waits" with scenarios {
  on_machine(() => {
    play_three_puzzles()
    for (seed, title, status, stars) in [
      (6, "16. From Lump to Snail", "Moves: 0    Left to fill: 12", 3),
      (5, "16. From Lump to Doughnut", "Moves: 8    Left to fill: 5", 6),
    ] {
      game = begin("--seed {seed}")
      screen = screen_of(game)
      expect screen.contains(title) and screen.contains(status)
      expect screen.contains(" {stars} stars in all")
      quit(game)
    }
  })
}

test "a second copy is refused, unless it doesn't save" with scenarios {
  on_machine(() => {
    first = begin()
    _ = press(first, play(2))
    expect_refusal("", "another copy", "/home/me/.doughnut")

    unsaved = begin("--no-save")
    expect screen_of(unsaved).contains("Moves: 0")
    expect press(unsaved, play(1) + "q").contains("Press q again")
    quit(first)
    quit(unsaved)

    again = begin()
    expect screen_of(again).contains("Moves: 1    Left to fill: 3")
    quit(again)
  })
}

test "a damaged game is refused, and left as it was" with scenarios {
  on_machine(() => {
    play_three_puzzles()
    saved = read_file_bytes(home_game) else panic("it wasn't saved")
    for damaged in [saved[..saved.size / 2], saved[..0], "hello".bytes] {
      write_file(home_game, damaged)
      expect_refusal("", "is damaged", "/home/me/.doughnut")
      expect read_file_bytes(home_game) == damaged
    }
  })
}

test "a folder that can't be found, made or read is refused" with scenarios {
  scenarios.run(main.main, autostart: false, settings: ["HOME="], () => {
    write_file("plain", "a file")
    write_file("odd/game/inside", "a file")
    expect_refusal("", "can't find", "~/.doughnut")
    expect_refusal("--save plain/below", "can't make", "plain/below")
    expect_refusal("--save odd", "can't read", "odd")
    quit(begin("--no-save"))
  })
}

test "a game that's killed comes back, and its hints go through the same squares" with scenarios {
  set_time_limit(120s)
  on_machine(() => {
    (killed, unbroken) = (begin("--puzzle 12"), begin("--puzzle 12 --no-save"))
    for game in [killed, unbroken] { _ = press(game, play(52) + "h h h ") }
    wait(750ms)
    killed.signal(:kill)
    expect killed.wait_for_exit(1s) is not none

    resumed = begin()
    expect screen_of(resumed).contains("Hand: full     Moves: 26")
    expect screen_of(resumed) == screen_of(unbroken)
    while not screen_of(resumed).contains("It matches") {
      expect press(resumed, "h ") == press(unbroken, "h ")
    }

    quit(resumed)
    quit(unbroken, "q")
  })
}

test "play goes on while saves fail, and q asks until one works" with scenarios {
  on_machine(() => {
    game = begin()
    _ = press(game, play(1))
    wait(2s)
    saved = read_file_bytes(home_game)
    set_disk_fault(each(:full, :error))
    game.type_text(play(1))
    expect becomes_true(1s, () => screen_of(game).contains("Not saved"))
    expect press(game, "l").contains("Not saved") and press(game, "lq").contains("Press q again")
    expect read_file_bytes(home_game) == saved

    set_disk_fault(:ok)
    game.type_text(play(1))
    expect becomes_true(1s, () => not screen_of(game).contains("Not saved"))
    quit(game)

    again = begin()
    expect screen_of(again).contains("Hand: full     Moves: 1    Left to fill: 3")
    quit(again)
  })
}

test "q asks if its own save is the first to fail, and a second q says why" with scenarios {
  on_machine(() => {
    game = begin()
    wait(1s)
    set_disk_fault(:full)
    expect press(game, play(1) + "q").contains("Press q again")
    quit(game)
    expect game.terminal_output().contains("the game wasn't saved")
  })
}

test "q on a slow disk waits for the latest change, and not just the save under way"
    with scenarios {
  on_machine(() => {
    game = begin()
    set_disk_fault(:slow(300ms))
    for _ in 0..5 { _ = press(game, play(1)) }
    game.type_text(play(1) + each("q", "\x03"))
    expect game.wait_for_exit(5s) is not none

    set_disk_fault(:ok)
    again = begin()
    expect screen_of(again).contains("Hand: empty    Moves: 3")
    quit(again)
  })
}

test "SIGTERM and Ctrl-Z save a change that was still waiting its turn" with scenarios {
  on_machine(() => {
    game = begin()
    for _ in 0..2 {
      game.type_text(play(1))
      wait(10ms)
    }

    if each(true, false) { game.signal(:term) } else { game.type_text("\x1a") }
    wait(1s)
    game.signal(:kill)
    expect game.wait_for_exit(1s) is not none

    again = begin()
    expect screen_of(again).contains("Hand: empty    Moves: 1")
    quit(again)
  })
}

test "of copies that start together, just one gets the folder" with scenarios {
  on_machine(() => {
    copies = List.filled_by(3, _ => start_command("", has_terminal: true))
    wait(1s)
    expect copies.count(game => game.exit_code() == 1) == 2
    for game in copies.filter(game => game.exit_code() is none) { quit(game) }
  })
}

const kept_game = "kept/game"

// The saved file of another game, which has three stars.
fn make_backup() -> List<u8> {
  quit(begin("--save other"), play(8))
  read_file_bytes("other/game") else panic("it wasn't saved")
}

fn expect_change_reported(game: HostProcess) {
  said = game.terminal_output().lines().filter(line => line.contains("doughnut:"))
  expect said.size == 1
  expect said[0].ends_with("the game wasn't saved: something else changed the saved game")
}

test "q leaves a backup that was copied over a new game, and says why" with scenarios {
  on_machine(() => {
    backup = make_backup()
    game = begin("--save kept")
    wait(1s)
    write_file(kept_game, backup)
    quit(game)
    expect read_file_bytes(kept_game) == backup
    expect_change_reported(game)

    again = begin("--save kept")
    expect screen_of(again).contains("It matches! ★★★")
    quit(again)
  })
}

test "a backup that's copied in during play outlasts a move, and each way of ending"
    with scenarios {
  on_machine(() => {
    backup = make_backup()
    game = begin("--save kept")
    _ = press(game, play(2))
    wait(1s)
    write_file(kept_game, backup)
    expect press(game, play(1)).contains("Not saved")
    match each("q", "Ctrl-C", "SIGTERM") {
      "q" => {
        expect press(game, "q").contains("Press q again")
        quit(game)
      }
      "Ctrl-C" => game.type_text("\x03")
      else => game.signal(:term)
    }

    expect game.wait_for_exit(1s) is not none and read_file_bytes(kept_game) == backup
    expect_change_reported(game)
  })
}

test "a backup that's copied in while a slow save is being written is left alone" with scenarios {
  on_machine(() => {
    backup = make_backup()
    game = begin("--save kept")
    wait(1s)
    if each(false, true) { remove_file(kept_game) }
    set_disk_fault(:slow(300ms))
    game.type_text(play(1))
    wait(150ms)
    write_file(kept_game, backup)
    wait(2s)
    expect read_file_bytes(kept_game) == backup and screen_of(game).contains("Not saved")
    set_disk_fault(:ok)
    quit(game, "q")
  })
}

fn move_folder(from: Path, to: Path) { main_host().run_function(() => io.rename(from, to)) }

fn kill_and_resume(game: HostProcess) -> HostProcess {
  game.signal(:kill)
  expect game.wait_for_exit(1s) is not none
  begin("--save kept")
}

fn expect_first_move_saved_unprompted(game: HostProcess) {
  wait(2s)
  expect not screen_of(game).contains("Not saved")

  again = kill_and_resume(game)
  expect screen_of(again).contains("Hand: empty    Moves: 1    Left to fill: 3")
  quit(again)
}

test "a damaged file is left alone, and once it's removed the game is saved with no key"
    with scenarios {
  on_machine(() => {
    game = begin("--save kept")
    wait(1s)
    write_file(kept_game, "hello")
    expect press(game, play(2)).contains("Not saved")
    wait(2s)
    expect read_file_bytes(kept_game) == "hello".bytes

    remove_file(kept_game)
    expect_first_move_saved_unprompted(game)
  })
}

test "once a folder that was moved away is back, the game is saved with no key" with scenarios {
  on_machine(() => {
    game = begin("--save kept")
    wait(1s)
    move_folder("kept", "away")
    expect press(game, play(2)).contains("Not saved")
    wait(3s)

    move_folder("away", "kept")
    expect_first_move_saved_unprompted(game)
  })
}

type Trouble = full_disk | failing_disk | folder_away | file_changed

fn Trouble.begin(self) {
  match self {
    :full_disk => set_disk_fault(:full, optional: true)
    :failing_disk => set_disk_fault(:error, optional: true)
    :folder_away => move_folder("kept", "away")
    :file_changed => write_file(kept_game, "hello")
  }
}

fn Trouble.mend(self) {
  match self {
    :full_disk | :failing_disk => set_disk_fault(:ok)
    :folder_away => move_folder("away", "kept")
    :file_changed => remove_file(kept_game)
  }
}

table Action | keys: Str {
  step       | "\t "
  undo       | "u"
  next       | "n"
  list       | "l"
  help       | "?"
}

type Actions = List<Action> where 1 <= it.size <= 4
data Outage { trouble: Trouble, actions: Actions, lasts_ms: u16 }
type Outages = List<Outage> where it.size <= 3

fn changes_to_disk() -> Int { main_host().edit_disk(disk => disk.changes_tried) }

fn without_warning(screen: Str) -> List<Text> {
  screen.lines().map(line => copy line.replace("Not saved", "").trim_end())
}

test "two seconds after any outage the game is saved, and then the disk is left alone" (
  outages: Outages,
) with scenarios {
  set_time_limit(120s)
  on_machine(() => {
    game = begin("--save kept --seed 5")
    var model = App.new(seed: 5)
    for outage in outages {
      outage.trouble.begin()
      for action in outage.actions {
        _ = press(game, action.keys)
        _ = look(edit model, action.keys)
      }

      wait(Duration.from_ms(outage.lasts_ms % 4000))
      before = screen_of(game)
      outage.trouble.mend()
      wait(2s)
      expect read_file_bytes(kept_game) == save_file.encode(model)
      expect screen_of(game).lines().map(line => copy line.trim_end()) == without_warning(before)

      changes = changes_to_disk()
      wait(2s)
      expect changes_to_disk() == changes
    }

    quit(game)
  })
}

test "q's question stays up when a retry works, and the next q quits with the game saved"
    with scenarios {
  on_machine(() => {
    game = begin("--save kept")
    wait(1s)
    move_folder("kept", "away")
    before = press(game, play(2) + "q")
    expect before.contains("Press q again") and before.contains("Not saved")

    move_folder("away", "kept")
    wait(1s)
    expect screen_of(game).lines().map(line => copy line.trim_end()) == without_warning(before)
    quit(game)
    expect not game.terminal_output().contains("wasn't saved")
  })
}

fn expect_series(lines: Str) {
  saved = read_file_bytes(kept_game)
  expect run_command("--save kept --series") == CommandResult { stdout: lines }
  expect read_file_bytes(kept_game) == saved
}

test "--series shows the seed that leads back to a series" with scenarios {
  on_machine(() => {
    expect_series("")
    quit(begin("--save kept --seed 9"), play(8))
    expect_series("seed 9: 0 opened, 0 stars, current\n")

    quit(begin("--save kept --seed 5 --puzzle 35"), play(14) + "fn")
    quit(begin("--save kept --puzzle 14 --seed 42"))
    expect_series("seed 5: 2 opened, 3 stars\nseed 42: 1 opened, 0 stars, current\n")

    game = begin("--save kept --seed 5 --puzzle 35")
    expect screen_of(game).contains("It matches! ★★★")
    quit(game)
  })
}

test "--series refuses a folder or a game just as a start does" with scenarios {
  on_machine(() => {
    running = begin("--save busy")
    write_file(kept_game, "hello")
    write_file("plain", "a file")
    for (folder, reason) in [
      ("busy", "another copy is using"),
      ("kept", "is damaged"),
      ("plain/below", "can't make"),
    ] {
      refusal = run_command("--save {folder} --series")
      expect refusal.exit_code == 1 and refusal.stdout == "" and refusal.stderr.contains(reason)
      expect refusal == run_command("--save {folder}")
    }

    quit(running)
  })
}

// The seeds are in another order as text. In seed 5, puzzles 4 and 19 are impossible.
const seeds: List<u64> = [5, 9, 10, u64.max_value()]
const numbers: List<Int> = [4, 13, 14, 19]
const visit_keys: List<Text> = ["", "!", "h!", "!r"]

type Pick = Int where 0 <= it < 4
data Visit { seed: Pick, number: Pick, keys: Pick }
type Visits = List<Visit> where 1 <= it.size <= 6

test "--series gives each series that I've played in, with the stars that I saw" (visits: Visits)
    with scenarios {
  set_time_limit(120s)
  on_machine(() => {
    var seen = Map<(u64, Int), Int>(), current: u64 = 0
    for visit in visits {
      current = seeds[visit.seed]
      number = numbers[visit.number]
      game = begin("--save kept --seed {current} --puzzle {number}")
      heading = copy press(game, visit_keys[visit.keys]).lines()[0]
      if number >= 14 { seen[(current, number)] = heading.count("★") }
      quit(game)
    }

    var expected = ""
    for seed in seeds {
      stars = seen.filter_map((id, best) => if id.0 == seed { best } else { none })
      if stars.is_empty() and seed != current { continue }
      expected += "seed {seed}: {stars.size} opened, {stars.sum().with_noun("star", "stars")}"
      expected += if seed == current { ", current\n" } else { "\n" }
    }

    expect_series(expected)
  })
}

test "a folder's name can end in /." with scenarios {
  on_machine(() => {
    for (first, second) in [("kept", each("kept/.", "kept/./.")), ("new/.", "new")] {
      quit(begin("--save {first}"), play(2))
      game = begin("--save {second}")
      expect screen_of(game).contains("Moves: 1    Left to fill: 3")
      expect_refusal("--save {first}", "another copy", first.trim_suffix("/."))
      quit(game)
    }
  })
}

// Each of these leads back to the folder whose name it follows.
table Suffix  | text: Str {
  slash       | "/"
  dot         | "/."
  up_and_back | "/../kept"
}

type Suffixes = List<Suffix> where it.size <= 4

test "however a folder's name is spelled, it has the same game and the same lock" (
  suffixes: Suffixes,
) with scenarios {
  set_time_limit(120s)
  on_machine(() => {
    spelled = "--save kept" + suffixes.map(suffix => suffix.text).join("")
    quit(begin("--save kept --seed 5"), play(2))

    game = begin(spelled)
    expect press(game, play(2)).contains("Moves: 2")
    expect_refusal("--save kept", "another copy", "kept")
    quit(game)
    expect run_command("{spelled} --series").stdout == "seed 5: 0 opened, 0 stars, current\n"

    again = begin("--save kept")
    expect screen_of(again).contains("Moves: 2")
    quit(again)
  })
}
