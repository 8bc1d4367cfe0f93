// Play goes on while saves fail, and the game is saved once they can work again.
import io
import server/scenarios {
  becomes_true, main_host, read_file_bytes, remove_file, set_disk_fault, wait, write_file,
}
import /src/app { App }
import /src/save_file
import /src/screens { look, play }
import ./machine {
  begin, expect_saved_unprompted, home_game, kept_game, on_machine, press, quit, screen_of,
}

fn move_folder(from: Path, to: Path) { main_host().run_function(() => io.rename(from, to)) }

type Trouble = full_disk | failing_disk | folder_away | file_changed

fn Trouble.begin(self) {
  match self {
    :full_disk => set_disk_fault(:full, optional: true)
    :failing_disk => set_disk_fault(:error, optional: true)
    :folder_away => move_folder("kept", "away")
    :file_changed => write_file(kept_game, "hello")
  }
}

fn Trouble.mend(self) {
  match self {
    :full_disk | :failing_disk => set_disk_fault(:ok)
    :folder_away => move_folder("away", "kept")
    :file_changed => remove_file(kept_game)
  }
}

table Action | keys: Str {
  step       | "\t "
  undo       | "u"
  next       | "n"
  list       | "l"
  help       | "?"
}

type Actions = List<Action> where 1 <= it.size <= 4
data Outage { trouble: Trouble, actions: Actions, lasts_ms: u16 }
type Outages = List<Outage> where it.size <= 3

fn changes_to_disk() -> Int { main_host().edit_disk(disk => disk.changes_tried) }

fn without_warning(screen: Str) -> List<Text> {
  screen.lines().map(line => copy line.replace("Not saved", "").trim_end())
}

test "play goes on while saves fail, and q asks until one works" with scenarios {
  on_machine(() => {
    game = begin()
    _ = press(game, play(1))
    wait(2s)
    saved = read_file_bytes(home_game)
    set_disk_fault(each(:full, :error))
    game.type_text(play(1))
    expect becomes_true(1s, () => screen_of(game).contains("Not saved"))
    expect press(game, "l").contains("Not saved") and press(game, "lq").contains("Press q again")
    expect read_file_bytes(home_game) == saved

    set_disk_fault(:ok)
    game.type_text(play(1))
    expect becomes_true(1s, () => not screen_of(game).contains("Not saved"))
    quit(game)

    again = begin()
    expect screen_of(again).contains("Hand: full     Moves: 1    Left to fill: 3")
    quit(again)
  })
}

test "q asks if its own save is the first to fail, and a second q says why" with scenarios {
  on_machine(() => {
    game = begin()
    wait(1s)
    set_disk_fault(:full)
    expect press(game, play(1) + "q").contains("Press q again")
    quit(game)
    expect game.terminal_output().contains("the game wasn't saved")
  })
}

test "once a folder that was moved away is back, the game is saved with no key" with scenarios {
  on_machine(() => {
    game = begin("--save kept")
    wait(1s)
    move_folder("kept", "away")
    expect press(game, play(2)).contains("Not saved")
    wait(3s)

    move_folder("away", "kept")
    expect_saved_unprompted(game, "Hand: empty    Moves: 1    Left to fill: 3")
  })
}

test "q's question stays up when a retry works, and the next q quits with the game saved"
    with scenarios {
  on_machine(() => {
    game = begin("--save kept")
    wait(1s)
    move_folder("kept", "away")
    before = press(game, play(2) + "q")
    expect before.contains("Press q again") and before.contains("Not saved")

    move_folder("away", "kept")
    wait(1s)
    expect screen_of(game).lines().map(line => copy line.trim_end()) == without_warning(before)
    quit(game)
    expect not game.terminal_output().contains("wasn't saved")
  })
}

test "two seconds after any outage the game is saved, and then the disk is left alone" (
  outages: Outages,
) with scenarios {
  set_time_limit(120s)
  on_machine(() => {
    game = begin("--save kept --seed 5")
    var model = App.new(seed: 5)
    for outage in outages {
      outage.trouble.begin()
      for action in outage.actions {
        _ = press(game, action.keys)
        _ = look(edit model, action.keys)
      }

      wait(Duration.from_ms(outage.lasts_ms % 4000))
      before = screen_of(game)
      outage.trouble.mend()
      wait(2s)
      expect read_file_bytes(kept_game) == save_file.encode(model)
      expect screen_of(game).lines().map(line => copy line.trim_end()) == without_warning(before)

      changes = changes_to_disk()
      wait(2s)
      expect changes_to_disk() == changes
    }

    quit(game)
  })
}
