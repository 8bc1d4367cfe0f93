import system { FakeDisk }

with Fs, Disk, FileInfo, FileControl = FakeDisk.new()

fn saved_number() -> Int? { SaveFolder.open("saved").load().map(app => app.number) }

// Saves puzzle 1, and then returns whether puzzle 2 was saved despite the fault.
fn saves_despite(fault: fn()) -> Bool {
  var folder = SaveFolder.open("saved")
  folder.save(App.new(1))
  fault()
  folder.save(App.new(2)) catch _ { return false }
  true
}

test "a power cut at any point in a save leaves the old game or the new" {
  run_as_written()
  was_saved = saves_despite(() => { Disk.power_loss_after = each(0..10) })
  Disk.restart(each(0..10))
  expect saved_number() == 2 or (saved_number() == 1 and not was_saved)
}

test "a failure at any point in a save leaves the old game or the new" {
  run_as_written()
  was_saved = saves_despite(() => { Fs.failing_changes = [each(0..10)] })
  Fs.failing_changes = []  // The save may have ended before it came to the failure.
  expect saved_number() == 2 or (saved_number() == 1 and not was_saved)
}

test "a full disk leaves the old game" {
  run_as_written()
  expect not saves_despite(() => { Fs.free_bytes = each(0, 10) }) and saved_number() == 1
}

test "a folder that's made again during play is saved in, and locked" {
  run_as_written()
  var folder = SaveFolder.open("saved")
  folder.save(App.new(1))
  io.remove_tree("saved")
  expect folder.save(App.new(1)) fails io.Error { reason: :missing, .. }

  io.make_folders("saved")
  folder.save(App.new(1))
  expect io.exists("saved/game")
  expect saved_number() fails :in_use
}

test "a game that another copy has put in the folder's place is left alone" {
  run_as_written()
  var first = SaveFolder.open("saved")
  io.remove_tree("saved")
  var second = SaveFolder.open("saved")
  second.save(App.new(2))
  expect first.save(App.new(1)) fails io.Error { reason: :busy, .. }

  _ = take second
  expect first.save(App.new(1)) fails io.Error { reason: :changed, .. }
  expect saved_number() == 2
}

type Number = Int where 1 <= it <= 3
type Stranger = backup | same_size | damaged | empty

// What this copy does, and what others do meanwhile. A fault fails one call to the disk.
type Event =
  | save(Number)
  | faulty_save(Number, calls_before_fault: u8)
  | overwrite(Stranger)
  | remove
  | remake_folder

fn Stranger.contents(self) -> List<u8> {
  match self {
    :backup => save_file.encode(App.new(4))
    :same_size => save_file.encode(App.new(1, seed: 7))
    :damaged => copy "hello".bytes
    :empty => []
  }
}

type Events = List<Event> where it.size <= 30

test "whatever happens, a save leaves someone else's file alone, and otherwise works" (
  events: Events,
) {
  run_as_written()
  var folder = SaveFolder.open("saved"), theirs: List<u8>? = none
  for event in events + [:save(1)] {
    match event {
      :save(number) => if theirs is none {
        folder.save(App.new(number))
        expect read_game("saved") == save_file.encode(App.new(number))
      } else {
        expect folder.save(App.new(number)) fails io.Error { reason: :changed, .. }
      }
      :faulty_save(number, calls) => {
        Fs.failing_calls = [Int(calls) % 40]
        folder.save(App.new(number)) catch _ {}
        Fs.failing_calls = []
      }
      :overwrite(stranger) => {
        io.save("saved/game", stranger.contents())
        theirs = stranger.contents()
      }
      :remove => {
        io.remove("saved/game")
        theirs = none
      }
      :remake_folder => {
        io.remove_tree("saved")
        io.make_folders("saved")
        theirs = none
      }
    }

    if theirs is not none { expect read_game("saved") == theirs }
  }
}

test "after two saves that fail at any points, the next works and outlasts a power cut" {
  run_as_written()
  var folder = SaveFolder.open("saved")
  folder.save(App.new(1))
  for number in [2, each(2, 3)] {
    Fs.failing_changes = [each(0..10)]
    folder.save(App.new(number)) catch _ {}
  }

  Fs.failing_changes = []
  last = each(1, 2, 3)
  folder.save(App.new(last))
  _ = take folder
  Disk.restart(0)
  expect saved_number() == last
}

test "an earlier save of this very game is someone else's change, once it's copied back" {
  run_as_written()
  var folder = SaveFolder.open("saved")
  Fs.failing_changes = [each(0..10)]
  folder.save(App.new(1)) catch _ {}
  Fs.failing_changes = []
  for number in [1, 2] { folder.save(App.new(number)) }

  io.save("saved/game", save_file.encode(App.new(1)))
  expect folder.save(App.new(each(1, 2, 3))) fails io.Error { reason: :changed, .. }
}

test "a folder in the file's place is someone else's change" {
  run_as_written()
  var folder = SaveFolder.open("saved")
  io.make_folders("saved/game")
  expect folder.save(App.new(1)) fails io.Error { reason: :changed, .. }
}

expect Stranger.same_size.contents().size == save_file.encode(App.new(1)).size
