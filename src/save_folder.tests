import system { FakeDisk }

with Fs, Disk, FileInfo, FileControl = FakeDisk.new()

fn saved_number() -> Int? { SaveFolder.open("saved").load().map(app => app.number) }

// Saves puzzle 1, and then returns whether puzzle 2 was saved despite the fault.
fn saves_despite(fault: fn()) -> Bool {
  var folder = SaveFolder.open("saved")
  folder.save(App.new(1))
  fault()
  folder.save(App.new(2)) catch _ { return false }
  true
}

test "a power cut at any point in a save leaves the old game or the new" {
  run_as_written()
  was_saved = saves_despite(() => { Disk.power_loss_after = each(0..10) })
  Disk.restart(each(0..10))
  expect saved_number() == 2 or (saved_number() == 1 and not was_saved)
}

test "a failure at any point in a save leaves the old game or the new" {
  run_as_written()
  was_saved = saves_despite(() => { Fs.failing_changes = [each(0..10)] })
  Fs.failing_changes = []  // The save may have ended before it came to the failure.
  expect saved_number() == 2 or (saved_number() == 1 and not was_saved)
}

test "a full disk leaves the old game" {
  run_as_written()
  expect not saves_despite(() => { Fs.free_bytes = each(0, 10) }) and saved_number() == 1
}

test "a folder that's made again during play is saved in, and locked" {
  run_as_written()
  var folder = SaveFolder.open("saved")
  folder.save(App.new(1))
  io.remove_tree("saved")
  expect folder.save(App.new(1)) fails io.Error { reason: :missing, .. }

  io.make_folders("saved")
  folder.save(App.new(1))
  expect io.exists("saved/game")
  expect saved_number() fails :in_use
}

test "a game that another copy has put in the folder's place is left alone" {
  run_as_written()
  var first = SaveFolder.open("saved")
  io.remove_tree("saved")
  var second = SaveFolder.open("saved")
  second.save(App.new(2))
  expect first.save(App.new(1)) fails io.Error { reason: :busy, .. }

  _ = take second
  expect first.save(App.new(1)) fails io.Error { reason: :changed, .. }
  expect saved_number() == 2
}
