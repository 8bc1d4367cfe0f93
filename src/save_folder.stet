// The folder that the game is kept in, which one copy of the program has to itself.
import file_details
import io
import ./app { App }
import ./own_versions { Evidence, OwnVersions }
import ./save_file

pub type Problem = not_made(io.Error) | unreadable(io.Error) | in_use | damaged

pub type SaveFolder { pub readonly path: Path, lock: io.Lock, own: OwnVersions }

// Makes the folder if it's missing. No other copy can open it until the result is dropped.
pub fn SaveFolder.open(take path: Path) -> SaveFolder {
  io.make_folders(path) catch e { fail Problem.not_made(e) }
  lock = lock_folder(path) catch e {
    fail if e.reason is :busy { Problem.in_use } else { Problem.unreadable(e) }
  }

  saved = read_game(path) catch e { fail Problem.unreadable(e) }
  SaveFolder { path, lock, own: OwnVersions.new(saved) }
}

fn lock_folder(folder: Path) -> io.Lock { io.lock("{folder}/", wait: 0s) }

fn game_file(folder: Path) -> Path { "{folder}/game" }

fn read_game(folder: Path) -> List<u8>? {
  io.read(game_file(folder)) catch io.Error { reason: :missing, .. } { return none }
}

// Returns none if no game has been saved here yet.
pub fn SaveFolder.load(self) -> App? {
  save_file.decode(try @own.confirmed) else fail Problem.damaged
}

// The file is replaced in one step, so a crash or a failure leaves the old game or the new. If
// something else has changed it, this leaves it alone and fails with `changed`.
pub fn SaveFolder.save(edit self, app: App) {
  claim never uses files except [files.read, io.lock, io.update]

  // A new lock is only kept if the file is this copy's own. Otherwise it would shut out the copy
  // whose game is there.
  new_lock = @lock_if_replaced()
  found = @read_own_game()
  if take new_lock is some(lock) { @lock = lock }

  // After a failed write, the file may look right and yet not outlast a power cut. So even a game
  // that hasn't changed is written again, until a write works.
  contents = save_file.encode(app)
  if found != contents or @own.has_failed_write() { @write(contents) }
}

// If the folder is removed and made again during play, the lock stays with the old one. So another
// copy may be using the new one, or have left its own game there.
fn SaveFolder.lock_if_replaced(self) -> io.Lock? {
  locked = file_details.metadata_of(@lock.file)
  if file_details.metadata(@path, follow: true) is some(now) and now.is_same_file(locked) {
    return none
  }

  lock_folder(@path)
}

// Fails with `changed` if the file isn't this copy's own. One that's missing hasn't been changed.
fn SaveFolder.read_own_game(self) -> List<u8>? {
  // Reading a pipe or a huge file would hold up the game, so look before reading.
  stat = try io.stat(game_file(@path))
  if stat.kind is not :file { fail @changed() }
  @refuse_unless_own(:size(stat.size))

  found = try read_game(@path)
  @refuse_unless_own(:contents(found))
  found
}

fn SaveFolder.write(edit self, take contents: List<u8>) {
  // A write takes a while, and `update` asks again if the file changes meanwhile.
  io.update(game_file(@path), latest => {
    if latest is some(found) { @refuse_unless_own(:contents(found)) }
    copy contents
  }) catch e {
    @own.add_failed_write(contents)
    fail e
  }

  @own = OwnVersions.new(contents)
}

fn SaveFolder.refuse_unless_own(self, evidence: Evidence) {
  if not @own.matches(evidence) { fail @changed() }
}

fn SaveFolder.changed(self) -> io.Error { io.error(game_file(@path), :changed) }
