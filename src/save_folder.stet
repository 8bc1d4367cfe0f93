// The folder that the game is kept in, which one copy of the program has to itself.
import file_details
import io
import sha256 { sha256 }
import ./app { App }
import ./save_file

pub type Problem = not_made(io.Error) | unreadable(io.Error) | in_use | damaged

pub type SaveFolder {
  pub readonly path: Path,
  lock: io.Lock,
  // What this copy last read there or wrote there.
  saved: List<u8>?,
  // The hash and size of each write that has failed since. One may fail after its file is in place.
  failed_writes: Map<[u8; 32], Size> = Map(),
}

// Makes the folder if it's missing. No other copy can open it until the result is dropped.
pub fn SaveFolder.open(take path: Path) -> SaveFolder {
  io.make_folders(path) catch e { fail Problem.not_made(e) }
  lock = lock_folder(path) catch e {
    fail if e.reason is :busy { Problem.in_use } else { Problem.unreadable(e) }
  }

  saved = read_game(path) catch e { fail Problem.unreadable(e) }
  SaveFolder { path, lock, saved }
}

fn lock_folder(folder: Path) -> io.Lock { io.lock("{folder}/", wait: 0s) }

fn game_file(folder: Path) -> Path { "{folder}/game" }

fn read_game(folder: Path) -> List<u8>? {
  io.read(game_file(folder)) catch io.Error { reason: :missing, .. } { return none }
}

// Returns none if no game has been saved here yet.
pub fn SaveFolder.load(self) -> App? { save_file.decode(try @saved) else fail Problem.damaged }

// The file is replaced in one step, so a crash or a failure leaves the old game or the new. If
// something else has changed it, this leaves it alone and fails with `changed`.
pub fn SaveFolder.save(edit self, app: App) {
  claim never uses files except [files.read, io.lock, io.update]

  @keep_locked()
  contents = save_file.encode(app)
  if @read_own_game() == contents and @failed_writes.is_empty() { return }

  // A write takes a while, and `update` asks again if the file changes meanwhile.
  io.update(game_file(@path), latest => {
    @refuse_if_changed(latest)
    copy contents
  }) catch e {
    @failed_writes[sha256(contents)] = contents.size
    fail e
  }

  (@saved, @failed_writes) = (contents, Map())
}

fn SaveFolder.read_own_game(self) -> List<u8>? {
  // Reading a pipe or a huge file would hold up the game, so look before reading.
  stat = try io.stat(game_file(@path))
  has_own_size = stat.size == @saved?.size or @failed_writes.any((_, size) => size == stat.size)
  if stat.kind is not :file or not has_own_size { fail io.error(game_file(@path), :changed) }

  found = read_game(@path)
  @refuse_if_changed(found)
  found
}

// A file that's missing hasn't been changed.
fn SaveFolder.refuse_if_changed(self, found: [u8]?) {
  contents = found else return
  if contents == @saved or @failed_writes.has(sha256(contents)) { return }
  fail io.error(game_file(@path), :changed)
}

// If the folder is removed and made again during play, the lock stays with the old one. So another
// copy may be using the new one, or have left its own game there.
fn SaveFolder.keep_locked(edit self) {
  locked = file_details.metadata_of(@lock.file)
  if file_details.metadata(@path, follow: true) is some(now) and now.is_same_file(locked) { return }

  lock = lock_folder(@path)
  _ = @read_own_game()
  @lock = lock
}
