// The folder that the game is kept in, which one copy of the program has to itself.
import file_details
import io
import ./app { App }
import ./save_file

pub type Problem = not_made(io.Error) | unreadable(io.Error) | in_use | damaged

// `saved` is what this copy last read there or wrote there.
pub type SaveFolder { pub readonly path: Path, lock: io.Lock, saved: List<u8>? }

// Makes the folder if it's missing. No other copy can open it until the result is dropped.
pub fn SaveFolder.open(take path: Path) -> SaveFolder {
  io.make_folders(path) catch e { fail Problem.not_made(e) }
  lock = lock_folder(path) catch e {
    fail if e.reason is :busy { Problem.in_use } else { Problem.unreadable(e) }
  }

  saved = read_game(path) catch e { fail Problem.unreadable(e) }
  SaveFolder { path, lock, saved }
}

fn lock_folder(folder: Path) -> io.Lock { io.lock("{folder}/", wait: 0s) }

fn game_file(folder: Path) -> Path { "{folder}/game" }

fn read_game(folder: Path) -> List<u8>? {
  io.read(game_file(folder)) catch io.Error { reason: :missing, .. } { return none }
}

// Returns none if no game has been saved here yet.
pub fn SaveFolder.load(self) -> App? { save_file.decode(try @saved) else fail Problem.damaged }

// The file is replaced in one step, so a crash or a failure leaves the old game or the new.
pub fn SaveFolder.save(edit self, app: App) {
  claim never uses files except [files.read, io.lock, io.save]

  @keep_locked()
  contents = save_file.encode(app)
  if contents == @saved and contents == read_game(@path) { return }

  io.save(game_file(@path), contents)
  @saved = contents
}

// If the folder is removed and made again during play, the lock stays with the old one. So another
// copy may be using the new one, or have left its own game there.
fn SaveFolder.keep_locked(edit self) {
  locked = file_details.metadata_of(@lock.file)
  if file_details.metadata(@path, follow: true) is some(now) and now.is_same_file(locked) { return }

  lock = lock_folder(@path)
  if read_game(@path) is some(found) and found != @saved { fail io.error(@path, :changed) }
  @lock = lock
}
