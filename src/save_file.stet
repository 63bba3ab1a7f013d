// Keeps a Save on disk, for one running game at a time. Only this module writes files.
import file_details
import io
import json
import system { FsError }
import ./session { Save }

pub type SaveError = unreadable(FsError) | not_whole | in_use | unwritable(FsError)

// Each message follows the name of the file.
pub SaveError is Shown {
  fn text(self) -> LogLine {
    match self {
      :unreadable(reason) => "can't be read: {reason}"
      :not_whole => "isn't a whole save"
      :in_use => "is in use by another game"
      :unwritable(reason) => "can't be written: {reason}"
    }
  }
}

pub type SaveFile { path: Path, lock: io.Lock, last_written: Save? }

// Returns none if there's no file yet.
fn read(path: Path) -> Save? {
  contents = file_details.open_regular_file(path).read_all() catch e {
    if e.reason is :missing { return none }
    fail SaveError.unreadable(e.reason)
  }

  json.decode_saved<Save>(contents) catch _ { fail SaveError.not_whole }
}

// Keeps other games out until the result is dropped, and returns what the file holds.
pub fn SaveFile.open(name: Path) -> (SaveFile, Save?) {
  // A file that isn't ours is refused before a lock is left beside it.
  _ = read(name)

  // Each write replaces the file, so the lock has to be another one. Links to a save share it.
  path = file_details.resolve_link(name) catch e { fail SaveError.unwritable(e.reason) }
  lock = io.lock("{path}.lock", 0s) catch e {
    fail if e.reason is :busy { SaveError.in_use } else { SaveError.unwritable(e.reason) }
  }

  // Another game may have written it until the lock was taken, so it's read again.
  saved = read(path)
  (SaveFile { path, lock, last_written: none }, saved)
}

// The file then holds all of the old save or all of the new one, whenever the game is stopped. The
// first call always writes, which shows whether the file can be written.
pub fn SaveFile.keep(edit self, save: Save) {
  if @last_written == save { return }
  io.save(@path, json.encode(save)) catch e { fail SaveError.unwritable(e.reason) }
  @last_written = save
}
