// Keeps the books in a file.
import file_changes
import io
import ./books { Books }
import ./exits { Failure, failed_write, invalid, unusable_argument }

// Returns the file's bytes, or none for new books. A mistyped name mustn't start new ones, since
// those would pay everything again.
pub fn read(path: Path, is_new: Bool) -> List<u8>? fails Failure {
  {
    if not is_new { return io.read(path) }
    if io.stat_no_follow(path) is none { return none }
  } catch e {
    fail unreadable(e)
  }

  fail already_there(path)
}

pub fn parse(path: Path, saved: List<u8>?) -> Books fails Failure {
  source = saved else return Books()
  Books.from_json(source) catch e { fail invalid(path, "the books are damaged: {e}") }
}

// Books that other recorded runs wait for, until this is dropped. New books have no file to lock,
// but only one run can create them.
pub type LockedBooks { file: io.File?, pub readonly saved: List<u8>? }

pub fn lock(path: Path, is_new: Bool) -> LockedBooks fails Failure {
  if is_new { return LockedBooks { file: none, saved: read(path, is_new) } }
  file = lock_file(path) catch e {
    fail if e.reason is :missing { unreadable(e) } else { unsaved(e) }
  }

  LockedBooks { file, saved: read(path, is_new) }
}

// A save puts a new file at the path, so a run that has waited may have locked the old one.
fn lock_file(path: Path) -> io.File {
  loop {
    file = io.open_to_write(path, create: false)
    file.lock()
    if io.stat(path) is some(named) and named.is_same_file(file.stat()) { return file }
  }
}

// Saves the books only if `announce` succeeds, since a payment that nobody was told of would never
// be made. It's called as late as possible, so that an unsaved run is seldom announced.
pub fn LockedBooks.save(self, path: Path, contents: [u8], announce: fn() fails Failure)
    fails Failure {
  if @saved is none { try_folder(path) }
  {
    if @saved is none {
      announce()
      io.save_new(path, contents)
    } else {
      file_changes.save_by_writer(path, draft => {
        draft.add(contents)
        draft.sync()
        announce()
      })
    }
  } catch io.Error(e) {
    if e.reason is :exists { fail already_there(path) }

    // Only after :other, as from a failing disk, can a failed save have replaced the file. Any
    // other failure has left the books as they were, so there's nothing to take back.
    if e.reason is :other and not (@take_back(path, contents) catch _ { false }) {
      message = "don't pay this run, and look whether the books have recorded it: {e}"
      fail Failure { exit_code: failed_write, message }
    }

    fail unsaved(e)
  }
}

// A save whose last sync fails has replaced the file, but a power cut could undo that, and get the
// run paid again. Returns whether the books are now as they were.
fn LockedBooks.take_back(self, path: Path, contents: [u8]) -> Bool fails io.Error {
  if file_changes.snapshot(path).bytes == @saved { return true }
  _lock = lock_file(path)
  if io.read(path) != contents { return false }
  if @saved is some(before) { io.save(path, before) } else { io.remove(path) }
  true
}

data Abandoned {}

// Fails if no file can be made at the path, and makes none. `save_new` has no draft to try, so
// without this a run would be announced before a missing folder was noticed.
fn try_folder(path: Path) fails Failure {
  io.save_with(path, _ => fail Abandoned {}) catch e {
    // :busy means that another run is creating these books, so the folder is fine. `save_new` will
    // wait for that run, and then say that they exist.
    if e is io.Error(error) and error.reason is not :busy { fail unsaved(error) }
  }
}

fn unreadable(error: io.Error) -> Failure {
  hint = if error.reason is :missing { " (--new starts empty books)" } else { "" }
  Failure { exit_code: unusable_argument, message: "{error}{hint}" }
}

fn already_there(path: Path) -> Failure {
  message = "{path}: already exists, so it can't be --new, and nothing is to be paid"
  Failure { exit_code: unusable_argument, message }
}

fn unsaved(error: io.Error) -> Failure {
  Failure { exit_code: failed_write, message: "the run isn't recorded, so don't pay it: {error}" }
}
