// Keeps the books in a file.
import file_changes
import io
import ./books { Books }
import ./exits { Failure, invalid, lost_output, unreadable_input }

// Returns the file's bytes, or none for new books. A mistyped name mustn't start new ones, since
// those would pay everything again.
pub fn read(path: Path, is_new: Bool) -> List<u8>? fails Failure {
  {
    if not is_new { return io.read(path) }
    if io.stat_no_follow(path) is none { return none }
  } catch e {
    fail unreadable(e)
  }

  fail already_there(path)
}

pub fn parse(path: Path, saved: List<u8>?) -> Books fails Failure {
  source = saved else return Books()
  Books.from_json(source) catch e { fail invalid(path, "the books are damaged: {e}") }
}

// Books that other recorded runs wait for, until this is dropped. New books have no file to lock,
// but only one run can create them.
pub type Held { lock: io.File?, pub readonly saved: List<u8>? }

pub fn hold(path: Path, is_new: Bool) -> Held fails Failure {
  if is_new { return Held { lock: none, saved: read(path, is_new) } }
  lock = locked(path) catch e {
    fail if e.reason is :missing { unreadable(e) } else { unsaved(e) }
  }

  Held { lock, saved: read(path, is_new) }
}

// A save puts a new file at the path, so a run that has waited may have locked the old one.
fn locked(path: Path) -> io.File {
  loop {
    file = io.open_to_write(path, create: false)
    file.lock()
    if io.stat(path) is some(named) and named.is_same_file(file.stat()) { return file }
  }
}

// Saves the books only if `announce` succeeds, since a payment that nobody was told of would never
// be made. It's called as late as possible, so that an unsaved run is seldom announced.
pub fn Held.save(self, path: Path, contents: [u8], announce: fn() fails Failure) fails Failure {
  if @saved is none { try_folder(path) }
  {
    if @saved is none {
      announce()
      io.save_new(path, contents)
    } else {
      file_changes.save_by_writer(path, draft => {
        draft.add(contents)
        draft.sync()
        announce()
      })
    }
  } catch io.Error(e) {
    if e.reason is :exists { fail already_there(path) }
    if e.reason is :other and not (@take_back(path, contents) catch _ { false }) {
      message = "don't pay this run, and look whether the books have recorded it: {e}"
      fail Failure { exit_code: lost_output, message }
    }

    fail unsaved(e)
  }
}

// A save whose last sync fails has replaced the file, but a power cut could undo that, and get the
// run paid again. Returns whether the books are now as they were.
fn Held.take_back(self, path: Path, contents: [u8]) -> Bool fails io.Error {
  if file_changes.snapshot(path).bytes == @saved { return true }
  _lock = locked(path)
  if io.read(path) != contents { return false }
  if @saved is some(before) { io.save(path, before) } else { io.remove(path) }
  true
}

data Abandoned {}

// Fails if no file can be made at the path, and makes none.
fn try_folder(path: Path) fails Failure {
  io.save_with(path, _ => fail Abandoned {}) catch e {
    if e is io.Error(error) and error.reason is not :busy { fail unsaved(error) }
  }
}

fn unreadable(error: io.Error) -> Failure {
  hint = if error.reason is :missing { " (--new starts empty books)" } else { "" }
  Failure { exit_code: unreadable_input, message: "{error}{hint}" }
}

fn already_there(path: Path) -> Failure {
  message = "{path}: already exists, so it can't be --new, and nothing is to be paid"
  Failure { exit_code: unreadable_input, message }
}

fn unsaved(error: io.Error) -> Failure {
  Failure { exit_code: lost_output, message: "the run isn't recorded, so don't pay it: {error}" }
}
