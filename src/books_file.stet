// Keeps the books in a file.
import io
import ./books { Books }
import ./exits { Failure, invalid, unreadable_input }

// Returns the file's bytes, or none for new books. A mistyped name mustn't start new ones, since
// those would pay everything again.
pub fn read(path: Path, is_new: Bool) -> List<u8>? fails Failure {
  {
    if not is_new { return io.read(path) }
    if io.stat_no_follow(path) is none { return none }
  } catch e {
    hint = if e.reason is :missing { " (--new starts empty books)" } else { "" }
    fail Failure { exit_code: unreadable_input, message: "{e}{hint}" }
  }

  fail already_there(path)
}

fn already_there(path: Path) -> Failure {
  Failure { exit_code: unreadable_input, message: "{path}: already exists, so it can't be --new" }
}

pub fn parse(path: Path, saved: List<u8>?) -> Books fails Failure {
  source = saved else return Books()
  Books.from_json(source) catch e { fail invalid(path, "the books are damaged: {e}") }
}
