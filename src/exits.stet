// How the command ends when something is wrong.

// The policy, a report or the books are invalid, or a pay run is refused.
pub const invalid_input: u8 = 1

// A file can't be read, or books that are to be new already exist. A wrong command line has this
// code too.
pub const unusable_argument: u8 = 2

// The output can't be written, or the books can't be saved.
pub const failed_write: u8 = 3

pub data Failure { exit_code: u8, message: Text }

pub fn invalid(path: Path, reason: Str) -> Failure {
  Failure { exit_code: invalid_input, message: "{path}: {reason}" }
}
