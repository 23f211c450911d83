// How the command ends when something is wrong.

pub const invalid_input: u8 = 1
pub const unreadable_input: u8 = 2
pub const lost_output: u8 = 3

pub data Failure { exit_code: u8, message: Text }

pub fn invalid(path: Path, reason: Str) -> Failure {
  Failure { exit_code: invalid_input, message: "{path}: {reason}" }
}
