// Why a command didn't succeed, and the exit code that says so.

pub table Trouble | exit_code: u8 {
  bad_program     | 1
  bad_input       | 2
  lost_output     | 3
  too_slow        | 4
}

// A complaint for standard error. What's too slow isn't one, since the comparison itself says it.
pub data Failure { trouble: Trouble, message: Text } where trouble != :too_slow
