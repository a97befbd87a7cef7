// The ways in which a run can fail, with their exit codes.

pub data Failure { exit_code: u8, message: Text }

pub fn bad_input(take message: Text) -> Failure { Failure { exit_code: 2, message } }
pub fn lost_answer(take message: Text) -> Failure { Failure { exit_code: 3, message } }

// If an earlier step failed too, the one message tells of both.
pub fn Failure.following(self, earlier: Failure?) -> Failure {
  first = earlier else return self
  Failure { ..self, message: "{first.message}, and {@message}" }
}
