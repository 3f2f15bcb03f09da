// Times and checks the steps of a script.
import patchwork { Problem, Refusal }

pub data WrongAnswer { step: Text }
pub data TooSlow { step: Text, took: Duration }

pub fn check(step: Str, is_right: Bool) {
  if not is_right { fail WrongAnswer { step } }
}

// Does a step, prints how long it took, and returns that.
pub fn timed(
  step: Str,
  work: fn() fails Problem | Refusal | WrongAnswer,
  limit: Duration? = none,
) -> ignorable Duration {
  started = Clock.monotonic()
  work()
  took = Clock.monotonic() - started
  Console.print("  {step}: {took.ms()} ms")
  if limit is some(most) and took >= most { fail TooSlow { step, took } }
  took
}

// Times a step that says whether it got the right answer.
pub fn timed_check(step: Str, is_right: fn() -> Bool fails Problem | Refusal) {
  timed(step, () => check(step, is_right()))
}
