// What the scripts that time the package share. A job is some work that says whether it got the
// right answers.

pub data WrongAnswer { job: Text }
pub data TooSlow { job: Text }

// Returns how long a job took, or fails if it got a wrong answer.
pub fn time<E>(job: Str, is_right: fn() -> Bool fails E) -> Duration {
  start = Clock.monotonic()
  if not is_right() { fail WrongAnswer { job } }
  Clock.monotonic() - start
}

// Prints how long a job took, and fails if it got a wrong answer or went over the limit.
pub fn run<E>(job: Str, time_limit: Duration, is_right: fn() -> Bool fails E) {
  elapsed = time(job, is_right)
  Console.print("{job}: {elapsed.ms()} ms")
  if elapsed > time_limit { fail TooSlow { job } }
}
