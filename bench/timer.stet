// What the benchmarks share: timing the parts of a job, and summing up its answers.

// Adds up the time that each named part takes, over all rounds.
pub type Timer { totals: Map<Text, Duration> = Map(), last: MonotonicTime }

pub fn Timer.new() -> Timer { Timer { last: Clock.monotonic() } }

// Charges the time since the last call to a part.
pub fn Timer.charge(edit self, part: Str) {
  now = Clock.monotonic()
  @totals.get_or_insert(part, 0s) += now - @last
  @last = now
}

// The times go to the log, so that `stet profile` can compare two builds' output.
pub fn Timer.log(self, rounds: Int) {
  for part, total in @totals { Log.line("{part}: {total.ms() / rounds} ms") }
  Log.line("a round: {@totals.values().sum().ms() / rounds} ms")
}

// A checksum, which depends on the order of the answers.
pub type Digest { pub readonly value: u64 = 0 }

pub fn Digest.new() -> Digest { Digest {} }

pub fn Digest.add(edit self, answer: Int) {
  @value = (@value.rotate_left(5) ^ u64.wrap(answer)) *% 0x9e37_79b9_7f4a_7c15
}

// The number of rounds is the program's argument, if it has one.
pub fn rounds() -> Int { Env.args().first()?.to_int() else 5 }
