import system { FakeLog, FakeStdout }

test "four states are enough to recognize the multiples of 6" {
  var stdout = FakeStdout.new()
  code = with Console = edit stdout, Log = FakeLog.new() { main() }
  expect code == 0
  expect stdout.out.utf8_lossy().lines()
    == ["the same: [[0], [3], [1, 4], [2, 5]]", "states 1 and 2 differ on [1, 0]"]
}

fn accepts(states: [State], start: Int, bits: [Int]) -> Bool {
  var at = start
  for bit in bits { at = states[at].next[bit] }
  states[at].accepts
}

test "states are grouped exactly when no input tells them apart" (rows: List<(Bool, u8, u8)>) {
  states = rows.map(((is_final, zero, one)) => {
    State { accepts: is_final, next: [Int(zero) % rows.size, Int(one) % rows.size] }
  })

  groups = group_states(states)
  for a, left in states {
    for b, right in states {
      if telling_input(states, groups, a, b) is some(bits) {
        expect accepts(states, a, bits) != accepts(states, b, bits)
      } else {
        // They agree now, and stay grouped after either bit, so they agree on every input.
        expect left.accepts == right.accepts
        for bit in 0..2 {
          expect groups.block_of(left.next[bit]) == groups.block_of(right.next[bit])
        }
      }
    }
  }
}
