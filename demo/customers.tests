import system { FakeLog, FakeStdout }

test "it prints the groups, and what separated Ann and Bo" {
  var stdout = FakeStdout.new()
  code = with Console = edit stdout, Log = FakeLog.new() { main() }
  expect code == 0
  expect stdout.out.utf8_lossy().lines() == [
    "jam split off Bo",
    "block 2: Bo",
    "block 0: Ann, Cy",
    "block 1: Di, Ed",
    "Ann and Bo first differed on jam",
  ]
}
