import system { FakeLog, FakeStdout }

test "the demo finds the call in a loop's condition" {
  var stdout = FakeStdout.new()
  code = with Console = edit stdout, Log = FakeLog.new() { main() }
  expect code == 0
  expect stdout.out.utf8_lossy().lines() == [
    "Useless states: range",
    "Smallest program: assign(name)",
    "All programs: the generator rejects while(call(name), assign(name))",
    "Programs with no calls: all are accepted",
    "All programs, on a tiny budget: unknown, no answer within max_states, which is 3",
  ]
}
