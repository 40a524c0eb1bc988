import system { FakeLog, FakeStdout }

test "the phone follows Ann's open tasks, and starts over when its token is too old" {
  var stdout = FakeStdout.new()
  with Console = edit stdout, Log = FakeLog.new() { main() }
  expect stdout.out.utf8_lossy().lines() == [
    "The first sync",
    `  added(1, "buy milk")`,
    `  added(2, "call Bo")`,
    `  added(3, "pay rent")`,
    "  the phone has: buy milk, call Bo, pay rent",
    "Minutes later",
    `  updated(1, "buy oat milk")`,
    "  removed(2)",
    "  the phone has: buy oat milk, pay rent",
    "Months later",
    "  start over: too_old",
    `  added(1, "buy oat milk")`,
    "  the phone has: buy oat milk",
  ]
}
