import system { FakeLog, FakeStdout }

test "the best pack has hot coffee, and pays for being over the lighter limit" {
  var stdout = FakeStdout.new()
  code = with Console = edit stdout, Log = FakeLog.new() { main() }
  expect code == 0
  expect stdout.out.utf8_lossy().lines() == [
    "switches: 14, safe for floats: true",
    "on: hammock, stove, fuel, coffee, chair, map",
    "objective: 24",
    "total: 20",
    "strict rules: kept",
    `broken: "light", missed by 2`,
  ]
}
