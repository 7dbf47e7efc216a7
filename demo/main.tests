import system { FakeLog, FakeStdout }

test "the best pack has hot coffee, and is just within the limit" {
  var stdout = FakeStdout.new()
  code = with Console = edit stdout, Log = FakeLog.new() { main() }
  expect code == 0
  expect stdout.out.utf8_lossy().lines() == [
    "switches: 11, fixed: 1, helpers: 1",
    "pack: hammock, stove, fuel, coffee, chair, map",
    "8 kg, comfort 24",
  ]
}
