import system { FakeLog, FakeStdout }

test "the logger keeps readings and rises apart" {
  var stdout = FakeStdout.new()
  code = with Console = edit stdout, Log = FakeLog.new() { main() }
  expect code == 0
  expect stdout.out.utf8_lossy().lines() == [
    "read 20.0 °C = 68.0 °F",
    "read 29.0 °C = 84.2 °F",
    "read 40.0 °C = 104.0 °F",
    "mean 29.7 °C, or exactly 89/3",
    "rose 20.0 °C = 36.0 °F",
    "took 1 h 35 min, at 12.6 °C/h",
  ]
}
