import system { FakeLog, FakeStdout }

test "the demo prints exact results, both refusals and a certificate's figures" {
  var stdout = FakeStdout.new()
  code = with Console = edit stdout, Log = FakeLog.new() { main() }
  expect code == 0
  expect stdout.out.utf8_lossy().lines() == [
    "length at 20 °C: 127000078931/5000000 µm",
    "length at 20 °C: 12699892047079/500000000 µm",
    "worst error: 107952921/500000 nm",
    `refused in "sum": the dimensions differ: length and temperature reading`,
    `refused in "sum": two readings can't be added`,
    "mean: 100000009.269 nm",
    "standard deviation: 26.0 nm",
    "combined uncertainty: 0.032 µm",
  ]
}
