import system { FakeLog, FakeStdout }

test "the sound and the bookmark survive the power cut" {
  var stdout = FakeStdout.new()
  code = with Console = edit stdout, Log = FakeLog.new() { main() }
  lines = stdout.out.utf8_lossy()
  expect code == 0 and lines.contains("The power failed")
  expect lines.contains("Reopened: step 195, cutoff 1000, resonance 0.75, gain 0.75")
  expect lines.contains("Jumped to the bookmark: step 2, cutoff 440, resonance 0.25, gain 0.5")
}
