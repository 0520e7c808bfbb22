import system { FakeLog, FakeStdout }

test "the demo finds three tones, and two once the hum is muted" {
  var stdout = FakeStdout.new()
  code = with Console = edit stdout, Log = FakeLog.new() { main() }
  expect code == 0
  expect stdout.out.utf8_lossy().lines().last_items(8).join("\n") == """
    As recorded:
      0.00 to 3.97 s, 46 to 50 Hz, amplitude 0.5
      0.00 to 3.97 s, 122 to 437 Hz, amplitude 1.0
      0.99 to 3.01 s, 564 to 567 Hz, amplitude 0.3

    Without the hum:
      0.00 to 3.97 s, 122 to 437 Hz, amplitude 1.0
      0.99 to 3.01 s, 564 to 567 Hz, amplitude 0.3
    """
}
