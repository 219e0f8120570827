import system { FakeLog, FakeStdout }

test "the session ends with the retake in place of the old solo" {
  var stdout = FakeStdout.new()
  code = with Console = edit stdout, Log = FakeLog.new() { main() }
  expect code == 0
  expect stdout.out.utf8_lossy().ends_with("""
    .........WWWMMM.TT......SSSSSSSSSSSSSSS.........  closing it frees the old solo
    played 7680 bytes from blocks 34 to 48

    """)
}
