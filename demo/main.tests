import system { FakeLog, FakeStdout }

test "the demo retires both Wi-Fi bands, restores one, and accounts for every sample" {
  var stdout = FakeStdout.new()
  code = with Console = edit stdout, Log = FakeLog.new() { main() }
  printed = stdout.out.utf8_lossy()
  expect code == 0
  expect printed.contains(" 2000 ###...........########...........####### ")
  expect printed.contains(" 7000 ###...........########################## ")
  expect printed.ends_with("Of 7000 samples, 6831 arrived and 169 were lost.\n")
}
