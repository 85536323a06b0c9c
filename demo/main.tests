import system { FakeLog, FakeStdout }

test "the demo prints what the README shows" {
  var stdout = FakeStdout.new()
  code = with Console = edit stdout, Log = FakeLog.new() { main() }
  printed = stdout.out.utf8_lossy()
  expect code == 0
  expect printed.starts_with("room,guests,check_in,check_out,nightly_rate\ndouble,2,3,7,119\n")
  expect printed.contains("room             0.009  46% double              46% double\n")
  expect printed.contains("check_in, check_out         0.063        0.524\n")
}
