import system { FakeLog, FakeStdout }

test "the closest matches come at the peak" {
  var stdout = FakeStdout.new()
  code = with Console = edit stdout, Log = FakeLog.new() { main() }
  expect code == 0

  output = stdout.out.utf8_lossy()
  gaps = output.lines().filter_map(line => line.cut_text("mean gap of ").1?.to_int())
  expect gaps is [afternoon, peak, night] and 3 * peak < afternoon < night
}
