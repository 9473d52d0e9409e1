import system { FakeLog, FakeStdout }

test "the carton and the wedge are measured without the belt or the specks" {
  var stdout = FakeStdout.new()
  code = with Console = edit stdout, Log = FakeLog.new() { main() }
  expect code == 0
  expect stdout.out.utf8_lossy().lines() == [
    "a parcel of 40.0 x 30.0 x 20.0 cm, from 1215 points",
    "a parcel of 25.0 x 18.0 x 12.0 cm, from 494 points",
    "left out: 3 specks, and 8691 points of belt",
  ]
}
