import system { FakeLog, FakeStdout }

test "the book and the postcard get boxes, and the baguette gets a capsule" {
  var stdout = FakeStdout.new()
  code = with Console = edit stdout, Log = FakeLog.new() { main() }
  expect code == 0

  output = stdout.out.utf8_lossy()
  expect output.contains("the tilted box touches: back cover, front cover\n")
  expect output.contains("postcard (flat)\n")
  expect output.lines().filter(line => line.ends_with("<- tightest")) == [
    "  tilted_box  24.0 x 16.0 x 3.0         1152 cm3  <- tightest",
    "  capsule     60.0 long, radius 3.0     1640 cm3  <- tightest",
    "  tilted_box  14.8 x 10.5 x 0.0            0 cm3  <- tightest",
  ]
}
