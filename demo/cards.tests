import system { FakeStdout }

test "the example prints what README.md says" {
  var stdout = FakeStdout.new()
  code = with Console = edit stdout { main() }
  expect code == 0
  expect stdout.out.utf8_lossy() == """
    PixelRect \{ x: 6, y: 6, width: 42, height: 25 }
    PixelRect \{ x: 54, y: 6, width: 42, height: 25 }
    PixelRect \{ x: 102, y: 6, width: 42, height: 25 }
    Strokes that lack room: 0
    Requests that weren't met: 0

    """
}
