import system { FakeLog, FakeStdout }

test "the snapped buttons, their borders and their gutters are all even" {
  var stdout = FakeStdout.new()
  code = with Console = edit stdout, Log = FakeLog.new() { main() }
  expect code == 0
  expect stdout.out.utf8_lossy().ends_with("""
    Snapped:
    ..................................................
    .###############.###############.###############..
    .#.............#.#.............#.#.............#..
    .#.............#.#.............#.#.............#..
    .#.............#.#.............#.#.............#..
    .#.............#.#.............#.#.............#..
    .#.............#.#.............#.#.............#..
    .#.............#.#.............#.#.............#..
    .###############.###############.###############..
    ..................................................

    """)
}
