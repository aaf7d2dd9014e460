import system { FakeStdout }

test "the cycle is freed, and the font is spared once" {
  var stdout = FakeStdout.new()
  with Console = edit stdout { main() }
  expect stdout.out.utf8_lossy() == """
    The host holds only the button:
      0 unreachable, 0 revived, 3 left
      the button is held
    The host has let go of the button:
      cleaning up window
      cleaning up button
      cleaning up font
      3 unreachable, 1 revived, 1 left
      the font is held
    The pool has let go of the font:
      0 unreachable, 0 revived, 0 left

    """
}
