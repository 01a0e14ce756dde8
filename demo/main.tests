import system { FakeStdout }

test "the demo forgives, magnifies and doesn't delete" {
  var stdout = FakeStdout.new()
  with Console = edit stdout { main() }
  expect stdout.out.utf8_lossy().lines() == [
    "Below Reply: Reply at (28, 37)",
    "On a link that has scrolled away: nothing",
    "Between two links: Minutes or Agenda? Magnified 3 times",
    "  Second try: Minutes at (69, 225)",
    "Below Delete: Delete? Magnified 3 times",
    "  Second try: nothing",
  ]
}
