import system { FakeStdout }

test "the demo ranks its voter, and finds that the middle is favored" {
  var stdout = FakeStdout.new()
  code = with Console = edit stdout { main() }
  expect code == 0
  printed = stdout.out.utf8_lossy()
  expect printed.starts_with("1. Cleo, 21 of 24 points\n   agrees on tram, tax cut\n")
  expect printed.contains("   didn't answer on tax cut, parking fees\n")
  expect printed.contains("   always_middle: 38%, against 29% for the others (favored)\n")
  expect printed.ends_with("   stadium: 1480\n")
}

test "the demo ranks parties, and says that a question hurts those who gain without it" {
  var stdout = FakeStdout.new()
  expect (with Console = edit stdout { main() }) == 0
  printed = stdout.out.utf8_lossy()
  expect printed.contains("1. Meadow, 20.0 of 24 points on average\n   closest: Cleo\n")
  expect printed.contains("   differs on tram, tax cut\n   is unclear on wind farm\n")
  expect printed.contains(
    "without it:\n   tram: helps Meadow by 353, hurts Harbor by 142, hurts Village by 263\n"
  )
}
