import system { FakeStdout }

test "the demo ranks its voter, and finds that the middle is favored" {
  var stdout = FakeStdout.new()
  code = with Console = edit stdout { main() }
  expect code == 0
  printed = stdout.out.utf8_lossy()
  expect printed.starts_with("1. Cleo, 21 of 24 points\n   agrees on tram, tax cut\n")
  expect printed.contains("   didn't answer on tax cut, parking fees\n")
  expect printed.contains("   always_middle: 38%, against 29% for the others (favored)\n")
  expect printed.ends_with("   stadium: 1480\n")
}
