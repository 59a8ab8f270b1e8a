import system { FakeLog, FakeStdout }

test "the demo notices both changes, and confirms all three routes" {
  var stdout = FakeStdout.new()
  code = with Console = edit stdout, Log = FakeLog.new() { main() }
  printed = stdout.out.utf8_lossy()
  expect code == 0
  expect printed.count("The route changed") == 2 and printed.count("confirmed") == 3
  expect printed.ends_with(
    "311 > 950 > 313 > 314 > 315 > 316 > 317 > 318 > 319 > 320 > 322 > 323 > 324 > 325 > 326 > "
      + "327 > 328 > 329 > 330\n"
  )
}
