import system { FakeLog, FakeStdout }

fn run_demo() -> Text {
  var stdout = FakeStdout.new()
  code = with Console = edit stdout, Log = FakeLog.new() { main() }
  expect code == 0
  stdout.out.utf8_lossy()
}

test "the demo notices all three changes, and confirms each route" {
  printed = run_demo()
  expect printed.count("The route changed") == 3 and printed.count("confirmed") == 4
  expect printed.contains(
    "311 > 950 > 313 > 314 > 315 > 316 > 317 > 318 > 319 > 320 > 322 > 323 > 324 > 325 > 326 > "
      + "327 > 328 > 329 > 330\n"
  )
}

test "the demo names the backup and the returning route at once, and later recognizes them" {
  printed = run_demo()
  lines = printed.lines().filter(line => line.contains("route") or line.contains("candidate"))
  expect lines == [
    "The backup is planned as route 1.",
    "After packet 1: it's no known route",
    "After packet 345: it's recognized as route 2",
    "The route changed: packet 409 has a field of 15, not 7.",
    "  It had been route 2.",
    "After packet 409: the candidates are [1]",
    "After packet 609: it's recognized as route 1",
    "The route changed: packet 800 has a hop count of 29, not 30.",
    "  It had been route 1.",
    "After packet 800: it's no known route",
    "After packet 1133: it's recognized as route 3",
    "The route changed: packet 1253 has a hop count of 30, not 29.",
    "  It had been route 3.",
    "After packet 1253: the candidates are [2]",
    "After packet 1458: it's recognized as route 2",
  ]
}

test "the demo ends with the known routes" {
  expect run_demo().ends_with(
    "Route 1 is planned, and has 30 hops.\nRoute 2 is remembered, and has 30 hops.\n"
      + "Route 3 is remembered, and has 29 hops.\n"
  )
}
