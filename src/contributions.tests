import ./helpers { Bench, bench_with_flood }

fn adjusted_bench() -> Bench {
  var bench = bench_with_flood()
  bench.tell("SCALE alder wetter 2026-05-01T01 2026-05-01T03 1.5", "ann")
  bench.tell("SHIFT alder late 2026-05-01T01 2026-05-01T03 1", "ann")
  bench.tell("REDRAW birch shower 2026-05-01T02 12", "bo")
  bench
}

test "a reservoir's water is split among the adjustments above it" {
  var bench = adjusted_bench()
  expect bench.ask("CONTRIBUTIONS high-dam") == [
    "BASE 576000",
    "PART alder wetter 288000",
    "PART alder late 216000",
    "TOTAL 1080000",
    "OK 4",
  ]
  expect bench.ask("CONTRIBUTIONS low-dam 2026-05-01T04 2026-05-01T04") == [
    "BASE 97200",
    "PART alder wetter 45000",
    "PART alder late -27000",
    "PART birch shower 18000",
    "TOTAL 133200",
    "OK 4",
  ]
}

test "an adjustment's effect arrives later at each reservoir below it, and at no other" {
  var bench = adjusted_bench()
  expect bench.ask("EFFECT alder wetter") == [
    "EFFECT high-dam 2026-05-01T00 0,0,5,20,30,20,5,0",
    "EFFECT low-dam 2026-05-01T00 0,0,0,2.5,12.5,25,25,12.5",
    "OK 4",
  ]
  expect bench.ask("EFFECT alder late")[0] == "EFFECT high-dam 2026-05-01T00 0,0,0,-15,-15,30,45,15"
  expect bench.ask("EFFECT birch shower")
    == ["EFFECT low-dam 2026-05-01T00 0,0,0,5,5,0,0,0", "OK 4"]
}

test "an adjustment from days before the window counts while its water is arriving" {
  var bench = Bench.on(helpers.slow_river())
  bench.tell("FORECAST 2026-05-01T00 alder=80 birch=0")
  bench.tell("SCALE alder wetter 2026-05-01T00 2026-05-01T00 1.5", "ann")
  bench.tell("FORECAST 2026-05-05T07 alder=0,0 birch=0,0")
  expect bench.ask("EFFECT alder wetter")
    == ["EFFECT high-dam 2026-05-05T07 0,0", "EFFECT low-dam 2026-05-05T07 5,0", "OK 3"]
  expect bench.ask("CONTRIBUTIONS low-dam")
    == ["BASE 36000", "PART alder wetter 18000", "TOTAL 54000", "OK 3"]
}

test "an overtaken adjustment contributes nothing" {
  var bench = adjusted_bench()
  bench.tell("MEASURE birch 2026-05-01T02 30")
  expect bench.ask("CONTRIBUTIONS low-dam").has("PART birch shower 0")
}

test "a question about something that isn't there is refused" {
  var bench = adjusted_bench()
  expect bench.ask("CONTRIBUTIONS fork") fails :no_such_reservoir
  expect bench.ask("CONTRIBUTIONS low-dam 2026-05-01T04 2026-05-01T08") fails :outside
  expect bench.ask("EFFECT alder shower") fails :no_such_adjustment
  expect bench.ask("EFFECT cedar shower") fails :no_such_valley
}
