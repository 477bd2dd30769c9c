// These tests send request lines straight to a State, with no network or disk.
import ./helpers { Bench }

test "a forecast has to give every valley once, for the same hours" {
  var bench = Bench()
  valleys = each("alder=1", "alder=1 birch=1,2", "alder=1 birch=1 birch=2", "alder=1 birch")
  expect bench.ask("FORECAST 2026-05-01T00 {valleys}") fails :incomplete
  expect bench.ask("FORECAST 2026-05-01T00 alder=1 fork=1") fails :no_such_valley
}

test "a forecast can't start before the current one, or far in the future" {
  var bench = Bench()
  bench.tell("FORECAST 2026-05-01T06 alder=1 birch=1")
  expect bench.ask("FORECAST 2026-05-01T05 alder=1 birch=1") fails :stale
  expect bench.ask("FORECAST 2026-06-02T01 alder=1 birch=1") fails :future
  expect bench.ask("FORECAST 2026-06-02T00 alder=1 birch=1") == ["OK 2"]
}

test "a short forecast leaves the later hours of the one before it" {
  var bench = Bench()
  bench.tell("FORECAST 2026-05-01T00 alder=1,2,3,4 birch=0,0,0,0")
  bench.tell("FORECAST 2026-05-01T01 alder=9 birch=0")
  expect bench.flows("alder") == "9,3,4"
}

// ## Measurements

test "a measurement stands in for the forecast, and for the next one too" {
  var bench = Bench()
  bench.tell("FORECAST 2026-05-01T00 alder=1,2,3 birch=0,0,0")
  bench.tell("MEASURE alder 2026-05-01T00 7,99")
  bench.tell("MEASURE alder 2026-05-01T01 8")
  expect bench.flows("alder") == "7,8,3"

  bench.tell("FORECAST 2026-05-01T01 alder=4,5 birch=0,0")
  expect bench.ask("FLOWS alder") == [
    "FLOW alder 2026-05-01T01 8,5",
    "AUTOMATIC alder 2026-05-01T01 4,5",
    "MEASURED alder 2026-05-01T01 8,-",
    "OK 4",
  ]
}

test "measurements from before the first forecast fill the river" {
  var bench = Bench()
  bench.tell("MEASURE birch 2026-04-30T22 6,6")
  bench.tell("FORECAST 2026-05-01T00 alder=0,0,0 birch=2,2,2")
  expect bench.inflow("low-dam") == "6,4,2"
}

test "only a feed measures, and only a valley's hours that have begun" {
  var bench = Bench()
  expect bench.ask("MEASURE alder 2026-05-01T00 1", "ann") fails :not_a_feed
  expect bench.ask("MEASURE low-dam 2026-05-01T00 1") fails :no_such_valley
  expect bench.ask("MEASURE alder 2026-06-01T00 1,1") fails :future
  expect bench.ask("MEASURE alder 2026-06-01T00 1") == ["OK 1"]
}

test "a forecast makes room for more measurements" {
  var bench = Bench()
  readings = List.filled(384, "1").join(",")
  for month in 1..=5 { bench.tell("MEASURE alder 2025-0{month}-01T00 {readings}") }
  expect bench.ask("MEASURE alder 2025-06-01T00 {readings}") fails :too_many_measurements

  bench.tell("FORECAST 2025-06-01T00 alder=0 birch=0")
  expect bench.ask("MEASURE alder 2025-06-01T00 {readings}") == ["OK 7"]
}
