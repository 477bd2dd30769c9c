// These tests send request lines straight to a State, with no network or disk.
import ./helpers { Bench }

test "a forecast has to give every valley once, for the same hours" {
  var bench = Bench()
  valleys = each("alder=1", "alder=1 birch=1,2", "alder=1 birch=1 birch=2", "alder=1 birch")
  expect bench.ask("FORECAST 2026-05-01T00 {valleys}") fails :incomplete
  expect bench.ask("FORECAST 2026-05-01T00 alder=1 fork=1") fails :no_such_valley
}

test "a forecast can't start before the current one, or far in the future" {
  var bench = Bench()
  bench.tell("FORECAST 2026-05-01T06 alder=1 birch=1")
  expect bench.ask("FORECAST 2026-05-01T05 alder=1 birch=1") fails :stale
  expect bench.ask("FORECAST 2026-06-02T01 alder=1 birch=1") fails :future
  expect bench.ask("FORECAST 2026-06-02T00 alder=1 birch=1") == ["OK 2"]
}

test "a short forecast leaves the later hours of the one before it" {
  var bench = Bench()
  bench.tell("FORECAST 2026-05-01T00 alder=1,2,3,4 birch=0,0,0,0")
  bench.tell("FORECAST 2026-05-01T01 alder=9 birch=0")
  expect bench.flows("alder") == "9,3,4"
}
