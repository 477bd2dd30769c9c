// README.md gives each of these as a limit of the desk, which its owner has accepted.
import ./helpers { Bench, bench_with_slow_flood, forecast, steady }

test "the hours between two forecasts are dry" {
  var bench = Bench()
  for first in ["2026-05-01T00", "2026-05-01T06"] {
    bench.tell(forecast(first, steady(100, 4), birch: 2))
  }

  expect bench.inflow("high-dam") == "25,25,75,100"
  expect bench.ask("FLOWS alder 2026-05-01T03 2026-05-01T06")[0]
    == "FLOW alder 2026-05-01T03 100,0,0,100"
}

test "a withdrawn shift can't be made again once the window has passed its first hour" {
  var bench = bench_with_slow_flood(birch: 2)
  shift = "SHIFT alder late 2026-05-01T02 2026-05-01T06 2"
  bench.tell("SCALE alder wet 2026-05-01T02 2026-05-01T06 1.5", "ann")
  bench.tell(shift, "ann")
  bench.tell(forecast("2026-05-01T03", "100,70,50,40", birch: 2))
  bench.tell("WITHDRAW alder late", "ann")
  expect bench.ask(shift, "ann") fails :outside
  expect bench.flows("alder") == "150,105,75,60,30,20,20,20,20"
}

test "an adjustment ends a join's gap, so scaling up can lower the flow" {
  var bench = bench_with_slow_flood(birch: 2)
  bench.tell("JOIN alder 4", "ann")
  bench.tell("MEASURE alder 2026-05-01T00 10,20,80")
  question = "FLOWS alder 2026-05-01T03 2026-05-01T05"
  expect bench.ask(question)[0] == "FLOW alder 2026-05-01T03 130,90,60"
  bench.tell("SCALE alder up 2026-05-01T03 2026-05-01T05 1.1", "ann")
  expect bench.ask(question)[0] == "FLOW alder 2026-05-01T03 110,77,55"
  expect bench.ask("CONTRIBUTIONS high-dam")[1..3] == ["PART alder up 79200", "JOINED alder 0"]
}

test "a resent RESCALE or WITHDRAW can undo a colleague's work" {
  var bench = bench_with_slow_flood(birch: 2)
  bench.tell("SCALE birch wet 2026-05-01T00 2026-05-01T03 2", "bo")
  bench.tell("RESCALE birch wet 1.2", "bo")
  bench.tell("RESCALE birch wet 3", "cy")
  expect bench.ask("RESCALE birch wet 1.2", "bo") == ["OK 5"]
  expect bench.ask("ADJUSTMENTS")[0]
    == "ADJUSTMENT birch wet 1 bo live 2026-05-01T00 2026-05-01T03 scale 1.2"

  bench.tell("WITHDRAW birch wet", "bo")
  bench.tell("REDRAW birch wet 2026-05-01T02 50,80", "cy")
  expect bench.ask("WITHDRAW birch wet", "bo") == ["OK 8"]
  expect bench.flows("birch") == steady(2, 12)
}

test "a join can carry the gap of a reading that FLOWS can't show, until a feed takes it back" {
  var bench = Bench()
  bench.tell(forecast("2026-05-01T00", steady(10, 40), birch: 2))
  bench.tell("JOIN alder 72", "ann")
  bench.tell("MEASURE alder 2026-05-01T01 82")
  bench.tell(forecast("2026-05-02T06", steady(10, 4), birch: 2))
  expect bench.ask("FLOWS alder 2026-05-01T01 2026-05-01T01") fails :outside
  question = "FLOWS alder 2026-05-01T06 2026-05-01T08"
  expect bench.ask(question)[0] == "FLOW alder 2026-05-01T06 77,76,75"
  bench.tell("RETRACT alder 2026-05-01T00 2026-05-01T05")
  expect bench.ask(question)[0] == "FLOW alder 2026-05-01T06 10,10,10"
}
