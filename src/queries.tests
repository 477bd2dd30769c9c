import ./helpers { Bench, bench_with_flood }

test "a flood reaches each reservoir downstream, later and flatter" {
  var bench = Bench()
  bench.tell("FORECAST 2026-05-01T00 alder=80,0,0,0,0 birch=2,2,2,2,2")
  expect bench.ask("INFLOWS") == [
    "INFLOW high-dam 2026-05-01T00 0,20,40,20,0",
    "INFLOW low-dam 2026-05-01T00 0,1,12,32,32",
    "OK 1",
  ]
  expect bench.ask("BALANCE")[0] == "BALANCE at-start=0 entered=324000 left=277200 at-end=46800"
}

test "water that's on its way when a fresh forecast starts still arrives" {
  var bench = Bench()
  bench.tell("FORECAST 2026-05-01T00 alder=80 birch=0")
  bench.tell("FORECAST 2026-05-01T02 alder=0,0,0,0 birch=0,0,0,0")
  expect bench.inflow("low-dam") == "10,30,30,10"
  expect bench.ask("BALANCE")[0] == "BALANCE at-start=288000 entered=0 left=288000 at-end=0"
}

test "water that has been on its way for days still arrives, down to its last hour" {
  var bench = Bench.on(helpers.slow_river())
  bench.tell("FORECAST 2026-05-01T00 alder=80 birch=0")
  bench.tell("FORECAST 2026-05-05T04 alder=0,0,0,0 birch=0,0,0,0")
  expect bench.inflow("low-dam") == "10,30,30,10"
  expect bench.ask("BALANCE")[0] == "BALANCE at-start=288000 entered=0 left=288000 at-end=0"

  bench.tell("FORECAST 2026-05-05T07 alder=0,0 birch=0,0")
  expect bench.inflow("low-dam") == "10,0"
  expect bench.ask("BALANCE")[0] == "BALANCE at-start=36000 entered=0 left=36000 at-end=0"
}

test "there's nothing to show before the first forecast" {
  var bench = Bench()
  expect bench.ask(each("INFLOWS", "BALANCE", "FLOWS alder")) fails :no_forecast
}

test "adjustments are flagged as measurements overtake them, and stay so in a fresh forecast" {
  var bench = bench_with_flood()
  bench.tell("SCALE alder wetter 2026-05-01T01 2026-05-01T02 1.5", "ann")
  bench.tell("SHIFT alder late 2026-05-01T01 2026-05-01T02 1", "ann")
  bench.tell("REDRAW birch shower 2026-05-01T01 9", "bo")
  bench.tell("MEASURE alder 2026-05-01T00 1,2,3")
  bench.tell("FORECAST 2026-05-01T03 alder=5,5 birch=2,2")
  expect bench.ask("ADJUSTMENTS") == [
    "ADJUSTMENT alder wetter 1 ann overtaken 2026-05-01T01 2026-05-01T02 scale 1.5",
    "ADJUSTMENT alder late 2 ann partly_overtaken 2026-05-01T01 2026-05-01T02 shift 1",
    "ADJUSTMENT birch shower 1 bo live 2026-05-01T01 2026-05-01T01 redraw",
    "OK 6",
  ]
}
