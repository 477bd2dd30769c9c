import ./helpers { Bench, bench_with_flood, bench_with_slow_flood, forecast, steady }
import ./mirror

test "a flood reaches each reservoir downstream, later and flatter" {
  var bench = Bench()
  bench.tell("FORECAST 2026-05-01T00 alder=80,0,0,0,0 birch=2,2,2,2,2")
  expect bench.ask("INFLOWS") == [
    "INFLOW high-dam 2026-05-01T00 0,20,40,20,0",
    "INFLOW low-dam 2026-05-01T00 0,1,12,32,32",
    "OK 1",
  ]
  expect bench.ask("BALANCE")[0] == "BALANCE at-start=0 entered=324000 left=277200 at-end=46800"
}

test "water that's on its way when a fresh forecast starts still arrives" {
  var bench = Bench()
  bench.tell("FORECAST 2026-05-01T00 alder=80 birch=0")
  bench.tell("FORECAST 2026-05-01T02 alder=0,0,0,0 birch=0,0,0,0")
  expect bench.inflow("low-dam") == "10,30,30,10"
  expect bench.ask("BALANCE")[0] == "BALANCE at-start=288000 entered=0 left=288000 at-end=0"
}

test "water that has been on its way for days still arrives, down to its last hour" {
  var bench = Bench.on(helpers.slow_river())
  bench.tell("FORECAST 2026-05-01T00 alder=80 birch=0")
  bench.tell("FORECAST 2026-05-05T04 alder=0,0,0,0 birch=0,0,0,0")
  expect bench.inflow("low-dam") == "10,30,30,10"
  expect bench.ask("BALANCE")[0] == "BALANCE at-start=288000 entered=0 left=288000 at-end=0"

  bench.tell("FORECAST 2026-05-05T07 alder=0,0 birch=0,0")
  expect bench.inflow("low-dam") == "10,0"
  expect bench.ask("BALANCE")[0] == "BALANCE at-start=36000 entered=0 left=36000 at-end=0"
}

test "there's nothing to show before the first forecast" {
  var bench = Bench()
  expect bench.ask(each("INFLOWS", "BALANCE", "FLOWS alder")) fails :no_forecast
}

test "adjustments are flagged as measurements overtake them, and stay so in a fresh forecast" {
  var bench = bench_with_flood()
  bench.tell("SCALE alder wetter 2026-05-01T01 2026-05-01T02 1.5", "ann")
  bench.tell("SHIFT alder late 2026-05-01T01 2026-05-01T02 1", "ann")
  bench.tell("REDRAW birch shower 2026-05-01T01 9", "bo")
  bench.tell("MEASURE alder 2026-05-01T00 1,2,3")
  (flow, status) = each((35, "partly_overtaken"), (5, "outdated"))
  bench.tell("FORECAST 2026-05-01T03 alder={flow},5 birch=2,2")
  expect bench.ask("ADJUSTMENTS") == [
    "ADJUSTMENT alder wetter 1 ann overtaken 2026-05-01T01 2026-05-01T02 scale 1.5",
    "ADJUSTMENT alder late 2 ann {status} 2026-05-01T01 2026-05-01T02 shift 1",
    "ADJUSTMENT birch shower 1 bo live 2026-05-01T01 2026-05-01T01 redraw",
    "OK 6",
  ]
}

// ## Flows before the window

test "any desk can see a bad reading just before the window" {
  var bench = bench_with_slow_flood()
  bench.tell("SCALE alder wet 2026-05-01T01 2026-05-01T03 2", "ann")
  bench.tell("MEASURE alder 2026-05-01T02 9999")
  bench.tell(forecast("2026-05-01T03", "100,70,50,40,30,20,20,20,20", birch: 2))
  expect bench.ask("FLOWS alder 2026-05-01T00 2026-05-01T04", "bo") == [
    "FLOW alder 2026-05-01T00 10,20,9999,200,70",
    "AUTOMATIC alder 2026-05-01T00 10,10,40,100,70",
    "MEASURED alder 2026-05-01T00 -,-,9999,-,-",
    "OK 4",
  ]
  expect bench.ask("FLOWS alder 2026-04-30T03 2026-04-30T03") == [
    "FLOW alder 2026-04-30T03 0",
    "AUTOMATIC alder 2026-04-30T03 0",
    "MEASURED alder 2026-04-30T03 -",
    "OK 4",
  ]

  expect bench.ask("FLOWS alder 2026-04-30T02 2026-05-01T04") fails :outside
  expect bench.ask("FLOWS alder 2026-05-01T03 2026-05-01T12") fails :outside
  expect bench.ask("FLOWS alder 2026-05-01T04 2026-05-01T03") fails :backwards
  expect bench.ask("FLOWS alder 2026-05-01T03") fails :bad_arguments
  expect bench.ask("FLOWS fork 2026-05-01T03 2026-05-01T12") fails :no_such_valley
}

// ## When the gauge disagrees

fn Bench.statuses(edit self) -> List<Text> {
  @ask("ADJUSTMENTS").filter_map(line => line.words().get(5).map(status => Text(status)))
}

test "an adjustment is contradicted once it's worse by more than a tenth, until it's overtaken" {
  var bench = bench_with_slow_flood()
  bench.tell("SCALE alder wet 2026-05-01T02 2026-05-01T05 1.1", "ann")
  bench.tell("MEASURE alder 2026-05-01T02 40")
  expect bench.statuses() == ["partly_overtaken"]
  bench.tell("MEASURE alder 2026-05-01T02 39.999")
  expect bench.statuses() == ["contradicted"]
  bench.tell("MEASURE alder 2026-05-01T03 100,70,50")
  expect bench.statuses() == ["overtaken"]
}

test "overlapping adjustments are judged together" {
  var bench = bench_with_slow_flood()
  bench.tell("SCALE alder wet 2026-05-01T02 2026-05-01T05 2", "ann")
  bench.tell("SHIFT alder late 2026-05-01T01 2026-05-01T05 2", "ann")
  bench.tell("MEASURE alder 2026-05-01T00 10,10,10,10,80")
  expect bench.statuses() == ["partly_overtaken", "partly_overtaken"]
  bench.tell("MEASURE alder 2026-05-01T00 10,10,40,100,70")
  expect bench.statuses() == ["contradicted", "contradicted"]
}

test "a reading counts from 24 hours before the window, however slow the river is" {
  var bench = Bench.on(each(helpers.example_river(), helpers.slow_river()))
  bench.tell(forecast("2026-05-01T00", steady(10, 48)))
  bench.tell("SCALE alder wet 2026-05-01T00 2026-05-02T23 2", "ann")
  bench.tell("MEASURE alder 2026-05-01T00 10")
  expect bench.statuses() == ["contradicted"]
  bench.tell(forecast("2026-05-02T00", steady(10, 24)))
  expect bench.statuses() == ["contradicted"]

  var desk = mirror.Mirror()
  _ = desk.advance(bench.state.revision, bench.board)
  bench.tell(forecast("2026-05-02T01", steady(10, 24)))
  expect bench.statuses() == ["partly_overtaken"]
  expect desk.advance(bench.state.revision, bench.board)
    .contains("\nADJUSTMENT alder wet 1 ann partly_overtaken 2026-05-01T00 2026-05-02T23 scale 2\n")
}

test "another adjustment, a withdrawal or a fresh forecast can raise the warning or clear it" {
  var bench = bench_with_slow_flood()
  bench.tell("MEASURE alder 2026-05-01T02 40")
  bench.tell("SCALE alder wet 2026-05-01T02 2026-05-01T05 2", "ann")
  expect bench.statuses() == ["contradicted"]
  bench.tell("REDRAW alder mend 2026-05-01T02 40,100", "ann")
  expect bench.statuses() == ["partly_overtaken", "partly_overtaken"]
  bench.tell("WITHDRAW alder mend", "ann")
  expect bench.statuses() == ["contradicted"]
  bench.tell("FORECAST 2026-05-01T02 alder=20 birch=0")
  expect bench.statuses() == ["partly_overtaken"]
}

test "a dry gauge contradicts any water that's added, but only in the adjustment's own hours" {
  var bench = bench_with_flood()
  bench.tell("REDRAW alder trickle 2026-05-01T04 0.001,0", "ann")
  bench.tell("REDRAW alder dry 2026-05-01T06 0,0", "ann")
  bench.tell("REDRAW alder unmeasured 2026-05-01T05 9", "ann")
  for hour in ["04", "06"] { bench.tell("MEASURE alder 2026-05-01T{hour} 0") }
  expect bench.statuses() == ["contradicted", "partly_overtaken", "live"]
}

// ## When the automatic forecast has changed

test "an adjustment is outdated while an hour is off by over a quarter of its basis's highest flow" {
  var bench = bench_with_slow_flood()
  bench.tell("REDRAW alder top 2026-05-01T03 90,80", "ann")
  for (flows, status) in [
    ("115,70", "live"),
    ("125,45", "live"),
    ("125.001,70", "outdated"),
    ("100,44.999", "outdated"),
    ("100,70,900", "live"),
  ] {
    bench.tell(forecast("2026-05-01T03", flows, birch: 2))
    expect bench.statuses() == [status]
    expect bench.flows("alder").starts_with("90,80,")
  }
}

test "a rescale takes a new basis, even with the same factor" {
  var bench = bench_with_slow_flood()
  bench.tell("SCALE alder wet 2026-05-01T02 2026-05-01T06 1.5", "ann")
  bench.tell(forecast("2026-05-01T03", "150,105,75,60,30,20,20,20,20", birch: 2))
  flows = bench.flows("alder")
  expect bench.statuses() == ["outdated"] and flows.starts_with("225,157.5,")
  bench.tell("RESCALE alder wet 1.5", "ann")
  expect bench.statuses() == ["live"] and bench.flows("alder") == flows
  bench.tell(forecast("2026-05-01T03", "100,70,50,40", birch: 2))
  expect bench.statuses() == ["outdated"]
}

test "any water outdates a dry basis, and a label that's used again has a new one" {
  var bench = bench_with_flood()
  request = "SCALE alder wet 2026-05-01T05 2026-05-01T06 2"
  bench.tell(request, "ann")
  bench.tell(forecast("2026-05-01T05", "0,0", birch: 2))
  expect bench.statuses() == ["live"]
  bench.tell(forecast("2026-05-01T05", "0,0.001", birch: 2))
  expect bench.statuses() == ["outdated"]
  bench.tell("WITHDRAW alder wet", "ann")
  bench.tell(request, "ann")
  expect bench.statuses() == ["live"]
}

test "an hour outdates an adjustment though it's measured, or days before the window" {
  var bench = Bench()
  bench.tell(forecast("2026-05-01T00", steady(10, 384)))
  bench.tell("SCALE alder wet 2026-05-01T00 2026-05-16T23 2", "ann")
  bench.tell("MEASURE alder 2026-05-01T00 40")
  expect bench.statuses() == ["partly_overtaken"]
  bench.tell(forecast("2026-05-01T00", "20", birch: 2))
  expect bench.statuses() == ["outdated"]
  bench.tell(forecast("2026-05-16T00", steady(10, 24)))
  expect bench.statuses() == ["outdated"]
}
