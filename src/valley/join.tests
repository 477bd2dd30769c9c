import ../helpers { Bench, bench_with_slow_flood, forecast, steady }
import ../mirror { Mirror }

fn Bench.update(self, edit desk: Mirror) -> Text { desk.advance(@state.revision, @board) }

// The gauge is at twice the forecast on a rising flood.
fn bench_with_rise() -> Bench {
  var bench = bench_with_slow_flood()
  bench.tell("JOIN alder 4", "ann")
  bench.tell("MEASURE alder 2026-05-01T00 10,20,80")
  bench
}

// ## Setting the fade

test "a join needs a forecast, one of the valley's forecasters, and a whole fade of 0 to 72" {
  var bench = Bench()
  expect bench.ask("JOIN alder 4", "ann") fails :no_forecast

  bench = bench_with_rise()
  for fade in ["73", "-1", "1.5"] { expect bench.ask("JOIN alder {fade}", "ann") fails :bad_fade }
  expect bench.ask("JOIN birch 4", "ann") fails :not_yours
  expect bench.ask("JOIN fork 4", "ann") fails :no_such_valley
  expect bench.ask("JOIN alder 4") fails :not_yours
  expect bench.ask("JOIN alder 72", "ann") == ["OK 4"]
}

test "a join is listed after its valley's adjustments, until the next JOIN ends it" {
  var bench = bench_with_rise()
  bench.tell("JOIN birch 9", "bo")
  bench.tell("REDRAW birch x 2026-05-01T03 1", "bo")
  bench.tell("FORECAST 2026-05-01T01 alder=1 birch=1")
  redraw = "ADJUSTMENT birch x 1 bo live 2026-05-01T03 2026-05-01T03 redraw"
  expect bench.ask("ADJUSTMENTS") == ["JOIN alder 4", redraw, "JOIN birch 9", "OK 6"]
  bench.tell("JOIN birch 0", "cy")
  expect bench.ask("ADJUSTMENTS") == ["JOIN alder 4", redraw, "OK 7"]
}

test "a join doesn't count toward a valley's 100 adjustments" {
  var bench = bench_with_rise()
  for number in 0..100 { bench.tell("REDRAW alder a{number} 2026-05-01T09 1", "ann") }
  expect bench.ask("JOIN alder 5", "ann") == ["OK 104"]
}

test "a desk is sent a join in its first picture, and then only when the fade changes" {
  var bench = bench_with_slow_flood(), desk = Mirror()
  bench.tell("JOIN alder 4", "ann")
  expect bench.update(edit desk).ends_with("\nJOIN alder 4\nEND\n")
  bench.tell("JOIN alder 4", "ann")
  expect bench.update(edit desk) == "UPDATE 3\nEND\n"
  bench.tell("FORECAST 2026-05-01T01 alder=1 birch=1")
  expect not bench.update(edit desk).contains("JOIN")
  bench.tell("JOIN alder 5", "ann")
  expect bench.update(edit desk) == "UPDATE 5\nJOIN alder 5\nEND\n"
  bench.tell("JOIN alder 0", "ann")
  expect bench.update(edit desk) == "UPDATE 6\nJOIN alder 0\nEND\n"
}

// ## Joined flows

test "the latest reading's gap fades over the hours after it, and is carried downstream" {
  var bench = bench_with_rise()
  expect bench.flows("alder") == "10,20,80,130,90,60,40,30,20,20,20,20"
  expect bench.inflow("high-dam") == "0,2.5,10,32.5,77.5,107.5,92.5,62.5,42.5,30,22.5,20"
  expect bench.ask("CONTRIBUTIONS high-dam")
    == ["BASE 1584000", "JOINED alder 216000", "TOTAL 1800000", "OK 3"]

  bench.tell("MEASURE alder 2026-05-01T03 80")
  expect bench.flows("alder") == "10,20,80,80,55,40,35,30,20,20,20,20"
  bench.tell("JOIN alder {each(0, 1)}", "ann")
  expect bench.flows("alder") == "10,20,80,80,70,50,40,30,20,20,20,20"
}

test "what a join adds is rounded toward zero, and the flow stops at 0" {
  var bench = bench_with_slow_flood()
  bench.tell("JOIN alder 3", "ann")
  bench.tell("MEASURE alder 2026-05-01T00 9.998")
  bench.tell("MEASURE alder 2026-05-01T03 0")
  expect bench.flows("alder") == "9.998,9.999,40,0,3.334,16.667,40,30,20,20,20,20"
  bench.tell("JOIN alder 5", "ann")
  expect bench.flows("alder") == "9.998,9.999,39.999,0,0,0,0,10,20,20,20,20"
}

test "a joined flow stops at the limit, and doesn't get a scale refused" {
  var bench = Bench()
  bench.tell("FORECAST 2026-05-01T00 alder=0,400000,0 birch=0,0,0")
  bench.tell("JOIN alder 4", "ann")
  bench.tell("MEASURE alder 2026-05-01T00 1000000")
  bench.tell("SCALE alder wet 2026-05-01T00 2026-05-01T02 2", "ann")
  expect bench.flows("alder") == "1000000,1000000,500000"
}

test "a fresh run isn't joined until one of its own hours is measured" {
  var bench = bench_with_rise()
  bench.tell("FORECAST 2026-05-01T04 alder=140,100,80,60,40,40,40,40 birch=0,0,0,0,0,0,0,0")
  expect bench.flows("alder") == "140,100,80,60,40,40,40,40"
  expect bench.inflow("high-dam") == "77.5,120,127.5,105,80,60,45,40"
  expect bench.ask("CONTRIBUTIONS high-dam")
    == ["BASE 2250000", "JOINED alder 108000", "TOTAL 2358000", "OK 4"]

  bench.tell("MEASURE alder 2026-05-01T04 120")
  expect bench.flows("alder") == "120,85,70,55,40,40,40,40"
}

// README.md gives this as a limit. The fresh run of 50 already allows for the gauge, but the shift
// fills T03 from the older run of 10.
test "under a shift to later hours, an older run's gap is carried into a fresher run's flows" {
  var bench = Bench()
  bench.tell(forecast("2026-05-01T00", steady(10, 8)))
  bench.tell("JOIN alder 4", "ann")
  bench.tell("SHIFT alder late 2026-05-01T01 2026-05-01T06 1", "ann")
  bench.tell("FORECAST 2026-05-01T03 alder=50,50,50,50,50 birch=0,0,0,0,0")
  bench.tell("MEASURE alder 2026-05-01T03 50")
  expect bench.flows("alder") == "50,80,70,60,50"
}

test "a gap is only carried to hours that the same adjustments touch" {
  var bench = bench_with_rise()
  bench.tell("SCALE alder wet 2026-05-01T02 2026-05-01T04 1.5", "ann")
  expect bench.flows("alder") == "10,20,80,165,115,50,40,30,20,20,20,20"
  expect bench.ask("CONTRIBUTIONS high-dam")
    == ["BASE 1584000", "PART alder wet 306000", "JOINED alder 90000", "TOTAL 1980000", "OK 4"]
  expect bench.ask("EFFECT alder wet")[0]
    == "EFFECT high-dam 2026-05-01T00 0,0,0,0,12.5,33.75,30,8.75,0,0,0,0"

  bench.tell("WITHDRAW alder wet", "ann")
  bench.tell("REDRAW alder top 2026-05-01T03 150", "ann")
  expect bench.flows("alder") == "10,20,80,150,90,60,40,30,20,20,20,20"
}

test "an earlier reading doesn't stand in for a latest one that isn't alike" {
  var bench = bench_with_rise()
  bench.tell("REDRAW alder top 2026-05-01T03 150", "ann")
  bench.tell("MEASURE alder 2026-05-01T03 160")
  expect bench.flows("alder") == "10,20,80,160,70,50,40,30,20,20,20,20"
}

test "a reading of an hour with no forecast isn't carried anywhere" {
  var bench = bench_with_slow_flood()
  bench.tell("MEASURE alder 2026-04-30T22 500")
  unjoined = bench.inflow("high-dam")
  bench.tell("JOIN alder 72", "ann")
  expect bench.inflow("high-dam") == unjoined
}

test "each join upstream is listed after all of the parts, even if it adds nothing" {
  var bench = bench_with_slow_flood()
  bench.tell("JOIN birch 1", "bo")
  bench.tell("REDRAW birch x 2026-05-01T01 1", "bo")
  bench.tell("JOIN alder 2", "ann")
  bench.tell("MEASURE alder 2026-05-01T00 8")
  expect bench.ask("CONTRIBUTIONS low-dam")[1..4]
    == ["PART birch x 3600", "JOINED alder -3600", "JOINED birch 0"]
  expect bench.ask("CONTRIBUTIONS high-dam")
    == ["BASE 1396800", "JOINED alder -3600", "TOTAL 1393200", "OK 5"]
}

// ## What a fresh forecast keeps

fn bench_with_old_scale() -> Bench {
  var bench = Bench()
  bench.tell(forecast("2026-05-01T00", steady(10, 48)))
  bench.tell("JOIN alder 72", "ann")
  bench.tell("SCALE alder wet 2026-05-01T00 2026-05-01T01 2", "ann")
  bench.tell("MEASURE alder 2026-05-01T01 82")
  bench.tell(forecast("2026-05-02T06", steady(10, 4)))
  bench
}

fn Bench.lists_the_scale(edit self) -> Bool { @ask("ADJUSTMENTS")[0].contains(" wet ") }

test "an old adjustment holds a gap back, until it's withdrawn" {
  var bench = bench_with_old_scale()
  expect bench.lists_the_scale()
  expect bench.flows("alder") == steady(10, 18)
  bench.tell("WITHDRAW alder wet", "ann")
  expect bench.flows("alder").starts_with("10,10,10,10,49,48,47,")
}

test "a joined valley keeps an adjustment longer by its fade" {
  var bench = bench_with_old_scale()
  bench.tell(forecast("2026-05-05T01", steady(10, 4)))
  expect bench.lists_the_scale()
  bench.tell(forecast("2026-05-05T02", steady(10, 4)))
  expect not bench.lists_the_scale()
}

test "a JOIN drops nothing by itself, and brings nothing back" {
  var bench = bench_with_old_scale()
  bench.tell("JOIN alder 0", "ann")
  expect bench.lists_the_scale()
  bench.tell(forecast("2026-05-02T06", steady(10, 4)))
  bench.tell("JOIN alder 72", "ann")
  expect not bench.lists_the_scale()
  expect bench.flows("alder") == steady(10, 18)
}

test "a scale that was dropped from under a shift leaves no gap" {
  var bench = Bench()
  bench.tell(forecast("2026-05-01T00", steady(10, 40)))
  bench.tell("SCALE alder wet 2026-05-01T00 2026-05-01T01 10", "ann")
  bench.tell("SHIFT alder late 2026-05-01T00 2026-05-02T13 2", "ann")
  bench.tell("MEASURE alder 2026-05-01T03 100")
  bench.tell(forecast("2026-05-02T06", steady(10, 4)))
  expect bench.ask("ADJUSTMENTS")[0].starts_with("ADJUSTMENT alder late 1 ")
  bench.tell("JOIN alder 72", "ann")
  expect bench.inflow("high-dam") == steady(10, 10)
}

// Only the shift keeps `old` at first, so it's dropped after `wet`, and under a longer fade.
test "a later drop under a longer fade doesn't take a cut-off back" {
  var bench = Bench()
  bench.tell(forecast("2026-05-01T00", steady(10, 80)))
  bench.tell("SCALE alder old 2026-05-01T00 2026-05-01T00 2", "ann")
  bench.tell("SCALE alder wet 2026-05-01T20 2026-05-01T20 10", "ann")
  bench.tell("SHIFT alder late 2026-05-01T00 2026-05-01T00 70", "ann")
  bench.tell("MEASURE alder 2026-05-01T20 100")
  fresh = forecast("2026-05-03T00", steady(10, 4))
  bench.tell(fresh)
  bench.tell("WITHDRAW alder late", "ann")
  bench.tell("JOIN alder 10", "ann")
  expect bench.ask("ADJUSTMENTS")[0].starts_with("ADJUSTMENT alder old ")
  bench.tell(fresh)
  bench.tell("JOIN alder 72", "ann")
  expect bench.ask("ADJUSTMENTS")[0] == "JOIN alder 72"
  expect bench.flows("alder") == steady(10, 32)
}

test "a forecast that drops nothing in a valley sets no cut-off there" {
  var bench = Bench()
  bench.tell(forecast("2026-05-01T00", steady(10, 30)))
  if each(false, true) {
    bench.tell("SCALE birch wet 2026-05-01T00 2026-05-01T01 10", "bo")
  }

  bench.tell("MEASURE alder 2026-05-01T01 82")
  bench.tell(forecast("2026-05-02T02", steady(10, 4)))
  bench.tell("JOIN alder 72", "ann")
  expect bench.inflow("high-dam") == "59,46.25,22,10"
}

test "a joined valley keeps a reading for 240 hours and its fade" {
  var bench = bench_with_old_scale()
  bench.tell("MEASURE alder 2026-05-01T00 82")
  bench.tell(forecast("2026-05-14T01", steady(10, 4)))
  expect bench.ask("RETRACT alder 2026-05-01T00 2026-05-01T00") fails :no_reading
  expect bench.ask("RETRACT alder 2026-05-01T01 2026-05-01T01") succeeds
}

test "joined water still arrives on the slowest river, though its reading is older than that" {
  var bench = Bench.on(helpers.slowest_river())
  bench.tell(forecast("2026-05-01T00", steady(10, 72)))
  bench.tell("JOIN alder 72", "ann")
  bench.tell("MEASURE alder 2026-05-01T00 82")

  // The last of those hours carries 11, and a quarter of that takes 240 hours.
  bench.tell(forecast("2026-05-13T23", steady(10, 2)))
  expect bench.inflow("dam") == "2.75,0"
}

// This is the exception to rule 12 in NOTES.md.
test "a shift still brings a fresh forecast's flows to joined hours before its start" {
  var bench = bench_with_slow_flood()
  bench.tell("JOIN alder 4", "ann")
  bench.tell("SHIFT alder early 2026-05-01T02 2026-05-01T06 -2", "ann")
  bench.tell("MEASURE alder 2026-05-01T00 80")
  bench.tell("FORECAST 2026-05-01T03 alder=200 birch=0")
  earlier = bench.state.window().with_lead(3)
  expect units.flows_text(bench.state.valley("alder").flows(earlier)[..4]) == "80,230,90,50"
}
