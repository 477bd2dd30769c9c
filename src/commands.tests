// These tests send request lines straight to a State, with no network or disk.
import random
import ./helpers { Bench, bench_with_flood, bench_with_slow_flood }

test "a forecast has to give every valley once, for the same hours" {
  var bench = Bench()
  valleys = each("alder=1", "alder=1 birch=1,2", "alder=1 birch=1 birch=2", "alder=1 birch")
  expect bench.ask("FORECAST 2026-05-01T00 {valleys}") fails :incomplete
  expect bench.ask("FORECAST 2026-05-01T00 alder=1 fork=1") fails :no_such_valley
}

test "a forecast can't start before the current one, or far in the future" {
  var bench = Bench()
  bench.tell("FORECAST 2026-05-01T06 alder=1 birch=1")
  expect bench.ask("FORECAST 2026-05-01T05 alder=1 birch=1") fails :stale
  expect bench.ask("FORECAST 2026-06-01T04 alder=1 birch=1") fails :future
  expect bench.ask("FORECAST 2026-06-01T03 alder=1 birch=1") == ["OK 2"]
}

test "a short forecast leaves the later hours of the one before it" {
  var bench = Bench()
  bench.tell("FORECAST 2026-05-01T00 alder=1,2,3,4 birch=0,0,0,0")
  bench.tell("FORECAST 2026-05-01T01 alder=9 birch=0")
  expect bench.flows("alder") == "9,3,4"
}

// ## Measurements

test "a measurement stands in for the forecast, and for the next one too" {
  var bench = Bench()
  bench.tell("FORECAST 2026-05-01T00 alder=1,2,3 birch=0,0,0")
  bench.tell("MEASURE alder 2026-05-01T00 7,99")
  bench.tell("MEASURE alder 2026-05-01T01 8")
  expect bench.flows("alder") == "7,8,3"

  bench.tell("FORECAST 2026-05-01T01 alder=4,5 birch=0,0")
  expect bench.ask("FLOWS alder") == [
    "FLOW alder 2026-05-01T01 8,5",
    "AUTOMATIC alder 2026-05-01T01 4,5",
    "MEASURED alder 2026-05-01T01 8,-",
    "OK 4",
  ]
}

test "a measurement outlasts a forecast that stops short of its hour" {
  var bench = Bench()
  bench.tell("MEASURE alder 2026-05-01T02 7,8")
  bench.tell("FORECAST 2026-05-01T00 alder=1,1 birch=0,0")
  bench.tell("FORECAST 2026-05-01T01 alder=2,2,2,2 birch=0,0,0,0")
  expect bench.flows("alder") == "2,7,8,2"
}

test "measurements from before the first forecast fill the river" {
  var bench = Bench()
  bench.tell("MEASURE birch 2026-04-30T22 6,6")
  bench.tell("FORECAST 2026-05-01T00 alder=0,0,0 birch=2,2,2")
  expect bench.inflow("low-dam") == "6,4,2"
}

test "only a feed measures, and only a valley's hours that have begun" {
  var bench = Bench()
  expect bench.ask("MEASURE alder 2026-05-01T00 1", "ann") fails :not_a_feed
  expect bench.ask("MEASURE low-dam 2026-05-01T00 1") fails :no_such_valley
  expect bench.ask("MEASURE alder 2026-06-01T00 1,1") fails :future
  expect bench.ask("MEASURE alder 2026-06-01T00 1") == ["OK 1"]
}

test "a forecast makes room for more measurements" {
  var bench = Bench()
  readings = List.filled(384, "1").join(",")
  for month in 1..=5 { bench.tell("MEASURE alder 2025-0{month}-01T00 {readings}") }
  expect bench.ask("MEASURE alder 2025-06-01T00 {readings}") fails :too_many_measurements

  bench.tell("FORECAST 2025-06-01T00 alder=0 birch=0")
  expect bench.ask("MEASURE alder 2025-06-01T00 {readings}") == ["OK 7"]
}

test "a valley holds 2,000 measurements with no forecast, which can still be corrected" {
  var bench = Bench()
  readings = List.filled(250, "1").join(",")
  for month in 1..=8 { bench.tell("MEASURE alder 2025-0{month}-01T00 {readings}") }
  expect bench.ask("MEASURE alder 2025-09-01T00 1") fails :too_many_measurements
  expect bench.ask("MEASURE alder 2025-08-01T00 2") == ["OK 9"]
}

test "measurements of forecast hours neither need room nor use it up" {
  var bench = Bench()
  bench.tell("FORECAST 2024-12-01T00 alder=0,0 birch=0,0")
  bench.tell("MEASURE alder 2024-12-01T00 1")
  readings = List.filled(250, "1").join(",")
  for month in 1..=8 { bench.tell("MEASURE alder 2025-0{month}-01T00 {readings}") }
  expect bench.ask("MEASURE alder 2024-12-01T01 1,1") fails :too_many_measurements
  expect bench.ask("MEASURE alder 2024-12-01T01 1") == ["OK 11"]
}

// ## Taking readings back

test "an hour whose reading is taken back can be adjusted or measured again" {
  var bench = bench_with_flood()
  bench.tell("MEASURE alder 2026-05-01T00 1,0,0,4")
  expect bench.ask("REDRAW alder x 2026-05-01T01 50", "ann") fails :measured
  expect bench.ask("RETRACT alder 2026-05-01T01 2026-05-01T02") == ["OK 3"]
  expect bench.flows("alder") == "1,40,80,4,0,0,0,0"
  expect bench.ask("FLOWS alder")[2] == "MEASURED alder 2026-05-01T00 1,-,-,4,-,-,-,-"

  bench.tell("REDRAW alder x 2026-05-01T01 50", "ann")
  bench.tell("MEASURE alder 2026-05-01T02 70")
  expect bench.flows("alder") == "1,50,70,4,0,0,0,0"
}

test "a reading can be taken back before the first forecast, or from before the window" {
  var bench = Bench()
  bench.tell("MEASURE birch 2026-04-30T22 6,6")
  bench.tell("RETRACT birch 2026-04-30T00 2026-04-30T22")
  bench.tell("FORECAST 2026-05-01T00 alder=0,0,0 birch=2,2,2")
  expect bench.inflow("low-dam") == "3,4,2"
  bench.tell("RETRACT birch 2026-04-30T23 2026-05-09T00")
  expect bench.inflow("low-dam") == "0,1,2"
}

test "only a feed takes readings back, and only where there are some" {
  var bench = bench_with_flood()
  bench.tell("MEASURE alder 2026-05-01T00 10,20,80")
  expect bench.ask("RETRACT alder 2026-05-01T00 2026-05-01T02", "ann") fails :not_a_feed
  expect bench.ask("RETRACT alder 2026-05-01T03 2026-05-01T05") fails :no_reading
  expect bench.ask("RETRACT birch 2026-05-01T00 2026-05-01T02") fails :no_reading
  expect bench.ask("RETRACT fork 2026-05-01T00 2026-05-01T02") fails :no_such_valley
  expect bench.ask("RETRACT alder 2026-05-01T02 2026-05-01T00") fails :backwards
}

// ## Adjustments

test "adjustments apply in the order that they were made" {
  var bench = bench_with_flood()
  bench.tell("SCALE alder wetter 2026-05-01T01 2026-05-01T02 1.5", "ann")
  expect bench.flows("alder") == "0,60,120,40,0,0,0,0"
  bench.tell("SHIFT alder late 2026-05-01T01 2026-05-01T03 +2", "ann")
  expect bench.flows("alder") == "0,60,60,60,120,40,0,0"
  bench.tell("REDRAW alder tail 2026-05-01T05 80,20", "ann")
  expect bench.flows("alder") == "0,60,60,60,120,80,20,0"
  expect bench.inflow("high-dam") == "0,0,15,45,60,75,95,75"
}

test "an edit shows only downstream, and only after the delay" {
  var bench = bench_with_flood()
  expect bench.inflow("high-dam") == "0,0,10,40,60,40,10,0"
  expect bench.inflow("low-dam") == "0,1,2,7,27,52,52,27"
  bench.tell("REDRAW birch shower 2026-05-01T03 202", "bo")
  expect bench.inflow("high-dam") == "0,0,10,40,60,40,10,0"
  expect bench.inflow("low-dam") == "0,1,2,7,127,152,52,27"
}

test "a fresh forecast gets the same adjustments" {
  var bench = bench_with_flood()
  bench.tell("SCALE alder wetter 2026-05-01T01 2026-05-01T03 2", "ann")
  bench.tell("REDRAW alder tail 2026-05-01T05 7", "ann")
  bench.tell("FORECAST 2026-05-01T02 alder=50,30,10,10,10,10 birch=0,0,0,0,0,0")
  expect bench.flows("alder") == "100,60,10,7,10,10"
}

test "no adjustment overwrites a measurement, whichever came first" {
  var bench = bench_with_flood()
  bench.tell("MEASURE alder 2026-05-01T01 33")
  request = each(
    "SCALE alder x 2026-05-01T01 2026-05-01T03 2",
    "SHIFT alder x 2026-05-01T01 2026-05-01T02 1",
    "REDRAW alder x 2026-05-01T01 5,5,80",
  )
  bench.tell(request, "ann")
  bench.tell("MEASURE alder 2026-05-01T02 66")
  expect bench.flows("alder") == "0,33,66,80,0,0,0,0"
}

test "an adjustment that's sent again isn't applied twice" {
  var bench = bench_with_flood()
  request = "SCALE alder wetter 2026-05-01T01 2026-05-01T03 2"
  bench.tell(request, "ann")
  expect bench.ask(request, "ann") fails :exists
}

test "an adjustment that's sent again is known, even once the window has moved on" {
  var bench = bench_with_flood()
  request = "SCALE alder wetter 2026-05-01T01 2026-05-01T03 2"
  bench.tell(request, "ann")
  bench.tell("FORECAST 2026-05-01T02 alder=80,40 birch=2,2")
  expect bench.ask(request, "ann") fails :exists
}

test "only those who look after a valley may adjust it" {
  var bench = bench_with_flood()
  expect bench.ask("REDRAW alder x 2026-05-01T01 1", each("bo", "model")) fails :not_yours
  expect bench.ask("REDRAW low-dam x 2026-05-01T01 1", "ann") fails :no_such_valley
}

test "there's nothing to adjust before the first forecast" {
  var bench = Bench()
  expect bench.ask("REDRAW alder x 2026-05-01T01 1", "ann") fails :no_forecast
}

test "an adjustment that makes no sense is refused" {
  var bench = bench_with_flood()
  bench.tell("MEASURE alder 2026-05-01T00 1,1")
  bench.tell("REDRAW alder huge 2026-05-01T06 1000000", "ann")
  expect bench.ask("REDRAW alder x 2026-05-01T00 5,5", "ann") fails :measured
  expect bench.ask("REDRAW alder x 2026-04-30T23 5", "ann") fails :outside
  expect bench.ask("REDRAW alder x 2026-05-01T07 5,5", "ann") fails :outside
  expect bench.ask("SHIFT alder x 2026-05-01T01 2026-05-01T03 5", "ann") fails :outside
  expect bench.ask("SHIFT alder x 2026-05-01T01 2026-05-01T03 -2", "ann") fails :outside
  expect bench.ask("SHIFT alder x 2026-05-01T01 2026-05-01T03 0", "ann") fails :bad_offset
  expect bench.ask("SCALE alder x 2026-05-01T03 2026-05-01T02 2", "ann") fails :backwards
  expect bench.ask("SCALE alder x 2026-05-01T03 2026-05-01T03 -1", "ann") fails :bad_factor
  expect bench.ask("SCALE alder x 2026-05-01T06 2026-05-01T06 1.001", "ann") fails :too_large
  expect bench.ask("SCALE alder 2026-05-01T03 2026-05-01T03 2", "ann") fails :bad_arguments
}

test "adjustments whose water has left the river make room for new ones" {
  var bench = bench_with_flood()
  for number in 0..100 { bench.tell("REDRAW alder a{number} 2026-05-01T01 1", "ann") }
  bench.tell("FORECAST 2026-05-02T01 alder=0 birch=0")
  expect bench.ask("REDRAW alder x 2026-05-02T01 1", "ann") fails :too_many_adjustments

  bench.tell("FORECAST 2026-05-02T02 alder=0 birch=0")
  expect bench.ask("REDRAW alder a0 2026-05-02T02 1", "ann") == ["OK 104"]
}

test "a flood that was scaled and then put off by days stays scaled when its first hours are long past" {
  var bench = bench_with_flood()
  dry = List.filled(60, "0").join(",")
  bench.tell("FORECAST 2026-05-01T00 alder=50,{dry} birch=0,{dry}")
  bench.tell("SCALE alder wetter 2026-05-01T00 2026-05-01T00 2", "ann")
  bench.tell("SHIFT alder late 2026-05-01T00 2026-05-01T00 60", "ann")
  bench.tell("FORECAST 2026-05-03T11 alder=0,0 birch=0,0")
  expect bench.flows("alder") == "100,100"
}

// ## What a shift leaves behind

test "a flood that's put off waits at its first hour's flow, in a fresh forecast too" {
  var bench = bench_with_slow_flood()
  bench.tell("SHIFT alder late 2026-05-01T01 2026-05-01T05 2", "ann")
  expect bench.flows("alder") == "10,10,10,10,40,100,70,50,20,20,20,20"
  expect bench.ask("CONTRIBUTIONS high-dam")
    == ["BASE 1404000", "PART alder late -180000", "TOTAL 1224000", "OK 2"]

  bench.tell(
    "FORECAST 2026-05-01T02 alder=20,60,120,80,60,40,30,20,20,20 birch=0,0,0,0,0,0,0,0,0,0"
  )
  expect bench.flows("alder") == "10,10,20,60,120,80,30,20,20,20"
}

test "a flood that's brought forward stays at its last hour's flow" {
  var bench = bench_with_slow_flood()
  bench.tell("SHIFT alder early 2026-05-01T02 2026-05-01T06 -2", "ann")
  expect bench.flows("alder") == "40,100,70,50,40,40,40,30,20,20,20,20"
}

test "a shift holds the forecast, and not a measurement, in all of the hours that it passes" {
  var bench = bench_with_slow_flood()
  bench.tell("SHIFT alder far 2026-05-01T01 2026-05-01T03 5", "ann")
  bench.tell("MEASURE alder 2026-05-01T01 12")
  expect bench.flows("alder") == "10,12,10,10,10,10,10,40,100,20,20,20"
  expect bench.ask("ADJUSTMENTS")[0]
    == "ADJUSTMENT alder far 1 ann partly_overtaken 2026-05-01T01 2026-05-01T03 shift 5"
}

test "the flow that a shift holds has the earlier adjustments in it, and not the later ones" {
  var bench = bench_with_slow_flood()
  bench.tell("REDRAW alder before 2026-05-01T01 15", "ann")
  bench.tell("SHIFT alder late 2026-05-01T01 2026-05-01T05 2", "ann")
  bench.tell("REDRAW alder after 2026-05-01T01 12", "ann")
  expect bench.flows("alder") == "10,12,15,15,40,100,70,50,20,20,20,20"
}

// ## Changing a scale's factor

// The slow flood, and then these requests from ann.
fn bench_after(requests: [Str]) -> Bench {
  var bench = bench_with_slow_flood(birch: 2)
  for request in requests { bench.tell(request, "ann") }
  bench
}

const wet_peak = "SCALE alder wet 2026-05-01T02 2026-05-01T04 1.5"
const wet_flood = "SCALE alder wet 2026-05-01T02 2026-05-01T06 1.5"

test "a rescaled scale keeps its place, under what was redrawn on top of it" {
  var bench = bench_after([wet_peak, "REDRAW alder top 2026-05-01T03 90", "RESCALE alder wet 2"])
  expect bench.flows("alder") == "10,10,80,90,140,50,40,30,20,20,20,20"
  expect bench.ask("ADJUSTMENTS")[0]
    == "ADJUSTMENT alder wet 1 ann live 2026-05-01T02 2026-05-01T04 scale 2"
  expect bench.ask("CONTRIBUTIONS high-dam")
    == ["BASE 1404000", "PART alder wet 756000", "PART alder top -396000", "TOTAL 1764000", "OK 4"]
}

test "a scale that began before the window can be eased to 1, and is still listed" {
  var bench = bench_after([wet_flood])
  bench.tell("FORECAST 2026-05-01T03 alder=150,105,75,60,30,20,20,20,20 birch=2,2,2,2,2,2,2,2,2")
  expect bench.flows("alder").starts_with("225,157.5,")
  bench.tell("RESCALE alder wet 1", "ann")
  expect bench.flows("alder") == "150,105,75,60,30,20,20,20,20"
  expect bench.inflow("high-dam") == "17.5,60,111.25,108.75,78.75,56.25,35,22.5,20"
  expect bench.ask("ADJUSTMENTS")[0].starts_with("ADJUSTMENT alder wet 1 ")
  expect bench.ask("CONTRIBUTIONS high-dam")[1] == "PART alder wet 0"
}

test "a new factor changes the scale's status, and the gap that a join carries" {
  var bench = bench_after(["JOIN alder 4", "SCALE alder wet 2026-05-01T02 2026-05-01T06 2"])
  bench.tell("MEASURE alder 2026-05-01T02 50")
  expect bench.ask("ADJUSTMENTS")[0].contains(" contradicted ")
  bench.tell("RESCALE alder wet 1.2", "ann")
  expect bench.ask("ADJUSTMENTS")[0].contains(" partly_overtaken ")
  expect bench.flows("alder") == "10,10,50,121.5,85,60.5,48,30,20,20,20,20"
}

test "any of the valley's forecasters may rescale, even from 0, and becomes the author" {
  var bench = bench_after([])
  bench.tell("SCALE birch wet 2026-05-01T00 2026-05-01T01 2", "bo")
  for (user, factor, flows) in [("cy", 0, "0,0,2,"), ("bo", 3, "6,6,2,")] {
    bench.tell("RESCALE birch wet {factor}", Name(user))
    expect bench.flows("birch").starts_with(flows)
    expect bench.ask("ADJUSTMENTS")[0]
      == "ADJUSTMENT birch wet 1 {user} live 2026-05-01T00 2026-05-01T01 scale {factor}"
  }
}

test "a rescale that makes no sense is refused, and changes nothing" {
  var bench = bench_after(["REDRAW alder big 2026-05-01T03 20000", wet_peak])
  before = bench.ask("FLOWS alder")
  expect bench.ask("RESCALE alder wet 50.001", "ann") fails :too_large
  expect bench.ask("RESCALE alder wet 100.001", "ann") fails :bad_factor
  expect bench.ask("RESCALE alder big 2", "ann") fails :not_a_scale
  expect bench.ask("RESCALE alder dry 2", "ann") fails :no_such_adjustment
  expect bench.ask("RESCALE fork wet 2", "ann") fails :no_such_valley
  expect bench.ask("RESCALE alder wet", "ann") fails :bad_arguments
  expect bench.ask("RESCALE alder wet 2", each("bo", "model")) fails :not_yours
  expect bench.ask("FLOWS alder") == before

  expect bench.ask("RESCALE alder wet 50", "ann") == ["OK 4"]
  expect bench.flows("alder") == "10,10,2000,1000000,3500,50,40,30,20,20,20,20"
  bench.tell("MEASURE alder 2026-05-01T02 40,100,70")
  expect bench.ask("RESCALE alder wet 1", "ann") fails :measured
}

test "only the adjustments before a scale make its factor too large, and a later one stops at the limit" {
  var bench = bench_after([wet_peak, "SCALE alder more 2026-05-01T03 2026-05-01T03 100"])
  bench.tell("SCALE alder most 2026-05-01T03 2026-05-01T03 2", "ann")
  bench.tell("RESCALE alder wet 100", "ann")
  expect bench.flows("alder") == "10,10,4000,1000000,7000,50,40,30,20,20,20,20"
}

test "a valley with 100 adjustments has room for a new factor" {
  var bench = bench_after([wet_peak])
  for number in 1..100 { bench.tell("REDRAW alder a{number} 2026-05-01T11 1", "ann") }
  expect bench.ask("RESCALE alder wet 2", "ann") == ["OK 102"]
}

test "a later shift moves the rescaled flows within the scale's hours, and has no factor itself" {
  var bench = bench_after([
    "SCALE alder wet 2026-05-01T02 2026-05-01T07 1.5",
    "SHIFT alder late 2026-05-01T03 2026-05-01T05 1",
    "RESCALE alder wet 2",
  ])
  expect bench.flows("alder") == "10,10,80,200,200,140,100,60,20,20,20,20"
  expect bench.ask("RESCALE alder late 2", "ann") fails :not_a_scale
}

test "a rescale can't reach other hours through a later shift, but may repeat its factor" {
  var bench = bench_after([wet_peak, "SHIFT alder x 2026-05-01T02 2026-05-01T04 {each(-1, 1)}"])
  expect bench.ask("RESCALE alder wet 2", "ann") fails :moved
  expect bench.ask("RESCALE alder wet 1.5", "ann") == ["OK 4"]
  bench.tell("WITHDRAW alder x", "ann")
  expect bench.ask("RESCALE alder wet 2", "ann") == ["OK 6"]
}

test "a later shift is no obstacle once the other hours that it fills are measured or redrawn" {
  var bench = bench_after([wet_peak, "SHIFT alder early 2026-05-01T02 2026-05-01T04 -2"])
  bench.tell("MEASURE alder 2026-05-01T00 50")
  expect bench.ask("RESCALE alder wet 2", "ann") fails :moved
  bench.tell("REDRAW alder top 2026-05-01T01 120", "ann")
  bench.tell("RESCALE alder wet 2", "ann")
  expect bench.flows("alder") == "50,120,140,140,140,50,40,30,20,20,20,20"
}

test "in a joined valley, a rescale may reach less than the fade past its hours" {
  var bench = bench_after([wet_peak, "SHIFT alder late 2026-05-01T02 2026-05-01T04 2"])
  bench.tell("JOIN alder 2", "ann")
  expect bench.ask("RESCALE alder wet 2", "ann") fails :moved
  bench.tell("JOIN alder 3", "ann")
  bench.tell("RESCALE alder wet 2", "ann")
  expect bench.flows("alder") == "10,10,80,80,80,200,140,30,20,20,20,20"
}

// The shift takes the scale's water only to T07, which is measured. But its gap is carried to T08.
test "a rescale can't reach other hours through the gap of a reading that a shift lands on" {
  var bench = bench_after([
    "SCALE alder wet 2026-05-01T05 2026-05-01T05 1.5",
    "SHIFT alder late 2026-05-01T04 2026-05-01T06 2",
  ])
  bench.tell("MEASURE alder 2026-05-01T07 70")
  bench.tell("RESCALE alder wet 1.2", "ann")
  bench.tell("JOIN alder 2", "ann")
  expect bench.ask("RESCALE alder wet 2", "ann") fails :moved
}

// ## Withdrawing

test "anyone who looks after the valley may withdraw an adjustment, and the later ones stay" {
  var bench = bench_with_flood()
  bench.tell("REDRAW birch shower 2026-05-01T01 9,9", "bo")
  bench.tell("SCALE birch wetter 2026-05-01T02 2026-05-01T03 2", "bo")
  expect bench.ask("WITHDRAW birch shower", "ann") fails :not_yours
  bench.tell("WITHDRAW birch shower", "cy")
  expect bench.flows("birch") == "2,2,4,4,2,2,2,2"
  expect bench.ask("WITHDRAW birch shower", "cy") fails :no_such_adjustment
}

test "a withdrawal can't reach earlier hours through a later shift" {
  var bench = bench_with_flood()
  bench.tell("SCALE alder wetter 2026-05-01T02 2026-05-01T02 2", "ann")
  bench.tell("SHIFT alder early 2026-05-01T01 2026-05-01T03 -1", "ann")
  expect bench.ask("WITHDRAW alder wetter", "ann") fails :moved

  for label in ["early", "wetter"] { bench.tell("WITHDRAW alder {label}", "ann") }
  expect bench.flows("alder") == "0,40,80,40,0,0,0,0"
}

test "a fresh forecast keeps an adjustment that withdrawing a shift would bring back into play" {
  var bench = bench_with_flood()
  bench.tell("SCALE birch wetter 2026-05-01T01 2026-05-01T03 2", "bo")
  bench.tell("SHIFT birch late 2026-05-01T01 2026-05-01T03 1", "bo")
  bench.tell("FORECAST 2026-05-02T03 alder=0 birch=0")
  expect bench.ask("ADJUSTMENTS")[0].starts_with("ADJUSTMENT birch wetter ")
}

test "a valley is still measured after months of shifts that pass water on" {
  var bench = Bench()
  first = units.read_hour("2025-01-01T00") else panic("that's an hour")
  flows = List.filled(250, "1").join(",")
  starts = List.filled_by(10, round => units.hour_text(first + 250 * round))
  for round, start in starts[..9] {
    bench.tell("FORECAST {start} alder={flows},1 birch={flows},1")
    bench.tell("SHIFT alder late{round} {start} {start} 250", "ann")
    if round < 8 { bench.tell("MEASURE alder {start} {flows}") }
  }

  bench.tell("FORECAST {starts[9]} alder=1 birch=1")
  bench.tell("MEASURE alder {starts[9]} 7")
  expect bench.flows("alder") == "7"
}

test "a forecaster who nudges a flood at every forecast doesn't run out of room" {
  var bench = Bench(), rng = random.new(each(0..4))
  flows = List.filled(120, "1").join(",")
  for start in 0..120 * 24 by 6 {
    bench.tell("FORECAST {units.hour_text(start)} alder={flows} birch={flows}")
    first = start + 6 + rng.below(43)
    flood = "{units.hour_text(first)} {units.hour_text(first + 12 + rng.below(37))}"
    hours = (1 + rng.below(6)) * [1, -1][rng.below(2)]
    expect bench.ask("SHIFT alder s{start} {flood} {hours}", "ann") succeeds
  }
}

// ## Odd input

test "an odd word anywhere in a request gets an answer or a refusal" {
  request = each(
    "FORECAST 2026-05-01T00 alder=1 birch=1",
    "MEASURE alder 2026-05-01T00 1",
    "RETRACT alder 2026-05-01T00 2026-05-01T01",
    "SCALE alder x 2026-05-01T01 2026-05-01T02 2",
    "SHIFT alder x 2026-05-01T01 2026-05-01T02 1",
    "REDRAW alder x 2026-05-01T01 1,2",
    "RESCALE alder x 2",
    "JOIN alder 4",
    "FLOWS alder 2026-05-01T01 2026-05-01T02",
    "CONTRIBUTIONS low-dam 2026-05-01T01 2026-05-01T02",
  )
  var words = request.words().list(), bench = bench_with_flood()
  words[each(0..words.size)] = each(
    "",
    ",",
    "alder=",
    "=",
    "é",
    "1e999",
    "-9223372036854775808",
    "1970-01-01T00",
    "9999-12-31T23",
  )
  reply = bench.ask(words.join(" "), each("model", "ann")) catch _ { return }
  expect reply[reply.size - 1].starts_with("OK ")
}
