import ./helpers { Bench, bench_with_slow_flood }
import ./mirror { Mirror }

fn Bench.update(self, edit desk: Mirror) -> Text { desk.advance(@state.revision, @board) }

// The gauge is at twice the forecast on a rising flood.
fn bench_with_rise() -> Bench {
  var bench = bench_with_slow_flood()
  bench.tell("JOIN alder 4", "ann")
  bench.tell("MEASURE alder 2026-05-01T00 10,20,80")
  bench
}

// ## Setting the fade

test "a join needs a forecast, one of the valley's forecasters, and a whole fade of 0 to 72" {
  var bench = Bench()
  expect bench.ask("JOIN alder 4", "ann") fails :no_forecast

  bench = bench_with_rise()
  for fade in ["73", "-1", "1.5"] { expect bench.ask("JOIN alder {fade}", "ann") fails :bad_fade }
  expect bench.ask("JOIN birch 4", "ann") fails :not_yours
  expect bench.ask("JOIN fork 4", "ann") fails :no_such_valley
  expect bench.ask("JOIN alder 4") fails :not_yours
  expect bench.ask("JOIN alder 72", "ann") == ["OK 4"]
}

test "a join is listed after its valley's adjustments, until the next JOIN ends it" {
  var bench = bench_with_rise()
  bench.tell("JOIN birch 9", "bo")
  bench.tell("REDRAW birch x 2026-05-01T03 1", "bo")
  bench.tell("FORECAST 2026-05-01T01 alder=1 birch=1")
  redraw = "ADJUSTMENT birch x 1 bo live 2026-05-01T03 2026-05-01T03 redraw"
  expect bench.ask("ADJUSTMENTS") == ["JOIN alder 4", redraw, "JOIN birch 9", "OK 6"]
  bench.tell("JOIN birch 0", "cy")
  expect bench.ask("ADJUSTMENTS") == ["JOIN alder 4", redraw, "OK 7"]
}

test "a join doesn't count toward a valley's 100 adjustments" {
  var bench = bench_with_rise()
  for number in 0..100 { bench.tell("REDRAW alder a{number} 2026-05-01T09 1", "ann") }
  expect bench.ask("JOIN alder 5", "ann") == ["OK 104"]
}

test "a desk is sent a join in its first picture, and then only when the fade changes" {
  var bench = bench_with_slow_flood(), desk = Mirror()
  bench.tell("JOIN alder 4", "ann")
  expect bench.update(edit desk).ends_with("\nJOIN alder 4\nEND\n")
  bench.tell("JOIN alder 4", "ann")
  expect bench.update(edit desk) == "UPDATE 3\nEND\n"
  bench.tell("FORECAST 2026-05-01T01 alder=1 birch=1")
  expect not bench.update(edit desk).contains("JOIN")
  bench.tell("JOIN alder 5", "ann")
  expect bench.update(edit desk) == "UPDATE 5\nJOIN alder 5\nEND\n"
  bench.tell("JOIN alder 0", "ann")
  expect bench.update(edit desk) == "UPDATE 6\nJOIN alder 0\nEND\n"
}
