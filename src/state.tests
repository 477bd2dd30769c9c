// These tests make changes that no command does, to see that the store's rules refuse them.
import ./helpers { bench_with_flood }

fn measured_state() -> State {
  var bench = bench_with_flood()
  bench.tell("MEASURE alder 2026-05-01T00 7")
  bench.state
}

fn is_allowed(before: State, after: State) -> Bool {
  var tx = saved_state.fake_tx("", Moment.epoch())
  saved_state.run_rules(before, after, edit tx)
  tx.broken_rule is none
}

test "a valley can't change unless the revision does" {
  before = measured_state()
  var after = copy before
  step = each(0, 1)
  after.revision += step
  correction = Series { start: before.window().start, flows: [8] }
  after.edit_valley("alder", valley => valley.measure(correction))
  expect is_allowed(before, after) == (step == 1)
}

test "an adjustment can't be saved along with a changed measurement" {
  before = measured_state()
  var after = copy before
  hours = before.window()
  after.adjust("alder", Adjustment { label: "x", author: "ann", hours, change: :scale(2_000) })
  expect is_allowed(before, after)

  after.edit_valley("alder", valley => valley.measure(Series {
    start: hours.start,
    flows: [14_000],
  }))

  expect not is_allowed(before, after)
}

test "a measurement in the window can't be lost" {
  before = measured_state()
  var after = copy before
  after.revision += 1
  start = before.window().start + 241
  after.edit_valley("alder", valley => valley.take_forecast(Series { start, flows: [1] }, start))
  expect not is_allowed(before, after)
}

test "a change can only lose a measurement in the hours that it says were taken back" {
  before = measured_state()
  var after = copy before
  after.revision += 1
  hours = before.window()
  choices: List<Span?> = [none, Span { start: hours.start + 1, end: hours.end }, hours]
  retracted = choices[each(0..3)]
  after.edit_valley("alder", valley => valley.retract(hours), retracted)
  expect is_allowed(before, after) == (retracted == hours)
}

test "an adjustment can't be saved along with taking a measurement back" {
  before = measured_state()
  var after = copy before
  hours = before.window()
  after.adjust("alder", Adjustment { label: "x", author: "ann", hours, change: :scale(2_000) })
  after.retract("alder", hours)
  expect not is_allowed(before, after)
}
