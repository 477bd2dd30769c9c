// These tests crowd adjustments around a flood's peak, or around a fresh forecast's horizon. There
// they compare what's left with the plain model, which forgets nothing.
import ./model { Made, Model }

const forecast_hours = 60

type Near = Int where 10 <= it <= 40
type Length = Int where 1 <= it <= 10
type Nudge = Int where -10 <= it <= 10

// A shift, or a scale if it would move nothing.
data Edit { first: Near, size: Length, nudge: Nudge }

type Edits = List<Edit> where it.size <= 30

test "however it's shifted, one flood rises once and falls once" (edits: Edits, peak: Near) {
  window = Span { start: 0, end: forecast_hours }
  flood = window.hours().map(hour => Flow(100 - (hour - peak).abs()))
  var valley = Valley()
  valley.take_forecast(Series { start: 0, flows: flood }, 0)
  for at, shift in edits {
    if shift.nudge == 0 { continue }
    hours = Span { start: shift.first, end: shift.first + shift.size }
    change = adjustment.Change.shift(shift.nudge)
    valley.adjust(Adjustment { label: Name("a{at}"), author: "ann", hours, change }, window)

    flows = valley.flows(window)
    top = flows.find_max_by(flow => flow) else panic("the window has hours")
    expect flows[..top].is_sorted() and flows[top..].reversed().is_sorted()
  }
}

fn forgetting_before(horizon: Hour, edits: Edits) -> (Valley, Model) {
  forecast = Series { start: 0, flows: List.filled_by(forecast_hours, at => Flow(1_000 + at)) }
  var valley = Valley(), plain = Model { sites: [], end: forecast_hours }
  valley.take_forecast(forecast, 0)
  for hour, flow in forecast.flows { plain.forecast[("alder", hour)] = flow }

  for at, each_edit in edits {
    Edit { first, size, nudge } = each_edit
    label = Name("a{at}")
    adjustment = Adjustment {
      label,
      author: "ann",
      hours: Span { start: first, end: first + size },
      change: if nudge == 0 { :scale(1_500) } else { :shift(nudge) },
    }

    valley.adjust(adjustment, Span { start: 0, end: forecast_hours })
    plain.adjust(Made {
      valley: "alder",
      label,
      author: "ann",
      first,
      size,
      action: if nudge == 0 { :scale(1_500) } else { :move(nudge) },
    })
  }

  valley.take_forecast(forecast, horizon)
  (valley, plain)
}

test "a fresh forecast keeps just the adjustments whose water can still matter" (
  edits: Edits,
  horizon: Near,
) {
  (valley, plain) = forgetting_before(horizon, edits)
  expect valley.adjustments.map(kept => Text(kept.label))
    == plain.still_bearing("alder", horizon).map(made => made.label)
}

test "whatever is withdrawn after a fresh forecast, the flows are as if nothing was forgotten" (
  edits: Edits,
  horizon: Near,
  choices: [u8; 30],
) {
  var (valley, plain) = forgetting_before(horizon, edits)
  for choice in choices[..valley.adjustments.size] {
    // The newest can always be withdrawn.
    for adjustment in copy valley.adjustments[choice % valley.adjustments.size..] {
      valley.withdraw(adjustment.label) catch :moved { continue }
      plain.made.retain(made => made.label != adjustment.label)
      break
    }

    expect valley.flows(Span { start: horizon, end: forecast_hours })
      == plain.flows("alder")[horizon..]
  }

  expect valley.adjustments.is_empty()
}

// One hour's reading, as a percentage of its forecast.
type Percent = Int where 0 <= it <= 200

test "after a fresh forecast, each status is as if nothing was forgotten" (
  edits: Edits,
  horizon: Near,
  readings: Map<Near, Percent>,
) {
  var (valley, plain) = forgetting_before(horizon, edits)
  plain.start = horizon + 24
  for hour, percent in readings {
    reading = Flow((1_000 + hour) * percent / 100)
    valley.measure(Series { start: hour, flows: [reading] })
    plain.measured[("alder", hour)] = reading
  }

  window = Span { start: plain.start, end: plain.start + 1 }
  expect valley.statuses(window).map(status => Text(status.name))
    == plain.still_bearing("alder", horizon).map(made => plain.status(made))
}

// A fresh forecast whose horizon is `hours` later, with the fades before it and after.
data Later { fade_before: ShortFade, hours: Length, fade_after: Fade }
type ShortFade = Int where 0 <= it <= 15
type Laters = List<Later> where it.size <= 5

test "where the gauge matched the adjustments, no fade moves a flow, whatever has been dropped" (
  edits: Edits,
  measured: [Near; 2],
  laters: Laters,
) {
  var (valley, plain) = forgetting_before(0, edits)
  flows = plain.flows("alder")
  for hour in measured {
    valley.measure(Series { start: hour, flows: [Flow(flows[hour])] })
  }

  var horizon = 0
  for later in laters {
    valley.join(later.fade_before)
    horizon += later.hours
    valley.take_forecast(Series { start: forecast_hours, flows: [0] }, horizon)
    for fade in [later.fade_after, 72] {
      valley.join(fade)
      expect valley.flows(Span { start: horizon, end: forecast_hours }) == flows[horizon..]
    }
  }
}

// ## Which hours are alike

fn Valley.hours_like(self, hour: Hour) -> List<Hour> {
  Span { start: -2, end: 12 }.hours().filter(other => @are_alike(hour, other))
}

test "hours are alike if one forecast gave them, and one with no forecast is like no other" {
  var valley = Valley()
  for (start, size) in [(0, 5), (1, 2), (1, 1), (7, 2)] {
    valley.take_forecast(Series { start, flows: List.filled(size, Flow(0)) }, 0)
  }

  expect valley.hours_like(0) == [0, 3, 4]
  expect valley.hours_like(1) == [1]
  expect valley.hours_like(7) == [7, 8]
  expect valley.hours_like(each(-1, 5, 9)).is_empty()
}

test "hours are only alike if just the same adjustments touch them" {
  var valley = Valley()
  valley.take_forecast(Series { start: 0, flows: List.filled(8, Flow(0)) }, 0)
  hours = Span { start: 2, end: 3 }
  late = Adjustment { label: "late", author: "ann", hours, change: :shift(3) }
  valley.adjust(late, Span { start: 0, end: 8 })
  expect valley.hours_like(0) == [0, 1, 6, 7]
  expect valley.hours_like(2) == [2, 3, 4, 5]
}
