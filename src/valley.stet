// What's known about the flow out of one valley. It has three layers, which are kept apart: the
// automatic forecast, the adjustments in the order that they were made, and the measurements on
// top. A join is worked out from those three, so only its fade and its cut-off are saved.
part valley/join
part valley/status
part valley/basis
part valley/forecast
part valley/bearing
part valley/edits
part valley/rescale

import server/store
import ./adjustment { Adjustment, Factor }
import ./refusal { Refusal }
import ./routing { max_travel_hours }
import ./series { Series }
import ./units { CodeHour, Flow, Hour, Name, Span, max_flow }

const max_stray_measurements = 2_000  // Those outside the hours of the valley's kept forecast.

pub type Valley {
  pub readonly automatic: Series = Series {},
  pub readonly adjustments: List<Adjustment> = [],
  pub readonly measured: Map<Hour, Flow> = Map(),
  pub readonly fade: Fade = 0,

  // For each hour of `automatic`, a number for the FORECAST that it came from, if any did. Builds
  // from before joins saved none, so `recover_runs` has to come before a forecast or a join.
  pub readonly runs: List<Int?> = [],

  // Each adjustment's basis, by label. Only a forecast changes `automatic`, so that's when a basis
  // is set aside. Until then it has no entry, as in data from older builds.
  pub readonly bases: Map<Name, Series> = Map(),

  // Before this hour, the adjusted forecast may lack an adjustment that was dropped. So a join
  // carries no gap from there, however long its fade becomes.
  pub readonly cut_off: Hour? = none,
}
  claim every adjustment in @adjustments {
    adjustment.touched().end <= @automatic.start + @automatic.flows.size
  }

  // allow(slow-guard): a valley has at most `max_adjustments`.
  claim every at, adjustment in @adjustments {
    every earlier in 0..at { @adjustments[earlier].label != adjustment.label }
  }

pub Valley is store.Row

pub fn Valley.new() -> Valley { Valley {} }

// ## Flows

fn adjusted(automatic: Series, adjustments: [Adjustment], hour: Hour) -> Flow {
  claim terminates
  claim result == layered(automatic, adjustments, hour)

  latest = adjustments.last() else return automatic.at_or_dry(hour)
  earlier = adjustments[..adjustments.size - 1]

  // allow(deep-input): a valley has at most `max_adjustments`.
  latest.flow(hour, adjusted(automatic, earlier, latest.source_of(hour)))
}

// The flows are worked out in steps: each adjustment in turn, and then the join if there is one.
pub fn Valley.step_count(self) -> Size {
  // The claims about what desks see use this too, so they wouldn't notice if it left a step out.
  claim every hour: Hour {
    @flow_with(result, hour) == (@measured.get(hour) else @joined_forecast(hour))
  }

  @adjustments.size + if @fade > 0 { 1 } else { 0 }
}

// The flows as they'd be with only the first `count` steps.
pub fn Valley.flows_with(self, count: Size, span: Span) -> List<Int> {
  require count <= @step_count()
  claim result.size == span.size()
  claim every at, flow in result { flow == @flow_with(count, span.start + at) }

  // A measured flow is given as it was measured, whatever the adjustments or the join say.
  claim every at, flow in result {
    if @measured.get(span.start + at) is some(reading) { flow == reading }
  }

  if count > @adjustments.size {
    return span.hours().map(hour => Int(@measured.get(hour) else @joined(hour)))
  }

  applied = @adjustments[..count]
  span.hours().map(hour => Int(@measured.get(hour) else adjusted(@automatic, applied, hour)))
}

pub fn Valley.flows(self, span: Span) -> List<Int> { @flows_with(@step_count(), span) }

pub fn Valley.automatic_flows(self, span: Span) -> List<Int> {
  span.hours().map(hour => Int(@automatic.at_or_dry(hour)))
}

// ## What the feed sends

// A later reading of an hour corrects the earlier one.
pub fn Valley.measure(edit self, readings: Series) {
  claim @automatic == old @automatic and @adjustments == old @adjustments
  claim every hour: Hour {
    @measured.get(hour) == (readings.at(hour) else (old @measured).get(hour))
  }

  // Whatever forecasters have done, there's room to measure the hours that have a forecast.
  claim if @automatic.start <= readings.start and readings.end() <= @automatic.end() { succeeds }

  for at, flow in readings.flows { @measured[readings.start + at] = flow }
  if @automatic.start <= readings.start and readings.end() <= @automatic.end() { return }

  strays = @measured.count((hour, _) => @automatic.at(hour) is none)
  if strays > max_stray_measurements { fail Refusal.too_many_measurements }
}

pub fn Valley.retract(edit self, hours: Span) {
  claim @is_unmeasured_copy_of(old self, hours)
  claim fails == every hour in hours.start..hours.end { not (old @measured).has(hour) }

  if not @measured.any((hour, _) => hours.has(hour)) { fail Refusal.no_reading }
  @measured.retain((hour, _) => not hours.has(hour))
}

// It has no readings in `hours`, and no other trace of them, since all the rest is as in `other`.
pub spec fn Valley.is_unmeasured_copy_of(self, other: Valley, hours: Span) -> Bool {
  @automatic == other.automatic
    and @adjustments == other.adjustments
    and @fade == other.fade
    and @runs == other.runs
    and @cut_off == other.cut_off
    and identical(@bases, other.bases)
    and every hour: Hour {
      @measured.get(hour) == if hours.has(hour) { none } else { other.measured.get(hour) }
    }
}

// `never_measured` had the same forecasts, adjustments and join as `before`, and its other
// readings.
pub proof fn a_retracted_reading_leaves_no_trace(
  before: Valley,
  after: Valley,
  never_measured: Valley,
  hours: Span,
  window: Span,
) {
  require after.is_unmeasured_copy_of(before, hours)
  require never_measured.is_unmeasured_copy_of(before, hours)
  claim every hour: Hour {
    after.flow_with(after.step_count(), hour)
      == never_measured.flow_with(never_measured.step_count(), hour)
  }

  claim every made in after.adjustments {
    every status: Status {
      after.has_status(made, window, status) == never_measured.has_status(made, window, status)
    }
  }

  prove every hour: Hour {
    after.joined_forecast(hour) == never_measured.joined_forecast(hour)
  } by {
    a_join_looks_back_less_than_its_fade(after, never_measured, hour)
  }

  prove every made in after.adjustments {
    after.gauge_disagrees(made.touched(), window)
      == never_measured.gauge_disagrees(made.touched(), window)
  }
}

// ## What a flow has to be

spec fn layered(automatic: Series, adjustments: [Adjustment], hour: Hour) -> Flow {
  latest = adjustments.last() else return automatic.at_or_dry(hour)
  latest.flow(hour, layered(automatic, adjustments[..adjustments.size - 1], latest.source_of(hour)))
}

// The forecast with all of the adjustments, before measurements are laid over it.
spec fn Valley.adjusted_forecast(self, hour: Hour) -> Flow {
  layered(@automatic, @adjustments, hour)
}

pub spec fn Valley.flow_with(self, count: Int, hour: Hour) -> Flow {
  if count > @adjustments.size { return @measured.get(hour) else @joined_forecast(hour) }
  @measured.get(hour) else layered(@automatic, @adjustments.first_items(count), hour)
}

// The flows of the `size` hours from `start`.
pub spec fn Valley.history(self, count: Size, start: Int, size: Int) -> [Int] {
  range_list(0, size).map(at => {
    hour = start + at
    if Int.min_value() <= hour <= Int.max_value() { Int(@flow_with(count, hour)) } else { 0 }
  })
}
