// Recording the gauge's readings, and taking them back.
part of valley

const max_stray_measurements = 2_000  // Those outside the hours of the valley's kept forecast.

// A later reading of an hour corrects the earlier one.
pub fn Valley.measure(edit self, readings: Series) {
  claim @differs_only_in(old self, :readings)
  claim every hour: Hour {
    @measured.get(hour) == (readings.at(hour) else (old @measured).get(hour))
  }

  // Whatever forecasters have done, there's room to measure the hours that have a forecast.
  claim if @automatic.start <= readings.start and readings.end() <= @automatic.end() { succeeds }

  for at, flow in readings.flows { @measured[readings.start + at] = flow }
  if @automatic.start <= readings.start and readings.end() <= @automatic.end() { return }

  strays = @measured.count((hour, _) => @automatic.at(hour) is none)
  if strays > max_stray_measurements { fail Refusal.too_many_measurements }
}

pub fn Valley.retract(edit self, hours: Span) {
  claim @is_unmeasured_copy_of(old self, hours)
  claim fails == every hour in hours.start..hours.end { not (old @measured).has(hour) }

  if not @measured.any((hour, _) => hours.has(hour)) { fail Refusal.no_reading }
  @measured.retain((hour, _) => not hours.has(hour))
}

// It has no readings in `hours`, and no other trace of them, since all the rest is as in `other`.
pub spec fn Valley.is_unmeasured_copy_of(self, other: Valley, hours: Span) -> Bool {
  @differs_only_in(other, :readings) and every hour: Hour {
    @measured.get(hour) == if hours.has(hour) { none } else { other.measured.get(hour) }
  }
}

// `never_measured` had the same forecasts, adjustments and join as `before`, and its other
// readings.
pub proof fn a_retracted_reading_leaves_no_trace(
  before: Valley,
  after: Valley,
  never_measured: Valley,
  hours: Span,
  window: Span,
) {
  require after.is_unmeasured_copy_of(before, hours)
  require never_measured.is_unmeasured_copy_of(before, hours)
  claim every hour: Hour { after.final_flow(hour) == never_measured.final_flow(hour) }

  claim every made in after.adjustments {
    every status: Status {
      after.has_status(made, window, status) == never_measured.has_status(made, window, status)
    }
  }

  prove every hour: Hour {
    after.joined_forecast(hour) == never_measured.joined_forecast(hour)
  } by {
    a_join_looks_back_less_than_its_fade(after, never_measured, hour)
  }

  prove every made in after.adjustments {
    after.gauge_disagrees(made.touched(), window)
      == never_measured.gauge_disagrees(made.touched(), window)
  }
}
