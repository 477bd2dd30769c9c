// Taking a fresh forecast, which is the only time that a valley forgets anything old.
//
// Two hours say what it may forget. The `horizon` is the first whose water may still be in the
// river, and is the same in every valley. `needed_from` is the valley's fade before that, since a
// join can carry a reading's gap that far.
part of valley

// Replaces the hours that `fresh` covers, and forgets the adjustments that have no bearing on the
// hours that are needed.
pub fn Valley.take_forecast(edit self, fresh: Series, horizon: Hour) {
  spec needed_from = horizon - (old @fade)
  claim keeps_measurements(old self, self, needed_from)
  claim keeps_adjustments(old self, self, needed_from)
  claim reapplies_adjustments(old self, self, fresh, needed_from)
  claim keeps_history(old self, self, fresh)
  claim tells_runs_apart(old self, self, fresh) and @runs.size == @automatic.flows.size
  claim keeps_earlier_flows(old self, self, fresh, horizon)
  claim keeps_bases(old self, self, renewed: none)
  claim sets_cut_off(old self, self, needed_from)
  claim invents_no_gap(old self, self, fresh)

  end = max(@automatic.end(), fresh.end())
  needed = Span { start: horizon - @fade, end }
  @drop_adjustments(needed)
  @set_bases_aside()

  start = @history_start(fresh, needed.start)
  kept = Span { start, end }
  @runs = @runs_with(fresh, kept)
  @automatic = @automatic.overlaid_with(fresh, kept)
  @measured.retain((hour, _) => hour >= start)

  prove every hour in start..end {
    adjusted_flow_due(@automatic, @adjustments, hour)
        == flow_from_origin(@adjustments, hour, @automatic.at_or_dry(origin(@adjustments, hour)))
      and start <= origin(@adjustments, hour) < end
  } by {
    a_flow_comes_from_its_origin(@automatic, @adjustments, hour)
  }

  proof earlier_flows_stay(old self, self, fresh, horizon)
}

// Drops those that have no bearing on `needed`, and if there are any, cuts off the hours before it.
fn Valley.drop_adjustments(edit self, needed: Span) {
  kept = bearing_on(@adjustments, needed)

  // After a longer fade, `needed` may start before an earlier forecast's cut-off, which still
  // holds.
  if kept.size < @adjustments.size { @cut_off = max(needed.start, @cut_off else needed.start) }
  @adjustments = kept
}

// The first hour whose forecast and reading are kept. They last longer than adjustments do, since
// the river file may be changed to a slower river.
fn Valley.history_start(self, fresh: Series, needed_from: Hour) -> Hour {
  claim result <= needed_from and result <= fresh.start - max_travel_hours - @fade

  // An adjustment that straddles `needed_from` still needs all of its hours.
  claim every adjustment in @adjustments { result <= adjustment.touched().start }

  var start = min(needed_from, fresh.start - max_travel_hours - @fade)
  for adjustment in @adjustments { start = min(start, adjustment.touched().start) }
  start
}

// ## What a fresh forecast keeps

// No measurement is made up or changed, and none from `needed_from` on is lost.
pub spec fn keeps_measurements(before: Valley, after: Valley, needed_from: Int) -> Bool {
  every hour: Hour {
    if hour >= needed_from or after.measured.has(hour) {
      after.measured.get(hour) == before.measured.get(hour)
    }
  }
}

// No forecast or measurement is lost that the slowest river allowed could still be carrying.
pub spec fn keeps_history(before: Valley, after: Valley, fresh: Series) -> Bool {
  every hour: Hour {
    if fresh.start - max_travel_hours - before.fade <= hour < fresh.start {
      after.automatic.at_or_dry(hour) == before.automatic.at_or_dry(hour)
        and after.measured.get(hour) == before.measured.get(hour)
    }
  }
}

// No adjustment that reaches `needed_from` is lost, and none is made up. One that's kept still has
// its measurements, even from before `needed_from`, so it's as far overtaken as it was.
pub spec fn keeps_adjustments(before: Valley, after: Valley, needed_from: Int) -> Bool {
  loses_none = every adjustment in before.adjustments {
    if adjustment.touched().end > needed_from { after.adjustments.has(adjustment) }
  }

  loses_none and every adjustment in after.adjustments {
    before.adjustments.has(adjustment)
      and every hour in adjustment.touched().start..adjustment.touched().end {
        after.measured.has(hour) == before.measured.has(hour)
      }
  }
}

// From `needed_from` to the forecast's end, the flows without the join are what they'd be if
// nothing had been forgotten. So are the forecasts that a reading is compared with.
pub spec fn reapplies_adjustments(
  before: Valley,
  after: Valley,
  fresh: Series,
  needed_from: Int,
) -> Bool {
  end = max(before.automatic.start + before.automatic.flows.size, fresh.start + fresh.flows.size)
  every hour: Hour {
    if needed_from <= hour < end {
      adjusted_forecast = before.forecast_if_none_dropped(fresh, hour)
      after.unjoined_flow(hour) == (before.measured.get(hour) else adjusted_forecast)
        and after.adjusted_forecast(hour) == adjusted_forecast
        and after.automatic.at_or_dry(hour)
          == (fresh.at(hour) else before.automatic.at_or_dry(hour))
    }
  }
}

// The adjusted forecast, if `fresh` replaced its hours and the valley forgot nothing.
spec fn Valley.forecast_if_none_dropped(self, fresh: Series, hour: CodeHour) -> Flow {
  source = origin(@adjustments, hour)
  forecast = fresh.at(source) else @automatic.at_or_dry(source)
  flow_from_origin(@adjustments, hour, forecast)
}

// If any adjustment was dropped, the hours before `needed_from` are cut off. No other hour changes.
pub spec fn sets_cut_off(before: Valley, after: Valley, needed_from: Int) -> Bool {
  has_dropped = after.adjustments != before.adjustments
  every hour: Hour {
    after.is_cut_off(hour) == (before.is_cut_off(hour) or (has_dropped and hour < needed_from))
  }
}

// Whatever the fade becomes, a gap can only be carried from an hour whose adjusted forecast is what
// it would be if nothing had been dropped.
pub spec fn invents_no_gap(before: Valley, after: Valley, fresh: Series) -> Bool {
  opaque
  every hour: Hour {
    if after.run_at(hour) is not none and not after.is_cut_off(hour) {
      after.adjusted_forecast(hour) == before.forecast_if_none_dropped(fresh, hour)
    }
  }
}

// No flow changes from `horizon` to the fresh start, joined or not, unless a shift brings the fresh
// forecast's own flows back across its start.
pub spec fn keeps_earlier_flows(
  before: Valley,
  after: Valley,
  fresh: Series,
  horizon: Int,
) -> Bool {
  opaque
  moves_water_back_across(before.adjustments, fresh.start) or every hour: Hour {
    if horizon <= hour < fresh.start { after.final_flow(hour) == before.final_flow(hour) }
  }
}

spec fn moves_water_back_across(adjustments: [Adjustment], start: Int) -> Bool {
  any made in adjustments {
    made.change is :shift(hours) and hours < 0 and made.touched().start < start < made.touched().end
  }
}

proof fn earlier_flows_stay(before: Valley, after: Valley, fresh: Series, horizon: Int) {
  spec needed_from = horizon - before.fade

  require after.fade == before.fade, after.automatic.start <= needed_from
  require fresh.start <= after.automatic.start + after.automatic.flows.size
  require keeps_measurements(before, after, needed_from),
    keeps_adjustments(before, after, needed_from)
  require reapplies_adjustments(before, after, fresh, needed_from),
    tells_runs_apart(before, after, fresh)
  require sets_cut_off(before, after, needed_from)

  claim keeps_earlier_flows(before, after, fresh, horizon)

  if not moves_water_back_across(before.adjustments, fresh.start) {
    prove every hour: Hour {
      if needed_from <= hour < fresh.start {
        after.adjusted_forecast(hour) == before.adjusted_forecast(hour)
          and after.run_at(hour) == before.run_at(hour)
      }
    } by {
      the_origin_is_earlier_too(before.adjustments, hour, fresh.start)
      a_flow_comes_from_its_origin(before.automatic, before.adjustments, hour)
    }

    prove every hour: Hour {
      if horizon <= hour < fresh.start {
        after.joined_forecast(hour) == before.joined_forecast(hour)
      }
    } by {
      a_join_looks_back_less_than_its_fade(after, before, hour)
    }
  }
}

proof fn the_origin_is_earlier_too(adjustments: [Adjustment], hour: CodeHour, start: Int) {
  require hour < start, not moves_water_back_across(adjustments, start)
  claim origin(adjustments, hour) < start

  if adjustments.size > 0 { the_origin_is_earlier_too(adjustments[1..], hour, start) }
}
