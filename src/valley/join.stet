// A join carries the gap between a reading and its forecast into the hours after it, as it fades.
part of valley

// The hours that a gap takes to fade. A valley that isn't joined has 0.
pub type Fade = Int where 0 <= it <= 72

// A reading less its hour's adjusted forecast.
type Gap = Int where -max_flow <= it <= max_flow

pub fn Valley.join(edit self, fade: Fade) { @fade = fade }

// The flow in an hour that hasn't been measured.
fn Valley.joined(self, hour: Hour) -> Flow {
  claim result == @joined_forecast(hour)

  forecast = adjusted_flow(@automatic, @adjustments, hour)
  for age in 1..@fade {
    invariant every other: Hour {
      if hour - age < other < hour { not @measured.has(other) }
    }

    reading = @measured.get(hour - age) else continue
    prove latest_measured(@measured, hour, @fade - 1) is some(latest) and latest == hour - age
    if @is_cut_off(hour - age) or not @are_alike(hour - age, hour) { break }
    gap = reading - adjusted_flow(@automatic, @adjustments, hour - age)
    return joined_flow(forecast, gap, age, @fade)
  }

  forecast
}

// The flow `age` hours after a reading, where the adjusted forecast is `forecast`.
fn joined_flow(forecast: Flow, gap: Gap, age: Int, fade: Fade) -> Flow {
  require 0 < age < fade

  (forecast + gap * (fade - age) / fade).clamp(0, max_flow)
}

fn Valley.is_cut_off(self, hour: Hour) -> Bool { @cut_off is some(cut_off) and hour < cut_off }

// A gap is only carried between such hours, since a fresher run or an adjustment may allow for it.
fn Valley.are_alike(self, a: Hour, b: Hour) -> Bool {
  claim result == @may_share_gap(a, b)

  run = @run_at(a) else return false
  @run_at(b) == run
    and @adjustments.all(adjustment => adjustment.touched().has(a) == adjustment.touched().has(b))
}

// ## What a joined flow has to be

spec fn Valley.joined_forecast(self, hour: CodeHour) -> Flow {
  opaque
  forecast = @adjusted_forecast(hour)
  latest = latest_measured(@measured, hour, @fade - 1) else return forecast
  if @cut_off is some(cut_off) and latest < cut_off { return forecast }
  if not @may_share_gap(latest, hour) { return forecast }
  added = @gap(latest) * (@fade - (hour - latest)) / @fade
  min(max(forecast + added, 0), 1_000_000_000)
}

// The latest measured hour among the `reach` hours before `hour`.
spec fn latest_measured(measured: Map<Hour, Flow>, hour: CodeHour, reach: Int) -> CodeHour? {
  decreases max(reach, 0)
  claim if result is some(latest) { hour - reach <= latest < hour and measured.has(latest) }
  claim every other: Hour {
    if hour - reach <= other < hour and measured.has(other) {
      result is some(latest) and other <= latest
    }
  }

  if reach <= 0 or hour == Int.min_value() { return none }
  if measured.has(hour - 1) { hour - 1 } else { latest_measured(measured, hour - 1, reach - 1) }
}

spec fn Valley.gap(self, hour: CodeHour) -> Int {
  reading = @measured.get(hour) else return 0
  reading - @adjusted_forecast(hour)
}

spec fn Valley.may_share_gap(self, a: CodeHour, b: CodeHour) -> Bool {
  @run_at(a) is not none and @run_at(a) == @run_at(b) and every adjustment in @adjustments {
    span = adjustment.touched()
    (span.start <= a < span.end) == (span.start <= b < span.end)
  }
}

// Whatever the rule's arithmetic, a join only leans the way of the latest gap, and by no more.
pub proof fn a_join_stays_within_the_gap(valley: Valley, hour: CodeHour) {
  spec moved = valley.final_flow(hour) - valley.unjoined_flow(hour)
  claim if valley.measured.has(hour) { moved == 0 }
  claim if every earlier, _ in valley.measured { earlier >= hour } { moved == 0 }
  claim every latest, _ in valley.measured {
    if latest < hour and every other, _ in valley.measured { not (latest < other < hour) } {
      min(valley.gap(latest), 0) <= moved <= max(valley.gap(latest), 0)
    }
  }
}

// A joined flow depends on no later hour, and on none that's `fade` or more hours earlier.
proof fn a_join_looks_back_less_than_its_fade(a: Valley, b: Valley, hour: CodeHour) {
  require a.fade == b.fade, a.adjusted_forecast(hour) == b.adjusted_forecast(hour)
  require every earlier: Hour {
    if hour - a.fade < earlier < hour {
      a.measured.get(earlier) == b.measured.get(earlier)
        and a.adjusted_forecast(earlier) == b.adjusted_forecast(earlier)
        and a.may_share_gap(earlier, hour) == b.may_share_gap(earlier, hour)
        and a.is_cut_off(earlier) == b.is_cut_off(earlier)
    }
  }

  claim a.joined_forecast(hour) == b.joined_forecast(hour)
}
