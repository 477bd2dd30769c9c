// What's known about the flow out of one valley. It has three layers, which are kept apart: the
// automatic forecast, the adjustments in the order that they were made, and the measurements on
// top. A join is worked out from those three, so only its fade and its cut-off are saved.
part valley/join, valley/status, valley/basis, valley/forecast, valley/bearing

import server/store
import ./adjustment { Adjustment, Factor }
import ./refusal { Refusal }
import ./routing { max_travel_hours }
import ./series { Series }
import ./units { CodeHour, Flow, Hour, Name, Span, max_flow }

const max_stray_measurements = 2_000  // Those outside the hours of the valley's kept forecast.
const max_adjustments = 100

pub type Valley {
  pub readonly automatic: Series = Series {},
  pub readonly adjustments: List<Adjustment> = [],
  pub readonly measured: Map<Hour, Flow> = Map(),
  pub readonly fade: Fade = 0,

  // For each hour of `automatic`, a number for the FORECAST that it came from, if any did. Builds
  // from before joins saved none, so `recover_runs` has to come before a forecast or a join.
  pub readonly runs: List<Int?> = [],

  // Each adjustment's basis, by label. Only a forecast changes `automatic`, so that's when a basis
  // is set aside. Until then it has no entry, as in data from older builds.
  pub readonly bases: Map<Name, Series> = Map(),

  // Before this hour, the adjusted forecast may lack an adjustment that was dropped. So a join
  // carries no gap from there, however long its fade becomes.
  pub readonly cut_off: Hour? = none,
}
  claim every adjustment in @adjustments {
    adjustment.touched().end <= @automatic.start + @automatic.flows.size
  }

  // allow(slow-guard): a valley has at most `max_adjustments`.
  claim every at, adjustment in @adjustments {
    every earlier in 0..at { @adjustments[earlier].label != adjustment.label }
  }

pub Valley is store.Row

pub fn Valley.new() -> Valley { Valley {} }

// ## Flows

fn adjusted(automatic: Series, adjustments: [Adjustment], hour: Hour) -> Flow {
  claim terminates
  claim result == layered(automatic, adjustments, hour)

  latest = adjustments.last() else return automatic.at_or_dry(hour)
  earlier = adjustments[..adjustments.size - 1]

  // allow(deep-input): a valley has at most `max_adjustments`.
  latest.flow(hour, adjusted(automatic, earlier, latest.source_of(hour)))
}

// The flows are worked out in steps: each adjustment in turn, and then the join if there is one.
pub fn Valley.step_count(self) -> Size {
  // The claims about what desks see use this too, so they wouldn't notice if it left a step out.
  claim every hour: Hour {
    @flow_with(result, hour) == (@measured.get(hour) else @joined_forecast(hour))
  }

  @adjustments.size + if @fade > 0 { 1 } else { 0 }
}

// The flows as they'd be with only the first `count` steps.
pub fn Valley.flows_with(self, count: Size, span: Span) -> List<Int> {
  require count <= @step_count()
  claim result.size == span.size()
  claim every at, flow in result { flow == @flow_with(count, span.start + at) }

  // A measured flow is given as it was measured, whatever the adjustments or the join say.
  claim every at, flow in result {
    if @measured.get(span.start + at) is some(reading) { flow == reading }
  }

  if count > @adjustments.size {
    return span.hours().map(hour => Int(@measured.get(hour) else @joined(hour)))
  }

  applied = @adjustments[..count]
  span.hours().map(hour => Int(@measured.get(hour) else adjusted(@automatic, applied, hour)))
}

pub fn Valley.flows(self, span: Span) -> List<Int> { @flows_with(@step_count(), span) }

pub fn Valley.automatic_flows(self, span: Span) -> List<Int> {
  span.hours().map(hour => Int(@automatic.at_or_dry(hour)))
}

// ## What the feed sends

// A later reading of an hour corrects the earlier one.
pub fn Valley.measure(edit self, readings: Series) {
  claim @automatic == old @automatic and @adjustments == old @adjustments
  claim every hour: Hour {
    @measured.get(hour) == (readings.at(hour) else (old @measured).get(hour))
  }

  // Whatever forecasters have done, there's room to measure the hours that have a forecast.
  claim if @automatic.start <= readings.start and readings.end() <= @automatic.end() { succeeds }

  for at, flow in readings.flows { @measured[readings.start + at] = flow }
  if @automatic.start <= readings.start and readings.end() <= @automatic.end() { return }

  strays = @measured.count((hour, _) => @automatic.at(hour) is none)
  if strays > max_stray_measurements { fail Refusal.too_many_measurements }
}

pub fn Valley.retract(edit self, hours: Span) {
  claim @is_unmeasured_copy_of(old self, hours)
  claim fails == every hour in hours.start..hours.end { not (old @measured).has(hour) }

  if not @measured.any((hour, _) => hours.has(hour)) { fail Refusal.no_reading }
  @measured.retain((hour, _) => not hours.has(hour))
}

// It has no readings in `hours`, and no other trace of them, since all the rest is as in `other`.
pub spec fn Valley.is_unmeasured_copy_of(self, other: Valley, hours: Span) -> Bool {
  @automatic == other.automatic
    and @adjustments == other.adjustments
    and @fade == other.fade
    and @runs == other.runs
    and @cut_off == other.cut_off
    and identical(@bases, other.bases)
    and every hour: Hour {
      @measured.get(hour) == if hours.has(hour) { none } else { other.measured.get(hour) }
    }
}

// `never_measured` had the same forecasts, adjustments and join as `before`, and its other
// readings.
pub proof fn a_retracted_reading_leaves_no_trace(
  before: Valley,
  after: Valley,
  never_measured: Valley,
  hours: Span,
  window: Span,
) {
  require after.is_unmeasured_copy_of(before, hours)
  require never_measured.is_unmeasured_copy_of(before, hours)
  claim every hour: Hour {
    after.flow_with(after.step_count(), hour)
      == never_measured.flow_with(never_measured.step_count(), hour)
  }

  claim every made in after.adjustments {
    every status: Status {
      after.has_status(made, window, status) == never_measured.has_status(made, window, status)
    }
  }

  prove every hour: Hour {
    after.joined_forecast(hour) == never_measured.joined_forecast(hour)
  } by {
    a_join_looks_back_less_than_its_fade(after, never_measured, hour)
  }

  prove every made in after.adjustments {
    after.gauge_disagrees(made.touched(), window)
      == never_measured.gauge_disagrees(made.touched(), window)
  }
}

// ## What forecasters do

pub fn Valley.adjust(edit self, adjustment: Adjustment, window: Span) {
  claim identical(@measured, old @measured)
  claim same_outside(self, old self, adjustment.touched())
  claim if succeeds { @adjustments == old @adjustments + [adjustment] }
  claim if succeeds { keeps_bases(old self, self, renewed: adjustment.label) }
  claim succeeds == (window.covers(adjustment.touched()) and (old self).can_take(adjustment))

  // Every flow that a shift puts in an hour was forecast for one of the hours that were chosen.
  claim if succeeds and adjustment.change is :shift(_) {
    every hour in adjustment.touched().start..adjustment.touched().end {
      any chosen in adjustment.hours.start..adjustment.hours.end {
        @adjusted_forecast(hour) == (old self).adjusted_forecast(chosen)
      }
    }
  }

  if @adjustments.has(adjustment) { fail Refusal.exists }
  if @adjustments.any(other => other.label == adjustment.label) { fail Refusal.label_taken }
  if not window.covers(adjustment.touched()) { fail Refusal.outside }
  if @adjustments.size >= max_adjustments { fail Refusal.too_many_adjustments }

  // A valley that's new to the river may have no forecast, though the others do.
  if adjustment.touched().end > @automatic.end() { fail Refusal.outside }

  if @is_overtaken(adjustment) { fail Refusal.measured }
  if passes_limit(@automatic, @adjustments, adjustment) { fail Refusal.too_large }

  @adjustments.push(adjustment)
  _ = @bases.swap_remove(adjustment.label)  // A withdrawn one may have had its label.
  proof an_edit_reaches_less_than_the_fade(self, old self, adjustment.touched())
}

fn passes_limit(automatic: Series, earlier: [Adjustment], adjustment: Adjustment) -> Bool {
  spec span = adjustment.touched()
  claim result == any hour in span.start..span.end {
    source_flow = layered(automatic, earlier, adjustment.source_of(hour))
    adjustment.wanted_flow(hour, source_flow) > 1_000_000_000
  }

  hours = adjustment.touched().hours()
  prove every hour in span.start..span.end { hours[hour - span.start] == hour }
  hours.any(hour => {
    source_flow = adjusted(automatic, earlier, adjustment.source_of(hour))
    adjustment.wanted_flow(hour, source_flow) > max_flow
  })
}

pub spec fn Valley.can_take(self, adjustment: Adjustment) -> Bool {
  touched = adjustment.touched()
  is_new = every other in @adjustments { other.label != adjustment.label }
  is_live = any hour in touched.start..touched.end { not @measured.has(hour) }
  is_within_limit = every hour in touched.start..touched.end {
    source_flow = layered(@automatic, @adjustments, adjustment.source_of(hour))
    adjustment.wanted_flow(hour, source_flow) <= 1_000_000_000
  }

  is_new
    and is_live
    and is_within_limit
    and @adjustments.size < 100
    and touched.end <= @automatic.start + @automatic.flows.size
}

pub fn Valley.position_of(self, label: Name) -> Size {
  @adjustments.find_where(adjustment => adjustment.label == label)
    else fail Refusal.no_such_adjustment
}

pub fn Valley.rescale(edit self, label: Name, factor: Factor, author: Name) {
  claim if succeeds { @is_rescaled_copy_of(old self, label, factor, author) }
  claim if fails { identical(self, old self) }
  claim if (old @adjustments).first_where(made => made.label == label) is some(made) {
    same_flows_outside(self, old self, made.touched())
  }

  claim every asked: Valley {
    if asked.is_rescaled_copy_of(old self, label, factor, author) {
      succeeds == (old self).can_become(asked, label)
    }
  }

  position = @position_of(label)
  if @adjustments[position].change is not :scale(_) { fail Refusal.not_a_scale }

  scale = Adjustment { ..@adjustments[position], author, change: :scale(factor) }
  if @is_overtaken(scale) { fail Refusal.measured }
  if passes_limit(@automatic, @adjustments[..position], scale) { fail Refusal.too_large }

  var rescaled = copy self
  rescaled.adjustments[position] = scale
  _ = rescaled.bases.swap_remove(label)

  // A later shift may have taken its water to hours that an edit of these mustn't change.
  if not rescaled.matches_outside(self, scale.hours) { fail Refusal.moved }
  self = rescaled
}

// Whether the flows are the same outside `span` and a join's reach from it. The two differ only in
// what their adjustments do, so there's no need to compare hours that none of those touches.
fn Valley.matches_outside(self, other: Valley, span: Span) -> Bool {
  proved require @is_laid_out_as(other)
  claim result == same_flows_outside(self, other, span)

  var start = span.start
  for adjustment in @adjustments { start = min(start, adjustment.touched().start) }

  compared = Span { start, end: @automatic.end() }
  reach = Span { start: span.start, end: span.end + max(@fade - 1, 0) }
  (own, others) = (@flows(compared), other.flows(compared))
  prove every hour: Hour {
    compared.has(hour)
      or @flow_with(@step_count(), hour) == other.flow_with(other.step_count(), hour)
  } by {
    if not compared.has(hour) { untouched_hours_match(self, other, hour) }
  }

  for at, flow in own {
    if flow != others[at] and not reach.has(start + at) { return false }
  }

  true
}

// It's `other` as it would be if `author` had made that scale with `factor` in the first place,
// except that its basis is new.
pub spec fn Valley.is_rescaled_copy_of(
  self,
  other: Valley,
  label: Name,
  factor: Factor,
  author: Name,
) -> Bool {
  position = other.adjustments.find_where(made => made.label == label) else return false
  was = other.adjustments[position]
  was.change is :scale(_)
    and @adjustments.get(position) is some(now)
    and (now.label, now.hours, now.author) == (label, was.hours, author)
    and now.change == :scale(factor)
    and @adjustments == other.adjustments[..position] + [now] + other.adjustments[position + 1..]
    and (@automatic, @runs) == (other.automatic, other.runs)
    and (@fade, @cut_off) == (other.fade, other.cut_off)
    and identical(@measured, other.measured)
    and keeps_bases(other, self, renewed: label)
}

// Whether `asked`, in which the scale with that label has a new factor, has to be accepted.
pub spec fn Valley.can_become(self, asked: Valley, label: Name) -> Bool {
  position = asked.adjustments.find_where(made => made.label == label) else return false
  scale = asked.adjustments[position]
  hours = scale.hours
  is_live = any hour in hours.start..hours.end { not @measured.has(hour) }
  is_within_limit = every hour in hours.start..hours.end {
    source_flow = layered(@automatic, @adjustments.first_items(position), hour)
    scale.wanted_flow(hour, source_flow) <= 1_000_000_000
  }

  is_live and is_within_limit and same_flows_outside(asked, self, hours)
}

pub fn Valley.withdraw(edit self, label: Name) {
  claim identical(@measured, old @measured)
  claim if (old @adjustments).first_where(adjustment => adjustment.label == label)
      is some(withdrawn) {
    same_outside(self, old self, withdrawn.touched())
  }

  // It removes that adjustment and no other, unless a later shift touches its hours.
  claim if (old @adjustments).find_where(adjustment => adjustment.label == label) is some(at) {
    before = old @adjustments
    is_moved = any later in before[at + 1..] { later.moves_any_of(before[at].touched()) }
    if is_moved { fails } else { succeeds and @adjustments == before.without(at) }
  } else {
    fails
  }

  position = @position_of(label)
  touched = @adjustments[position].touched()

  // A later shift may have taken its water to earlier hours, which withdrawing it would then
  // change.
  if @adjustments[position + 1..].any(later => later.moves_any_of(touched)) { fail Refusal.moved }

  prove every hour: Hour {
    if not touched.has(hour) {
      layered(@automatic, @adjustments.without(position), hour)
        == layered(@automatic, @adjustments, hour)
    }
  } by {
    removal_stays_in_its_hours(@automatic, @adjustments, position, hour)
  }

  _ = @adjustments.remove(position)
  proof an_edit_reaches_less_than_the_fade(self, old self, touched)
}

// ## An edit stays in its hours

spec fn layered(automatic: Series, adjustments: [Adjustment], hour: Hour) -> Flow {
  latest = adjustments.last() else return automatic.at_or_dry(hour)
  latest.flow(hour, layered(automatic, adjustments[..adjustments.size - 1], latest.source_of(hour)))
}

// The forecast with all of the adjustments, before measurements are laid over it.
spec fn Valley.adjusted_forecast(self, hour: Hour) -> Flow {
  layered(@automatic, @adjustments, hour)
}

pub spec fn Valley.flow_with(self, count: Int, hour: Hour) -> Flow {
  if count > @adjustments.size { return @measured.get(hour) else @joined_forecast(hour) }
  @measured.get(hour) else layered(@automatic, @adjustments.first_items(count), hour)
}

// The flows of the `size` hours from `start`.
pub spec fn Valley.history(self, count: Size, start: Int, size: Int) -> [Int] {
  range_list(0, size).map(at => {
    hour = start + at
    if Int.min_value() <= hour <= Int.max_value() { Int(@flow_with(count, hour)) } else { 0 }
  })
}

// No flow differs outside `span`, except in a joined valley less than its fade after it.
pub spec fn same_flows_outside(a: Valley, b: Valley, span: Span) -> Bool {
  a.fade == b.fade and every hour: Hour {
    if hour < span.start or hour >= span.end + max(a.fade - 1, 0) {
      a.flow_with(a.step_count(), hour) == b.flow_with(b.step_count(), hour)
    }
  }
}

// And only the join takes a change past `span`.
pub spec fn same_outside(a: Valley, b: Valley, span: Span) -> Bool {
  is_same_unjoined = every hour: Hour {
    if not span.has(hour) {
      a.flow_with(a.adjustments.size, hour) == b.flow_with(b.adjustments.size, hour)
    }
  }

  is_same_unjoined and same_flows_outside(a, b, span)
}

// Only adjustments that touch just `span` are in one valley and not in the other.
proof fn an_edit_reaches_less_than_the_fade(a: Valley, b: Valley, span: Span) {
  require a.fade == b.fade, a.cut_off == b.cut_off, a.runs == b.runs, a.automatic == b.automatic
  require identical(a.measured, b.measured)
  require every made in a.adjustments { made.touched() == span or b.adjustments.has(made) }
  require every made in b.adjustments { made.touched() == span or a.adjustments.has(made) }
  require every hour: Hour {
    span.has(hour) or a.adjusted_forecast(hour) == b.adjusted_forecast(hour)
  }

  claim same_outside(a, b, span)

  prove every hour: Hour {
    if hour < span.start or hour >= span.end + max(a.fade - 1, 0) {
      a.joined_forecast(hour) == b.joined_forecast(hour)
    }
  } by {
    a_join_looks_back_less_than_its_fade(a, b, hour)
  }
}

proof fn removal_stays_in_its_hours(
  automatic: Series,
  all: [Adjustment],
  position: Size,
  hour: Hour,
) {
  require position < all.size
  require every at in position + 1..all.size { not all[at].moves_any_of(all[position].touched()) }
  require not all[position].touched().has(hour)
  claim layered(automatic, all.without(position), hour) == layered(automatic, all, hour)

  last = all.size - 1
  if position < last {
    removal_stays_in_its_hours(automatic, all[..last], position, all[last].source_of(hour))
  }
}

// A rescale is only refused as `moved` if its factor is new, and a later shift touches hours both
// inside and outside the scale's. So sending one again is safe.
pub proof fn only_a_straddling_shift_holds_up_a_rescale(
  before: Valley,
  asked: Valley,
  label: Name,
  factor: Factor,
  author: Name,
  position: Size,
) {
  require asked.is_rescaled_copy_of(before, label, factor, author)
  require before.adjustments.find_where(made => made.label == label) == position
  require before.adjustments[position].change == :scale(factor)
    or not is_straddled(before.adjustments, position)
  claim same_flows_outside(asked, before, before.adjustments[position].hours)

  spec span = before.adjustments[position].hours
  prove every hour: Hour {
    span.has(hour) or asked.adjusted_forecast(hour) == before.adjusted_forecast(hour)
  } by {
    if not span.has(hour) {
      a_factor_stays_in_its_hours(
        before.automatic, before.adjustments, asked.adjustments, position, hour,
      )
    }
  }

  an_edit_reaches_less_than_the_fade(asked, before, span)
}

spec fn is_straddled(all: [Adjustment], position: Size) -> Bool {
  require position < all.size

  span = all[position].hours
  any at in position + 1..all.size {
    all[at].moves_any_of(span) and not span.covers(all[at].touched())
  }
}

proof fn a_factor_stays_in_its_hours(
  automatic: Series,
  a: [Adjustment],
  b: [Adjustment],
  position: Size,
  hour: CodeHour,
) {
  require position < a.size, a.size == b.size, a[position].hours == b[position].hours
  require a[position].change is :scale(_), b[position].change is :scale(_)
  require every at in 0..a.size { at == position or a[at] == b[at] }
  require a[position].change == b[position].change
    or (not is_straddled(a, position) and not a[position].hours.has(hour))
  claim layered(automatic, a, hour) == layered(automatic, b, hour)

  last = a.size - 1
  if position < last {
    a_factor_stays_in_its_hours(automatic, a[..last], b[..last], position, a[last].source_of(hour))
  }
}

// The two differ at most in what their adjustments do to the hours that they touch.
spec fn Valley.is_laid_out_as(self, other: Valley) -> Bool {
  (@automatic, @runs) == (other.automatic, other.runs)
    and (@fade, @cut_off) == (other.fade, other.cut_off)
    and identical(@measured, other.measured)
    and @adjustments.size == other.adjustments.size
    and every at, made in @adjustments { made.touched() == other.adjustments[at].touched() }
}

// A join only carries a gap to an untouched hour from another untouched one.
proof fn untouched_hours_match(a: Valley, b: Valley, hour: CodeHour) {
  require a.is_laid_out_as(b), every made in a.adjustments { not made.touched().has(hour) }
  claim a.flow_with(a.step_count(), hour) == b.flow_with(b.step_count(), hour)

  an_untouched_hour_is_automatic(a.automatic, a.adjustments, hour)
  an_untouched_hour_is_automatic(b.automatic, b.adjustments, hour)
  if latest_measured(a.measured, hour, a.fade - 1) is some(latest) {
    prove a.may_share_gap(latest, hour) == b.may_share_gap(latest, hour)
    if a.may_share_gap(latest, hour) {
      an_untouched_hour_is_automatic(a.automatic, a.adjustments, latest)
      an_untouched_hour_is_automatic(b.automatic, b.adjustments, latest)
    }
  }
}

proof fn an_untouched_hour_is_automatic(automatic: Series, all: [Adjustment], hour: CodeHour) {
  require every made in all { not made.touched().has(hour) }
  claim layered(automatic, all, hour) == automatic.at_or_dry(hour)

  if all.size > 0 {
    an_untouched_hour_is_automatic(automatic, all[..all.size - 1], hour)
  }
}
