// What's known about the flow out of one valley. It has three layers, which are kept apart: the
// automatic forecast, the adjustments in the order that they were made, and the measurements on
// top. A join is worked out from those three, so only its fade and its cut-off are saved.
part valley/join, valley/status, valley/basis

import server/store
import ./adjustment { Adjustment, Factor }
import ./refusal { Refusal }
import ./routing { max_travel_hours }
import ./series { Series }
import ./units { CodeHour, Flow, Hour, Name, Span, max_flow }

const max_stray_measurements = 2_000  // Those outside the hours of the valley's kept forecast.
const max_adjustments = 100

pub type Valley {
  pub readonly automatic: Series = Series {},
  pub readonly adjustments: List<Adjustment> = [],
  pub readonly measured: Map<Hour, Flow> = Map(),
  pub readonly fade: Fade = 0,

  // For each hour of `automatic`, a number for the FORECAST that it came from, if any did. Builds
  // from before joins saved none, so `recover_runs` has to come before a forecast or a join.
  pub readonly runs: List<Int?> = [],

  // Each adjustment's basis, by label. Only a forecast changes `automatic`, so that's when a basis
  // is set aside. Until then it has no entry, as in data from older builds.
  pub readonly bases: Map<Name, Series> = Map(),

  // Before this hour, the adjusted forecast may lack an adjustment that was dropped. So a join
  // carries no gap from there, however long its fade becomes.
  pub readonly cut_off: Hour? = none,
}
  claim every adjustment in @adjustments {
    adjustment.touched().end <= @automatic.start + @automatic.flows.size
  }

  // allow(slow-guard): a valley has at most `max_adjustments`.
  claim every at, adjustment in @adjustments {
    every earlier in 0..at { @adjustments[earlier].label != adjustment.label }
  }

pub Valley is store.Row

pub fn Valley.new() -> Valley { Valley {} }

// ## Flows

fn adjusted(automatic: Series, adjustments: [Adjustment], hour: Hour) -> Flow {
  claim terminates
  claim result == layered(automatic, adjustments, hour)

  latest = adjustments.last() else return automatic.at_or_dry(hour)
  earlier = adjustments[..adjustments.size - 1]

  // allow(deep-input): a valley has at most `max_adjustments`.
  latest.flow(hour, adjusted(automatic, earlier, latest.source_of(hour)))
}

// The flows are worked out in steps: each adjustment in turn, and then the join if there is one.
pub fn Valley.step_count(self) -> Size {
  // The claims about what desks see use this too, so they wouldn't notice if it left a step out.
  claim every hour: Hour {
    @flow_with(result, hour) == (@measured.get(hour) else @joined_forecast(hour))
  }

  @adjustments.size + if @fade > 0 { 1 } else { 0 }
}

// The flows as they'd be with only the first `count` steps.
pub fn Valley.flows_with(self, count: Size, span: Span) -> List<Int> {
  require count <= @step_count()
  claim result.size == span.size()
  claim every at, flow in result { flow == @flow_with(count, span.start + at) }

  // A measured flow is given as it was measured, whatever the adjustments or the join say.
  claim every at, flow in result {
    if @measured.get(span.start + at) is some(reading) { flow == reading }
  }

  if count > @adjustments.size {
    return span.hours().map(hour => Int(@measured.get(hour) else @joined(hour)))
  }

  applied = @adjustments[..count]
  span.hours().map(hour => Int(@measured.get(hour) else adjusted(@automatic, applied, hour)))
}

pub fn Valley.flows(self, span: Span) -> List<Int> { @flows_with(@step_count(), span) }

pub fn Valley.automatic_flows(self, span: Span) -> List<Int> {
  span.hours().map(hour => Int(@automatic.at_or_dry(hour)))
}

// ## What the feed sends

// Replaces the hours that `fresh` covers, and forgets the adjustments that have no bearing on the
// flows from `horizon` on, or on a reading that a join could carry there. Forecasts and
// measurements last longer, since the river file may be changed to a slower river.
pub fn Valley.take_forecast(edit self, fresh: Series, horizon: Hour) {
  claim keeps_measurements(old self, self, horizon - @fade)
  claim keeps_adjustments(old self, self, horizon - @fade)
  claim reapplies_adjustments(old self, self, fresh, horizon - @fade)
  claim keeps_history(old self, self, fresh)
  claim tells_runs_apart(old self, self, fresh)
  claim keeps_earlier_flows(old self, self, fresh, horizon)
  claim keeps_bases(old self, self, renewed: none)
  claim sets_cut_off(old self, self, horizon - @fade)
  claim invents_no_gap(old self, self, fresh)

  since = horizon - @fade
  end = max(@automatic.end(), fresh.end())
  kept = bearing_on(@adjustments, Span { start: since, end })

  // After a longer fade, `since` may be before an earlier forecast's cut-off, which still holds.
  if kept.size < @adjustments.size { @cut_off = max(since, @cut_off else since) }
  @adjustments = kept
  @bases = @all_bases()

  // An adjustment that straddles `since` still needs all of its hours.
  history_start = min(since, fresh.start - max_travel_hours - @fade)
  var start = history_start
  for at, adjustment in @adjustments {
    invariant start <= history_start
      and every done in @adjustments[..at] { start <= done.touched().start }

    start = min(start, adjustment.touched().start)
  }

  hours = Span { start, end }.hours()
  fresh_run = (@runs.filter_map(run => run).max() else 0) + 1
  @runs = hours.map(hour => if fresh.at(hour) is none { @run_at(hour) } else { fresh_run })
  flows = hours.map(hour => fresh.at(hour) else @automatic.at_or_dry(hour))
  @automatic = Series { start, flows }
  @measured.retain((hour, _) => hour >= start)

  prove every hour in start..end {
    layered(@automatic, @adjustments, hour)
        == applied(@adjustments, hour, @automatic.at_or_dry(origin(@adjustments, hour)))
      and start <= origin(@adjustments, hour) < end
  } by {
    layers_start_at_the_origin(@automatic, @adjustments, hour)
  }

  prove every hour: Hour { (old self).run_at(hour) != fresh_run }
  prove every hour: Hour {
    @run_at(hour)
      == if fresh.at(hour) is not none {
        some(fresh_run)
      } else if start <= hour < end {
        (old self).run_at(hour)
      } else {
        none
      }
  }

  proof earlier_flows_stay(old self, self, fresh, horizon)
}

// Returns the adjustments that touch `span`, or whose water a later shift has moved into it.
fn bearing_on(adjustments: [Adjustment], span: Span) -> List<Adjustment> {
  claim every adjustment in result { adjustments.has(adjustment) }
  claim result.size < adjustments.size or result == adjustments
  claim if adjustments.all_distinct(made => made.label) { result.all_distinct(made => made.label) }
  claim every adjustment in adjustments {
    if adjustment.touched().overlaps(span) { result.has(adjustment) }
  }

  claim every hour in span.start..span.end { act_alike(result, adjustments, hour) }

  var kept = List<Adjustment>(), needed = Set.of(span.hours())
  prove every hour in span.start..span.end { span.hours()[hour - span.start] == hour }
  for at, adjustment in reverse adjustments {
    invariant every hour in span.start..span.end { needed.has(hour) }
    invariant every done in kept { adjustments[at..].has(done) }
    invariant kept.size < adjustments.size - at or kept.reversed() == adjustments[at..]
    invariant if adjustments.all_distinct(made => made.label) {
      kept.all_distinct(made => made.label)
    }

    // Since `span` is always needed, nothing that touches it is dropped.
    invariant every done in adjustments[at..] {
      if done.touched().overlaps(span) { kept.has(done) }
    }

    invariant every hour in span.start..span.end { needed.has(origin(adjustments[at..], hour)) }
    invariant every hour in span.start..span.end {
      act_alike(kept.reversed(), adjustments[at..], hour)
    }

    prove if adjustment.touched().overlaps(span) {
      needed.has(max(span.start, adjustment.touched().start))
    }

    if not needed.any(hour => adjustment.touched().has(hour)) { continue }
    kept.push(adjustment)

    // `span` itself is still needed, since the shift may yet be withdrawn. Older hours are only
    // needed for later shifts, which would have to be withdrawn first.
    if adjustment.change is :shift(_) {
      needed = Set.of(span.hours() + needed.map(hour => adjustment.source_of(hour)))
    }
  }

  kept.reversed()
}

// A later reading of an hour corrects the earlier one.
pub fn Valley.measure(edit self, readings: Series) {
  claim @automatic == old @automatic and @adjustments == old @adjustments
  claim every hour: Hour {
    @measured.get(hour) == (readings.at(hour) else (old @measured).get(hour))
  }

  // Whatever forecasters have done, there's room to measure the hours that have a forecast.
  claim if @automatic.start <= readings.start and readings.end() <= @automatic.end() { succeeds }

  for at, flow in readings.flows { @measured[readings.start + at] = flow }
  if @automatic.start <= readings.start and readings.end() <= @automatic.end() { return }

  strays = @measured.count((hour, _) => @automatic.at(hour) is none)
  if strays > max_stray_measurements { fail Refusal.too_many_measurements }
}

pub fn Valley.retract(edit self, hours: Span) {
  claim @is_unmeasured_copy_of(old self, hours)
  claim fails == every hour in hours.start..hours.end { not (old @measured).has(hour) }

  if not @measured.any((hour, _) => hours.has(hour)) { fail Refusal.no_reading }
  @measured.retain((hour, _) => not hours.has(hour))
}

// It has no readings in `hours`, and no other trace of them, since all the rest is as in `other`.
pub spec fn Valley.is_unmeasured_copy_of(self, other: Valley, hours: Span) -> Bool {
  @automatic == other.automatic
    and @adjustments == other.adjustments
    and @fade == other.fade
    and @runs == other.runs
    and @cut_off == other.cut_off
    and identical(@bases, other.bases)
    and every hour: Hour {
      @measured.get(hour) == if hours.has(hour) { none } else { other.measured.get(hour) }
    }
}

// `never_measured` had the same forecasts, adjustments and join as `before`, and its other
// readings.
pub proof fn a_retracted_reading_leaves_no_trace(
  before: Valley,
  after: Valley,
  never_measured: Valley,
  hours: Span,
  window: Span,
) {
  require after.is_unmeasured_copy_of(before, hours)
  require never_measured.is_unmeasured_copy_of(before, hours)
  claim every hour: Hour {
    after.flow_with(after.step_count(), hour)
      == never_measured.flow_with(never_measured.step_count(), hour)
  }

  claim every made in after.adjustments {
    every status: Status {
      after.has_status(made, window, status) == never_measured.has_status(made, window, status)
    }
  }

  prove every hour: Hour {
    after.joined_forecast(hour) == never_measured.joined_forecast(hour)
  } by {
    a_join_looks_back_less_than_its_fade(after, never_measured, hour)
  }

  prove every made in after.adjustments {
    after.gauge_disagrees(made.touched(), window)
      == never_measured.gauge_disagrees(made.touched(), window)
  }
}

// ## What forecasters do

pub fn Valley.adjust(edit self, adjustment: Adjustment, window: Span) {
  claim identical(@measured, old @measured)
  claim same_outside(self, old self, adjustment.touched())
  claim if succeeds { @adjustments == old @adjustments + [adjustment] }
  claim if succeeds { keeps_bases(old self, self, renewed: adjustment.label) }
  claim succeeds == (window.covers(adjustment.touched()) and (old self).can_take(adjustment))

  // Every flow that a shift puts in an hour was forecast for one of the hours that were chosen.
  claim if succeeds and adjustment.change is :shift(_) {
    every hour in adjustment.touched().start..adjustment.touched().end {
      any chosen in adjustment.hours.start..adjustment.hours.end {
        @adjusted_forecast(hour) == (old self).adjusted_forecast(chosen)
      }
    }
  }

  if @adjustments.has(adjustment) { fail Refusal.exists }
  if @adjustments.any(other => other.label == adjustment.label) { fail Refusal.label_taken }
  if not window.covers(adjustment.touched()) { fail Refusal.outside }
  if @adjustments.size >= max_adjustments { fail Refusal.too_many_adjustments }

  // A valley that's new to the river may have no forecast, though the others do.
  if adjustment.touched().end > @automatic.end() { fail Refusal.outside }

  if @is_overtaken(adjustment) { fail Refusal.measured }
  if passes_limit(@automatic, @adjustments, adjustment) { fail Refusal.too_large }

  @adjustments.push(adjustment)
  _ = @bases.swap_remove(adjustment.label)  // A withdrawn one may have had its label.
  proof an_edit_reaches_less_than_the_fade(self, old self, adjustment.touched())
}

fn passes_limit(automatic: Series, earlier: [Adjustment], adjustment: Adjustment) -> Bool {
  spec span = adjustment.touched()
  claim result == any hour in span.start..span.end {
    source_flow = layered(automatic, earlier, adjustment.source_of(hour))
    adjustment.wanted_flow(hour, source_flow) > 1_000_000_000
  }

  hours = adjustment.touched().hours()
  prove every hour in span.start..span.end { hours[hour - span.start] == hour }
  hours.any(hour => {
    source_flow = adjusted(automatic, earlier, adjustment.source_of(hour))
    adjustment.wanted_flow(hour, source_flow) > max_flow
  })
}

pub spec fn Valley.can_take(self, adjustment: Adjustment) -> Bool {
  touched = adjustment.touched()
  is_new = every other in @adjustments { other.label != adjustment.label }
  is_live = any hour in touched.start..touched.end { not @measured.has(hour) }
  is_within_limit = every hour in touched.start..touched.end {
    source_flow = layered(@automatic, @adjustments, adjustment.source_of(hour))
    adjustment.wanted_flow(hour, source_flow) <= 1_000_000_000
  }

  is_new
    and is_live
    and is_within_limit
    and @adjustments.size < 100
    and touched.end <= @automatic.start + @automatic.flows.size
}

pub fn Valley.position_of(self, label: Name) -> Size {
  @adjustments.find_where(adjustment => adjustment.label == label)
    else fail Refusal.no_such_adjustment
}

pub fn Valley.rescale(edit self, label: Name, factor: Factor, author: Name) {
  claim if succeeds { @is_rescaled_copy_of(old self, label, factor, author) }
  claim if fails { identical(self, old self) }
  claim if (old @adjustments).first_where(made => made.label == label) is some(made) {
    same_flows_outside(self, old self, made.touched())
  }

  claim every asked: Valley {
    if asked.is_rescaled_copy_of(old self, label, factor, author) {
      succeeds == (old self).can_become(asked, label)
    }
  }

  position = @position_of(label)
  if @adjustments[position].change is not :scale(_) { fail Refusal.not_a_scale }

  scale = Adjustment { ..@adjustments[position], author, change: :scale(factor) }
  if @is_overtaken(scale) { fail Refusal.measured }
  if passes_limit(@automatic, @adjustments[..position], scale) { fail Refusal.too_large }

  var rescaled = copy self
  rescaled.adjustments[position] = scale
  _ = rescaled.bases.swap_remove(label)

  // A later shift may have taken its water to hours that an edit of these mustn't change.
  if not rescaled.matches_outside(self, scale.hours) { fail Refusal.moved }
  self = rescaled
}

// Whether the flows are the same outside `span` and a join's reach from it. The two differ only in
// what their adjustments do, so there's no need to compare hours that none of those touches.
fn Valley.matches_outside(self, other: Valley, span: Span) -> Bool {
  proved require @is_laid_out_as(other)
  claim result == same_flows_outside(self, other, span)

  var start = span.start
  for adjustment in @adjustments { start = min(start, adjustment.touched().start) }

  compared = Span { start, end: @automatic.end() }
  reach = Span { start: span.start, end: span.end + max(@fade - 1, 0) }
  (own, others) = (@flows(compared), other.flows(compared))
  prove every hour: Hour {
    compared.has(hour)
      or @flow_with(@step_count(), hour) == other.flow_with(other.step_count(), hour)
  } by {
    if not compared.has(hour) { untouched_hours_match(self, other, hour) }
  }

  for at, flow in own {
    if flow != others[at] and not reach.has(start + at) { return false }
  }

  true
}

// It's `other` as it would be if `author` had made that scale with `factor` in the first place,
// except that its basis is new.
pub spec fn Valley.is_rescaled_copy_of(
  self,
  other: Valley,
  label: Name,
  factor: Factor,
  author: Name,
) -> Bool {
  position = other.adjustments.find_where(made => made.label == label) else return false
  was = other.adjustments[position]
  was.change is :scale(_)
    and @adjustments.get(position) is some(now)
    and (now.label, now.hours, now.author) == (label, was.hours, author)
    and now.change == :scale(factor)
    and @adjustments == other.adjustments[..position] + [now] + other.adjustments[position + 1..]
    and (@automatic, @runs) == (other.automatic, other.runs)
    and (@fade, @cut_off) == (other.fade, other.cut_off)
    and identical(@measured, other.measured)
    and keeps_bases(other, self, renewed: label)
}

// Whether `asked`, in which the scale with that label has a new factor, has to be accepted.
pub spec fn Valley.can_become(self, asked: Valley, label: Name) -> Bool {
  position = asked.adjustments.find_where(made => made.label == label) else return false
  scale = asked.adjustments[position]
  hours = scale.hours
  is_live = any hour in hours.start..hours.end { not @measured.has(hour) }
  is_within_limit = every hour in hours.start..hours.end {
    source_flow = layered(@automatic, @adjustments.first_items(position), hour)
    scale.wanted_flow(hour, source_flow) <= 1_000_000_000
  }

  is_live and is_within_limit and same_flows_outside(asked, self, hours)
}

pub fn Valley.withdraw(edit self, label: Name) {
  claim identical(@measured, old @measured)
  claim if (old @adjustments).first_where(adjustment => adjustment.label == label)
      is some(withdrawn) {
    same_outside(self, old self, withdrawn.touched())
  }

  // It removes that adjustment and no other, unless a later shift touches its hours.
  claim if (old @adjustments).find_where(adjustment => adjustment.label == label) is some(at) {
    before = old @adjustments
    is_moved = any later in before[at + 1..] { later.moves_any_of(before[at].touched()) }
    if is_moved { fails } else { succeeds and @adjustments == before.without(at) }
  } else {
    fails
  }

  position = @position_of(label)
  touched = @adjustments[position].touched()

  // A later shift may have taken its water to earlier hours, which withdrawing it would then
  // change.
  if @adjustments[position + 1..].any(later => later.moves_any_of(touched)) { fail Refusal.moved }

  prove every hour: Hour {
    if not touched.has(hour) {
      layered(@automatic, @adjustments.without(position), hour)
        == layered(@automatic, @adjustments, hour)
    }
  } by {
    removal_stays_in_its_hours(@automatic, @adjustments, position, hour)
  }

  _ = @adjustments.remove(position)
  proof an_edit_reaches_less_than_the_fade(self, old self, touched)
}

// ## An edit stays in its hours

spec fn layered(automatic: Series, adjustments: [Adjustment], hour: Hour) -> Flow {
  latest = adjustments.last() else return automatic.at_or_dry(hour)
  latest.flow(hour, layered(automatic, adjustments[..adjustments.size - 1], latest.source_of(hour)))
}

// The forecast with all of the adjustments, before measurements are laid over it.
spec fn Valley.adjusted_forecast(self, hour: Hour) -> Flow {
  layered(@automatic, @adjustments, hour)
}

pub spec fn Valley.flow_with(self, count: Int, hour: Hour) -> Flow {
  if count > @adjustments.size { return @measured.get(hour) else @joined_forecast(hour) }
  @measured.get(hour) else layered(@automatic, @adjustments.first_items(count), hour)
}

// The flows of the `size` hours from `start`.
pub spec fn Valley.history(self, count: Size, start: Int, size: Int) -> [Int] {
  range_list(0, size).map(at => {
    hour = start + at
    if Int.min_value() <= hour <= Int.max_value() { Int(@flow_with(count, hour)) } else { 0 }
  })
}

// No flow differs outside `span`, except in a joined valley less than its fade after it.
pub spec fn same_flows_outside(a: Valley, b: Valley, span: Span) -> Bool {
  a.fade == b.fade and every hour: Hour {
    if hour < span.start or hour >= span.end + max(a.fade - 1, 0) {
      a.flow_with(a.step_count(), hour) == b.flow_with(b.step_count(), hour)
    }
  }
}

// And only the join takes a change past `span`.
pub spec fn same_outside(a: Valley, b: Valley, span: Span) -> Bool {
  is_same_unjoined = every hour: Hour {
    if not span.has(hour) {
      a.flow_with(a.adjustments.size, hour) == b.flow_with(b.adjustments.size, hour)
    }
  }

  is_same_unjoined and same_flows_outside(a, b, span)
}

// Only adjustments that touch just `span` are in one valley and not in the other.
proof fn an_edit_reaches_less_than_the_fade(a: Valley, b: Valley, span: Span) {
  require a.fade == b.fade, a.cut_off == b.cut_off, a.runs == b.runs, a.automatic == b.automatic
  require identical(a.measured, b.measured)
  require every made in a.adjustments { made.touched() == span or b.adjustments.has(made) }
  require every made in b.adjustments { made.touched() == span or a.adjustments.has(made) }
  require every hour: Hour {
    span.has(hour) or a.adjusted_forecast(hour) == b.adjusted_forecast(hour)
  }

  claim same_outside(a, b, span)

  prove every hour: Hour {
    if hour < span.start or hour >= span.end + max(a.fade - 1, 0) {
      a.joined_forecast(hour) == b.joined_forecast(hour)
    }
  } by {
    a_join_looks_back_less_than_its_fade(a, b, hour)
  }
}

proof fn removal_stays_in_its_hours(
  automatic: Series,
  all: [Adjustment],
  position: Size,
  hour: Hour,
) {
  require position < all.size
  require every at in position + 1..all.size { not all[at].moves_any_of(all[position].touched()) }
  require not all[position].touched().has(hour)
  claim layered(automatic, all.without(position), hour) == layered(automatic, all, hour)

  last = all.size - 1
  if position < last {
    removal_stays_in_its_hours(automatic, all[..last], position, all[last].source_of(hour))
  }
}

// A rescale is only refused as `moved` if its factor is new, and a later shift touches hours both
// inside and outside the scale's. So sending one again is safe.
pub proof fn only_a_straddling_shift_holds_up_a_rescale(
  before: Valley,
  asked: Valley,
  label: Name,
  factor: Factor,
  author: Name,
  position: Size,
) {
  require asked.is_rescaled_copy_of(before, label, factor, author)
  require before.adjustments.find_where(made => made.label == label) == position
  require before.adjustments[position].change == :scale(factor)
    or not is_straddled(before.adjustments, position)
  claim same_flows_outside(asked, before, before.adjustments[position].hours)

  spec span = before.adjustments[position].hours
  prove every hour: Hour {
    span.has(hour) or asked.adjusted_forecast(hour) == before.adjusted_forecast(hour)
  } by {
    if not span.has(hour) {
      a_factor_stays_in_its_hours(
        before.automatic, before.adjustments, asked.adjustments, position, hour,
      )
    }
  }

  an_edit_reaches_less_than_the_fade(asked, before, span)
}

spec fn is_straddled(all: [Adjustment], position: Size) -> Bool {
  require position < all.size

  span = all[position].hours
  any at in position + 1..all.size {
    all[at].moves_any_of(span) and not span.covers(all[at].touched())
  }
}

proof fn a_factor_stays_in_its_hours(
  automatic: Series,
  a: [Adjustment],
  b: [Adjustment],
  position: Size,
  hour: CodeHour,
) {
  require position < a.size, a.size == b.size, a[position].hours == b[position].hours
  require a[position].change is :scale(_), b[position].change is :scale(_)
  require every at in 0..a.size { at == position or a[at] == b[at] }
  require a[position].change == b[position].change
    or (not is_straddled(a, position) and not a[position].hours.has(hour))
  claim layered(automatic, a, hour) == layered(automatic, b, hour)

  last = a.size - 1
  if position < last {
    a_factor_stays_in_its_hours(automatic, a[..last], b[..last], position, a[last].source_of(hour))
  }
}

// The two differ at most in what their adjustments do to the hours that they touch.
spec fn Valley.is_laid_out_as(self, other: Valley) -> Bool {
  (@automatic, @runs) == (other.automatic, other.runs)
    and (@fade, @cut_off) == (other.fade, other.cut_off)
    and identical(@measured, other.measured)
    and @adjustments.size == other.adjustments.size
    and every at, made in @adjustments { made.touched() == other.adjustments[at].touched() }
}

// A join only carries a gap to an untouched hour from another untouched one.
proof fn untouched_hours_match(a: Valley, b: Valley, hour: CodeHour) {
  require a.is_laid_out_as(b), every made in a.adjustments { not made.touched().has(hour) }
  claim a.flow_with(a.step_count(), hour) == b.flow_with(b.step_count(), hour)

  an_untouched_hour_is_automatic(a.automatic, a.adjustments, hour)
  an_untouched_hour_is_automatic(b.automatic, b.adjustments, hour)
  if latest_measured(a.measured, hour, a.fade - 1) is some(latest) {
    prove a.may_share_gap(latest, hour) == b.may_share_gap(latest, hour)
    if a.may_share_gap(latest, hour) {
      an_untouched_hour_is_automatic(a.automatic, a.adjustments, latest)
      an_untouched_hour_is_automatic(b.automatic, b.adjustments, latest)
    }
  }
}

proof fn an_untouched_hour_is_automatic(automatic: Series, all: [Adjustment], hour: CodeHour) {
  require every made in all { not made.touched().has(hour) }
  claim layered(automatic, all, hour) == automatic.at_or_dry(hour)

  if all.size > 0 {
    an_untouched_hour_is_automatic(automatic, all[..all.size - 1], hour)
  }
}

// ## What a fresh forecast keeps

// No measurement is made up or changed, and none from `horizon` on is lost.
pub spec fn keeps_measurements(before: Valley, after: Valley, horizon: Int) -> Bool {
  every hour: Hour {
    if hour >= horizon or after.measured.has(hour) {
      after.measured.get(hour) == before.measured.get(hour)
    }
  }
}

// No forecast or measurement is lost that the slowest river allowed could still be carrying.
pub spec fn keeps_history(before: Valley, after: Valley, fresh: Series) -> Bool {
  every hour: Hour {
    if fresh.start - max_travel_hours - before.fade <= hour < fresh.start {
      after.automatic.at_or_dry(hour) == before.automatic.at_or_dry(hour)
        and after.measured.get(hour) == before.measured.get(hour)
    }
  }
}

// No adjustment that reaches `horizon` is lost, and none is made up. One that's kept still has its
// measurements, even from before `horizon`, so it's as far overtaken as it was.
pub spec fn keeps_adjustments(before: Valley, after: Valley, horizon: Int) -> Bool {
  loses_none = every adjustment in before.adjustments {
    if adjustment.touched().end > horizon { after.adjustments.has(adjustment) }
  }

  loses_none and every adjustment in after.adjustments {
    before.adjustments.has(adjustment)
      and every hour in adjustment.touched().start..adjustment.touched().end {
        after.measured.has(hour) == before.measured.has(hour)
      }
  }
}

// From `horizon` to the forecast's end, the flows without the join are what they'd be if nothing
// had been forgotten. So are the forecasts that a reading is compared with.
pub spec fn reapplies_adjustments(
  before: Valley,
  after: Valley,
  fresh: Series,
  horizon: Int,
) -> Bool {
  end = max(before.automatic.start + before.automatic.flows.size, fresh.start + fresh.flows.size)
  every hour: Hour {
    if horizon <= hour < end {
      adjusted_forecast = before.adjusted_under(fresh, hour)
      after.flow_with(after.adjustments.size, hour)
          == (before.measured.get(hour) else adjusted_forecast)
        and after.adjusted_forecast(hour) == adjusted_forecast
        and after.automatic.at_or_dry(hour)
          == (fresh.at(hour) else before.automatic.at_or_dry(hour))
    }
  }
}

// If any adjustment was dropped, the hours before `since` are cut off. No other hour changes.
pub spec fn sets_cut_off(before: Valley, after: Valley, since: Int) -> Bool {
  has_dropped = after.adjustments != before.adjustments
  every hour: Hour {
    after.is_cut_off(hour) == (before.is_cut_off(hour) or (has_dropped and hour < since))
  }
}

// Whatever the fade becomes, a gap can only be carried from an hour whose adjusted forecast is what
// it would be if nothing had been dropped.
pub spec fn invents_no_gap(before: Valley, after: Valley, fresh: Series) -> Bool {
  opaque
  every hour: Hour {
    if after.run_at(hour) is not none and not after.is_cut_off(hour) {
      after.adjusted_forecast(hour) == before.adjusted_under(fresh, hour)
    }
  }
}

// The fresh hours came from one run, which no other hour did. Other hours keep theirs.
pub spec fn tells_runs_apart(before: Valley, after: Valley, fresh: Series) -> Bool {
  every hour: Hour {
    if fresh.at(hour) is not none {
      after.run_at(hour) is not none and every other: Hour {
        (after.run_at(other) == after.run_at(hour)) == (fresh.at(other) is not none)
      }
    } else if after.automatic.start <= hour < after.automatic.start + after.automatic.flows.size {
      after.run_at(hour) == before.run_at(hour)
    }
  }
}

// No flow changes from `horizon` to the fresh start, joined or not, unless a shift brings the fresh
// forecast's own flows back across its start.
pub spec fn keeps_earlier_flows(
  before: Valley,
  after: Valley,
  fresh: Series,
  horizon: Int,
) -> Bool {
  opaque
  moves_water_back_across(before.adjustments, fresh.start) or every hour: Hour {
    if horizon <= hour < fresh.start {
      after.flow_with(after.step_count(), hour) == before.flow_with(before.step_count(), hour)
    }
  }
}

spec fn moves_water_back_across(adjustments: [Adjustment], start: Int) -> Bool {
  any made in adjustments {
    made.change is :shift(hours) and hours < 0 and made.touched().start < start < made.touched().end
  }
}

proof fn earlier_flows_stay(before: Valley, after: Valley, fresh: Series, horizon: Int) {
  spec since = horizon - before.fade

  require after.fade == before.fade, after.automatic.start <= since
  require fresh.start <= after.automatic.start + after.automatic.flows.size
  require keeps_measurements(before, after, since), keeps_adjustments(before, after, since)
  require reapplies_adjustments(before, after, fresh, since), tells_runs_apart(before, after, fresh)
  require sets_cut_off(before, after, since)

  claim keeps_earlier_flows(before, after, fresh, horizon)

  if not moves_water_back_across(before.adjustments, fresh.start) {
    prove every hour: Hour {
      if since <= hour < fresh.start {
        after.adjusted_forecast(hour) == before.adjusted_forecast(hour)
          and after.run_at(hour) == before.run_at(hour)
      }
    } by {
      the_origin_is_earlier_too(before.adjustments, hour, fresh.start)
      layers_start_at_the_origin(before.automatic, before.adjustments, hour)
    }

    prove every hour: Hour {
      if horizon <= hour < fresh.start {
        after.joined_forecast(hour) == before.joined_forecast(hour)
      }
    } by {
      a_join_looks_back_less_than_its_fade(after, before, hour)
    }
  }
}

proof fn the_origin_is_earlier_too(adjustments: [Adjustment], hour: CodeHour, start: Int) {
  require hour < start, not moves_water_back_across(adjustments, start)
  claim origin(adjustments, hour) < start

  if adjustments.size > 0 { the_origin_is_earlier_too(adjustments[1..], hour, start) }
}

spec fn Valley.adjusted_under(self, fresh: Series, hour: CodeHour) -> Flow {
  source = origin(@adjustments, hour)
  forecast = fresh.at(source) else @automatic.at_or_dry(source)
  applied(@adjustments, hour, forecast)
}

// The hour of the forecast whose water ends up in `hour`.
spec fn origin(adjustments: [Adjustment], hour: CodeHour) -> CodeHour {
  claim result == hour or any adjustment in adjustments { adjustment.touched().has(result) }

  first = adjustments.first() else return hour
  first.source_of(origin(adjustments[1..], hour))
}

// The flow in `hour`, given the forecast for its origin.
spec fn applied(adjustments: [Adjustment], hour: CodeHour, forecast: Flow) -> Flow {
  first = adjustments.first() else return forecast
  applied(adjustments[1..], hour, first.flow(origin(adjustments[1..], hour), forecast))
}

// Whatever the forecast is, both give the same flow in `hour`.
spec fn act_alike(a: [Adjustment], b: [Adjustment], hour: CodeHour) -> Bool {
  origin(a, hour) == origin(b, hour)
    and every forecast: Flow { applied(a, hour, forecast) == applied(b, hour, forecast) }
}

proof fn the_last_applies_last(all: [Adjustment], hour: CodeHour, forecast: Flow) {
  require all.size > 0

  spec last = all[all.size - 1]
  spec earlier = all[..all.size - 1]
  claim origin(all, hour) == origin(earlier, last.source_of(hour))
  claim applied(all, hour, forecast)
    == last.flow(hour, applied(earlier, last.source_of(hour), forecast))

  if all.size > 1 {
    the_last_applies_last(all[1..], hour, all[0].flow(origin(all[1..], hour), forecast))
  }
}

proof fn layers_start_at_the_origin(automatic: Series, all: [Adjustment], hour: CodeHour) {
  claim layered(automatic, all, hour) == applied(all, hour, automatic.at_or_dry(origin(all, hour)))

  if all.last() is some(last) {
    layers_start_at_the_origin(automatic, all[..all.size - 1], last.source_of(hour))
    the_last_applies_last(all, hour, automatic.at_or_dry(origin(all, hour)))
  }
}
