// Giving a scale a new factor, in its own place among the adjustments.
part of valley

pub fn Valley.rescale(edit self, label: Name, factor: Factor, author: Name) {
  claim if succeeds { @is_rescaled_copy_of(old self, label, factor, author) }
  claim if fails { identical(self, old self) }
  claim if (old @adjustments).first_where(made => made.label == label) is some(made) {
    keeps_distant_flows(old self, self, made.touched())
  }

  claim every asked: Valley {
    if asked.is_rescaled_copy_of(old self, label, factor, author) {
      succeeds == (old self).can_become(asked, label)
    }
  }

  position = @position_of(label)
  if @adjustments[position].change is not :scale(_) { fail Refusal.not_a_scale }

  scale = Adjustment { ..@adjustments[position], author, change: :scale(factor) }
  if @is_overtaken(scale) { fail Refusal.measured }
  if passes_limit(@automatic, @adjustments[..position], scale) { fail Refusal.too_large }

  var rescaled = copy self
  rescaled.adjustments[position] = scale
  rescaled.reset_basis(label)

  // A later shift may have taken its water to hours that an edit of these mustn't change.
  if @would_spill(rescaled, scale.hours) { fail Refusal.moved }
  self = rescaled
}

// Whether becoming `other` would change a flow that's distant from `span`. The two differ only in
// what their adjustments do, so there's no need to compare hours that none of those touches.
fn Valley.would_spill(self, other: Valley, span: Span) -> Bool {
  proved require @is_laid_out_as(other)
  claim result == not keeps_distant_flows(self, other, span)

  var start = span.start
  for adjustment in @adjustments { start = min(start, adjustment.touched().start) }

  compared = Span { start, end: @automatic.end() }
  nearby = Span { start: span.start, end: span.end + max(@fade - 1, 0) }
  (own, others) = (@flows(compared), other.flows(compared))
  prove every hour: Hour {
    compared.has(hour) or @final_flow(hour) == other.final_flow(hour)
  } by {
    if not compared.has(hour) { untouched_hours_match(self, other, hour) }
  }

  for at, flow in own {
    if flow != others[at] and not nearby.has(start + at) { return true }
  }

  false
}

// ## What a rescale has to do

// It's `other` as it would be if `author` had made that scale with `factor` in the first place,
// except that its basis is new.
pub spec fn Valley.is_rescaled_copy_of(
  self,
  other: Valley,
  label: Name,
  factor: Factor,
  author: Name,
) -> Bool {
  position = other.adjustments.find_where(made => made.label == label) else return false
  was = other.adjustments[position]
  was.change is :scale(_)
    and @adjustments.get(position) is some(now)
    and (now.label, now.hours, now.author) == (label, was.hours, author)
    and now.change == :scale(factor)
    and @adjustments == other.adjustments[..position] + [now] + other.adjustments[position + 1..]
    and @differs_only_in(other, :adjustments)
    and keeps_bases(other, self, renewed: label)
}

// Whether `asked`, in which the scale with that label has a new factor, has to be accepted.
pub spec fn Valley.can_become(self, asked: Valley, label: Name) -> Bool {
  position = asked.adjustments.find_where(made => made.label == label) else return false
  scale = asked.adjustments[position]
  hours = scale.hours
  is_live = any hour in hours.start..hours.end { not @measured.has(hour) }
  is_within_limit = every hour in hours.start..hours.end {
    source_flow = adjusted_flow_due(@automatic, @adjustments.first_items(position), hour)
    scale.wanted_flow(hour, source_flow) <= 1_000_000_000
  }

  is_live and is_within_limit and keeps_distant_flows(self, asked, hours)
}

// A rescale is only refused as `moved` if its factor is new, and a later shift touches hours both
// inside and outside the scale's. So sending one again is safe.
pub proof fn only_a_straddling_shift_holds_up_a_rescale(
  before: Valley,
  asked: Valley,
  label: Name,
  factor: Factor,
  author: Name,
  position: Size,
) {
  require asked.is_rescaled_copy_of(before, label, factor, author)
  require before.adjustments.find_where(made => made.label == label) == position
  require before.adjustments[position].change == :scale(factor)
    or not is_straddled(before.adjustments, position)
  claim keeps_distant_flows(before, asked, before.adjustments[position].hours)

  spec span = before.adjustments[position].hours
  prove every hour: Hour {
    span.has(hour) or asked.adjusted_forecast(hour) == before.adjusted_forecast(hour)
  } by {
    if not span.has(hour) {
      a_factor_stays_in_its_hours(
        before.automatic, before.adjustments, asked.adjustments, position, hour,
      )
    }
  }

  an_edit_reaches_less_than_the_fade(before, asked, span)
}

spec fn is_straddled(all: [Adjustment], position: Size) -> Bool {
  require position < all.size

  span = all[position].hours
  any at in position + 1..all.size {
    all[at].moves_any_of(span) and not span.covers(all[at].touched())
  }
}

proof fn a_factor_stays_in_its_hours(
  automatic: Series,
  a: [Adjustment],
  b: [Adjustment],
  position: Size,
  hour: CodeHour,
) {
  require position < a.size, a.size == b.size, a[position].hours == b[position].hours
  require a[position].change is :scale(_), b[position].change is :scale(_)
  require every at in 0..a.size { at == position or a[at] == b[at] }
  require a[position].change == b[position].change
    or (not is_straddled(a, position) and not a[position].hours.has(hour))
  claim adjusted_flow_due(automatic, a, hour) == adjusted_flow_due(automatic, b, hour)

  last = a.size - 1
  if position < last {
    a_factor_stays_in_its_hours(automatic, a[..last], b[..last], position, a[last].source_of(hour))
  }
}

// ## Hours that no adjustment touches needn't be compared

// The two differ at most in what their adjustments do to the hours that they touch.
spec fn Valley.is_laid_out_as(self, other: Valley) -> Bool {
  @differs_only_in(other, :adjustments)
    and @adjustments.size == other.adjustments.size
    and every at, made in @adjustments { made.touched() == other.adjustments[at].touched() }
}

// A join only carries a gap to an untouched hour from another untouched one.
proof fn untouched_hours_match(a: Valley, b: Valley, hour: CodeHour) {
  require a.is_laid_out_as(b), every made in a.adjustments { not made.touched().has(hour) }
  claim a.final_flow(hour) == b.final_flow(hour)

  an_untouched_hour_is_automatic(a.automatic, a.adjustments, hour)
  an_untouched_hour_is_automatic(b.automatic, b.adjustments, hour)
  if latest_measured(a.measured, hour, a.fade - 1) is some(latest) {
    prove a.may_share_gap(latest, hour) == b.may_share_gap(latest, hour)
    if a.may_share_gap(latest, hour) {
      an_untouched_hour_is_automatic(a.automatic, a.adjustments, latest)
      an_untouched_hour_is_automatic(b.automatic, b.adjustments, latest)
    }
  }
}

proof fn an_untouched_hour_is_automatic(automatic: Series, all: [Adjustment], hour: CodeHour) {
  require every made in all { not made.touched().has(hour) }
  claim adjusted_flow_due(automatic, all, hour) == automatic.at_or_dry(hour)

  if all.size > 0 {
    an_untouched_hour_is_automatic(automatic, all[..all.size - 1], hour)
  }
}
