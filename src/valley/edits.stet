// Making and withdrawing adjustments.
part of valley

const max_adjustments = 100

pub fn Valley.adjust(edit self, adjustment: Adjustment, window: Span) {
  claim @differs_only_in(old self, :adjustments)
  claim keeps_distant_flows(old self, self, adjustment.touched())
  claim keeps_unjoined_flows_outside(old self, self, adjustment.touched())
  claim if succeeds { @adjustments == old @adjustments + [adjustment] }
  claim if succeeds { keeps_bases(old self, self, renewed: adjustment.label) }
  claim succeeds == (window.covers(adjustment.touched()) and (old self).can_take(adjustment))

  // Every flow that a shift puts in an hour was forecast for one of the hours that were chosen.
  claim if succeeds and adjustment.change is :shift(_) {
    every hour in adjustment.touched().start..adjustment.touched().end {
      any chosen in adjustment.hours.start..adjustment.hours.end {
        @adjusted_forecast(hour) == (old self).adjusted_forecast(chosen)
      }
    }
  }

  if @adjustments.has(adjustment) { fail Refusal.exists }
  if @adjustments.any(other => other.label == adjustment.label) { fail Refusal.label_taken }
  if not window.covers(adjustment.touched()) { fail Refusal.outside }
  if @adjustments.size >= max_adjustments { fail Refusal.too_many_adjustments }

  // A valley that's new to the river may have no forecast, though the others do.
  if adjustment.touched().end > @automatic.end() { fail Refusal.outside }

  if @is_overtaken(adjustment) { fail Refusal.measured }
  if passes_limit(@automatic, @adjustments, adjustment) { fail Refusal.too_large }

  @adjustments.push(adjustment)
  @reset_basis(adjustment.label)
  proof an_edit_reaches_less_than_the_fade(old self, self, adjustment.touched())
}

fn passes_limit(automatic: Series, earlier: [Adjustment], adjustment: Adjustment) -> Bool {
  spec span = adjustment.touched()
  claim result == any hour in span.start..span.end {
    source_flow = adjusted_flow_due(automatic, earlier, adjustment.source_of(hour))
    adjustment.wanted_flow(hour, source_flow) > 1_000_000_000
  }

  hours = adjustment.touched().hours()
  prove every hour in span.start..span.end { hours[hour - span.start] == hour }
  hours.any(hour => {
    source_flow = adjusted_flow(automatic, earlier, adjustment.source_of(hour))
    adjustment.wanted_flow(hour, source_flow) > max_flow
  })
}

pub spec fn Valley.can_take(self, adjustment: Adjustment) -> Bool {
  touched = adjustment.touched()
  is_new = every other in @adjustments { other.label != adjustment.label }
  is_live = any hour in touched.start..touched.end { not @measured.has(hour) }
  is_within_limit = every hour in touched.start..touched.end {
    source_flow = adjusted_flow_due(@automatic, @adjustments, adjustment.source_of(hour))
    adjustment.wanted_flow(hour, source_flow) <= 1_000_000_000
  }

  is_new
    and is_live
    and is_within_limit
    and @adjustments.size < 100
    and touched.end <= @automatic.start + @automatic.flows.size
}

pub fn Valley.position_of(self, label: Name) -> Size {
  @adjustments.find_where(adjustment => adjustment.label == label)
    else fail Refusal.no_such_adjustment
}

pub fn Valley.withdraw(edit self, label: Name) {
  claim @differs_only_in(old self, :adjustments)
  claim if (old @adjustments).first_where(adjustment => adjustment.label == label)
      is some(withdrawn) {
    keeps_distant_flows(old self, self, withdrawn.touched())
      and keeps_unjoined_flows_outside(old self, self, withdrawn.touched())
  }

  claim keeps_bases(old self, self, renewed: none)

  // It removes that adjustment and no other, unless a later shift touches its hours.
  claim if (old @adjustments).find_where(adjustment => adjustment.label == label) is some(at) {
    before = old @adjustments
    is_moved = any later in before[at + 1..] { later.moves_any_of(before[at].touched()) }
    if is_moved { fails } else { succeeds and @adjustments == before.without(at) }
  } else {
    fails
  }

  position = @position_of(label)
  touched = @adjustments[position].touched()

  // A later shift may have taken its water to earlier hours, which withdrawing it would then
  // change.
  if @adjustments[position + 1..].any(later => later.moves_any_of(touched)) { fail Refusal.moved }

  prove every hour: Hour {
    if not touched.has(hour) {
      adjusted_flow_due(@automatic, @adjustments.without(position), hour)
        == adjusted_flow_due(@automatic, @adjustments, hour)
    }
  } by {
    removal_stays_in_its_hours(@automatic, @adjustments, position, hour)
  }

  _ = @adjustments.remove(position)
  @reset_basis(label)
  proof an_edit_reaches_less_than_the_fade(old self, self, touched)
}

// ## An edit stays in its hours

// A distant flow is one outside `span`, unless it's in a joined valley and less than the fade after
// `span`. No edit changes those.
pub spec fn keeps_distant_flows(before: Valley, after: Valley, span: Span) -> Bool {
  after.fade == before.fade and every hour: Hour {
    if hour < span.start or hour >= span.end + max(after.fade - 1, 0) {
      after.final_flow(hour) == before.final_flow(hour)
    }
  }
}

// Only the join takes a change past `span`. That's so when an adjustment is made or withdrawn, but
// in a joined valley a later shift may also take a rescale a little past it.
pub spec fn keeps_unjoined_flows_outside(before: Valley, after: Valley, span: Span) -> Bool {
  every hour: Hour {
    if not span.has(hour) { after.unjoined_flow(hour) == before.unjoined_flow(hour) }
  }
}

// Only adjustments that touch just `span` are in one valley and not in the other.
proof fn an_edit_reaches_less_than_the_fade(a: Valley, b: Valley, span: Span) {
  require b.differs_only_in(a, :adjustments)
  require every made in a.adjustments { made.touched() == span or b.adjustments.has(made) }
  require every made in b.adjustments { made.touched() == span or a.adjustments.has(made) }
  require every hour: Hour {
    span.has(hour) or a.adjusted_forecast(hour) == b.adjusted_forecast(hour)
  }

  claim keeps_distant_flows(a, b, span) and keeps_unjoined_flows_outside(a, b, span)

  prove every hour: Hour {
    if hour < span.start or hour >= span.end + max(a.fade - 1, 0) {
      a.joined_forecast(hour) == b.joined_forecast(hour)
    }
  } by {
    a_join_looks_back_less_than_its_fade(a, b, hour)
  }
}

proof fn removal_stays_in_its_hours(
  automatic: Series,
  all: [Adjustment],
  position: Size,
  hour: Hour,
) {
  require position < all.size
  require every at in position + 1..all.size { not all[at].moves_any_of(all[position].touched()) }
  require not all[position].touched().has(hour)
  claim adjusted_flow_due(automatic, all.without(position), hour)
    == adjusted_flow_due(automatic, all, hour)

  last = all.size - 1
  if position < last {
    removal_stays_in_its_hours(automatic, all[..last], position, all[last].source_of(hour))
  }
}
