// The saved data.
part older_data

import server/saved_state
import server/store
import ./adjustment { Adjustment, Factor }
import ./delivery
import ./refusal { Refusal }
import ./river { Course, River }
import ./series { Series }
import ./units { Flow, Hour, Name, Span }
import ./valley {
  Aspect, Fade, Valley, invents_no_gap, keeps_adjustments, keeps_bases, keeps_earlier_flows,
  keeps_history, keeps_measurements, reapplies_adjustments, keeps_distant_flows,
  keeps_unjoined_flows_outside, sets_cut_off, tells_runs_apart,
}

// The window never moves back, so a misdated forecast shuts out the real ones until its start.
const max_hours_ahead = 3

// One run of the automatic forecast, with each valley's flows.
pub data Forecast { hours: Span, flows: Map<Name, List<Flow>> }

// `revision` is the last that changed the valley. A forecast changes all of them. If that change
// was a RETRACT, `retracted` has its hours, so that the store can tell it from losing a
// measurement.
data ValleyRow { valley: Valley, revision: Int, retracted: Span? = none }

pub type State {
  pub readonly revision: Int = 0,  // The number of changes so far.
  pub readonly forecast_hours: Span? = none,
  valleys: store.Table<Name, ValleyRow> = store.Table(),

  // This only matters to data from before joins, as older_data.stet explains.
  first_window_start: Hour? = none,
}

pub State is store.Tables

pub const database = saved_state.Database<State>.new()

pub State is saved_state.Stored {
  // These cover every change, whichever command makes it.
  fn rules(before: State, after: State, edit tx: saved_state.Tx) {
    // Without a new revision, desks would never hear of the change.
    is_marked = after.valleys.all_changes(before.valleys, (_, _, row) => {
      row?.revision == after.revision and after.revision > before.revision
    })

    kept_marks = tx.keeps_rule("a changed valley gets a new revision", is_marked)
    proved require kept_marks

    is_safe = after.valleys.all_changes(before.valleys, (_, old_row, new_row) => {
      was = old_row else return true
      new_row is some(row) and spares_measurements(was.valley, row, after.forecast_hours)
    })

    kept_measurements = tx.keeps_rule("measurements outlast edits and forecasts", is_safe)
    proved require kept_measurements
  }
}

// A measurement only goes once the window has passed it or it's taken back, and never changes along
// with the adjustments.
fn spares_measurements(before: Valley, after: ValleyRow, window: Span?) -> Bool {
  may_correct = after.valley.adjustments == before.adjustments
  before.measured.all((hour, flow) => match after.valley.measured.get(hour) {
    some(reading) => reading == flow or may_correct
    none => (window is some(shown) and hour < shown.start)
      or (may_correct and after.retracted is some(hours) and hours.has(hour))
  })
}

// What a command has to show for the store's rules to be proved.
pub spec fn State.keeps_rules(self, before: State) -> Bool {
  @revision > before.revision and every name: Name {
    identical(@valleys.row(name), before.valleys.row(name))
      or (@valleys.row(name) is some(row)
        and row.revision == @revision
        and if before.valleys.row(name) is some(was) {
          spares_measurements(was.valley, row, @forecast_hours)
        })
  }
}

pub fn State.new() -> State { State {} }

// The hours that desks see and adjust.
pub fn State.window(self) -> Span { @forecast_hours else fail Refusal.no_forecast }

// A valley that's new to the river has no row yet.
pub fn State.valley(self, name: Name) -> Valley {
  @with_runs(@valleys.get(name)?.valley else Valley())
}

pub fn State.revision_of(self, name: Name) -> Int? { @valleys.read(name, row => row.revision) }

fn State.edit_valley(
  edit self,
  name: Name,
  make_edit: fn(edit Valley) fails Refusal,
  retracted: Span? = none,
) {
  var valley = @valley(name)
  make_edit(edit valley)
  @valleys.put(name, ValleyRow { valley, revision: @revision, retracted })
}

pub fn State.take_forecast(edit self, river: River, forecast: Forecast, now: Hour) {
  // Every valley gets its forecast, and forgets nothing whose water may still be in the river.
  claim if succeeds {
    every name, _ in river.courses {
      horizon = forecast.hours.start - river.lead_hours()
      forecast.is_taken(name, (old self).valley(name), @valley(name), horizon)
    }
  }

  // A run that starts within three hours of the clock is never too far ahead.
  claim if forecast.hours.start <= now + 3 { never (fails :future) }

  // A valley that has been taken out of the river file keeps all of its data.
  claim every name: Name {
    river.courses.has(name) or identical(@valley(name), (old self).valley(name))
  }

  claim if succeeds { @follows(old self, river) and @revision == old @revision + 1 }
  claim if succeeds { @keeps_rules(old self) }

  if forecast.flows.any((name, _) => not river.courses.has(name)) { fail Refusal.no_such_valley }
  if forecast.flows.size < river.courses.size { fail Refusal.incomplete }

  start = forecast.hours.start
  previous = @forecast_hours else forecast.hours
  if start < previous.start { fail Refusal.stale }
  if start > now + max_hours_ahead { fail Refusal.future }

  window = Span { start, end: max(previous.end, forecast.hours.end) }
  horizon = start - river.lead_hours()
  @revision += 1
  @move_window(window)
  proof pigeonhole(
    forecast.flows.entry_list(),
    entry => entry.key,
    river.courses.entry_list().map(entry => entry.key),
  )
  prove every name, _ in river.courses { forecast.flows.has(name) }
  for name, flows in forecast.flows {
    invariant every other: Name {
      if forecast.flows.has(other) and not _rest.has(other) {
        forecast.is_taken(other, (old self).valley(other), @valley(other), horizon)
          and @valleys.row(other)?.revision == @revision
      } else {
        identical(@valleys.row(other), (old @valleys).row(other))
      }
    }

    @edit_valley(name, valley => valley.take_forecast(Series { start, flows }, horizon))

    // Taking this valley apart from the others keeps the proof quick.
    prove forecast.is_taken(name, (old self).valley(name), @valley(name), horizon)
  }
}

spec fn Forecast.is_taken(self, name: Name, before: Valley, after: Valley, horizon: Int) -> Bool {
  opaque
  needed_from = horizon - before.fade
  @flows.get(name) is some(flows)
    and after.fade == before.fade
    and keeps_measurements(before, after, needed_from)
    and keeps_adjustments(before, after, needed_from)
    and keeps_bases(before, after, renewed: none)
    and sets_cut_off(before, after, needed_from)
    and invents_no_gap(before, after, Series { start: @hours.start, flows })
    and keeps_history(before, after, Series { start: @hours.start, flows })
    and reapplies_adjustments(before, after, Series { start: @hours.start, flows }, needed_from)
    and keeps_earlier_flows(before, after, Series { start: @hours.start, flows }, horizon)
    and tells_runs_apart(before, after, Series { start: @hours.start, flows })
}

pub fn State.measure(edit self, name: Name, readings: Series, now: Hour) {
  claim @differs_only_in(old self, name, :readings)
  claim never (fails :exists)

  last_hour = readings.end() - 1
  if last_hour > now { fail Refusal.future }

  @revision += 1
  @edit_valley(name, valley => valley.measure(readings))
}

pub fn State.retract(edit self, name: Name, hours: Span) {
  claim @differs_only_in(old self, name, :readings)

  @revision += 1
  @edit_valley(name, valley => valley.retract(hours), retracted: hours)
}

pub fn State.adjust(edit self, name: Name, adjustment: Adjustment) {
  claim @is_local_edit(old self, name, adjustment.touched())
  claim keeps_unjoined_flows_outside((old self).valley(name), @valley(name), adjustment.touched())
  claim succeeds
    == (@forecast_hours is some(window)
      and window.covers(adjustment.touched())
      and (old self).valley(name).can_take(adjustment))
  claim if succeeds {
    @valley(name).adjustments == (old self).valley(name).adjustments + [adjustment]
      and keeps_bases((old self).valley(name), @valley(name), renewed: adjustment.label)
  }

  // A retry learns whether its very adjustment is there, whatever else has changed since.
  claim if @forecast_hours is not none {
    made = (old self).valley(name).adjustments
    is_taken = any other in made { other.label == adjustment.label and other != adjustment }
    (fails :exists) == made.has(adjustment) and (fails :label_taken) == is_taken
  }

  shown = @window()
  @revision += 1
  @edit_valley(name, valley => valley.adjust(adjustment, shown))
}

pub fn State.rescale(edit self, name: Name, label: Name, factor: Factor, author: Name) {
  claim if succeeds {
    (old self).valley(name).adjustments.first_where(made => made.label == label) is some(scale)
      and @is_local_edit(old self, name, scale.touched())
      and @valley(name).is_rescaled_copy_of((old self).valley(name), label, factor, author)
  }

  @revision += 1
  @edit_valley(name, valley => valley.rescale(label, factor, author))
}

pub fn State.withdraw(edit self, name: Name, label: Name) {
  claim if succeeds {
    (old self).valley(name).adjustments.first_where(adjustment => adjustment.label == label)
        is some(withdrawn)
      and @is_local_edit(old self, name, withdrawn.touched())
      and keeps_unjoined_flows_outside((old self).valley(name), @valley(name), withdrawn.touched())
      and keeps_bases((old self).valley(name), @valley(name), renewed: none)
  }

  @revision += 1
  @edit_valley(name, valley => valley.withdraw(label))
}

pub fn State.join(edit self, name: Name, fade: Fade) {
  claim @differs_only_in(old self, name, :fade)

  if @forecast_hours is none { fail Refusal.no_forecast }

  @revision += 1
  @edit_valley(name, valley => valley.join(fade))
}

// ## What an edit leaves alone

// Only that valley changed, and only in that way.
pub spec fn State.differs_only_in(self, before: State, name: Name, aspect: Aspect) -> Bool {
  @has_window_of(before)
    and @valleys.differs_only_at(before.valleys, name)
    and @valley(name).differs_only_in(before.valley(name), aspect)
}

spec fn State.has_window_of(self, other: State) -> Bool {
  (@forecast_hours, @first_window_start) == (other.forecast_hours, other.first_window_start)
}

// It changed only that valley's adjustments, and no flow that's distant from `touched`.
pub spec fn State.is_local_edit(self, before: State, name: Name, touched: Span) -> Bool {
  @differs_only_in(before, name, :adjustments)
    and keeps_distant_flows(before.valley(name), @valley(name), touched)
}

pub spec fn State.due_from(self, course: Course, site: Name, hour: Int) -> Int {
  valley = @valley(course.valley)
  delivery.due_at(site, course, valley, valley.last_stage(), hour)
}

// All the water that reaches a site in one hour.
pub spec fn State.inflow(self, river: River, site: Name, hour: Int) -> Int {
  river.courses.values().sum(course => @due_from(course, site, hour))
}

pub proof fn an_edit_changes_nothing_upstream_or_earlier(
  river: River,
  before: State,
  after: State,
  name: Name,
  touched: Span,
  site: Name,
  hour: Int,
) {
  require after.is_local_edit(before, name, touched)
  require hour < touched.start
    or not (river.courses.get(name) is some(course) and course.sites.has(site))
  claim after.inflow(river, site, hour) == before.inflow(river, site, hour)

  prove every _, course in river.courses {
    after.due_from(course, site, hour) == before.due_from(course, site, hour)
  } by {
    if course.valley == name {
      delivery.an_edit_shows_only_below_and_later(
        site,
        course,
        before.valley(name),
        after.valley(name),
        touched,
        hour,
      )
    }
  }
}

// ## Revisions tell what has changed

// This is `earlier`, or comes from it by some changes, each of which marked the valleys it
// affected.
pub spec fn State.follows(self, earlier: State, river: River) -> Bool {
  is_same_window = @has_window_of(earlier)
  has_marked_changes = every name, _ in river.courses {
    (is_same_window and identical(@valleys.row(name), earlier.valleys.row(name)))
      or (@valleys.row(name) is some(row) and earlier.revision < row.revision <= @revision)
  }

  has_marked_changes
    and (@revision > earlier.revision or (@revision == earlier.revision and is_same_window))
}

pub proof fn changes_add_up(river: River, first: State, second: State, third: State) {
  require second.follows(first, river), third.follows(second, river)
  claim third.follows(first, river)
}
