// The requests that write. Each edits a draft of the State, which is dropped if it's refused.
import ./adjustment { Adjustment }
import ./protocol { Command }
import ./refusal { Refusal }
import ./river { River }
import ./state { State }
import ./units { Hour, Name }
import ./valley { Valley, keeps_bases, keeps_unjoined_flows_outside }

// Returns the reply.
pub fn run(edit state: State, river: River, user: Name, now: Hour, command: Command) -> Text {
  claim before State.adjust(_, name, _) { river.looks_after(user, name) }
  claim before State.rescale(_, name, _, _, _) { river.looks_after(user, name) }
  claim before State.withdraw(_, name, _) { river.looks_after(user, name) }
  claim before State.join(_, name, _) { river.looks_after(user, name) }
  claim if not river.feeds.has(user) {
    State.measure never called and State.retract never called and State.take_forecast never called
  }

  claim if succeeds {
    state.follows(old state, river) and state.revision == old state.revision + 1
  }

  claim if succeeds { is_carried_out(command, user, old state, state) }
  claim if succeeds { state.keeps_rules(old state) }

  // Nothing moves the window so far ahead that real runs are shut out for over three hours.
  claim if succeeds and state.forecast_hours != (old state).forecast_hours {
    state.forecast_hours is some(window) and window.start <= now + 3
  }

  // A fair adjustment by one of the valley's forecasters is never turned away.
  claim if command is :adjust(name, label, hours, change) {
    every asked: Adjustment {
      if (asked.label, asked.author, asked.hours, asked.change) == (label, user, hours, change) {
        succeeds
          == (river.looks_after(user, name)
            and (old state).forecast_hours is some(window)
            and window.covers(asked.touched())
            and (old state).valley(name).can_take(asked))
      }
    }
  }

  // Nor is a fair rescale.
  claim if command is :rescale(name, label, factor) {
    every asked: Valley {
      if asked.is_rescaled_copy_of((old state).valley(name), label, factor, user) {
        succeeds
          == (river.looks_after(user, name) and (old state).valley(name).can_become(asked, label))
      }
    }
  }

  // ERR exists means that the very adjustment that was sent is there, in the sender's name.
  claim if fails :exists {
    command is :adjust(name, label, hours, change)
      and any made in (old state).valley(name).adjustments {
        (made.label, made.author, made.hours, made.change) == (label, user, hours, change)
      }
  }

  check_permission(river, user, command)
  match command {
    :forecast(forecast) => state.take_forecast(river, forecast, now)
    :measure(valley, readings) => state.measure(river.course(valley).valley, readings, now)
    :retract(valley, hours) => state.retract(river.course(valley).valley, hours)
    :adjust(valley, label, hours, change) =>
      state.adjust(valley, Adjustment { label, author: user, hours, change })
    :rescale(valley, label, factor) => state.rescale(valley, label, factor, user)
    :withdraw(valley, label) => state.withdraw(valley, label)
    :join(valley, fade) => state.join(valley, fade)
  }

  "OK {state.revision}\n"
}

fn check_permission(river: River, user: Name, command: Command) {
  match command {
    :forecast(_) | :measure(_, _) | :retract(_, _) => {
      if not river.is_feed(user) { fail Refusal.not_a_feed }
    }
    :adjust(valley, _, _, _) | :rescale(valley, _, _) | :withdraw(valley, _) | :join(valley, _) => {
      if not river.course(valley).forecasters.has(user) { fail Refusal.not_yours }
    }
  }
}

// What was saved is what was asked for. Every command but a forecast changes one aspect of one
// valley and nothing else, so only a forecast moves a cut-off, and no JOIN can reach back past one.
spec fn is_carried_out(command: Command, user: Name, before: State, after: State) -> Bool {
  match command {
    :forecast(forecast) => after.forecast_hours is some(window)
      and window.start == forecast.hours.start
      and window.end == max(forecast.hours.end, (before.forecast_hours else forecast.hours).end)
    :measure(name, readings) => {
      (was, now) = (before.valley(name), after.valley(name))
      after.differs_only_in(before, name, :readings) and every hour: Hour {
        now.measured.get(hour)
          == (readings.flows.get(hour - readings.start) else was.measured.get(hour))
      }
    }
    :retract(name, hours) => after.differs_only_in(before, name, :readings)
      and after.valley(name).is_unmeasured_copy_of(before.valley(name), hours)
    :adjust(name, label, hours, change) => {
      (was, now) = (before.valley(name), after.valley(name))
      now.adjustments.last() is some(made)
        and now.adjustments == was.adjustments + [made]
        and (made.label, made.author, made.hours, made.change) == (label, user, hours, change)
        and after.is_local_edit(before, name, made.touched())
        and keeps_unjoined_flows_outside(was, now, made.touched())
        and keeps_bases(was, now, renewed: label)
    }
    :rescale(name, label, factor) => {
      (was, now) = (before.valley(name), after.valley(name))
      now.is_rescaled_copy_of(was, label, factor, user)
        and was.adjustments.first_where(made => made.label == label) is some(scale)
        and after.is_local_edit(before, name, scale.touched())
    }
    :withdraw(name, label) => {
      (was, now) = (before.valley(name), after.valley(name))
      was.adjustments.find_where(made => made.label == label) is some(at)
        and now.adjustments == was.adjustments.without(at)
        and after.is_local_edit(before, name, was.adjustments[at].touched())
        and keeps_unjoined_flows_outside(was, now, was.adjustments[at].touched())
        and keeps_bases(was, now, renewed: none)
    }
    :join(name, fade) =>
      after.differs_only_in(before, name, :fade) and after.valley(name).fade == fade
  }
}
