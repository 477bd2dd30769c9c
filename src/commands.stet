// The requests that write. Each edits a draft of the State, which is dropped if it's refused.
import ./adjustment { Adjustment }
import ./protocol { Command }
import ./refusal { Refusal }
import ./river { River }
import ./state { State }
import ./units { Hour, Name }

// Returns the reply.
pub fn run(edit state: State, river: River, user: Name, now: Hour, command: Command) -> Text {
  claim before State.adjust(_, name, _) { river.looks_after(user, name) }
  claim before State.withdraw(_, name, _) { river.looks_after(user, name) }
  claim if not river.feeds.has(user) {
    State.measure never called and State.take_forecast never called
  }

  claim if succeeds {
    state.follows(old state, river) and state.revision == old state.revision + 1
  }

  check_permission(river, user, command)
  match command {
    :forecast(forecast) => state.take_forecast(river, forecast, now)
    :measure(valley, readings) => state.measure(river.course(valley).valley, readings, now)
    :adjust(valley, label, hours, change) =>
      state.adjust(valley, Adjustment { label, author: user, hours, change })
    :withdraw(valley, label) => state.withdraw(valley, label)
  }

  "OK {state.revision}\n"
}

fn check_permission(river: River, user: Name, command: Command) {
  match command {
    :forecast(_) | :measure(_, _) => if not river.is_feed(user) { fail Refusal.not_a_feed }
    :adjust(valley, _, _, _) | :withdraw(valley, _) => if not river.course(valley).forecasters
        .has(user) {
      fail Refusal.not_yours
    }
  }
}
