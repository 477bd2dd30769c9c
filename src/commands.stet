// The requests that write. Each edits a draft of the State, which is dropped if it's refused.
import ./protocol { Command }
import ./river { River }
import ./state { State }
import ./units { Hour }

// Returns the reply.
pub fn run(edit state: State, river: River, now: Hour, command: Command) -> Text {
  match command {
    :forecast(forecast) => state.take_forecast(river, forecast, now)
  }

  "OK {state.revision}\n"
}
