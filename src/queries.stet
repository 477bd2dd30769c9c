// The requests that only read.
import ./protocol { Query }
import ./river { River }
import ./state { State }
import ./units { Name, flows_text, hour_text }

// Returns the reply.
pub fn run(state: State, river: River, query: Query) -> Text {
  lines = match query {
    :flows(valley) => flows(state, river.course(valley).valley)
  }

  "{lines}OK {state.revision}\n"
}

fn flows(state: State, name: Name) -> Text {
  window = state.window()
  "FLOW {name} {hour_text(window.start)} {flows_text(state.valley(name).flows(window))}\n"
}
