// The requests that only read.
import ./board { Board }
import ./lines
import ./protocol { Query }
import ./river { River }
import ./state { State }
import ./units { Name, flows_text, hour_text, volume_text }

// Returns the reply.
pub fn run(state: State, river: River, query: Query) -> Text {
  body = match query {
    :flows(valley) => flows(state, river.course(valley).valley)
    :inflows => inflows(Board(state, river))
    :balance => lines.balance(Board(state, river).balance())
  }

  "{body}OK {state.revision}\n"
}

fn flows(state: State, name: Name) -> Text {
  window = state.window()
  lines.series("FLOW", name, window.start, state.valley(name).flows(window))
}

fn inflows(board: Board) -> Text {
  board.inflows
    .map((name, inflow) => lines.series("INFLOW", name, board.window.start, inflow))
    .join("")
}
