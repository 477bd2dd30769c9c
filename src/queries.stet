// The requests that only read.
import ./board { Board }
import ./lines
import ./protocol { Query }
import ./river { River }
import ./state { State }
import ./units { Name, flows_text, hour_text, volume_text }

// Returns the reply.
pub fn run(state: State, river: River, query: Query) -> Text {
  body = match query {
    :flows(valley) => flows(state, river.course(valley).valley)
    :inflows => inflows(Board(state, river))
    :balance => lines.balance(Board(state, river).balance())
    :adjustments => adjustments(Board(state, river))
  }

  "{body}OK {state.revision}\n"
}

fn flows(state: State, name: Name) -> Text {
  window = state.window()
  valley = state.valley(name)
  lines.series("FLOW", name, window.start, valley.flows(window))
    + lines.series("AUTOMATIC", name, window.start, valley.automatic_flows(window))
    + lines.measured(name, window.start, window.hours().map(hour => valley.measured.get(hour)))
}

fn inflows(board: Board) -> Text {
  board.inflows
    .map((name, inflow) => lines.series("INFLOW", name, board.window.start, inflow))
    .join("")
}

fn adjustments(board: Board) -> Text {
  var text = ""
  for valley, panel in board.panels {
    for label, notice in panel.notices { text.add(lines.adjustment(valley, label, notice)) }
  }

  text
}
