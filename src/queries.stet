// The requests that only read.
import ./board { Board }
import ./contributions
import ./lines
import ./protocol { Query }
import ./river { River }
import ./state { State }
import ./units { Name }

// Returns the reply.
pub fn run(state: State, river: River, board: Board, query: Query) -> Text {
  body = match query {
    :flows(valley) => flows(state, river.course(valley).valley)
    :inflows => lines.each_series("INFLOW", board.window.start, board.inflows)
    :balance => lines.balance(board.balance())
    :adjustments => adjustments(board)
    :contributions(reservoir, hours) =>
      lines.breakdown(contributions.breakdown(state, river, reservoir, hours else board.window))
    :effect(valley, label) => lines.each_series(
      "EFFECT",
      board.window.start,
      contributions.effect(state, river, valley, label),
    )
  }

  "{body}OK {state.revision}\n"
}

fn flows(state: State, name: Name) -> Text {
  window = state.window()
  valley = state.valley(name)
  lines.series("FLOW", name, window.start, valley.flows(window))
    + lines.series("AUTOMATIC", name, window.start, valley.automatic_flows(window))
    + lines.measured(name, window.start, window.hours().map(hour => valley.measured.get(hour)))
}

fn adjustments(board: Board) -> Text {
  var text = ""
  for valley, panel in board.panels {
    for label, notice in panel.notices { text.add(lines.adjustment(valley, label, notice)) }
    if panel.fade > 0 { text.add(lines.fade(valley, panel.fade)) }
  }

  text
}
