// The requests that only read.
import ./board { Board }
import ./contributions
import ./lines
import ./protocol { Query }
import ./refusal { Refusal }
import ./river { River }
import ./state { State }
import ./units { Name, Span }

// Returns the reply.
pub fn run(state: State, river: River, board: Board, query: Query) -> Text {
  body = match query {
    :flows(valley, hours) => flows(state, river, valley, hours else board.window)
    :inflows => lines.each_series("INFLOW", board.window.start, board.inflows)
    :balance => lines.balance(board.balance())
    :adjustments => adjustments(board)
    :contributions(reservoir, hours) =>
      lines.breakdown(contributions.breakdown(state, river, reservoir, hours else board.window))
    :effect(valley, label) => lines.each_series(
      "EFFECT",
      board.window.start,
      contributions.effect(state, river, valley, label),
    )
  }

  "{body}OK {state.revision}\n"
}

fn flows(state: State, river: River, name: Name, hours: Span) -> Text {
  valley = state.valley(river.course(name).valley)
  if not state.window().with_lead(river.lead_hours()).covers(hours) { fail Refusal.outside }

  lines.series("FLOW", name, hours.start, valley.flows(hours))
    + lines.series("AUTOMATIC", name, hours.start, valley.automatic_flows(hours))
    + lines.measured(name, hours.start, hours.hours().map(hour => valley.measured.get(hour)))
}

fn adjustments(board: Board) -> Text {
  var text = ""
  for valley, panel in board.panels {
    for label, notice in panel.notices { text.add(lines.adjustment(valley, label, notice)) }
    if panel.fade > 0 { text.add(lines.fade(valley, panel.fade)) }
  }

  text
}
