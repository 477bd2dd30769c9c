// The requests that only read.
import ./board { Board }
import ./contributions
import ./lines
import ./protocol { Query }
import ./river { River }
import ./state { State }
import ./units { Name, Span }

// Returns the reply.
pub fn run(state: State, river: River, query: Query) -> Text {
  body = match query {
    :flows(valley) => flows(state, river.course(valley).valley)
    :inflows => each_series("INFLOW", state.window(), Board(state, river).inflows)
    :balance => lines.balance(Board(state, river).balance())
    :adjustments => adjustments(Board(state, river))
    :contributions(reservoir, hours) =>
      lines.breakdown(contributions.breakdown(state, river, reservoir, hours else state.window()))
    :effect(valley, label) =>
      each_series("EFFECT", state.window(), contributions.effect(state, river, valley, label))
  }

  "{body}OK {state.revision}\n"
}

fn flows(state: State, name: Name) -> Text {
  window = state.window()
  valley = state.valley(name)
  lines.series("FLOW", name, window.start, valley.flows(window))
    + lines.series("AUTOMATIC", name, window.start, valley.automatic_flows(window))
    + lines.measured(name, window.start, window.hours().map(hour => valley.measured.get(hour)))
}

fn each_series(keyword: Str, window: Span, by_site: Map<Name, List<Int>>) -> Text {
  by_site.map((site, series) => lines.series(keyword, site, window.start, series)).join("")
}

fn adjustments(board: Board) -> Text {
  var text = ""
  for valley, panel in board.panels {
    for label, notice in panel.notices { text.add(lines.adjustment(valley, label, notice)) }
  }

  text
}
