// The picture that all desks share, worked out from one revision of the saved state.
import ./delivery { Balance, Delivery }
import ./river { Course, River }
import ./routing
import ./state { State }
import ./units { Name, Span }
import ./valley { Status, Valley }

// What desks are told of an adjustment. `position` is its turn among the valley's, from 1.
pub data Notice { position: Int, author: Name, status: Status, hours: Span, summary: Text }

// One valley's part of the board, as of the valley's last change. Its notices are keyed by label.
pub data Panel { revision: Int?, delivery: Delivery, notices: Map<Name, Notice> }

pub type Board {
  pub readonly revision: Int,
  pub readonly window: Span,
  pub readonly panels: Map<Name, Frozen<Panel>>,
  pub readonly inflows: Map<Name, List<Int>>,  // Each reservoir's, for the window's hours.
}

// Routes only the valleys that have changed since `previous`, an earlier board of the same river.
// Returns none until the first forecast has arrived.
pub fn Board.of(state: State, river: River, previous: Frozen<Board>?) -> Frozen<Board>? {
  if previous?.revision == state.revision { return previous }

  window = try state.forecast_hours
  lead = river.lead_hours()
  var panels = previous?.panels else Map<Name, Frozen<Panel>>()
  for name, course in river.courses {
    if panels.get(name) is some(panel) and panel.revision == state.revision_of(name) { continue }
    panels[name] = Frozen.of(Panel(state, course, window, lead))
  }

  inflows = Map.of(river.reservoirs, name => (name, inflow(panels, name, window.size())))
  Frozen.of(Board { revision: state.revision, window, panels, inflows })
}

fn Panel.new(state: State, course: Course, window: Span, lead: Size) -> Panel {
  proved require lead >= routing.total_travel(course.reaches)

  valley = state.valley(course.valley)
  Panel {
    revision: state.revision_of(course.valley),
    delivery: Delivery.of(course, valley, valley.adjustments.size, window, lead),
    notices: notices(valley),
  }
}

fn notices(valley: Valley) -> Map<Name, Notice> {
  var by_label = Map<Name, Notice>()
  for at, adjustment in valley.adjustments {
    by_label[adjustment.label] = Notice {
      position: at + 1,
      author: adjustment.author,
      status: valley.status_of(adjustment),
      hours: adjustment.hours,
      summary: adjustment.change.summary(),
    }
  }

  by_label
}

fn inflow(panels: Map<Name, Frozen<Panel>>, reservoir: Name, hours: Size) -> List<Int> {
  claim result.size == hours
  claim every hour, flow in result {
    flow == panels.values().sum(panel => panel.delivery.arrival(reservoir, hour))
  }

  var total = List.filled(hours, 0)
  for _, panel in panels {
    arrivals = panel.delivery.arrivals_at(reservoir) else continue
    for hour, flow in arrivals { total[hour] += flow }
  }

  total
}

pub fn Board.balance(self) -> Balance {
  balances = @panels.map((_, panel) => panel.delivery.balance)
  Balance {
    in_river_at_start: balances.sum(balance => balance.in_river_at_start),
    entered: balances.sum(balance => balance.entered),
    left: balances.sum(balance => balance.left),
    in_river_at_end: balances.sum(balance => balance.in_river_at_end),
  }
}
