// The picture that all desks share, worked out from one revision of the saved state.
import ./delivery { Balance, Delivery }
import ./river { Course, River }
import ./routing
import ./state { State }
import ./units { Name, Span }
import ./valley { Fade, Status, Valley }

// What desks are told of an adjustment. `position` is its turn among the valley's, from 1.
pub data Notice { position: Int, author: Name, status: Status, hours: Span, summary: Text }

// One valley's part of the board, as of the valley's last change. Its notices are keyed by label.
pub data Panel { revision: Int?, delivery: Delivery, notices: Map<Name, Notice>, fade: Fade }

pub type Board {
  pub readonly revision: Int,
  pub readonly window: Span,
  pub readonly panels: Map<Name, Frozen<Panel>>,
  pub readonly inflows: Map<Name, List<Int>>,  // Each reservoir's, for the window's hours.
}

// Routes only the valleys that have changed since `previous`, an earlier board of the same river.
// Returns none until the first forecast has arrived.
pub fn Board.of(state: State, river: River, previous: Frozen<Board>?) -> Frozen<Board>? {
  claim if can_build_on(previous, state, river) {
    if result is some(board) { board.shows(state, river) } else { state.forecast_hours is none }
  }

  if previous?.revision == state.revision { return previous }

  window = try state.forecast_hours
  lead = river.lead_hours()
  var panels = previous?.panels else Map<Name, Frozen<Panel>>()
  spec is_sound = can_build_on(previous, state, river)
  for name, course in river.courses {
    invariant if is_sound {
      panels.keys()
        == river.courses.keys()[
          ..if previous is none { river.courses.size - _rest.size() } else { river.courses.size }
        ]
    }

    invariant if is_sound {
      every other, way in river.courses {
        if panels.get(other) is some(panel) {
          if not _rest.has(other) or panel.revision == state.revision_of(other) {
            panel.shows(state, way, window)
          }
        } else {
          _rest.has(other)
        }
      }
    }

    if panels.get(name) is some(panel) and panel.revision == state.revision_of(name) { continue }
    panels[name] = Frozen.of(Panel(state, course, window, lead))
  }

  prove every site: Name {
    every hour in 0..window.end - window.start {
      if is_sound {
        panels.values().sum(panel => panel.delivery.arrival(site, hour))
          == state.inflow(river, site, window.start + hour)
      }
    }
  } by {
    panels_add_up(panels, state, river, window, site, hour)
  }

  inflows = Map.of(river.reservoirs, name => (name, inflow(panels, name, window.size())))
  prove every site in river.reservoirs { inflows.has(site) }
  prove every site, flows in inflows {
    flows.size == window.end - window.start and every hour, flow in flows {
      flow == panels.values().sum(panel => panel.delivery.arrival(site, hour))
    }
  }

  Frozen.of(Board { revision: state.revision, window, panels, inflows })
}

fn Panel.new(state: State, course: Course, window: Span, lead: Size) -> Panel {
  proved require lead >= routing.total_travel(course.reaches)
  claim result.shows(state, course, window)

  valley = state.valley(course.valley)
  Panel {
    revision: state.revision_of(course.valley),
    delivery: Delivery.of(course, valley, valley.last_stage(), window, lead),
    notices: notices(valley, window),
    fade: valley.fade,
  }
}

fn notices(valley: Valley, window: Span) -> Map<Name, Notice> {
  claim flags_each_adjustment(result, valley, window)

  statuses = valley.statuses(window)
  var by_label = Map<Name, Notice>()
  for at, adjustment in valley.adjustments {
    by_label[adjustment.label] = Notice {
      position: at + 1,
      author: adjustment.author,
      status: statuses[at],
      hours: adjustment.hours,
      summary: adjustment.change.summary(),
    }
  }

  by_label
}

fn inflow(panels: Map<Name, Frozen<Panel>>, reservoir: Name, hours: Size) -> List<Int> {
  claim result.size == hours
  claim every hour, flow in result {
    flow == panels.values().sum(panel => panel.delivery.arrival(reservoir, hour))
  }

  var total = List.filled(hours, 0)
  for _, panel in panels {
    arrivals = panel.delivery.arrivals_at(reservoir) else continue
    for hour, flow in arrivals { total[hour] += flow }
  }

  total
}

pub fn Board.balance(self) -> Balance {
  claim result.in_river_at_start + result.entered == result.left + result.in_river_at_end

  balances = @panels.map((_, panel) => panel.delivery.balance)
  Balance {
    in_river_at_start: balances.sum(balance => balance.in_river_at_start),
    entered: balances.sum(balance => balance.entered),
    left: balances.sum(balance => balance.left),
    in_river_at_end: balances.sum(balance => balance.in_river_at_end),
  }
}

// ## What a board has to show

pub spec fn Board.shows(self, state: State, river: River) -> Bool {
  has_each_inflow = every site in river.reservoirs {
    @inflows.get(site) is some(flows)
      and flows.size == @window.end - @window.start
      and every at, flow in flows { flow == state.inflow(river, site, @window.start + at) }
  }

  @revision == state.revision
    and state.forecast_hours == @window
    and has_each_inflow
    and all_show(@panels, state, river, @window)
}

spec fn all_show(
  panels: Map<Name, Frozen<Panel>>,
  state: State,
  river: River,
  window: Span,
) -> Bool {
  panels.keys() == river.courses.keys() and every name, course in river.courses {
    panels.get(name) is some(panel) and panel.shows(state, course, window)
  }
}

spec fn Panel.shows(self, state: State, course: Course, window: Span) -> Bool {
  opaque
  valley = state.valley(course.valley)
  @revision == state.revision_of(course.valley)
    and @delivery.is_of(course, valley, valley.last_stage(), window)
    and flags_each_adjustment(@notices, valley, window)
    and @fade == valley.fade
}

spec fn flags_each_adjustment(notices: Map<Name, Notice>, valley: Valley, window: Span) -> Bool {
  (every adjustment in valley.adjustments { notices.has(adjustment.label) })
    and every label, notice in notices {
      valley.adjustments.get(notice.position - 1) is some(adjustment)
        and adjustment.label == label
        and valley.has_status(adjustment, window, notice.status)
    }
}

// Whatever has the same revision as in `state` is still right.
spec fn can_build_on(previous: Frozen<Board>?, state: State, river: River) -> Bool {
  board = previous else return true
  if board.revision == state.revision { return board.shows(state, river) }
  window = state.forecast_hours else return true
  board.panels.keys() == river.courses.keys() and every name, course in river.courses {
    if board.panels.get(name) is some(panel) and panel.revision == state.revision_of(name) {
      panel.shows(state, course, window)
    }
  }
}

// A board is never stale for having been built on an earlier one, however many changes it skips.
pub proof fn any_earlier_board_will_do(
  board: Frozen<Board>,
  river: River,
  earlier: State,
  later: State,
) {
  require earlier.follows(State(), river), later.follows(earlier, river)
  require board.shows(earlier, river)
  claim can_build_on(board, later, river)
}

proof fn panels_add_up(
  panels: Map<Name, Frozen<Panel>>,
  state: State,
  river: River,
  window: Span,
  site: Name,
  hour: Int,
) {
  require all_show(panels, state, river, window), 0 <= hour < window.end - window.start
  claim panels.values().sum(panel => panel.delivery.arrival(site, hour))
    == state.inflow(river, site, window.start + hour)

  prove every at, course in river.courses.values() {
    panels.values()[at].delivery.arrival(site, hour)
      == state.due_from(course, site, window.start + hour)
  }
}
