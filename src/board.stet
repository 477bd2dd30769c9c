// The picture that all desks share, worked out from one revision of the saved state.
import ./delivery { Balance, Delivery }
import ./river { River }
import ./state { State }
import ./units { Name, Span }

pub type Board {
  pub readonly window: Span,
  pub readonly inflows: Map<Name, List<Int>>,  // Each reservoir's, for the window's hours.
  deliveries: List<Delivery>,
}

pub fn Board.new(state: State, river: River) -> Board {
  window = state.window()
  hours = river.hours_that_feed(window)
  deliveries = river.courses.map((name, course) => {
    Delivery(course, state.valley(name).flows(hours), window.start - hours.start)
  })

  inflows = Map.of(river.reservoirs, name => (name, inflow(deliveries, name, window.size())))
  Board { window, inflows, deliveries }
}

fn inflow(deliveries: [Delivery], reservoir: Name, hours: Size) -> List<Int> {
  var total = List.filled(hours, 0)
  for delivery in deliveries {
    arrivals = delivery.arrivals_at(reservoir) else continue
    for hour, flow in arrivals { total[hour] += flow }
  }

  total
}

pub fn Board.balance(self) -> Balance {
  balances = @deliveries.map(delivery => delivery.balance)
  Balance {
    in_river_at_start: balances.sum(balance => balance.in_river_at_start),
    entered: balances.sum(balance => balance.entered),
    left: balances.sum(balance => balance.left),
    in_river_at_end: balances.sum(balance => balance.in_river_at_end),
  }
}
