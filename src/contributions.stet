// How much each adjustment contributed downstream. Adjustments build on each other, so one's
// contribution is what it adds to those before it in its valley. That way they add up exactly.
import ./delivery { Delivery }
import ./refusal { Refusal }
import ./river { River }
import ./state { State }
import ./units { Name, Span }

// Amounts of water are sums of hourly flows.
pub data Part { valley: Name, label: Name, water: Int }

// `base` is what would arrive with no adjustments, and `total` is what arrives with all of them.
pub data Breakdown { base: Int = 0, parts: List<Part> = [], total: Int = 0 }

// Splits up the water that reaches a reservoir during `hours`.
pub fn breakdown(state: State, river: River, reservoir: Name, hours: Span) -> Breakdown {
  claim if succeeds {
    result.base + result.parts.sum(part => part.water) == result.total
  }

  window = state.window()
  if not river.reservoirs.has(reservoir) { fail Refusal.no_such_reservoir }
  if not window.covers(hours) { fail Refusal.outside }

  lead = river.lead_hours()
  var whole = Breakdown {}
  for name, course in river.courses {
    if not course.sites.has(reservoir) { continue }
    valley = state.valley(name)
    water_with = List.filled_by(valley.adjustments.size + 1, count => {
      delivery = Delivery.of(course, valley, count, window, lead)
      arrivals = delivery.arrivals_at(reservoir) else panic("the course passes the reservoir")
      arrivals[hours.start - window.start..hours.end - window.start].sum()
    })

    whole.base += water_with[0]
    for at, adjustment in valley.adjustments {
      water = water_with[at + 1] - water_with[at]
      whole.parts.push(Part { valley: name, label: adjustment.label, water })
    }

    whole.total += water_with[valley.adjustments.size]
  }

  whole
}

// What one adjustment adds to the inflow of each reservoir below it, in each of the window's hours.
pub fn effect(state: State, river: River, name: Name, label: Name) -> Map<Name, List<Int>> {
  course = river.course(name)
  window = state.window()
  valley = state.valley(name)
  position = valley.position_of(label)
  before = Delivery.of(course, valley, position, window, river.lead_hours())
  after = Delivery.of(course, valley, position + 1, window, river.lead_hours())

  var added = Map<Name, List<Int>>()
  for reservoir in river.reservoirs {
    (some(without), some(with_it)) =
      (before.arrivals_at(reservoir), after.arrivals_at(reservoir)) else continue
    added[reservoir] = List.filled_by(window.size(), hour => with_it[hour] - without[hour])
  }

  added
}
