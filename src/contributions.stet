// How much each adjustment contributed downstream. Adjustments build on each other, so one's
// contribution is what it adds to those before it in its valley. A join's is what it adds to all of
// them. That way they add up exactly.
import ./delivery { Delivery, due_at }
import ./refusal { Refusal }
import ./river { Course, River }
import ./routing
import ./state { State }
import ./units { Name, Span }
import ./valley { Stage, Valley }

// Amounts of water are sums of hourly flows.
pub data Part { valley: Name, label: Name, water: Int }

pub data Joined { valley: Name, water: Int }

// `base` is what would arrive with no adjustments or joins, and `total` is what arrives with all.
pub data Breakdown {
  base: Int = 0,
  parts: List<Part> = [],
  joins: List<Joined> = [],
  total: Int = 0,
}

// Splits up the water that reaches a reservoir during `hours`.
pub fn breakdown(state: State, river: River, reservoir: Name, hours: Span) -> Breakdown {
  claim if succeeds { result.adds_up() }
  claim if succeeds {
    result.is_for(state, river.courses.values(), reservoir, hours)
  }

  // The total is the sum of the inflows that desks see.
  claim if succeeds {
    result.total
      == range_list(hours.start, hours.end).sum(hour => state.inflow(river, reservoir, hour))
  }

  claim succeeds
    == (state.forecast_hours is some(shown)
      and shown.covers(hours)
      and river.reservoirs.has(reservoir))

  window = state.window()
  if not river.reservoirs.has(reservoir) { fail Refusal.no_such_reservoir }
  if not window.covers(hours) { fail Refusal.outside }

  lead = river.lead_hours()
  var whole = Breakdown {}
  spec courses = river.courses.values()
  spec var done = 0
  for _, course in river.courses {
    invariant done == courses.size - _rest.size()
    invariant whole.adds_up()
    invariant whole.is_for(state, courses[..done], reservoir, hours)

    share = valley_share(state, course, reservoir, hours, window, lead)
    prove courses[..done + 1] == courses[..done] + [course]
    spec done += 1
    whole.base += share.base
    whole.parts.extend(share.parts)
    whole.joins.extend(share.joins)
    whole.total += share.total
  }

  proof sum_by_rows_or_columns(
    courses,
    range_list(hours.start, hours.end),
    (course, hour) => state.due_from(course, reservoir, hour),
    course => range_list(hours.start, hours.end)
      .sum(hour => state.due_from(course, reservoir, hour)),
    hour => state.inflow(river, reservoir, hour),
  )

  whole
}

fn valley_share(
  state: State,
  course: Course,
  reservoir: Name,
  hours: Span,
  window: Span,
  lead: Size,
) -> Breakdown {
  require window.covers(hours)
  proved require lead >= routing.total_travel(course.reaches)
  claim result.adds_up()
  claim result.is_for(state, [course], reservoir, hours)

  if not course.sites.has(reservoir) { return Breakdown {} }
  valley = state.valley(course.valley)
  water_with = List.filled_by(valley.adjustments.size + 1, count => {
    delivery = Delivery.of(course, valley, :after_adjustments(count), window, lead)
    water_during(hours, reservoir, delivery, window)
  })

  prove every count, water in water_with {
    water == due_during(hours, reservoir, course, valley, :after_adjustments(count))
  }

  parts = List.filled_by(valley.adjustments.size, at => Part {
    valley: course.valley,
    label: valley.adjustments[at].label,
    water: water_with[at + 1] - water_with[at],
  })

  prove every count in 0..=parts.size {
    parts[..count].sum(part => part.water) == water_with[count] - water_with[0]
  }

  prove every at, part in parts {
    part.water == range_list(hours.start, hours.end)
      .sum(hour => added_at(reservoir, course, valley, at, hour))
  }

  prove parts.map(part => (part.valley, part.label, part.water))
    == parts_due(hours, reservoir, course, valley)

  var total = water_with[parts.size], joins = List<Joined>()
  if valley.fade > 0 {
    total =
      water_during(hours, reservoir, Delivery.of(course, valley, :after_join, window, lead), window)
    joins.push(Joined { valley: course.valley, water: total - water_with[parts.size] })
  }

  prove total == due_during(hours, reservoir, course, valley, valley.last_stage())
  prove total
    == range_list(hours.start, hours.end).sum(hour => state.due_from(course, reservoir, hour))

  Breakdown { base: water_with[0], parts, joins, total }
}

fn water_during(hours: Span, reservoir: Name, delivery: Delivery, window: Span) -> Int {
  arrivals = delivery.arrivals_at(reservoir) else panic("the course passes the reservoir")
  arrivals[hours.start - window.start..hours.end - window.start].sum()
}

// What one adjustment adds to the inflow of each reservoir below it, in each of the window's hours.
pub fn effect(state: State, river: River, name: Name, label: Name) -> Map<Name, List<Int>> {
  claim if succeeds {
    own = state.valley(name)
    state.forecast_hours is some(shown)
      and river.courses.get(name) is some(way)
      and own.adjustments.find_where(adjustment => adjustment.label == label) is some(turn)
      and (every site: Name {
        result.has(site) == (river.reservoirs.has(site) and way.sites.has(site))
      })
      and every site, flows in result {
        flows.size == shown.end - shown.start
          and every at, flow in flows { flow == added_at(site, way, own, turn, shown.start + at) }
      }
  }

  course = river.course(name)
  window = state.window()
  valley = state.valley(name)
  position = valley.position_of(label)
  before = Delivery.of(course, valley, :after_adjustments(position), window, river.lead_hours())
  after = Delivery.of(course, valley, :after_adjustments(position + 1), window, river.lead_hours())

  var added = Map<Name, List<Int>>()
  for reservoir in river.reservoirs {
    (some(without), some(with_it)) =
      (before.arrivals_at(reservoir), after.arrivals_at(reservoir)) else continue
    added[reservoir] = List.filled_by(window.size(), hour => with_it[hour] - without[hour])
  }

  added
}

// ## What each figure means

// What the adjustment at `position` adds to a site's inflow in one hour.
spec fn added_at(site: Name, course: Course, valley: Valley, position: Size, hour: Int) -> Int {
  require position < valley.adjustments.size

  due_at(site, course, valley, :after_adjustments(position + 1), hour)
    - due_at(site, course, valley, :after_adjustments(position), hour)
}

spec fn due_during(hours: Span, site: Name, course: Course, valley: Valley, stage: Stage) -> Int {
  range_list(hours.start, hours.end).sum(hour => due_at(site, course, valley, stage, hour))
}

// A part is the sum of its adjustment's hourly effect.
spec fn parts_due(hours: Span, site: Name, course: Course, valley: Valley) -> [(Name, Name, Int)] {
  if not course.sites.has(site) { return [] }
  range_list(0, valley.adjustments.size).map(at => {
    water = range_list(hours.start, hours.end).sum(hour => added_at(site, course, valley, at, hour))
    (course.valley, valley.adjustments[at].label, water)
  })
}

spec fn joins_due(hours: Span, site: Name, course: Course, valley: Valley) -> [(Name, Int)] {
  if not course.sites.has(site) or valley.fade == 0 { return [] }
  with_it = due_during(hours, site, course, valley, :after_join)
  without = due_during(hours, site, course, valley, :after_adjustments(valley.adjustments.size))
  [(course.valley, with_it - without)]
}

spec fn Breakdown.adds_up(self) -> Bool {
  @base + @parts.sum(part => part.water) + @joins.sum(joined => joined.water) == @total
}

spec fn Breakdown.is_for(self, state: State, courses: [Course], site: Name, hours: Span) -> Bool {
  @base == courses.sum(
    course => due_during(hours, site, course, state.valley(course.valley), :after_adjustments(0))
  )
    and @total == courses.sum(
      course => range_list(hours.start, hours.end).sum(hour => state.due_from(course, site, hour))
    )
    and @parts.map(part => (part.valley, part.label, part.water))
      == courses.flat_map(course => parts_due(hours, site, course, state.valley(course.valley)))
    and @joins.map(joined => (joined.valley, joined.water))
      == courses.flat_map(course => joins_due(hours, site, course, state.valley(course.valley)))
}
