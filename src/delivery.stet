// What one valley delivers to the sites below it during the forecast window.
//
// Each valley's water is routed by itself, and only added to the others' at the end. So rounding
// never lets an edit in one valley disturb what another delivers.
import ./river { Course }
import ./routing { delivered, flow_at, total_travel }
import ./units { Name, Span }
import ./valley { Valley }

// Where a window's water comes from and goes. Each amount is a sum of hourly flows.
pub data Balance { in_river_at_start: Int, entered: Int, left: Int, in_river_at_end: Int }

pub type Delivery {
  sites: List<Name>,
  arrivals: List<List<Int>>,  // The window's flows at the site in the same position.
  pub readonly balance: Balance,
}
  claim @arrivals.size == @sites.size
  claim @balance.in_river_at_start + @balance.entered == @balance.left + @balance.in_river_at_end

// What the valley would deliver with only its first `count` adjustments.
pub fn Delivery.of(
  course: Course,
  valley: Valley,
  count: Size,
  window: Span,
  lead: Size,
) -> Delivery {
  // A shorter lead would lose water that's on its way, and the balance would still add up.
  proved require lead >= total_travel(course.reaches)

  Delivery(course, valley.flows_with(count, window.with_lead(lead)), lead)
}

// `flows` begins `lead` hours before the window, since some of that water is still on its way.
fn Delivery.new(course: Course, flows: [Int], lead: Size) -> Delivery {
  require lead <= flows.size
  claim result.balance.entered == flows[lead..].sum()
  claim every at, arrivals in result.arrivals {
    arrivals == delivered(course.reaches[..at + 1], flows)[lead..flows.size]
  }

  stages = routing.follow(course.reaches, flows)
  outflows = stages[stages.size - 1]
  Delivery {
    sites: course.sites,
    arrivals: stages.map(stage => copy stage[lead..flows.size]),
    balance: Balance {
      in_river_at_start: flows[..lead].sum() - outflows[..lead].sum(),
      entered: flows[lead..].sum(),
      left: outflows[lead..flows.size].sum(),
      in_river_at_end: outflows[flows.size..].sum(),
    },
  }
}

// Returns none for a site that isn't downstream of the valley.
pub fn Delivery.arrivals_at(self, site: Name) -> [Int]? { @arrivals[try @sites.find(site)] }

pub spec fn Delivery.arrival(self, site: Name, hour: Int) -> Int {
  arrivals = @arrivals_at(site) else return 0
  arrivals.get(hour) else 0
}

pub proof fn nothing_flows_upstream(course: Course, flows: [Int], lead: Size, site: Name) {
  require lead <= flows.size
  claim (Delivery(course, flows, lead).arrivals_at(site) is not none) == course.sites.has(site)
}

// Once the lead covers the course, going further back finds no more water, at any site or in the
// balance.
pub proof fn no_older_water_is_missed(course: Course, flows: [Int], lead: Size, older: Size) {
  require lead >= total_travel(course.reaches), older + lead <= flows.size
  claim Delivery(course, flows[older..], lead) == Delivery(course, flows, older + lead)

  prove every at in 0..course.reaches.size {
    delivered(course.reaches[..at + 1], flows[older..])[lead..]
      == delivered(course.reaches[..at + 1], flows)[older + lead..]
  } by {
    routing.old_water_has_left(course.reaches[..at + 1], flows, lead, older)
  }
}
