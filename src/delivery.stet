// What one valley delivers to the sites below it during the forecast window.
//
// Each valley's water is routed by itself, and only added to the others' at the end. So rounding
// never lets an edit in one valley disturb what another delivers.
import ./river { Course }
import ./routing { Reach, delivered, total_delay, flow_at, total_travel }
import ./units { Name, Span }
import ./valley { Stage, Valley, keeps_distant_flows }

// Where a window's water comes from and goes. Each amount is a sum of hourly flows.
pub data Balance { in_river_at_start: Int, entered: Int, left: Int, in_river_at_end: Int }

pub type Delivery {
  sites: List<Name>,
  arrivals: List<List<Int>>,  // The window's flows at the site in the same position.
  pub readonly balance: Balance,
}
  claim @arrivals.size == @sites.size
  claim @balance.in_river_at_start + @balance.entered == @balance.left + @balance.in_river_at_end

// What the valley would deliver if its flows were those at `stage`.
pub fn Delivery.of(
  course: Course,
  valley: Valley,
  stage: Stage,
  window: Span,
  lead: Size,
) -> Delivery {
  // A shorter lead would lose water that's on its way, and the balance would still add up. A longer
  // one finds no more, since `is_of` gives every figure without naming the lead.
  proved require lead >= total_travel(course.reaches)
  claim result.is_of(course, valley, stage, window)

  flows = valley.flows_at(stage, window.with_lead(lead))
  prove every at in 0..course.reaches.size {
    every hour in 0..window.end - window.start {
      delivered(course.reaches[..at + 1], flows)[lead + hour]
        == carried_down(course.reaches[..at + 1], valley, stage, window.start + hour)
    }
  } by {
    any_long_lead_will_do(course.reaches[..at + 1], valley, stage, window.start - lead, flows)
  }

  spec travel = total_travel(course.reaches)
  prove flows[lead..] == valley.history(stage, window.start, window.end - window.start)
  prove flows[flows.size - travel..] == valley.history(stage, window.end - travel, travel)
  proof routing.old_water_has_left(course.reaches, flows, travel, flows.size - travel)
  proof any_long_lead_will_do(course.reaches, valley, stage, window.start - lead, flows)
  prove delivered(course.reaches, flows)[lead..flows.size]
    == range_list(window.start, window.end)
      .map(hour => carried_down(course.reaches, valley, stage, hour))

  Delivery(course, flows, lead)
}

// `flows` begins `lead` hours before the window, since some of that water is still on its way.
fn Delivery.new(course: Course, flows: [Int], lead: Size) -> Delivery {
  require lead <= flows.size
  claim result.balance.entered == flows[lead..].sum()
  claim every at, arrivals in result.arrivals {
    arrivals == delivered(course.reaches[..at + 1], flows)[lead..flows.size]
  }

  stages = routing.follow(course.reaches, flows)
  outflows = stages[stages.size - 1]
  Delivery {
    sites: course.sites,
    arrivals: stages.map(stage => copy stage[lead..flows.size]),
    balance: Balance {
      in_river_at_start: flows[..lead].sum() - outflows[..lead].sum(),
      entered: flows[lead..].sum(),
      left: outflows[lead..flows.size].sum(),
      in_river_at_end: outflows[flows.size..].sum(),
    },
  }
}

// Returns none for a site that isn't downstream of the valley.
pub fn Delivery.arrivals_at(self, site: Name) -> [Int]? { @arrivals[try @sites.find(site)] }

pub spec fn Delivery.arrival(self, site: Name, hour: Int) -> Int {
  arrivals = @arrivals_at(site) else return 0
  arrivals.get(hour) else 0
}

// `Delivery.is_of` doesn't cover this. It says what the arrivals are at a site that has any, but
// not which sites those are.
pub proof fn nothing_flows_upstream(course: Course, flows: [Int], lead: Size, site: Name) {
  require lead <= flows.size
  claim (Delivery(course, flows, lead).arrivals_at(site) is not none) == course.sites.has(site)
}

// ## What ought to arrive

// The valley's water that reaches a site in one hour, if its flows are those at `stage`. This
// knows nothing of windows or leads, and is what the figures that desks see are proved against.
pub spec fn due_at(site: Name, course: Course, valley: Valley, stage: Stage, hour: Int) -> Int {
  at = course.sites.find(site) else return 0
  carried_down(course.reaches[..at + 1], valley, stage, hour)
}

spec fn carried_down(reaches: [Reach], valley: Valley, stage: Stage, hour: Int) -> Int {
  opaque
  travel = total_travel(reaches)
  flow_at(delivered(reaches, valley.history(stage, hour - travel, travel + 1)), travel)
}

pub spec fn Delivery.is_of(
  self,
  course: Course,
  valley: Valley,
  stage: Stage,
  window: Span,
) -> Bool {
  @sites == course.sites and @balance.is_of(course, valley, stage, window) and every site: Name {
    if @arrivals_at(site) is some(arrivals) {
      arrivals.size == window.end - window.start and every at, flow in arrivals {
        flow == due_at(site, course, valley, stage, window.start + at)
      }
    }
  }
}

// The fourth amount follows, since a Delivery's balance adds up.
pub spec fn Balance.is_of(
  self,
  course: Course,
  valley: Valley,
  stage: Stage,
  window: Span,
) -> Bool {
  opaque
  travel = total_travel(course.reaches)
  last_flows = valley.history(stage, window.end - travel, travel)
  @entered == valley.history(stage, window.start, window.end - window.start).sum()
    and @left == range_list(window.start, window.end)
      .sum(hour => carried_down(course.reaches, valley, stage, hour))
    and @in_river_at_end == delivered(course.reaches, last_flows)[travel..].sum()
}

// Routing the valley's whole history, from however far back, gives just what's due.
pub proof fn any_long_lead_will_do(
  reaches: [Reach],
  valley: Valley,
  stage: Stage,
  start: Int,
  flows: [Int],
) {
  require flows == valley.history(stage, start, flows.size)
  claim every at in total_travel(reaches)..flows.size {
    delivered(reaches, flows)[at] == carried_down(reaches, valley, stage, start + at)
  }

  travel = total_travel(reaches)
  prove every at in travel..flows.size {
    delivered(reaches, flows)[at] == carried_down(reaches, valley, stage, start + at)
  } by {
    recent = valley.history(stage, start + at - travel, travel + 1)
    routing.only_water_on_its_way_arrives(reaches, recent, flows, travel, at - travel)
  }
}

// An edit changes nothing at a site that isn't below its valley. At one that is, it changes nothing
// until its first hour and the delays down to there have passed.
pub proof fn an_edit_shows_only_below_and_later(
  site: Name,
  course: Course,
  before: Valley,
  after: Valley,
  touched: Span,
  hour: Int,
) {
  require keeps_distant_flows(before, after, touched)
  require if course.sites.find(site) is some(at) {
    hour < touched.start + total_delay(course.reaches[..at + 1])
  }

  claim due_at(site, course, after, after.last_stage(), hour)
    == due_at(site, course, before, before.last_stage(), hour)

  if course.sites.find(site) is some(at) {
    reaches = course.reaches[..at + 1]
    travel = total_travel(reaches)
    a = after.history(after.last_stage(), hour - travel, travel + 1)
    b = before.history(before.last_stage(), hour - travel, travel + 1)
    routing.only_water_on_its_way_arrives(reaches, a, b, travel, 0)
  }
}
