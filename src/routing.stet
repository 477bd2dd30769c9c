// Carries water down reaches. A series has one flow for each hour, counted from its own start.
import json { Json }

// The longest that water may take from a valley to the end of the river.
pub const max_travel_hours = 10 * 24

pub type Delay = Int where 0 <= it <= max_travel_hours
pub type Weight = Int where 0 <= it <= 10_000

// Water that enters in one hour starts to arrive `delay` hours later, and is spread over
// consecutive hours in proportion to `weights`.
pub data Reach is Json { delay: Delay = 0, weights: List<Weight> = [1] }
  where weights.size <= max_travel_hours and weights.sum() > 0,
    "needs 1 to 240 weights, which aren't all 0"

// The hours until the last of one hour's water has arrived.
pub fn Reach.travel_hours(self) -> Size { @delay + @weights.size - 1 }

// Splits one hour's flow by the weights. It's the running total that's rounded, so the shares add
// up exactly, and no remainder passes from one hour's water to another's.
fn Reach.shares(self, flow: Int) -> List<Int> {
  claim result.size == @weights.size and result.sum() == flow
  claim every lag, share in result { share == @share(flow, lag) }
  claim if flow >= 0 {
    every share in result { share >= 0 }
  }

  total_weight = @weights.sum()
  var shares = List<Int>(), weight_so_far = 0, arrived = 0
  for at, weight in @weights {
    invariant weight_so_far == @weights[..at].sum()
    invariant shares.sum() == arrived == flow * weight_so_far / total_weight

    weight_so_far += weight
    due = flow * weight_so_far / total_weight
    shares.push(due - arrived)
    arrived = due
  }

  shares
}

// Returns the flows at the reach's lower end. They go on until the last of the water has arrived.
pub fn Reach.carry(self, flows: [Int]) -> List<Int> {
  claim result.size == flows.size + @travel_hours()
  claim result.sum() == flows.sum()
  claim result == @carried(flows)

  var arrivals = List.filled(flows.size + @travel_hours(), 0)
  for hour, flow in flows {
    for lag, share in @shares(flow) { arrivals[hour + @delay + lag] += share }
  }

  prove every hour, arrival in arrivals { arrival == @arriving(flows, hour) }

  arrivals
}

// Carries flows down one reach after another, and returns the flows at the lower end of each.
pub fn follow(reaches: [Reach], flows: [Int]) -> List<List<Int>> {
  claim result.size == reaches.size
  claim every at, arrivals in result { arrivals == delivered(reaches[..at + 1], flows) }
  claim every arrivals in result {
    arrivals.size >= flows.size and arrivals.sum() == flows.sum()
  }

  var stages = List<List<Int>>()
  for at, reach in reaches {
    stages.push(reach.carry(if at == 0 { flows } else { stages[at - 1] }))
  }

  stages
}

// ## Water never arrives early

// The part of `flow` that arrives `lag` hours after the delay.
spec fn Reach.share(self, flow: Int, lag: Int) -> Int {
  if not (0 <= lag < @weights.size) { return 0 }
  flow * @weights[..lag + 1].sum() / @weights.sum() - flow * @weights[..lag].sum() / @weights.sum()
}

// What all of `flows` delivers in one hour.
spec fn Reach.arriving(self, flows: [Int], hour: Int) -> Int {
  flow = flows.last() else return 0
  entered = flows.size - 1
  @arriving(flows[..entered], hour) + @share(flow, hour - entered - @delay)
}

spec fn Reach.carried(self, flows: [Int]) -> [Int] {
  range_list(0, flows.size + @travel_hours()).map(hour => @arriving(flows, hour))
}

pub spec fn delivered(reaches: [Reach], flows: [Int]) -> [Int] {
  last = reaches.last() else return flows
  last.carried(delivered(reaches[..reaches.size - 1], flows))
}

pub spec fn total_delay(reaches: [Reach]) -> Int { reaches.sum(reach => reach.delay) }

pub spec fn agree_before(a: [Int], b: [Int], hour: Int) -> Bool {
  a.size == b.size and every at in 0..a.size {
    if at < hour { a[at] == b[at] }
  }
}

proof fn delays_add_up(reaches: [Reach], a: [Int], b: [Int], changed: Int) {
  require agree_before(a, b, changed)
  claim agree_before(delivered(reaches, a), delivered(reaches, b), changed + total_delay(reaches))

  if reaches.last() is some(last) {
    above = reaches[..reaches.size - 1]
    delays_add_up(above, a, b, changed)
    (top_a, top_b) = (delivered(above, a), delivered(above, b))
    prove every hour in 0..changed + total_delay(reaches) {
      last.arriving(top_a, hour) == last.arriving(top_b, hour)
    }
  }
}

// A change doesn't show at the end of any reach until all the delays down to there have passed.
pub proof fn a_change_waits_for_the_delays(
  reaches: [Reach],
  a: [Int],
  b: [Int],
  changed: Int,
  at: Size,
) {
  require agree_before(a, b, changed), at < reaches.size
  claim agree_before(
    follow(reaches, a)[at],
    follow(reaches, b)[at],
    changed + total_delay(reaches[..at + 1]),
  )

  delays_add_up(reaches[..at + 1], a, b, changed)
}
