// Carries water down reaches. A series has one flow for each hour, counted from its own start.
import json { Json }

// The longest that water may take from a valley to the end of the river.
pub const max_travel_hours = 10 * 24

pub type Delay = Int where 0 <= it <= max_travel_hours
pub type Weight = Int where 0 <= it <= 10_000

// Water that enters in one hour starts to arrive `delay` hours later, and is spread over
// consecutive hours in proportion to `weights`.
pub data Reach is Json { delay: Delay = 0, weights: List<Weight> = [1] }
  where weights.size <= max_travel_hours and weights.sum() > 0,
    "needs 1 to 240 weights, which aren't all 0"

// The hours until the last of one hour's water has arrived.
pub fn Reach.travel_hours(self) -> Size { @delay + @weights.size - 1 }

// Splits one hour's flow by the weights. It's the running total that's rounded, so the shares add
// up exactly, and no remainder passes from one hour's water to another's.
fn Reach.shares(self, flow: Int) -> List<Int> {
  claim result.size == @weights.size and result.sum() == flow
  claim every lag, share in result { share == @share(flow, lag) }
  claim if flow >= 0 {
    every share in result { share >= 0 }
  }

  total_weight = @weights.sum()
  var shares = List<Int>(), weight_so_far = 0, arrived = 0
  for at, weight in @weights {
    invariant weight_so_far == @weights[..at].sum()
    invariant shares.sum() == arrived == flow * weight_so_far / total_weight

    weight_so_far += weight
    due = flow * weight_so_far / total_weight
    shares.push(due - arrived)
    arrived = due
  }

  shares
}

// Returns the flows at the reach's lower end. They go on until the last of the water has arrived.
pub fn Reach.carry(self, flows: [Int]) -> List<Int> {
  claim result.size == flows.size + @travel_hours()
  claim result.sum() == flows.sum()
  claim result == @carried(flows)

  var arrivals = List.filled(flows.size + @travel_hours(), 0)
  for hour, flow in flows {
    for lag, share in @shares(flow) { arrivals[hour + @delay + lag] += share }
  }

  prove every hour, arrival in arrivals { arrival == @arriving(flows, hour) }

  arrivals
}

// Carries flows down one reach after another, and returns the flows at the lower end of each.
pub fn follow(reaches: [Reach], flows: [Int]) -> List<List<Int>> {
  claim result.size == reaches.size
  claim every at, arrivals in result { arrivals == delivered(reaches[..at + 1], flows) }
  claim every arrivals in result {
    arrivals.size >= flows.size and arrivals.sum() == flows.sum()
  }

  var stages = List<List<Int>>()
  for at, reach in reaches {
    stages.push(reach.carry(if at == 0 { flows } else { stages[at - 1] }))
  }

  stages
}

// ## What a reach has to deliver

// The part of `flow` that arrives `lag` hours after the delay.
spec fn Reach.share(self, flow: Int, lag: Int) -> Int {
  if not (0 <= lag < @weights.size) { return 0 }
  flow * @weights[..lag + 1].sum() / @weights.sum() - flow * @weights[..lag].sum() / @weights.sum()
}

// What all of `flows` delivers in one hour.
spec fn Reach.arriving(self, flows: [Int], hour: Int) -> Int {
  flow = flows.last() else return 0
  entered = flows.size - 1
  @arriving(flows[..entered], hour) + @share(flow, hour - entered - @delay)
}

spec fn Reach.carried(self, flows: [Int]) -> [Int] {
  range_list(0, flows.size + @travel_hours()).map(hour => @arriving(flows, hour))
}

pub spec fn delivered(reaches: [Reach], flows: [Int]) -> [Int] {
  claim result.size == flows.size + total_travel(reaches)

  last = reaches.last() else return flows
  last.carried(delivered(reaches[..reaches.size - 1], flows))
}

// ## Water arrives neither early nor late

pub spec fn total_delay(reaches: [Reach]) -> Int { reaches.sum(reach => reach.delay) }

pub spec fn total_travel(reaches: [Reach]) -> Int {
  claim result >= total_delay(reaches) >= 0

  reaches.sum(reach => reach.delay + reach.weights.size - 1)
}

// A series is dry outside its hours.
pub spec fn flow_at(flows: [Int], hour: Int) -> Int { flows.get(hour) else 0 }

// What `arriving` adds up, but by lag, and only over the first `lags`.
spec fn Reach.gathered(self, flows: [Int], hour: Int, lags: Int) -> Int {
  if lags <= 0 { return 0 }
  lag = lags - 1
  @gathered(flows, hour, lag) + @share(flow_at(flows, hour - @delay - lag), lag)
}

proof fn gathering_the_last_hour(reach: Reach, flows: [Int], hour: Int, lags: Int) {
  require flows.size > 0

  spec last = flows.size - 1
  spec lag = hour - reach.delay - last
  claim reach.gathered(flows, hour, lags)
    == reach.gathered(flows[..last], hour, lags)
      + if lag < lags { reach.share(flows[last], lag) } else { 0 }

  if lags > 0 { gathering_the_last_hour(reach, flows, hour, lags - 1) }
}

proof fn arriving_is_gathered(reach: Reach, flows: [Int], hour: Int) {
  claim reach.arriving(flows, hour) == reach.gathered(flows, hour, reach.weights.size)
  claim if not (0 <= hour < flows.size + reach.travel_hours()) { reach.arriving(flows, hour) == 0 }

  if flows.size > 0 {
    arriving_is_gathered(reach, flows[..flows.size - 1], hour)
    gathering_the_last_hour(reach, flows, hour, reach.weights.size)
  }
}

proof fn gathering_the_same(reach: Reach, a: [Int], b: [Int], hour: Int, offset: Int, lags: Int) {
  require agree_during(a, b, offset, hour - reach.delay - lags + 1, hour - reach.delay)
  claim reach.gathered(a, hour, lags) == reach.gathered(b, hour + offset, lags)

  if lags > 0 { gathering_the_same(reach, a, b, hour, offset, lags - 1) }
}

// `b` starts `offset` hours before `a` does, and they agree in a's hours from `first` to `last`.
pub spec fn agree_during(a: [Int], b: [Int], offset: Int, first: Int, last: Int) -> Bool {
  every hour in first..=last { flow_at(a, hour) == flow_at(b, hour + offset) }
}

// What arrives in an hour depends on no flow that's older than the travel time, or newer than the
// delays. Nor does it matter where the series starts.
pub proof fn only_water_on_its_way_arrives(
  reaches: [Reach],
  a: [Int],
  b: [Int],
  hour: Int,
  offset: Int,
) {
  require agree_during(a, b, offset, hour - total_travel(reaches), hour - total_delay(reaches))
  claim flow_at(delivered(reaches, a), hour) == flow_at(delivered(reaches, b), hour + offset)

  if reaches.last() is some(last) {
    above = reaches[..reaches.size - 1]
    (top_a, top_b) = (delivered(above, a), delivered(above, b))
    prove total_travel(reaches) == total_travel(above) + last.travel_hours()
    prove every entered in hour - last.travel_hours()..=hour - last.delay {
      flow_at(top_a, entered) == flow_at(top_b, entered + offset)
    } by {
      only_water_on_its_way_arrives(above, a, b, entered, offset)
    }

    gathering_the_same(last, top_a, top_b, hour, offset, last.weights.size)
    arriving_is_gathered(last, top_a, hour)
    arriving_is_gathered(last, top_b, hour + offset)
  }
}

pub proof fn old_water_has_left(reaches: [Reach], flows: [Int], lead: Int, older: Int) {
  require lead >= total_travel(reaches), older >= 0, older + lead <= flows.size
  claim delivered(reaches, flows[older..])[lead..] == delivered(reaches, flows)[older + lead..]

  prove every hour in lead..delivered(reaches, flows[older..]).size {
    flow_at(delivered(reaches, flows[older..]), hour)
      == flow_at(delivered(reaches, flows), hour + older)
  } by {
    only_water_on_its_way_arrives(reaches, flows[older..], flows, hour, older)
  }
}
