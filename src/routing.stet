// Carries water down reaches. A series has one flow for each hour, counted from its own start.
import json { Json }

// The longest that water may take from a valley to the end of the river.
pub const max_travel_hours = 10 * 24

pub type Delay = Int where 0 <= it <= max_travel_hours
pub type Weight = Int where 0 <= it <= 10_000

// Water that enters in one hour starts to arrive `delay` hours later, and is spread over
// consecutive hours in proportion to `weights`.
pub data Reach is Json { delay: Delay = 0, weights: List<Weight> = [1] }
  where weights.size <= max_travel_hours and weights.sum() > 0,
    "needs 1 to 240 weights, which aren't all 0"

// The hours until the last of one hour's water has arrived.
pub fn Reach.travel_hours(self) -> Size { @delay + @weights.size - 1 }

// Splits one hour's flow by the weights. It's the running total that's rounded, so the shares add
// up exactly, and no remainder passes from one hour's water to another's.
fn Reach.shares(self, flow: Int) -> List<Int> {
  claim result.size == @weights.size and result.sum() == flow
  claim if flow >= 0 {
    every share in result { share >= 0 }
  }

  total_weight = @weights.sum()
  var shares = List<Int>(), weight_so_far = 0, arrived = 0
  for at, weight in @weights {
    invariant weight_so_far == @weights[..at].sum()
    invariant shares.sum() == arrived == flow * weight_so_far / total_weight

    weight_so_far += weight
    due = flow * weight_so_far / total_weight
    shares.push(due - arrived)
    arrived = due
  }

  shares
}

// Returns the flows at the reach's lower end. They go on until the last of the water has arrived.
pub fn Reach.carry(self, flows: [Int]) -> List<Int> {
  claim result.size == flows.size + @travel_hours()
  claim result.sum() == flows.sum()

  var arrivals = List.filled(flows.size + @travel_hours(), 0)
  for hour, flow in flows {
    for lag, share in @shares(flow) { arrivals[hour + @delay + lag] += share }
  }

  arrivals
}

// Carries flows down one reach after another, and returns the flows at the lower end of each.
pub fn follow(reaches: [Reach], flows: [Int]) -> List<List<Int>> {
  claim result.size == reaches.size
  claim every arrivals in result {
    arrivals.size >= flows.size and arrivals.sum() == flows.sum()
  }

  var stages = List<List<Int>>()
  for at, reach in reaches {
    stages.push(reach.carry(if at == 0 { flows } else { stages[at - 1] }))
  }

  stages
}
