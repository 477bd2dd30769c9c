// What's known about the flow out of one valley.
import server/store
import ./units { Flow, Hour, Span }

// Flows for consecutive hours.
pub data Series { start: Hour = 0, flows: List<Flow> = [] }

fn Series.end(self) -> Hour { @start + @flows.size }

fn Series.at(self, hour: Hour) -> Flow? { @flows.get(hour - @start) }

// An hour that no forecast has covered, such as one before the very first, puts no water in the
// river.
fn Series.at_or_dry(self, hour: Hour) -> Flow { @at(hour) else 0 }

pub type Valley { pub readonly automatic: Series = Series {} }
pub Valley is store.Row

pub fn Valley.new() -> Valley { Valley {} }

pub fn Valley.flows(self, hours: Span) -> List<Int> {
  List.filled_by(hours.size(), at => Int(@automatic.at_or_dry(hours.start + at)))
}

// Replaces the hours that `fresh` covers, and forgets those before `horizon`.
pub fn Valley.take_forecast(edit self, fresh: Series, horizon: Hour) {
  end = max(@automatic.end(), fresh.end())
  flows = List.filled_by(end - horizon, at => {
    fresh.at(horizon + at) else @automatic.at_or_dry(horizon + at)
  })

  @automatic = Series { start: horizon, flows }
}
