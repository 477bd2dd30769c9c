// What's known about the flow out of one valley.
import server/store
import ./refusal { Refusal }
import ./units { Flow, Hour, Span }

const max_measured_hours = 2_000

// Flows for consecutive hours.
pub data Series { start: Hour = 0, flows: List<Flow> = [] }

pub fn Series.end(self) -> Hour { @start + @flows.size }

fn Series.at(self, hour: Hour) -> Flow? { @flows.get(hour - @start) }

// An hour that no forecast has covered, such as one before the very first, puts no water in the
// river.
fn Series.at_or_dry(self, hour: Hour) -> Flow { @at(hour) else 0 }

pub type Valley {
  pub readonly automatic: Series = Series {},
  pub readonly measured: Map<Hour, Flow> = Map(),
}

pub Valley is store.Row

pub fn Valley.new() -> Valley { Valley {} }

fn Valley.flow_at(self, hour: Hour) -> Flow { @measured.get(hour) else @automatic.at_or_dry(hour) }

pub fn Valley.flows(self, span: Span) -> List<Int> { span.hours().map(hour => Int(@flow_at(hour))) }

pub fn Valley.automatic_flows(self, span: Span) -> List<Int> {
  span.hours().map(hour => Int(@automatic.at_or_dry(hour)))
}

// Replaces the hours that `fresh` covers, and forgets those before `horizon`.
pub fn Valley.take_forecast(edit self, fresh: Series, horizon: Hour) {
  end = max(@automatic.end(), fresh.end())
  flows = List.filled_by(end - horizon, at => {
    fresh.at(horizon + at) else @automatic.at_or_dry(horizon + at)
  })

  @automatic = Series { start: horizon, flows }
  @measured.retain((hour, _) => hour >= horizon)
}

// A later reading of an hour corrects the earlier one.
pub fn Valley.measure(edit self, readings: Series) {
  for at, flow in readings.flows { @measured[readings.start + at] = flow }
  if @measured.size > max_measured_hours { fail Refusal.too_many_measurements }
}
