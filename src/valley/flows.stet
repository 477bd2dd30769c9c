// Works out a valley's flows from its layers.
part of valley

// An hour's forecast with these adjustments applied, before any reading or join.
fn adjusted_flow(automatic: Series, adjustments: [Adjustment], hour: Hour) -> Flow {
  claim terminates
  claim result == adjusted_flow_due(automatic, adjustments, hour)

  latest = adjustments.last() else return automatic.at_or_dry(hour)
  earlier = adjustments[..adjustments.size - 1]

  // allow(deep-input): a valley has at most `max_adjustments`.
  latest.flow(hour, adjusted_flow(automatic, earlier, latest.source_of(hour)))
}

// The flows are worked out in steps: each adjustment in turn, and then the join if there is one.
pub fn Valley.step_count(self) -> Size {
  // The claims about what desks see use this too, so they wouldn't notice if it left a step out.
  claim every hour: Hour {
    @flow_with(result, hour) == (@measured.get(hour) else @joined_forecast(hour))
  }

  @adjustments.size + if @fade > 0 { 1 } else { 0 }
}

// The flows as they'd be with only the first `count` steps.
pub fn Valley.flows_with(self, count: Size, span: Span) -> List<Int> {
  require count <= @step_count()
  claim result.size == span.size()
  claim every at, flow in result { flow == @flow_with(count, span.start + at) }

  // A measured flow is given as it was measured, whatever the adjustments or the join say.
  claim every at, flow in result {
    if @measured.get(span.start + at) is some(reading) { flow == reading }
  }

  if count > @adjustments.size {
    return span.hours().map(hour => Int(@measured.get(hour) else @joined(hour)))
  }

  applied = @adjustments[..count]
  span.hours().map(hour => Int(@measured.get(hour) else adjusted_flow(@automatic, applied, hour)))
}

pub fn Valley.flows(self, span: Span) -> List<Int> { @flows_with(@step_count(), span) }

pub fn Valley.automatic_flows(self, span: Span) -> List<Int> {
  span.hours().map(hour => Int(@automatic.at_or_dry(hour)))
}

// ## What a flow has to be

// What `adjusted_flow` has to give.
spec fn adjusted_flow_due(automatic: Series, adjustments: [Adjustment], hour: Hour) -> Flow {
  latest = adjustments.last() else return automatic.at_or_dry(hour)
  latest.flow(
    hour,
    adjusted_flow_due(automatic, adjustments[..adjustments.size - 1], latest.source_of(hour)),
  )
}

// The forecast with all of the adjustments, before measurements are laid over it.
spec fn Valley.adjusted_forecast(self, hour: Hour) -> Flow {
  adjusted_flow_due(@automatic, @adjustments, hour)
}

pub spec fn Valley.flow_with(self, count: Int, hour: Hour) -> Flow {
  if count > @adjustments.size { return @measured.get(hour) else @joined_forecast(hour) }
  @measured.get(hour) else adjusted_flow_due(@automatic, @adjustments.first_items(count), hour)
}

// The flows of the `size` hours from `start`.
pub spec fn Valley.history(self, count: Size, start: Int, size: Int) -> [Int] {
  range_list(0, size).map(at => {
    hour = start + at
    if Int.min_value() <= hour <= Int.max_value() { Int(@flow_with(count, hour)) } else { 0 }
  })
}
