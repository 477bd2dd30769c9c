// Works out a valley's flows from its layers.
part of valley

// How far the flows have been worked out: with only the first `count` adjustments, or with all of
// them and then the join. Readings are laid over every stage.
pub type Stage = after_adjustments(count: Size) | after_join

// An hour's forecast with these adjustments applied, before any reading or join.
fn adjusted_flow(automatic: Series, adjustments: [Adjustment], hour: Hour) -> Flow {
  claim terminates
  claim result == adjusted_flow_due(automatic, adjustments, hour)

  latest = adjustments.last() else return automatic.at_or_dry(hour)
  earlier = adjustments[..adjustments.size - 1]

  // allow(deep-input): a valley has at most `max_adjustments`.
  latest.flow(hour, adjusted_flow(automatic, earlier, latest.source_of(hour)))
}

pub fn Valley.last_stage(self) -> Stage {
  // The claims about what desks see use this too, so they wouldn't notice if it left something out.
  claim every hour: Hour { @flow_due(result, hour) == @flow_due(:after_join, hour) }

  if @fade > 0 { :after_join } else { :after_adjustments(@adjustments.size) }
}

pub fn Valley.flows_at(self, stage: Stage, span: Span) -> List<Int> {
  claim result.size == span.size()
  claim every at, flow in result { flow == @flow_due(stage, span.start + at) }

  // A measured flow is given as it was measured, whatever the adjustments or the join say.
  claim every at, flow in result {
    if @measured.get(span.start + at) is some(reading) { flow == reading }
  }

  match stage {
    :after_adjustments(count) => {
      applied = @adjustments[..count]
      span.hours()
        .map(hour => Int(@measured.get(hour) else adjusted_flow(@automatic, applied, hour)))
    }
    :after_join => span.hours().map(hour => Int(@measured.get(hour) else @joined(hour)))
  }
}

pub fn Valley.flows(self, span: Span) -> List<Int> { @flows_at(@last_stage(), span) }

pub fn Valley.automatic_flows(self, span: Span) -> List<Int> {
  span.hours().map(hour => Int(@automatic.at_or_dry(hour)))
}

// ## What a flow has to be

// What `adjusted_flow` has to give.
spec fn adjusted_flow_due(automatic: Series, adjustments: [Adjustment], hour: Hour) -> Flow {
  latest = adjustments.last() else return automatic.at_or_dry(hour)
  latest.flow(
    hour,
    adjusted_flow_due(automatic, adjustments[..adjustments.size - 1], latest.source_of(hour)),
  )
}

// The forecast with all of the adjustments, before measurements are laid over it.
spec fn Valley.adjusted_forecast(self, hour: Hour) -> Flow {
  adjusted_flow_due(@automatic, @adjustments, hour)
}

pub spec fn Valley.flow_due(self, stage: Stage, hour: Hour) -> Flow {
  if @measured.get(hour) is some(reading) { return reading }
  match stage {
    :after_adjustments(count) =>
      adjusted_flow_due(@automatic, @adjustments.first_items(count), hour)
    :after_join => @joined_forecast(hour)
  }
}

// The flow that desks see, and that's routed.
spec fn Valley.final_flow(self, hour: Hour) -> Flow { @flow_due(@last_stage(), hour) }

// What that would be without the join.
spec fn Valley.unjoined_flow(self, hour: Hour) -> Flow {
  @flow_due(:after_adjustments(@adjustments.size), hour)
}

// The flows of the `size` hours from `start`.
pub spec fn Valley.history(self, stage: Stage, start: Int, size: Int) -> [Int] {
  range_list(0, size).map(at => {
    hour = start + at
    if Int.min_value() <= hour <= Int.max_value() { Int(@flow_due(stage, hour)) } else { 0 }
  })
}
