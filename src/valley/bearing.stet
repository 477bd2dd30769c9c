// Which adjustments still have a bearing on the flows, so that a fresh forecast can drop the rest.
part of valley

// Returns the adjustments that touch `span`, or whose water a later shift has moved into it.
fn bearing_on(adjustments: [Adjustment], span: Span) -> List<Adjustment> {
  claim every adjustment in result { adjustments.has(adjustment) }
  claim result.size < adjustments.size or result == adjustments
  claim if adjustments.all_distinct(made => made.label) { result.all_distinct(made => made.label) }
  claim every adjustment in adjustments {
    if adjustment.touched().overlaps(span) { result.has(adjustment) }
  }

  claim every hour in span.start..span.end { act_alike(result, adjustments, hour) }

  var kept = List<Adjustment>(), needed = Set.of(span.hours())
  prove every hour in span.start..span.end { span.hours()[hour - span.start] == hour }
  for at, adjustment in reverse adjustments {
    invariant every hour in span.start..span.end { needed.has(hour) }
    invariant every done in kept { adjustments[at..].has(done) }
    invariant kept.size < adjustments.size - at or kept.reversed() == adjustments[at..]
    invariant if adjustments.all_distinct(made => made.label) {
      kept.all_distinct(made => made.label)
    }

    // Since `span` is always needed, nothing that touches it is dropped.
    invariant every done in adjustments[at..] {
      if done.touched().overlaps(span) { kept.has(done) }
    }

    invariant every hour in span.start..span.end { needed.has(origin(adjustments[at..], hour)) }
    invariant every hour in span.start..span.end {
      act_alike(kept.reversed(), adjustments[at..], hour)
    }

    prove if adjustment.touched().overlaps(span) {
      needed.has(max(span.start, adjustment.touched().start))
    }

    if not needed.any(hour => adjustment.touched().has(hour)) { continue }
    kept.push(adjustment)

    // `span` itself is still needed, since the shift may yet be withdrawn. Older hours are only
    // needed for later shifts, which would have to be withdrawn first.
    if adjustment.change is :shift(_) {
      needed = Set.of(span.hours() + needed.map(hour => adjustment.source_of(hour)))
    }
  }

  kept.reversed()
}

// ## Following an hour's water back to the forecast

// The hour of the forecast whose water ends up in `hour`.
spec fn origin(adjustments: [Adjustment], hour: CodeHour) -> CodeHour {
  claim result == hour or any adjustment in adjustments { adjustment.touched().has(result) }

  first = adjustments.first() else return hour
  first.source_of(origin(adjustments[1..], hour))
}

// The flow in `hour`, given the forecast for its origin.
spec fn flow_from_origin(adjustments: [Adjustment], hour: CodeHour, forecast: Flow) -> Flow {
  first = adjustments.first() else return forecast
  flow_from_origin(adjustments[1..], hour, first.flow(origin(adjustments[1..], hour), forecast))
}

// Whatever the forecast is, both give the same flow in `hour`.
spec fn act_alike(a: [Adjustment], b: [Adjustment], hour: CodeHour) -> Bool {
  origin(a, hour) == origin(b, hour) and every forecast: Flow {
    flow_from_origin(a, hour, forecast) == flow_from_origin(b, hour, forecast)
  }
}

proof fn the_last_applies_last(all: [Adjustment], hour: CodeHour, forecast: Flow) {
  require all.size > 0

  spec last = all[all.size - 1]
  spec earlier = all[..all.size - 1]
  claim origin(all, hour) == origin(earlier, last.source_of(hour))
  claim flow_from_origin(all, hour, forecast)
    == last.flow(hour, flow_from_origin(earlier, last.source_of(hour), forecast))

  if all.size > 1 {
    the_last_applies_last(all[1..], hour, all[0].flow(origin(all[1..], hour), forecast))
  }
}

proof fn a_flow_comes_from_its_origin(automatic: Series, all: [Adjustment], hour: CodeHour) {
  claim adjusted_flow_due(automatic, all, hour)
    == flow_from_origin(all, hour, automatic.at_or_dry(origin(all, hour)))

  if all.last() is some(last) {
    a_flow_comes_from_its_origin(automatic, all[..all.size - 1], last.source_of(hour))
    the_last_applies_last(all, hour, automatic.at_or_dry(origin(all, hour)))
  }
}
