// Flows for consecutive hours, such as a forecast or a batch of readings.
import ./units { Flow, Hour, Span }

pub data Series { start: Hour = 0, flows: List<Flow> = [] }

pub fn Series.end(self) -> Hour { @start + @flows.size }

// This mustn't panic for any hour, or the claims about every hour would say nothing.
pub fn Series.at(self, hour: Hour) -> Flow? { @flows.get(try hour.checked_sub(@start)) }

// An hour that no forecast has covered, such as one before the very first, puts no water in the
// river.
pub fn Series.at_or_dry(self, hour: Hour) -> Flow { @at(hour) else 0 }

// Just the hours of `span`, with the flows of `fresh` wherever it has them.
pub fn Series.overlaid_with(self, fresh: Series, span: Span) -> Series {
  Series {
    start: span.start,
    flows: span.hours().map(hour => fresh.at(hour) else @at_or_dry(hour)),
  }
}
