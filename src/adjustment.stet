// One forecaster's adjustment to a valley. It's kept as an instruction and not as its result, so it
// applies to each fresh forecast as it did to the first.
import ./units { Flow, Hour, Name, Span, max_flow }

// A multiplier, in thousandths.
pub type Factor = Int where 0 <= it <= 100_000

// A number of hours later, or earlier if it's negative.
pub type Offset = Int where -384 <= it <= 384 and it != 0

pub type Change = scale(Factor) | shift(Offset) | redraw(List<Flow>)

pub fn Change.summary(self) -> Text {
  match self {
    :scale(factor) => "scale {units.thousandths_text(factor)}"
    :shift(offset) => "shift {offset}"
    :redraw(_) => "redraw"
  }
}

pub data Adjustment { label: Name, author: Name, hours: Span, change: Change }
  where 0 <= hours.start
    and hours.end <= units.max_hour
    and if change is :redraw(flows) { flows.size == hours.end - hours.start } else { true }

// The hours whose flow it may change. A shift touches those that it moves over as well.
pub fn Adjustment.touched(self) -> Span {
  claim if @change is :shift(hours) {
    result.start == min(@hours.start, @hours.start + hours)
      and result.end == max(@hours.end, @hours.end + hours)
  } else {
    result == @hours
  }

  :shift(offset) = @change else return @hours
  Span { start: @hours.start + min(offset, 0), end: @hours.end + max(offset, 0) }
}

pub fn Adjustment.moves_any_of(self, span: Span) -> Bool {
  @change is :shift(_) and @touched().overlaps(span)
}

// The hour whose flow ends up in `hour`. The gap that a shift leaves holds the flow of the chosen
// hour that's nearest to it: the first if they move later, and the last if earlier.
pub fn Adjustment.source_of(self, hour: Hour) -> Hour {
  claim if @touched().has(hour) { @touched().has(result) } else { result == hour }
  claim if @change is :shift(hours) {
    if @hours.start <= hour - hours < @hours.end {
      result == hour - hours
    } else if @touched().has(hour) {
      result == if hours > 0 { @hours.start } else { @hours.end - 1 }
    }
  } else {
    result == hour
  }

  :shift(offset) = @change else return hour
  if not @touched().has(hour) { return hour }
  if @hours.has(hour - offset) { return hour - offset }
  if offset > 0 { @hours.start } else { @hours.end - 1 }
}

// Hours stay in order, so a shift can't make a peak or a dip that wasn't there.
pub proof fn a_shift_keeps_hours_in_order(adjustment: Adjustment, earlier: Hour, later: Hour) {
  require earlier <= later
  claim adjustment.source_of(earlier) <= adjustment.source_of(later)
}

// The flow that it asks for in `hour`, given the flow in `source_of(hour)`.
pub fn Adjustment.wanted_flow(self, hour: Hour, source_flow: Flow) -> Size {
  if not @hours.has(hour) { return source_flow }
  match @change {
    :scale(factor) => (source_flow * factor + 500) / 1_000
    :shift(_) => source_flow
    :redraw(flows) => flows[hour - @hours.start]
  }
}

// A scale that asks for more than `max_flow` is refused when it's made. But a later forecast may be
// higher, and mustn't be turned away because of one adjustment, so the scale then stops at the
// limit.
pub fn Adjustment.flow(self, hour: Hour, source_flow: Flow) -> Flow {
  claim if not @hours.has(hour) or @change is :shift(_) { result == source_flow }
  claim if @hours.has(hour) and @change is :redraw(drawn) { result == drawn[hour - @hours.start] }

  // A scale is within half a liter per second of the exact product, or else at the limit.
  claim if @hours.has(hour) and @change is :scale(factor) {
    excess = result * 1_000 - source_flow * factor
    excess <= 500 and (excess > -500 or result == 1_000_000_000)
  }

  min(@wanted_flow(hour, source_flow), max_flow)
}
