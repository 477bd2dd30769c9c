// The status that desks are shown for each adjustment. It's only a flag, and changes no flow.
part of valley

const judged_lead_hours = 24  // How far before the window a reading can contradict an adjustment.

// Whether none, some or all of the hours that an adjustment touches have been measured. With some,
// it's `contradicted` if the gauge disagrees. It's `outdated` if the automatic flows are far from
// its basis. If several apply, the last in this list is given.
pub type Status = live | partly_overtaken | outdated | contradicted | overtaken

// Each adjustment's status, in order.
pub fn Valley.statuses(self, window: Span) -> List<Status> {
  claim result.size == @adjustments.size
  claim every at, status in result { @has_status(@adjustments[at], window, status) }

  // Adjustments may share hundreds of hours, so each hour is only worked out once.
  since = window.start - judged_lead_hours
  doubts = List.filled_by(max(@automatic.end() - since, 0), at => @doubt(since + at))
  @adjustments.map(adjustment => @status_of(adjustment, window, doubts))
}

// `doubts` has each hour's, from `judged_lead_hours` before the window to the forecast's end.
fn Valley.status_of(self, adjustment: Adjustment, window: Span, doubts: [Int]) -> Status {
  spec span = adjustment.touched()
  spec start = window.start - judged_lead_hours
  proved require span.end <= start + doubts.size
  proved require every hour in max(span.start, start)..span.end {
    doubts.get(hour - start) is some(doubt) and doubt == @doubt_due(hour)
  }

  claim @has_status(adjustment, window, result)

  touched = adjustment.touched()
  hours = touched.hours()
  prove every hour in touched.start..touched.end { hours[hour - touched.start] == hour }
  if @is_overtaken(adjustment) { return :overtaken }

  since = window.start - judged_lead_hours
  own = doubts[max(touched.start - since, 0)..max(touched.end - since, 0)]
  spec judged = range_list(max(touched.start, since), touched.end)
  prove own == judged.map(hour => @doubt_due(hour))
  prove own.sum() == judged.sum(hour => @doubt_due(hour))
  proof doubts_add_up(self, judged)
  is_partly_measured = hours.any(hour => @measured.has(hour))
  if is_partly_measured and own.sum() > 0 { return :contradicted }
  if @is_outdated(adjustment) { return :outdated }
  if is_partly_measured { :partly_overtaken } else { :live }
}

fn Valley.is_overtaken(self, adjustment: Adjustment) -> Bool {
  spec span = adjustment.touched()
  claim result == every hour in span.start..span.end { @measured.has(hour) }

  hours = adjustment.touched().hours()
  prove every hour in span.start..span.end { hours[hour - span.start] == hour }
  hours.all(hour => @measured.has(hour))
}

// How much further the adjustments put the forecast from an hour's reading, less a tenth of that
// reading. It's in tenths of a liter per second, so that nothing is rounded.
fn Valley.doubt(self, hour: Hour) -> Int {
  claim result == @doubt_due(hour)

  reading = @measured.get(hour) else return 0
  adjusted_miss = (reading - adjusted_flow(@automatic, @adjustments, hour)).abs()
  automatic_miss = (reading - @automatic.at_or_dry(hour)).abs()
  10 * (adjusted_miss - automatic_miss) - reading
}

// ## What a status has to be

pub spec fn Valley.has_status(self, adjustment: Adjustment, window: Span, status: Status) -> Bool {
  span = adjustment.touched()
  has_all = every hour in span.start..span.end { @measured.has(hour) }
  has_none = every hour in span.start..span.end { not @measured.has(hour) }
  is_contradicted = not has_all and not has_none and @gauge_disagrees(span, window)
  is_outdated = not has_all and not is_contradicted and @has_left_basis(adjustment)
  (status is :overtaken) == has_all
    and (status is :contradicted) == is_contradicted
    and (status is :outdated) == is_outdated
    and (status is :live) == (has_none and not is_outdated)
}

// In `touched`, from a day before the window on, the adjusted forecast misses the readings by more
// than the automatic one does, and by over a tenth of those readings.
spec fn Valley.gauge_disagrees(self, touched: Span, window: Span) -> Bool {
  hours = range_list(max(touched.start, window.start - 24), touched.end)
  adjusted_miss = hours.sum(hour => @miss(hour, @adjusted_forecast(hour)))
  automatic_miss = hours.sum(hour => @miss(hour, @automatic.at_or_dry(hour)))
  10 * (adjusted_miss - automatic_miss) > hours.sum(hour => @measured.get(hour) else 0)
}

spec fn Valley.miss(self, hour: Hour, forecast: Flow) -> Int {
  reading = @measured.get(hour) else return 0
  max(reading - forecast, forecast - reading)
}

spec fn Valley.doubt_due(self, hour: Hour) -> Int {
  10 * (@miss(hour, @adjusted_forecast(hour)) - @miss(hour, @automatic.at_or_dry(hour)))
    - (@measured.get(hour) else 0)
}

// The rule's three sums can be taken as one, an hour at a time.
proof fn doubts_add_up(valley: Valley, hours: [CodeHour]) {
  claim hours.sum(hour => valley.doubt_due(hour))
    == 10 * hours.sum(hour => valley.miss(hour, valley.adjusted_forecast(hour)))
      - 10 * hours.sum(hour => valley.miss(hour, valley.automatic.at_or_dry(hour)))
      - hours.sum(hour => valley.measured.get(hour) else 0)

  if hours.size > 0 { doubts_add_up(valley, hours[..hours.size - 1]) }
}

// Desks aren't warned off an adjustment whose valley matches the gauge.
pub proof fn a_right_forecast_raises_no_alarm(
  valley: Valley,
  adjustment: Adjustment,
  window: Span,
) {
  require every hour in adjustment.touched().start..adjustment.touched().end {
    if valley.measured.get(hour) is some(reading) { reading == valley.adjusted_forecast(hour) }
  }

  claim not valley.has_status(adjustment, window, :contradicted)
}
