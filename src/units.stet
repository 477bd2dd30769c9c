// Names, hours and flows, and how each is written.
import time

const seconds_per_hour = 3_600
const name_bytes = ascii_set_where(byte => byte is 'a'..='z' | '0'..='9' | '-' | '_')

// The name of a site, a person or an adjustment. It's always one word of a line.
pub type Name = Text
  where 1 <= it.size <= 32 and it.bytes.all(byte => name_bytes.has(byte)),
    "must be 1 to 32 of a-z, 0-9, - and _"

// ## Hours

// Hours are counted from the start of 1970, in UTC.
pub type Hour = Int

// In a proof an Hour has no limit. This is one that the code can hold.
pub type CodeHour = Int where Int.min_value() <= it <= Int.max_value()

pub const max_hour = 100_000_000  // This is past the year 9999, the last that can be written.

// The hours from `start` up to `end`, which isn't included.
pub data Span { start: Hour, end: Hour } where start < end

pub fn Span.size(self) -> Size { @end - @start }

pub fn Span.has(self, hour: Hour) -> Bool { @start <= hour < @end }

pub fn Span.covers(self, other: Span) -> Bool { @start <= other.start and other.end <= @end }

pub fn Span.overlaps(self, other: Span) -> Bool { @start < other.end and other.start < @end }

pub fn Span.with_lead(self, hours: Size) -> Span { Span { start: @start - hours, end: @end } }

pub fn Span.hours(self) -> List<Hour> { List.filled_by(@size(), at => @start + at) }

pub fn hour_of(moment: Moment) -> Hour { moment.seconds().floor_div(seconds_per_hour) }

// Reads an hour such as 2026-05-01T06.
pub fn read_hour(word: Str) -> Hour? {
  hour = hour_of(try time.parse("{word}:00:00Z"))
  if hour >= 0 { hour } else { none }
}

pub fn hour_text(hour: Hour) -> Text {
  time.format(Moment.from_seconds(hour * seconds_per_hour)).cut(':').0
}

// ## Flows

// Flows are whole liters per second, so that they add up exactly, and are written in m³/s.
type Thousandths = Decimal(3)

// A million m³/s, which is about five Amazons.
pub const max_flow = 1_000_000_000

// A valley's mean flow over one hour. Sums and differences of flows are plain Ints.
pub type Flow = Int where 0 <= it <= max_flow

pub fn read_thousandths(word: Str) -> Int? { Thousandths.read(word)?.units }

pub fn read_flow(word: Str) -> Flow? { Flow.of(try read_thousandths(word)) }

pub fn thousandths_text(count: Int) -> Text {
  Thousandths.units(count).text().without_trailing_zeros()
}

pub fn flows_text(flows: [Int]) -> Text { flows.map(thousandths_text).join(",") }

// Writes a sum of hourly flows in m³.
pub fn volume_text(flow_hours: Int) -> Text { thousandths_text(flow_hours * seconds_per_hour) }
