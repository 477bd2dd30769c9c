// Parses a line into a request. README.md describes the commands.
import ./adjustment { Change, Factor, Offset }
import ./refusal { Refusal }
import ./series { Series }
import ./state { Forecast }
import ./units { Flow, Hour, Name, Span }
import ./valley { Fade }

const max_series_hours = 16 * 24

pub type Request = query(Query) | command(Command) | watch

pub type Query =
  | flows(valley: Name, hours: Span?)
  | inflows
  | balance
  | adjustments
  | contributions(reservoir: Name, hours: Span?)
  | effect(valley: Name, label: Name)

pub type Command =
  | forecast(Forecast)
  | measure(valley: Name, readings: Series)
  | retract(valley: Name, hours: Span)
  | adjust(valley: Name, label: Name, hours: Span, change: Change)
  | rescale(valley: Name, label: Name, factor: Factor)
  | withdraw(valley: Name, label: Name)
  | join(valley: Name, fade: Fade)

// Returns the token from a connection's first line.
pub fn parse_login(line: [u8]) -> Text {
  text = line.utf8() else fail Refusal.not_signed_in
  text.strip_prefix("LOGIN ")?.trim() else fail Refusal.not_signed_in
}

pub fn parse(line: [u8]) -> Request {
  text = line.utf8() else fail Refusal.unknown_command
  words = text.words().list()
  match words[..] {
    ["FORECAST", start, _, ..] => :command(:forecast(parse_forecast(start, words[2..])))
    ["MEASURE", valley, start, flows] =>
      :command(:measure(parse_name(valley), parse_series(start, flows)))
    ["RETRACT", valley, first, last] => {
      (name, hours) = (parse_name(valley), parse_span(first, last))
      if hours.size() > max_series_hours { fail Refusal.too_many_hours }
      :command(:retract(name, hours))
    }
    ["SCALE", valley, label, first, last, factor] =>
      adjust(valley, label, parse_span(first, last), :scale(parse_factor(factor)))
    ["SHIFT", valley, label, first, last, offset] =>
      adjust(valley, label, parse_span(first, last), :shift(parse_offset(offset)))
    ["REDRAW", valley, label, start, flows] => {
      drawn = parse_series(start, flows)
      adjust(valley, label, Span { start: drawn.start, end: drawn.end() }, :redraw(drawn.flows))
    }
    ["RESCALE", valley, label, factor] =>
      :command(:rescale(parse_name(valley), parse_name(label), parse_factor(factor)))
    ["WITHDRAW", valley, label] => :command(:withdraw(parse_name(valley), parse_name(label)))
    ["JOIN", valley, fade] => :command(:join(parse_name(valley), parse_fade(fade)))
    ["FLOWS", valley] => :query(:flows(parse_name(valley), none))
    ["FLOWS", valley, first, last] => :query(:flows(parse_name(valley), parse_span(first, last)))
    ["INFLOWS"] => :query(:inflows)
    ["BALANCE"] => :query(:balance)
    ["ADJUSTMENTS"] => :query(:adjustments)
    ["CONTRIBUTIONS", reservoir] => :query(:contributions(parse_name(reservoir), none))
    ["CONTRIBUTIONS", reservoir, first, last] =>
      :query(:contributions(parse_name(reservoir), parse_span(first, last)))
    ["EFFECT", valley, label] => :query(:effect(parse_name(valley), parse_name(label)))
    ["WATCH"] => :watch
    [word, ..] if is_command(word) => fail Refusal.bad_arguments
    else => fail Refusal.unknown_command
  }
}

fn is_command(word: Str) -> Bool {
  word is "FORECAST" | "MEASURE" | "RETRACT" | "SCALE" | "SHIFT" | "REDRAW" | "RESCALE" | "WITHDRAW"
    | "JOIN" | "FLOWS" | "INFLOWS" | "BALANCE" | "ADJUSTMENTS" | "CONTRIBUTIONS" | "EFFECT"
    | "WATCH"
}

fn adjust(valley: Str, label: Str, hours: Span, change: Change) -> Request {
  :command(:adjust(parse_name(valley), parse_name(label), hours, change))
}

fn parse_name(word: Str) -> Name { Name.of(word) else fail Refusal.bad_name }

fn parse_hour(word: Str) -> Hour { units.read_hour(word) else fail Refusal.bad_hour }

fn parse_span(first: Str, last: Str) -> Span {
  (start, end) = (parse_hour(first), parse_hour(last) + 1)
  if start >= end { fail Refusal.backwards }
  Span { start, end }
}

fn parse_factor(word: Str) -> Factor {
  thousandths = units.read_thousandths(word) else fail Refusal.bad_factor
  Factor.of(thousandths) else fail Refusal.bad_factor
}

fn parse_offset(word: Str) -> Offset {
  hours = word.to_int() else fail Refusal.bad_offset
  Offset.of(hours) else fail Refusal.bad_offset
}

fn parse_fade(word: Str) -> Fade {
  hours = word.to_int() else fail Refusal.bad_fade
  Fade.of(hours) else fail Refusal.bad_fade
}

fn parse_flows(word: Str) -> List<Flow> {
  if word.split(',').count() > max_series_hours { fail Refusal.too_many_hours }
  word.split(',').map(flow => units.read_flow(flow) else fail Refusal.bad_flow)
}

fn parse_series(start: Str, flows: Str) -> Series {
  Series { start: parse_hour(start), flows: parse_flows(flows) }
}

// Each of `valleys` is written as alder=10,20,15.
fn parse_forecast(first_hour: Str, valleys: [Str]) -> Forecast {
  require not valleys.is_empty()

  start = parse_hour(first_hour)
  var flows = Map<Name, List<Flow>>()
  for valley in valleys {
    (name, series) = valley.cut('=')
    flows[parse_name(name)] = parse_flows(series else fail Refusal.incomplete)
  }

  size = flows.value_at(0).size
  has_repeats = flows.size < valleys.size
  if has_repeats or flows.any((_, series) => series.size != size) { fail Refusal.incomplete }
  Forecast { hours: Span { start, end: start + size }, flows }
}
