// Plays generated days at the desk, and compares what a client mirrors with a plain model of the
// example river. The model forgets nothing, and calls none of the server's code. Its flows are
// whole m³/s, which that river's weights split with no rounding.
import ./helpers { Bench }
import ./refusal { Refusal }

type ValleyName = alder | birch
type Small = Int where 0 <= it <= 7

data Place { valley: ValleyName, after_start: Small, extra_hours: Small }
type Action = double | move(Int) | draw(Int)

type Step =
  | forecast(advance: Small, extra_hours: Small, seed: u8)
  | measure(Place, u8)
  | double(Place)
  | shift(Place, Small, Bool)
  | redraw(Place, u8)
  | withdraw(Small)
  | catch_up

// With no more than this, a valley never runs out of room for adjustments.
type Steps = List<Step> where it.size <= 100

// ## The model

data Made { label: Text, valley: ValleyName, first: Int, size: Int, action: Action }

fn Made.touched(self) -> List<Int> {
  offset = if @action is :move(hours) { hours } else { 0 }
  List.filled_by(@size + offset.abs(), at => min(@first, @first + offset) + at)
}

type Model {
  start: Int = 100,
  end: Int = 100,
  forecast: Map<(Text, Int), Int> = Map(),
  measured: Map<(Text, Int), Int> = Map(),
  made: List<Made> = [],
}

// A valley's adjusted forecast from hour 0, in m³/s.
fn Model.adjusted(self, valley: ValleyName) -> List<Int> {
  var flows = List.filled_by(@end, hour => @forecast.get((valley.name, hour)) else 0)
  for made in @made.filter(each_made => each_made.valley == valley) {
    (first, end) = (made.first, made.first + made.size)
    match made.action {
      :double => for hour in first..end { flows[hour] = min(2 * flows[hour], 1_000_000) }
      :draw(flow) => for hour in first..end { flows[hour] = flow }
      :move(hours) => {
        block = copy flows[first..end]
        flows.remove_range(first, end)
        for at, flow in block { flows.insert(first + hours + at, flow) }
      }
    }
  }

  flows
}

// The same with its measurements, in liters per second.
fn Model.flows(self, valley: ValleyName) -> List<Int> {
  flows = @adjusted(valley)
  List.filled_by(@end, hour => 1_000 * (@measured.get((valley.name, hour)) else flows[hour]))
}

fn Model.inflows(self) -> Map<Text, List<Int>> {
  (alder, birch) = (@flows(:alder), @flows(:birch))
  var high = List.filled(@end, 0), fork = List.filled(@end, 0), low = List.filled(@end, 0)
  for hour in 3..@end {
    high[hour] = (alder[hour - 1] + 2 * alder[hour - 2] + alder[hour - 3]) / 4
    fork[hour] = high[hour - 1] + birch[hour - 1]
    low[hour] = (fork[hour] + fork[hour - 1]) / 2
  }

  Map.of_pairs([("high-dam", copy high[@start..]), ("low-dam", copy low[@start..])])
}

fn Model.status(self, made: Made) -> Text {
  count = made.touched().count(hour => @measured.has((made.valley.name, hour)))
  if count == 0 {
    "live"
  } else if count < made.touched().size {
    "partly_overtaken"
  } else {
    "overtaken"
  }
}

fn Model.refusal_of(self, made: Made) -> Refusal? {
  if not made.touched().all(hour => @start <= hour < @end) { return :outside }
  if @status(made) == "overtaken" { return :measured }
  flows = @adjusted(made.valley)
  if made.action is :double and made.touched().any(hour => flows[hour] > 500_000) {
    return :too_large
  }

  none
}

// The adjustments that the server has to list still.
fn Model.recent(self) -> List<Made> {
  @made.filter(made => made.touched().any(hour => hour >= @start - 24))
}

// ## A client, written from README.md

type Client {
  start: Hour = 0,
  inflows: Map<Text, List<Int>> = Map(),
  adjustments: Map<(Text, Text), Text> = Map(),
}

fn hour_from(word: Str) -> Hour { units.read_hour(word) else panic("not an hour") }

fn Client.apply(edit self, update: Str) {
  var window_size = 0
  for line in update.lines() {
    match line.words().list() {
      ["UPDATE", _] | ["END"] => {}
      ["WINDOW", start, size] => {
        @start = hour_from(start)
        window_size = size.to_int() else panic("not a size")
        @inflows.clear()
      }
      ["INFLOW", name, first, flows] => {
        edit inflow = @inflows.get_or_insert(name, List.filled(window_size, 0))
        for at, flow in flows.split(',').list() {
          inflow[hour_from(first) - @start + at] =
            units.read_thousandths(flow) else panic("not a flow")
        }
      }
      ["ADJUSTMENT", valley, label, ..] => @adjustments[(valley, label)] = line
      ["GONE", valley, label] => expect @adjustments.swap_remove((valley, label)) is not none
      else => panic("an update has an unknown line")
    }
  }
}

// ## Taking each step in both

type Trial {
  bench: Bench,
  model: Model = Model {},
  mirror: Mirror = Mirror {},
  client: Client = Client {},
  labels_used: Int = 0,
}

fn forecaster_of(valley: ValleyName) -> Name {
  if valley is :alder { "ann" } else { "bo" }
}

fn joined(flows: [Int]) -> Text { flows.map(flow => "{flow}").join(",") }

fn Trial.refusal_of(edit self, line: Str, valley: ValleyName) -> Refusal? {
  @bench.tell(line, forecaster_of(valley)) catch refusal { return refusal }
  none
}

fn Trial.forecast(edit self, advance: Int, size: Int, seed: Int) {
  @model.start += advance
  @model.end = max(@model.end, @model.start + size)
  var line = "FORECAST {hour_text(@model.start)}"
  for valley in ValleyName.all {
    flows = List.filled_by(size, at => (seed + Int(valley) + 1) * (at + 3) % 97)
    for at, flow in flows { @model.forecast[(valley.name, @model.start + at)] = flow }
    line.add(" {valley.name}={joined(flows)}")
  }

  @bench.tell(line)
}

fn Trial.measure(edit self, place: Place, flow: Int) {
  first = @model.start - 4 + place.after_start
  flows = List.filled(place.extra_hours + 1, flow)
  for at in 0..flows.size { @model.measured[(place.valley.name, first + at)] = flow }
  @bench.tell("MEASURE {place.valley.name} {hour_text(first)} {joined(flows)}")
}

fn Trial.adjust(edit self, place: Place, action: Action) {
  @labels_used += 1
  (first, size) = (@model.start + place.after_start, place.extra_hours + 1)
  made = Made { label: "a{@labels_used}", valley: place.valley, first, size, action }
  head = "{made.valley.name} {made.label} {hour_text(first)}"
  line = match action {
    :double => "SCALE {head} {hour_text(first + size - 1)} 2"
    :move(hours) => "SHIFT {head} {hour_text(first + size - 1)} {hours}"
    :draw(flow) => "REDRAW {head} {joined(List.filled(size, flow))}"
  }

  refusal = @model.refusal_of(made)
  expect @refusal_of(line, made.valley) == refusal
  if refusal is none { @model.made.push(made) }
}

fn Trial.withdraw(edit self, choice: Int) {
  made = @model.recent().get(choice) else return
  position = @model.made.find(made) else panic("it came from that list")

  // A shift that has expired can't be withdrawn first, so only a listed one stands in the way.
  listed = @bench.ask("ADJUSTMENTS").join("\n")
  is_moved = @model.made[position + 1..].any(later => {
    later.valley == made.valley
      and listed.contains(" {later.label} ")
      and later.action is :move(_)
      and later.touched().any(hour => made.touched().has(hour))
  })

  refusal = @refusal_of("WITHDRAW {made.valley.name} {made.label}", made.valley)
  if is_moved {
    expect refusal == :moved
  } else {
    expect refusal is none
    _ = @model.made.remove(position)
  }
}

fn Trial.catch_up(edit self) {
  @client.apply(@mirror.advance(@bench.state.revision, @bench.board))
  expect @client.inflows == @model.inflows()

  listed = @bench.ask("ADJUSTMENTS")
  expect @client.adjustments.values().sorted() == listed[..listed.size - 1].sorted()
  for made in @model.recent() {
    line =
      @client.adjustments.get((made.valley.name, made.label)) else panic("an adjustment is lost")
    expect line.contains(" {@model.status(made)} ")
  }

  unadjusted = Model { ..@model, made: [] }.inflows()
  for name, inflow in @model.inflows() {
    reply = @bench.ask("CONTRIBUTIONS {name}")
    base = unadjusted.get(name) else panic("the reservoirs are the same")
    expect reply[0] == "BASE {base.sum() * 3_600 / 1_000}"
    expect reply[reply.size - 2] == "TOTAL {inflow.sum() * 3_600 / 1_000}"
  }
}

test "a desk mirrors the model's inflows and flags, however many revisions it skips" (
  steps: Steps,
) {
  set_time_limit(120s)
  var trial = Trial { bench: Bench() }
  trial.forecast(0, 20, 0)
  for step in steps {
    match step {
      // Squaring gives both small moves and ones that leave adjustments, or a gap, far behind.
      :forecast(advance, extra_hours, seed) =>
        trial.forecast(advance * advance / 2, 12 + 2 * extra_hours, seed)
      :measure(place, flow) => trial.measure(place, flow)
      :double(place) => trial.adjust(place, :double)
      :shift(place, hours, is_later) =>
        trial.adjust(place, :move(if is_later { hours + 1 } else { -hours - 1 }))
      :redraw(place, flow) => trial.adjust(place, :draw(flow))
      :withdraw(choice) => trial.withdraw(choice)
      :catch_up => trial.catch_up()
    }
  }

  trial.catch_up()
}
