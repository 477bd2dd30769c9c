// Plays generated days at the desk, and compares a client's mirror and every kind of answer with
// the plain model in model.tests.
import ./client { Client }
import ./helpers { Bench }
import ./mirror { Mirror }
import ./model { Action, Made, Model }
import ./refusal { Refusal }
import ./river { Description, River, Site }
import ./routing { Reach, Weight }
import ./units { Hour, Name, flows_text, hour_text }

type ValleyName = alder | birch
type Small = Int where 0 <= it <= 7

data Place { valley: ValleyName, after_start: Small, extra_hours: Small }

type Difference = nothing | author | first | size | amount | kind

type Step =
  | forecast(advance: Small, extra_hours: Small, seed: u8)
  | rerun(Place, change: Small)
  | measure(Place, distance: Small, seed: u8)
  | retract(Place, distance: Small)
  | scale(Place, factor: Small)
  | shift(Place, Small, Bool)
  | redraw(Place, seed: u8)
  | resend(Small, Difference)
  | rescale(Small, factor: Small)
  | withdraw(Small)
  | join(ValleyName, fade: Small)
  | catch_up

// With no more than this, a valley never runs out of room for adjustments.
type Steps = List<Step> where it.size <= 100

const factors = [2_000, 2_000, 333, 1_500, 0, 1_001, 500, 100_000]
const fades = [72, 4, 0, 1, 2, 9, 30, 72]
const rerun_percents = [25, -25, 26, -26, 0, 10, -20, 100]

// From the window's start. Some are days before it, and some are past its end.
const measuring_distances = [-4, -4, -4, 0, 10, 20, -30, -90]

// ## Generated rivers

// One site's reach. It passes by `skips` of the sites that are listed after it.
data Link {
  skips: Small,
  delay: Small,
  first_weights: [Small; 3],
  spread: Small,
  is_junction: Bool,
}

fn Link.reach(self) -> Reach {
  weights = @first_weights.first_items(@spread).map(weight => Weight(weight))
  Reach { delay: @delay * @delay, weights: weights + [3] }
}

// Two valleys, above four other sites. A link that skips past the last site ends the river, so the
// valleys needn't meet. Water may take over 200 hours, and most weights split it with rounding.
fn river_of(links: [Link; 5]) -> Description {
  names: List<Name> = ["upper", "middle", "lower", "mouth"]
  var sites = ValleyName.all.map(valley => Site {
    name: Name(valley.name),
    kind: :valley,
    to: names[links[Int(valley)].skips / 2],
    reach: links[Int(valley)].reach(),
    forecasters: [forecaster_of(valley), "cy"],
  })

  for at, link in links[2..] {
    to: Name? = names.get(at + 1 + link.skips / 4)
    sites.push(Site {
      name: names[at],
      kind: if link.is_junction { :junction } else { :reservoir },
      to,
      reach: if to is none { Reach {} } else { link.reach() },
    })
  }

  sites.push(Site { name: "mouth", kind: :reservoir, to: none })
  Description { feeds: ["model"], sites }
}

// ## Taking each step in both

type Trial {
  bench: Bench,
  model: Model,
  mirror: Mirror = Mirror(),
  client: Client = Client {},
  labels_used: Int = 0,
  changes_made: Int = 0,
}

fn forecaster_of(valley: ValleyName) -> Name {
  if valley is :alder { "ann" } else { "bo" }
}

fn uneven_flows(size: Size, seed: Int) -> List<Int> {
  List.filled_by(size, at => (seed + 1) * (at + 3) % 97 * 1_009)
}

fn Trial.refusal_of(edit self, line: Str, user: Str) -> Refusal? {
  @bench.tell(line, Name(user)) catch refusal { return refusal }
  @changes_made += 1
  none
}

fn Trial.forecast(edit self, advance: Int, size: Size, seed: Int) {
  @model.start += advance
  @send_forecast(ValleyName.all.map(valley => (valley, uneven_flows(size, seed + Int(valley)))))
}

// A wholly new run outdates nearly every adjustment. This one only changes a few of the last one's
// hours, often by about a quarter.
fn Trial.rerun(edit self, place: Place, percent: Int) {
  run = ValleyName.all.map(valley => {
    var flows = copy @model.automatic(valley.name)[@model.start..]
    for at, edit flow in flows {
      is_changed = valley == place.valley and 0 <= at - place.after_start <= place.extra_hours
      if is_changed { flow = min(flow + flow * percent / 100, units.max_flow) }
    }

    (valley, flows)
  })

  @send_forecast(run)
}

fn Trial.send_forecast(edit self, run: [(ValleyName, List<Int>)]) {
  var line = "FORECAST {hour_text(@model.start)}"
  for (valley, flows) in run {
    @model.end = max(@model.end, @model.start + flows.size)
    for at, flow in flows {
      @model.forecast[(valley.name, @model.start + at)] = flow
      @model.runs[(valley.name, @model.start + at)] = @changes_made
    }

    line.add(" {valley.name}={flows_text(flows)}")
  }

  @model.note_what_is_dropped()
  expect @refusal_of(line, "model") is none
}

fn Trial.measure(edit self, place: Place, distance: Int, seed: Int) {
  first = @model.start + distance + place.after_start
  flows = uneven_flows(place.extra_hours + 1, seed + 2)
  for at, flow in flows { @model.measured[(place.valley.name, first + at)] = flow }
  line = "MEASURE {place.valley.name} {hour_text(first)} {flows_text(flows)}"
  expect @refusal_of(line, "model") is none
}

fn Trial.retract(edit self, place: Place, distance: Int) {
  first = @model.start + distance + place.after_start
  last = first + place.extra_hours
  count = @model.measured.size
  for hour in first..=last { _ = @model.measured.swap_remove((place.valley.name, hour)) }
  refusal: Refusal? = if @model.measured.size == count { :no_reading } else { none }
  line = "RETRACT {place.valley.name} {hour_text(first)} {hour_text(last)}"
  expect @refusal_of(line, "model") == refusal
}

fn Trial.adjust(edit self, place: Place, action: Action) {
  @labels_used += 1
  (first, size) = (@model.start + place.after_start, place.extra_hours + 1)
  (label, author) = ("a{@labels_used}", forecaster_of(place.valley))
  @send_adjustment(Made { valley: place.valley.name, label, author, first, size, action })
}

// Sends a listed adjustment again, or one that's nearly the same.
fn Trial.resend(edit self, choice: Int, difference: Difference) {
  kept = @model.kept()
  if kept.is_empty() { return }
  var made = copy kept[choice % kept.size]
  match difference {
    :nothing => {}
    :author => if made.valley == "birch" {
      made.author = if made.author == "bo" { "cy" } else { "bo" }
    }
    :first => made.first += 1
    :size => {
      made.size += 1
      if made.action is :draw(flows) { made.action = :draw(flows + [0]) }
    }
    :amount => made.action = match made.action {
      :scale(factor) => :scale((factor - 1).abs())
      :move(hours) => :move(-hours)
      :draw(flows) => :draw(flows[..flows.size - 1] + [1])
    }
    :kind => made.action = if made.action is :move(_) { :scale(1) } else { :move(1) }
  }

  @send_adjustment(made)
}

fn Trial.send_adjustment(edit self, made: Made) {
  head = "{made.valley} {made.label} {hour_text(made.first)}"
  last = hour_text(made.first + made.size - 1)
  line = match made.action {
    :scale(factor) => "SCALE {head} {last} {units.thousandths_text(factor)}"
    :move(hours) => "SHIFT {head} {last} {hours}"
    :draw(flows) => "REDRAW {head} {flows_text(flows)}"
  }

  refusal = @model.refusal_of(made)
  expect @refusal_of(line, made.author) == refusal
  if refusal is none { @model.adjust(made) }
}

// In birch, it comes from a forecaster who didn't make the scale.
fn Trial.rescale(edit self, choice: Int, factor: Int) {
  kept = @model.kept()
  if kept.is_empty() { return }
  made = kept[choice % kept.size]
  author = if made.valley == "birch" { "cy" } else { "ann" }
  refusal = @model.refusal_of_rescale(made, factor)
  line = "RESCALE {made.valley} {made.label} {units.thousandths_text(factor)}"
  expect @refusal_of(line, author) == refusal
  if refusal is none { @model.rescale(made, factor, author) }
}

fn Trial.join(edit self, valley: ValleyName, fade: Int) {
  @model.join(valley.name, fade)
  expect @refusal_of("JOIN {valley.name} {fade}", forecaster_of(valley)) is none
}

// The adjustments that the server has to list, in its order.
fn Trial.listed(self) -> List<Made> { @model.kept().sorted_by(made => made.valley[..]) }

fn Trial.withdraw(edit self, choice: Int) {
  made = @model.kept().get(choice) else return
  position = @model.made.find(made) else panic("it came from that list")

  // A shift that has expired can't be withdrawn first, so only a listed one stands in the way.
  listed = @listed()
  is_moved = @model.made[position + 1..].any(later => {
    later.valley == made.valley
      and listed.has(later)
      and later.action is :move(_)
      and later.touched().any(hour => made.touched().has(hour))
  })

  refusal = @refusal_of("WITHDRAW {made.valley} {made.label}", made.author)
  if is_moved {
    expect refusal == :moved
  } else {
    expect refusal is none
    _ = @model.made.remove(position)
  }
}

// ## Comparing the two

fn Trial.catch_up(edit self) {
  @client.apply(@mirror.advance(@bench.state.revision, @bench.board))
  expect @client.inflows == @model.inflows()
  expect (@client.adjustments.values() + @client.joins.values()).sorted()
    == @answer("ADJUSTMENTS").sorted()

  @compare_flows()
  @compare_balance()
  @compare_adjustments()
  @compare_contributions()
}

// The lines of a reply before its OK.
fn Trial.answer(edit self, question: Str) -> List<Text> {
  var reply = @bench.ask(question)
  expect reply.pop() == "OK {@changes_made}"
  reply
}

fn Trial.series(self, keyword: Str, site: Str, flows: [Int]) -> Text {
  "{keyword} {site} {hour_text(@model.start)} {flows_text(flows)}"
}

fn cubic_meters(hourly_flows: Int) -> Text { units.thousandths_text(hourly_flows * 3_600) }

fn Trial.compare_flows(edit self) {
  expect @answer("INFLOWS") == @model.inflows().map((name, flows) => @series("INFLOW", name, flows))

  // Every hour whose water may still be in the river can be seen, and no other.
  (first, last) = (max(@model.start - @model.kept_hours(), 0), @model.end - 1)
  for valley in @model.names_of(:valley) {
    expect @answer("FLOWS {valley}") == @flow_lines(valley, @model.start, last)
    expect @answer(flows_question(valley, first, last)) == @flow_lines(valley, first, last)
    expect @bench.ask(flows_question(valley, first, last + 1)) fails :outside
    if first > 0 {
      expect @bench.ask(flows_question(valley, first - 1, last)) fails :outside
    }
  }
}

fn flows_question(valley: Str, first: Hour, last: Hour) -> Text {
  "FLOWS {valley} {hour_text(first)} {hour_text(last)}"
}

fn Trial.flow_lines(self, valley: Str, first: Hour, last: Hour) -> List<Text> {
  head = "{valley} {hour_text(first)}"
  readings = List.filled_by(last + 1 - first, at => {
    @model.measured.get((valley, first + at)).map(flow => flows_text([flow])) else "-"
  })

  [
    "FLOW {head} {flows_text(@model.flows(valley)[first..last + 1])}",
    "AUTOMATIC {head} {flows_text(@model.automatic(valley)[first..last + 1])}",
    "MEASURED {head} {readings.join(",")}",
  ]
}

fn Trial.compare_balance(edit self) {
  balance = "BALANCE at-start={cubic_meters(@model.in_river(@model.start))}"
    + " entered={cubic_meters(@model.entered())} left={cubic_meters(@model.left())}"
    + " at-end={cubic_meters(@model.in_river(@model.end))}"
  expect @answer("BALANCE") == [balance]
}

fn Trial.compare_adjustments(edit self) {
  listed = @listed()
  var expected = List<Text>()
  for at, made in listed {
    position = listed[..at + 1].count(other => other.valley == made.valley)
    change = match made.action {
      :scale(factor) => "scale {units.thousandths_text(factor)}"
      :move(hours) => "shift {hours}"
      :draw(_) => "redraw"
    }

    expected.push(
      "ADJUSTMENT {made.valley} {made.label} {position} {made.author} {@model.status(made)}"
        + " {hour_text(made.first)} {hour_text(made.first + made.size - 1)} {change}"
    )
  }

  for valley, fade in @model.fades {
    if fade > 0 { expected.push("JOIN {valley} {fade}") }
  }

  by_valley = expected.sorted_by(line => line.words().get(1) else panic("a line names its valley"))
  expect @answer("ADJUSTMENTS") == by_valley
}

fn Trial.compare_contributions(edit self) {
  listed = @listed()
  var parts = Map<Text, List<Text>>()
  for made in @model.made.sorted_by(each_made => each_made.valley[..]) {
    var effects = List<Text>()
    for name, added in @model.effect(made) {
      if listed.has(made) and @model.is_below(name, made.valley) {
        effects.push(@series("EFFECT", name, added))
        parts.get_or_insert(name, [])
          .push("PART {made.valley} {made.label} {cubic_meters(added.sum())}")
      } else {
        // The server may only leave out what makes no difference.
        expect added.all(flow => flow == 0)
      }
    }

    if listed.has(made) {
      expect @answer("EFFECT {made.valley} {made.label}") == effects
    }
  }

  inflows = @model.inflows()
  for valley in @model.names_of(:valley).filter(name => @model.fade(name) > 0) {
    var unjoined = copy @model
    unjoined.fades[valley] = 0
    for name, without in unjoined.inflows() {
      if not @model.is_below(name, valley) { continue }
      with_it = inflows.get(name) else panic("the reservoirs are the same")
      parts.get_or_insert(name, [])
        .push("JOINED {valley} {cubic_meters(with_it.sum() - without.sum())}")
    }
  }

  unadjusted = Model { ..@model, made: [], fades: Map() }.inflows()
  for name, inflow in inflows {
    base = unadjusted.get(name) else panic("the reservoirs are the same")
    expect @answer("CONTRIBUTIONS {name}")
      == ["BASE {cubic_meters(base.sum())}"]
        + (parts.get(name) else [])
        + ["TOTAL {cubic_meters(inflow.sum())}"]

    some_hours = "{hour_text(@model.start + 2)} {hour_text(@model.start + 8)}"
    expect @answer("CONTRIBUTIONS {name} {some_hours}").last()
      == "TOTAL {cubic_meters(inflow[2..9].sum())}"
  }
}

// ## The runs

fn Trial.on(description: Description) -> Trial {
  river = River(description) catch _ { panic("the river is valid") }
  Trial { bench: Bench.on(river), model: Model { sites: description.sites } }
}

fn Trial.take_step(edit self, step: Step) {
  match step {
    // Squaring gives both small moves and ones that leave adjustments, or a gap, far behind.
    :forecast(advance, extra_hours, seed) =>
      @forecast(advance * advance / 2, 12 + 2 * extra_hours, seed)
    :rerun(place, change) => @rerun(place, rerun_percents[change])
    :measure(place, distance, seed) => @measure(place, measuring_distances[distance], seed)
    :retract(place, distance) => @retract(place, measuring_distances[distance])
    :scale(place, factor) => @adjust(place, :scale(factors[factor]))
    :shift(place, hours, is_later) =>
      @adjust(place, :move(if is_later { hours + 1 } else { -hours - 1 }))
    :redraw(place, seed) =>
      @adjust(place, :draw(uneven_flows(place.extra_hours + 1, Int(seed) + 3)))
    :resend(choice, difference) => @resend(choice, difference)
    :rescale(choice, factor) => @rescale(choice, factors[factor])
    :withdraw(choice) => @withdraw(choice)
    :join(valley, fade) => @join(valley, fades[fade])
    :catch_up => @catch_up()
  }
}

fn play(description: Description, steps: Steps) {
  var trial = Trial.on(description)
  trial.forecast(0, 20, 0)
  for step in steps { trial.take_step(step) }
  trial.catch_up()
}

test "the desk matches the model, however many revisions a mirror skips" (steps: Steps) {
  set_time_limit(120s)
  play(helpers.description_in(helpers.example_file), steps)
}

test "the desk matches the model on any river, however slow, and whatever its weights" (
  links: [Link; 5],
  steps: Steps,
) {
  set_time_limit(120s)
  play(river_of(links), steps)
}

// In the runs above, few joins meet a reading and then a fresh forecast. Here most of them do.
data Day { reading: Place, other: Step, advance: Small, extra_hours: Small, seed: u8 }
type Days = List<Day> where it.size <= 24

test "the desk matches the model in joined valleys that are measured day after day" (
  links: [Link; 5],
  days: Days,
) {
  set_time_limit(120s)
  var steps: List<Step> = [:join(:alder, 0), :join(:birch, 5)]  // These fade in 72 and 9 hours.
  for day in days {
    steps.extend([
      :measure(day.reading, 0, day.seed),
      day.other,
      :forecast(day.advance, day.extra_hours, day.seed),
      :catch_up,
    ])
  }

  play(river_of(links), steps)
}

// Here one long run is scaled and measured, and short ones follow it while the fade keeps changing.
data Turn { other: Step, advance: Small, fade: Small }
type Turns = List<Turn> where it.size <= 8

test "the desk matches the model when a fade is lengthened after adjustments were dropped" (
  scaled: Place,
  seed: u8,
  turns: Turns,
) {
  set_time_limit(120s)
  var trial = Trial.on(helpers.description_in(helpers.example_file))
  trial.forecast(0, 80, 0)
  for step in [Step.scale(scaled, 0), :measure(scaled, 3, seed)] { trial.take_step(step) }
  for turn in turns {
    trial.take_step(turn.other)
    trial.forecast(6 * turn.advance, 9, seed)
    trial.join(scaled.valley, fades[turn.fade])
    trial.catch_up()
  }
}

// Here a scale is rescaled after each step, so that it meets shifts, readings and joins.
data Round { other: Step, factor: Small }
type Rounds = List<Round> where it.size <= 24

test "the desk matches the model while a scale under a shift is rescaled again and again" (
  scaled: Place,
  shifted: Place,
  hours: Small,
  is_later: Bool,
  rounds: Rounds,
) {
  set_time_limit(120s)
  var steps: List<Step> = [
    :scale(scaled, 0),
    :shift(Place { ..shifted, valley: scaled.valley }, hours, is_later),
  ]
  for round in rounds { steps.extend([round.other, :rescale(0, round.factor)]) }
  play(helpers.description_in(helpers.example_file), steps)
}

// Here each step is followed by a run that's only a little different, so flags come and go.
data Drift { other: Step, place: Place, change: Small }
type Drifts = List<Drift> where it.size <= 16

test "the desk matches the model while the automatic flows drift from each adjustment's basis, and back" (
  places: [Place; 3],
  drifts: Drifts,
) {
  set_time_limit(120s)
  var steps: List<Step> = [:scale(places[0], 0), :shift(places[1], 1, true), :redraw(places[2], 0)]
  for drift in drifts {
    steps.extend([drift.other, :rerun(drift.place, drift.change), :catch_up])
  }

  play(helpers.description_in(helpers.example_file), steps)
}
