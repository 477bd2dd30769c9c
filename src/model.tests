// A plain model of the desk, written from README.md and NOTES.md. It forgets no adjustment, and
// nothing else until a JOIN. It routes every hour since hour 0, and calls none of the server's
// code. Its flows are in liters per second.
import ./refusal { Refusal }
import ./river { Site }

const flow_limit = 1_000_000_000

pub type Action = scale(thousandths: Int) | move(hours: Int) | draw(List<Int>)

pub data Made { valley: Text, label: Text, author: Text, first: Int, size: Int, action: Action }

pub fn Made.touched(self) -> List<Int> {
  offset = if @action is :move(hours) { hours } else { 0 }
  List.filled_by(@size + offset.abs(), at => min(@first, @first + offset) + at)
}

// The window is `start..end`.
pub data Model {
  sites: List<Site>,
  start: Int = 100,
  end: Int = 100,
  forecast: Map<(Text, Int), Int> = Map(),
  measured: Map<(Text, Int), Int> = Map(),
  made: List<Made> = [],
  fades: Map<Text, Int> = Map(),
  runs: Map<(Text, Int), Int> = Map(),  // Which forecast each hour came from.

  // By valley and label, all of the valley's automatic flows when it was made or last rescaled.
  made_on: Map<(Text, Text), List<Int>> = Map(),

  // What fresh forecasts have dropped, which mustn't make any difference to what desks see.
  dropped: List<Made> = [],
  cut_offs: Map<Text, List<Int>> = Map(),

  // Nor must older forecasts and readings than this, until a JOIN.
  kept_from: Map<Text, Int> = Map(),
}

// ## A valley's flows

fn scaled(flow: Int, thousandths: Int) -> Int {
  flow.mul_div(thousandths, 1_000, :half_up) else panic("flows are far smaller than that")
}

// The chosen hours replace those where they land, and the other touched hours hold one of them.
fn shift<T: Copy>(edit hourly: List<T>, made: Made, hours: Int) {
  chosen = copy hourly[made.first..made.first + made.size]
  held = if hours > 0 { chosen[0] } else { chosen[chosen.size - 1] }
  for hour in made.touched() { hourly[hour] = held }
  for at, moved in chosen { hourly[made.first + hours + at] = moved }
}

pub fn Model.automatic(self, valley: Str) -> List<Int> {
  List.filled_by(@end, hour => @forecast.get((valley, hour)) else 0)
}

fn Model.adjusted(self, valley: Str) -> List<Int> {
  var flows = @automatic(valley)
  for made in @made.filter(each_made => each_made.valley == valley) {
    (first, end) = (made.first, made.first + made.size)
    match made.action {
      :scale(factor) => for hour in first..end {
        flows[hour] = min(scaled(flows[hour], factor), flow_limit)
      }
      :draw(drawn) => for at, flow in drawn { flows[first + at] = flow }
      :move(hours) => shift(edit flows, made, hours)
    }
  }

  flows
}

pub fn Model.flows(self, valley: Str) -> List<Int> {
  (adjusted, fade) = (@adjusted(valley), @fade(valley))
  var flows = copy adjusted
  for hour in 0..@end {
    reading = @measured.get((valley, hour)) else continue
    flows[hour] = reading
    if @cut_offs.get(valley) is some(cut_offs) and cut_offs.any(cut_off => hour < cut_off) {
      continue
    }

    gap = reading - adjusted[hour]
    for later in hour + 1..min(hour + fade, @end) {
      if @measured.has((valley, later)) { break }
      if not @are_alike(valley, hour, later) { continue }
      added = gap.sign() * (gap.abs() * (hour + fade - later)).floor_div(fade)
      flows[later] = min(max(adjusted[later] + added, 0), flow_limit)
    }
  }

  flows
}

pub fn Model.fade(self, valley: Str) -> Int { @fades.get(valley) else 0 }

fn Model.are_alike(self, valley: Str, a: Int, b: Int) -> Bool {
  @runs.has((valley, a))
    and @runs.get((valley, a)) == @runs.get((valley, b))
    and @touching(valley, a) == @touching(valley, b)
}

fn Model.touching(self, valley: Str, hour: Int) -> List<Made> {
  @made.filter(made => made.valley == valley and made.touched().has(hour))
}

// ## The river

pub fn Model.names_of(self, kind: river.Kind) -> List<Text> {
  @sites.filter(site => site.kind == kind).map(site => Text(site.name))
}

// The site itself, and then each one that its water passes.
fn Model.path(self, name: Str) -> List<Site> {
  site = @sites.first_where(each_site => each_site.name == name) else panic("no such site")
  below = if site.to is some(next) { @path(next) } else { List<Site>() }
  [site] + below
}

// Some water on its way down one reach.
data Parcel { leaves: Int, arrives: Int, water: Int }

fn parcels_below(site: Site, flows: [Int]) -> List<Parcel> {
  weights = site.reach.weights
  var parcels = List<Parcel>()
  for hour, flow in flows {
    if flow == 0 { continue }
    var sent = 0
    for lag in 0..weights.size {
      water = flow * weights[..lag + 1].sum() / weights.sum() - sent
      parcels.push(Parcel { leaves: hour, arrives: hour + site.reach.delay + lag, water })
      sent += water
    }
  }

  parcels
}

// One valley's water at each site on its path, from hour 0.
fn Model.routed(self, valley: Str) -> List<(Site, List<Int>)> {
  var routed = List<(Site, List<Int>)>(), flows = @flows(valley)
  for site in @path(valley) {
    parcels = parcels_below(site, flows)
    routed.push((site, replace(edit flows, List.filled(@end, 0))))
    for parcel in parcels {
      if parcel.arrives < @end { flows[parcel.arrives] += parcel.water }
    }
  }

  routed
}

pub fn Model.inflows(self) -> Map<Text, List<Int>> {
  var inflows = Map.of(@names_of(:reservoir), name => (name, List.filled(@end - @start, 0)))
  for valley in @names_of(:valley) {
    for (site, flows) in @routed(valley) {
      edit inflow = inflows.get(site.name) else continue
      for at, flow in flows[@start..] { inflow[at] += flow }
    }
  }

  inflows
}

pub fn Model.is_below(self, site: Str, valley: Str) -> Bool {
  @path(valley).any(passed => passed.name == site)
}

// The water that's partway down a reach as `hour` begins. It's counted, where the server takes the
// difference between what entered and what left.
pub fn Model.in_river(self, hour: Int) -> Int {
  @names_of(:valley)
    .flat_map(valley => @routed(valley))
    .flat_map(((site, flows)) => parcels_below(site, flows))
    .filter(parcel => parcel.leaves < hour <= parcel.arrives)
    .sum(parcel => parcel.water)
}

pub fn Model.entered(self) -> Int {
  @names_of(:valley).sum(valley => @flows(valley)[@start..].sum())
}

pub fn Model.left(self) -> Int {
  @names_of(:valley)
    .flat_map(valley => @routed(valley))
    .sum(((site, flows)) => if site.to is none { flows[@start..].sum() } else { 0 })
}

// ## Adjustments

// What one adjustment adds to those before it, at every reservoir.
pub fn Model.effect(self, made: Made) -> Map<Text, List<Int>> {
  position = @made.find(made) else panic("no such adjustment")
  before = Model { ..self, made: @made[..position], fades: Map() }.inflows()
  var added = Model { ..self, made: @made[..position + 1], fades: Map() }.inflows()
  for name, inflow in before {
    edit difference = added.get(name) else panic("the reservoirs are the same")
    for at, flow in inflow { difference[at] -= flow }
  }

  added
}

fn Model.is_contradicted(self, made: Made) -> Bool {
  adjusted = @adjusted(made.valley)
  var adjusted_miss = 0, automatic_miss = 0, readings = 0
  for hour in made.touched() {
    reading = @measured.get((made.valley, hour)) else continue
    if hour < @start - 24 { continue }
    adjusted_miss += (reading - adjusted[hour]).abs()
    automatic_miss += (reading - (@forecast.get((made.valley, hour)) else 0)).abs()
    readings += reading
  }

  10 * adjusted_miss > 10 * automatic_miss + readings
}

fn Model.is_outdated(self, made: Made) -> Bool {
  then = @made_on.get((made.valley, made.label)) else panic("no such adjustment")
  now = @automatic(made.valley)
  var highest = 0, furthest = 0
  for hour in made.touched() {
    highest = max(highest, then[hour])
    furthest = max(furthest, (now[hour] - then[hour]).abs())
  }

  4 * furthest > highest
}

fn Model.is_overtaken(self, made: Made) -> Bool {
  made.touched().all(hour => @measured.has((made.valley, hour)))
}

pub fn Model.status(self, made: Made) -> Text {
  is_partly_measured = made.touched().any(hour => @measured.has((made.valley, hour)))
  if @is_overtaken(made) { return "overtaken" }
  if is_partly_measured and @is_contradicted(made) { return "contradicted" }
  if @is_outdated(made) { return "outdated" }
  if is_partly_measured { "partly_overtaken" } else { "live" }
}

pub fn Model.adjust(edit self, made: Made) {
  @made.push(made)
  @made_on[(made.valley, made.label)] = @automatic(made.valley)
}

pub fn Model.refusal_of(self, made: Made) -> Refusal? {
  for other in @kept() {
    if (other.valley, other.label) != (made.valley, made.label) { continue }
    return if other == made { :exists } else { :label_taken }
  }

  if not made.touched().all(hour => @start <= hour < @end) { return :outside }
  if @is_overtaken(made) { return :measured }
  :scale(factor) = made.action else return none
  flows = @adjusted(made.valley)
  if made.touched().any(hour => scaled(flows[hour], factor) > flow_limit) { return :too_large }

  none
}

// From then on, it's as if `author` had made it with this factor, except for its basis.
pub fn Model.rescale(edit self, made: Made, thousandths: Int, author: Str) {
  position = @made.find(made) else panic("no such adjustment")
  @made[position] = Made { ..made, author, action: :scale(thousandths) }
  @made_on[(made.valley, made.label)] = @automatic(made.valley)
}

pub fn Model.refusal_of_rescale(self, made: Made, thousandths: Int) -> Refusal? {
  if made.action is not :scale(_) { return :not_a_scale }
  if @is_overtaken(made) { return :measured }

  listed = Model { ..self, made: @kept() }
  position = listed.made.find(made) else panic("no such adjustment")
  below = Model { ..self, made: listed.made[..position] }.adjusted(made.valley)
  if made.touched().any(hour => scaled(below[hour], thousandths) > flow_limit) { return :too_large }

  var rescaled = copy listed
  rescaled.rescale(made, thousandths, made.author)
  (before, after) = (listed.flows(made.valley), rescaled.flows(made.valley))
  last = made.first + made.size - 1
  for hour in 0..@end {
    may_change = made.touched().has(hour) or 0 < hour - last < @fade(made.valley)
    if before[hour] != after[hour] and not may_change { return :moved }
  }

  none
}

// ## What's kept

// The adjustments that the server has to list still.
pub fn Model.kept(self) -> List<Made> { @made.filter(made => not @dropped.has(made)) }

// The river's longest travel time, or 24 hours if that's more.
pub fn Model.kept_hours(self) -> Int {
  var longest = 24
  for valley in @names_of(:valley) {
    travel_hours = @path(valley).sum(site => site.reach.delay + site.reach.weights.size - 1)
    longest = max(longest, travel_hours)
  }

  longest
}

// Call this after each forecast.
pub fn Model.note_what_is_dropped(edit self) {
  kept_hours = @kept_hours()
  for valley in @names_of(:valley) {
    start = @start - @fade(valley)
    bearing = Model { ..self, made: @kept() }.still_bearing(valley, max(start - kept_hours, 0))
    gone = @kept().filter(made => made.valley == valley and not bearing.has(made))
    @dropped.extend(gone)
    if not gone.is_empty() { @cut_offs.get_or_insert(valley, []).push(start - kept_hours) }

    oldest = min(start - 240, bearing.flat_map(made => made.touched()).min() else start)
    @kept_from[valley] = max(oldest, @kept_from.get(valley) else 0)
  }
}

// A JOIN brings back no forecast or reading that was dropped.
pub fn Model.join(edit self, valley: Str, fade: Int) {
  @fades[valley] = fade
  for hour in 0..(@kept_from.get(valley) else 0) {
    _ = @forecast.swap_remove((valley, hour))
    _ = @runs.swap_remove((valley, hour))
    _ = @measured.swap_remove((valley, hour))
  }
}

// The adjustments that acted on water which is now in `hour` or later, or would be if the newest
// few were withdrawn. Each hour's water carries the labels of those that have touched it.
pub fn Model.still_bearing(self, valley: Str, hour: Int) -> List<Made> {
  own = @made.filter(made => made.valley == valley)
  var waters = List.filled(@end, List<Text>()), bearing = Set<Text>()
  for made in own {
    for touched in made.touched() { waters[touched].push(made.label) }
    if made.action is :move(hours) { shift(edit waters, made, hours) }
    for labels in waters[hour..] { bearing.extend(labels) }
  }

  own.filter(made => bearing.has(made.label))
}
