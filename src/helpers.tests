// What several modules' tests share.
import json
import ./board { Board }
import ./commands
import ./protocol
import ./queries
import ./refusal { Refusal }
import ./river { Description, River }
import ./state { State }
import ./units { Name }

// alder ── high-dam ─┐
//           birch ── fork ── low-dam
pub const example_file: [u8] = embed "../example/river.json"

pub fn description_in(file: [u8]) -> Description {
  json.decode_strict<Description>(file) catch _ { panic("the file is valid") }
}

fn river_in(file: [u8]) -> River {
  River(description_in(file)) catch _ { panic("the river is valid") }
}

pub fn example_river() -> River { river_in(example_file) }

// The same with delays of 50 hours in place of 1, so alder's water takes up to 103 hours to leave.
pub fn slow_river() -> River { river_in(example_file.replace(`"delay": 1`, `"delay": 50`)) }

// The last quarter of alder's water takes all of the 240 hours that are allowed.
pub fn slowest_river() -> River {
  river_in(
    `{"feeds": ["model"], "sites": [`
      + `{"name": "alder", "kind": "valley", "forecasters": ["ann"], "to": "dam",`
      + ` "reach": {"delay": 239, "weights": [3, 1]}},`
      + `{"name": "birch", "kind": "valley", "to": "dam"}, {"name": "dam", "kind": "reservoir"}]}`
  )
}

// A river, with the clock standing at 2026-06-01T00.
pub type Bench { pub river: River, pub state: State, pub board: Frozen<Board>? = none }

pub fn Bench.on(take river: River) -> Bench { Bench { river, state: State() } }

pub fn Bench.new() -> Bench { Bench.on(example_river()) }

// Returns the lines of the reply, or fails with the refusal.
pub fn Bench.ask(edit self, line: Str, user: Name = "model") -> List<Text> {
  now = units.read_hour("2026-06-01T00") else panic("that's an hour")
  var draft = copy @state
  reply = match protocol.parse(line) {
    :query(query) => queries.run(draft, @river, @board else fail Refusal.no_forecast, query)
    :command(command) => commands.run(edit draft, @river, user, now, command)
    :watch => panic("only a connection can watch")
  }

  @state = draft
  @board = Board.of(@state, @river, @board)
  reply.lines().map(reply_line => Text(reply_line))
}

pub fn Bench.tell(edit self, line: Str, user: Name = "model") { _ = @ask(line, user) }

// A valley's flows in the window, as they're written.
pub fn Bench.flows(edit self, valley: Str) -> Text { last_word(@ask("FLOWS {valley}")[0]) }

// A reservoir's inflows in the window, as they're written.
pub fn Bench.inflow(edit self, reservoir: Str) -> Text {
  lines = @ask("INFLOWS").filter(line => line.starts_with("INFLOW {reservoir} "))
  last_word(lines[0])
}

fn last_word(line: Str) -> Text {
  line.cut_last(' ').1 else panic("the line has several words")
}

// ## Forecasts

// The request that forecasts these flows in alder, and a steady flow in birch.
pub fn forecast(first: Str, alder: Str, birch: Int = 0) -> Text {
  "FORECAST {first} alder={alder} birch={steady(birch, alder.split(',').count())}"
}

pub fn steady(flow: Int, hours: Size) -> Text { List.filled(hours, "{flow}").join(",") }

// A flood in alder that rises from a steady flow, and is slow to recede.
pub fn slow_flood(birch: Int = 0) -> Text {
  forecast("2026-05-01T00", "10,10,40,100,70,50,40,30,20,20,20,20", birch)
}

fn bench_with(first_forecast: Str) -> Bench {
  var bench = Bench()
  bench.tell(first_forecast)
  bench
}

// A bench whose first forecast has a short flood in alder.
pub fn bench_with_flood() -> Bench {
  bench_with(forecast("2026-05-01T00", "0,40,80,40,0,0,0,0", birch: 2))
}

pub fn bench_with_slow_flood(birch: Int = 0) -> Bench { bench_with(slow_flood(birch)) }
