// These tests run the real main on a simulated network, disk and clock.
import tasks
import time
import server/scenarios {
  checkpoint, move_clock, power_loss, send_sigterm, set_disk_fault, start, wait, write_bytes,
}
import ./helpers { example_file, forecast, slow_flood, steady }

with scenarios

fn token_of(user: Str) -> Text { "{user}-0123456789abcdef" }

fn with_server(scenario: fn()) { with_saved_files([], scenario) }

fn with_saved_files(saved: [(Str, [u8])], scenario: fn()) {
  tokens = ["model", "ann", "bo", "cy"].map(user => "{user}:{token_of(user)}").join(",")
  scenarios.run(
    main,
    settings: ["--listen", "127.0.0.1:8090", "--river", "river.json", "TOKENS={tokens}"],
    files: [
      ("river.json", example_file),
      ("renamed.json", example_file.replace("birch", "cedar")),
      ("slow.json", example_file.replace(`"delay": 1`, `"delay": 50`)),
      ("twins.json", example_file.replace("birch", "alder")),
    ] + saved,
    scenario,
  )
}

// Sends a line on the named connection, which stays open, and returns what comes back.
fn send(connection: Str, line: Str) -> Text {
  write_bytes(connection, "{line}\n", 10s).bytes().utf8_lossy().trim_end()
}

fn receive(connection: Str) -> Text {
  write_bytes(connection, "", 1s).bytes().utf8_lossy().trim_end()
}

fn sign_in_as(user: Str, connection: Str) {
  expect send(connection, "LOGIN {token_of(user)}") == "OK {user}"
}

// Gives each user a connection, under their own name.
fn sign_in(users: [Str]) {
  for user in users { sign_in_as(user, user) }
}

// The disk is sound once the power is back. Connections from before are dead, so use new names.
fn restart_after_power_loss() {
  power_loss()
  set_disk_fault(:ok)
  start([])
}

fn restart_with(river_file: Str) { start(["--listen", "127.0.0.1:8090", "--river", river_file]) }

fn set_clock(to: Str) {
  move_clock((time.parse(to) else panic("not a time")) - Clock.now())
}

fn alder_flow(connection: Str) -> Text {
  send(connection, "FLOWS alder").words().get(3) else panic("a FLOW line has four words")
}

fn high_dam_inflow(connection: Str) -> Text {
  send(connection, "INFLOWS").words().get(3) else panic("an INFLOW line has four words")
}

// Each adjustment's label and status.
fn statuses(connection: Str) -> List<Text> {
  send(connection, "ADJUSTMENTS").lines().filter_map(line => match line.words().list() {
    ["ADJUSTMENT", _, label, _, _, status, ..] => some("{label} {status}")
    else => none
  })
}

// ## Connections, the clock and starting up

test "a confirmed forecast survives a power failure" {
  with_server(() => {
    sign_in(["model"])
    expect send("model", "FORECAST 2026-05-01T00 alder=1,2.5 birch=3,4") == "OK 1"
    restart_after_power_loss()
    sign_in(["ann"])
    expect send("ann", "FLOWS alder") == """
      FLOW alder 2026-05-01T00 1,2.5
      AUTOMATIC alder 2026-05-01T00 1,2.5
      MEASURED alder 2026-05-01T00 -,-
      OK 1
      """
  })
}

test "a line that isn't a command closes the connection, and the lines after it aren't run" {
  with_server(() => {
    sign_in(["model", "ann"])
    reply = write_bytes("model", "HELLO\nFORECAST 2026-05-01T00 alder=1 birch=1\n", 1s)
    expect reply.bytes() == "ERR unknown_command that isn't a command\n"
    expect reply.is_closed()
    expect send("ann", "FLOWS alder") == "ERR no_forecast no forecast has arrived yet"
  })
}

test "a client without a good token is turned away" {
  with_server(() => {
    unsigned = write_bytes("stranger", "INFLOWS\n", 1s)
    expect unsigned.bytes() == "ERR not_signed_in begin with LOGIN and your token\n"
    expect unsigned.is_closed()

    guessed = write_bytes("guesser", "LOGIN ann\nINFLOWS\n", 1s)
    expect guessed.bytes() == "ERR bad_token that token isn't known\n"
    expect guessed.is_closed()
  })
}

test "only a feed may send a forecast, or a line that long" {
  with_server(() => {
    sign_in(["model", "ann"])
    line = "FORECAST 2026-05-01T00 alder=1 birch=1"
    expect send("ann", line).starts_with("ERR not_a_feed ")
    expect send("ann", line.pad_end(9_000)) == "ERR too_long the line is too long"
    expect send("model", line.pad_end(9_000)) == "OK 1"
  })
}

test "a blank line keeps a connection open" {
  with_server(() => {
    sign_in(["model"])
    for _ in 0..2 {
      wait(8m)
      expect send("model", "") == ""
    }

    expect send("model", "MEASURE alder 2026-05-01T00 1") == "OK 1"
  })
}

test "a silent connection is closed after ten minutes" {
  with_server(() => {
    sign_in(["ann"])
    wait(11m)
    expect write_bytes("ann", "", 1s).is_closed()
  })
}

test "a desk's line has room for the longest redraw" {
  with_server(() => {
    sign_in(["model", "ann"])
    flows = List.filled(384, "999999.999").join(",")
    expect send("model", "FORECAST 2026-05-01T00 alder={flows} birch={flows}") == "OK 1"
    expect send("ann", "REDRAW alder {"x".repeat(32)} 2026-05-01T00 {flows}") == "OK 2"
  })
}

// The simulated clock starts just after 2027-03-01T09.
test "the server's own clock says which hours are in the future" {
  with_server(() => {
    sign_in(["model"])
    expect send("model", "MEASURE alder 2027-03-01T09 1") == "OK 1"
    expect send("model", "MEASURE alder 2027-03-01T10 1").starts_with("ERR future ")
  })
}

test "a run that's dated over three hours ahead is refused, so it can't shut out the real one" {
  with_server(() => {
    set_clock("2026-05-01T00:59:00Z")
    sign_in(["model"])
    expect send("model", slow_flood()) == "OK 1"
    for first in ["2026-05-02T00", "2026-05-01T04"] {
      expect send("model", forecast(first, "5", birch: 2)).starts_with("ERR future ")
    }

    expect send("model", forecast("2026-05-01T00", "5", birch: 2)) == "OK 2"
    expect send("model", forecast("2026-05-01T03", "5", birch: 2)) == "OK 3"
  })
}

test "a new valley is dry until it's forecast, and one that was left out loses nothing" {
  with_server(() => {
    sign_in(["model"])
    expect send("model", "FORECAST 2026-05-01T00 alder=1,2 birch=3,4") == "OK 1"
    restart_with("renamed.json")
    sign_in(["bo"])
    expect send("bo", "FLOWS cedar").starts_with("FLOW cedar 2026-05-01T00 0,0\n")
    expect send("bo", "REDRAW cedar x 2026-05-01T00 5").starts_with("ERR outside ")

    restart_with("river.json")
    sign_in(["cy"])
    expect send("cy", "FLOWS birch").starts_with("FLOW birch 2026-05-01T00 3,4\n")
  })
}

test "a steady river stays steady when the river file's delays are lengthened" {
  with_server(() => {
    sign_in(["model"])
    (tens, twelves) = (steady(10, 120), steady(12, 120))
    expect send("model", "FORECAST 2026-05-01T00 alder={tens} birch={tens}") == "OK 1"
    expect send("model", "MEASURE alder 2026-05-01T00 {twelves}") == "OK 2"
    expect send("model", "FORECAST 2026-05-06T00 alder=12,12 birch=10,10") == "OK 3"
    restart_with("slow.json")
    sign_in(["ann"])
    expect send("ann", "INFLOWS") == """
      INFLOW high-dam 2026-05-06T00 12,12
      INFLOW low-dam 2026-05-06T00 22,22
      OK 3
      """
  })
}

test "the server won't start on a flawed river, and says which site is wrong" {
  with_server(() => {
    send_sigterm()
    since = checkpoint()
    restart_with("twins.json")
    expect since.exit_codes() == [2]
    expect since.was_logged("alder") and since.was_logged("another site has the same name")
  })
}

test "the server won't start if a token's owner has no valid name" {
  with_server(() => {
    send_sigterm()
    since = checkpoint()
    start(["TOKENS=Ann:{token_of("ann")}"])
    expect since.exit_codes() == [2]
    expect since.was_logged("a name is 1 to 32") and not since.was_logged(token_of("ann"))
  })
}

// ## Watching

const flood = "FORECAST 2026-05-01T00 alder=80,0,0,0,0 birch=2,2,2,2,2"

test "a desk gets the whole board, and then just what each change does to it" {
  with_server(() => {
    sign_in(["model", "ann", "bo"])
    expect send("ann", "WATCH") == "OK 0\nUPDATE 0\nEND"
    expect send("model", flood) == "OK 1"
    expect receive("ann") == """
      UPDATE 1
      WINDOW 2026-05-01T00 5
      INFLOW high-dam 2026-05-01T00 0,20,40,20,0
      INFLOW low-dam 2026-05-01T00 0,1,12,32,32
      END
      """

    expect send("bo", "REDRAW birch shower 2026-05-01T01 12") == "OK 2"
    expect receive("ann") == """
      UPDATE 2
      INFLOW low-dam 2026-05-01T02 17,37
      ADJUSTMENT birch shower 1 bo live 2026-05-01T01 2026-05-01T01 redraw
      END
      """

    expect send("model", "MEASURE birch 2026-05-01T01 12") == "OK 3"
    expect receive("ann") == """
      UPDATE 3
      ADJUSTMENT birch shower 1 bo overtaken 2026-05-01T01 2026-05-01T01 redraw
      END
      """

    expect send("bo", "WITHDRAW birch shower") == "OK 4"
    expect receive("ann") == "UPDATE 4\nGONE birch shower\nEND"
  })
}

test "a watching desk gets its own edit's reply, and then the update" {
  with_server(() => {
    sign_in(["model", "ann"])
    expect send("model", flood) == "OK 1"
    snapshot = send("ann", "WATCH")
    expect send("ann", "WATCH") == snapshot
    expect send("ann", "WITHDRAW birch x") == "ERR not_yours you don't look after that valley"
    expect send("ann", "SCALE alder drier 2026-05-01T00 2026-05-01T00 0.5") == """
      OK 2
      UPDATE 2
      INFLOW high-dam 2026-05-01T01 10,20,10
      INFLOW low-dam 2026-05-01T02 7,17,17
      ADJUSTMENT alder drier 1 ann live 2026-05-01T00 2026-05-01T00 scale 0.5
      END
      """
  })
}

test "a desk gets a new factor and its inflows in one update, and they outlast a repeat and a restart" {
  with_server(() => {
    sign_in(["model", "ann", "bo"])
    expect send("model", slow_flood()) == "OK 1"
    expect send("ann", "SCALE alder wet 2026-05-01T02 2026-05-01T04 1.5") == "OK 2"
    _ = send("bo", "WATCH")
    expect send("ann", "RESCALE alder wet 1.2") == "OK 3"
    flow = "10,10,48,120,84,50,40,30,20,20,20,20"
    expect alder_flow("ann") == flow
    expect receive("bo") == """
      UPDATE 3
      INFLOW high-dam 2026-05-01T03 19.5,56.5,93,84.5,56
      INFLOW low-dam 2026-05-01T04 13.5,38,74.75,88.75,70.25,48
      ADJUSTMENT alder wet 1 ann live 2026-05-01T02 2026-05-01T04 scale 1.2
      END
      """

    expect send("bo", "INFLOWS").lines()[0]
      == "INFLOW high-dam 2026-05-01T00 0,2.5,7.5,19.5,56.5,93,84.5,56,40,30,22.5,20"

    expect send("ann", "RESCALE alder wet 1.2") == "OK 4"
    expect receive("bo") == "UPDATE 4\nEND"
    expect alder_flow("ann") == flow
    restart_after_power_loss()
    sign_in(["cy"])
    expect alder_flow("cy") == flow
  })
}

test "desks are warned of a flood that didn't come early, until the gauge is corrected" {
  with_server(() => {
    sign_in(["model", "ann", "bo"])
    expect send("model", slow_flood()) == "OK 1"
    expect send("ann", "SHIFT alder early 2026-05-01T02 2026-05-01T06 -2") == "OK 2"
    _ = send("bo", "WATCH")
    expect send("model", "MEASURE alder 2026-05-01T00 10,10,40") == "OK 3"
    warning = "ADJUSTMENT alder early 1 ann contradicted 2026-05-01T02 2026-05-01T06 shift -2"
    flow = "FLOW alder 2026-05-01T00 10,10,40,50,40,40,40,30,20,20,20,20\n"
    expect receive("bo").ends_with("\n{warning}\nEND")
    expect send("ann", "FLOWS alder").starts_with(flow)

    restart_after_power_loss()
    sign_in_as("model", connection: "gauge")
    sign_in(["cy"])
    expect send("cy", "FLOWS alder").starts_with(flow)
    expect send("cy", "ADJUSTMENTS") == "{warning}\nOK 3"
    expect send("cy", "WATCH").ends_with("\n{warning}\nEND")

    expect send("gauge", "MEASURE alder 2026-05-01T00 40,100,70") == "OK 4"
    expect receive("cy").ends_with("\n{warning.replace("contradicted", "partly_overtaken")}\nEND")
  })
}

const sharp_flood = forecast("2026-05-01T00", "10,10,40,100,40,10,10,10,10,10,10,10", birch: 2)
const later_flood = forecast("2026-05-01T00", "10,10,10,10,10,10,40,100,40,10,10,10", birch: 2)
const late_shift = "SHIFT alder late 2026-05-01T01 2026-05-01T05 4"

fn late_notice(status: Str) -> Text {
  "ADJUSTMENT alder late 1 ann {status} 2026-05-01T01 2026-05-01T05 shift 4"
}

test "desks are warned when a fresh run moves the flood that a shift had put off" {
  with_server(() => {
    sign_in(["model", "ann", "bo"])
    expect send("model", sharp_flood) == "OK 1"
    expect send("ann", late_shift) == "OK 2"
    _ = send("bo", "WATCH")
    expect send("model", later_flood) == "OK 3"
    expect alder_flow("ann") == "10,10,10,10,10,10,10,10,10,10,10,10"
    update = receive("bo")
    expect update.starts_with("UPDATE 3\n") and update.ends_with("\n{late_notice("outdated")}\nEND")

    restart_after_power_loss()
    sign_in_as("model", connection: "feed")
    sign_in(["cy"])
    expect send("cy", "WATCH").ends_with("\n{late_notice("outdated")}\nEND")
    for (request, status) in [(sharp_flood, "live"), (later_flood, "outdated")] {
      expect send("feed", request).starts_with("OK ")
      expect receive("cy").ends_with("\n{late_notice(status)}\nEND")
    }

    for (readings, status) in [
      ("2026-05-01T00 10,10,10,10,10,10", "outdated"),
      ("2026-05-01T06 40", "contradicted"),
      ("2026-05-01T07 100,40,10", "overtaken"),
    ] {
      expect send("feed", "MEASURE alder {readings}").starts_with("OK ")
      expect send("feed", "ADJUSTMENTS").lines()[0] == late_notice(status)
    }
  })
}

test "only a confirmed rescale takes a new basis, which is that scale's alone and outlasts a restart" {
  with_server(() => {
    sign_in(["model", "ann"])
    expect send("model", slow_flood(birch: 2)) == "OK 1"
    expect send("ann", "SCALE alder wet 2026-05-01T02 2026-05-01T04 1.5") == "OK 2"
    expect send("ann", "SHIFT alder late 2026-05-01T02 2026-05-01T04 1") == "OK 3"
    expect send("model", forecast("2026-05-01T03", "200", birch: 2)) == "OK 4"
    expect send("ann", "RESCALE alder wet 2").starts_with("ERR moved ")
    expect statuses("ann") == ["wet outdated", "late outdated"]
    expect send("ann", "RESCALE alder wet 1.5") == "OK 5"

    restart_after_power_loss()
    sign_in_as("model", connection: "feed")
    expect statuses("feed") == ["wet live", "late outdated"]
    expect send("feed", forecast("2026-05-01T03", "100", birch: 2)) == "OK 6"
    expect statuses("feed") == ["wet outdated", "late live"]
  })
}

test "a desk may listen for hours, and doesn't hold up a shutdown" {
  with_server(() => {
    sign_in(["ann"])
    _ = send("ann", "WATCH")
    wait(3h, jumps: 10)
    sign_in(["model"])
    expect send("model", flood) == "OK 1"
    expect receive("ann").starts_with("UPDATE 1\n")

    since = checkpoint()
    send_sigterm()
    expect since.exit_codes() == [0]
    expect checkpoint().at - since.at < 1_000
  })
}

// ## Joins

test "a watching desk follows a join from its start to its end, across a power failure" {
  with_server(() => {
    sign_in(["model", "ann", "bo"])
    expect send("model", slow_flood()) == "OK 1"
    _ = send("bo", "WATCH")
    expect send("ann", "JOIN alder 4") == "OK 2"
    expect receive("bo") == "UPDATE 2\nJOIN alder 4\nEND"
    expect send("model", "MEASURE alder 2026-05-01T00 10,20,80") == "OK 3"
    expect receive("bo").lines()[1]
      == "INFLOW high-dam 2026-05-01T02 10,32.5,77.5,107.5,92.5,62.5,42.5"
    expect send("model", "MEASURE alder 2026-05-01T03 80") == "OK 4"

    restart_after_power_loss()
    sign_in_as("ann", connection: "desk")
    sign_in(["cy"])
    expect alder_flow("desk") == "10,20,80,80,55,40,35,30,20,20,20,20"
    expect send("cy", "WATCH").ends_with("\nJOIN alder 4\nEND")

    expect send("desk", "JOIN alder 0") == "OK 5"
    expect alder_flow("desk") == "10,20,80,80,70,50,40,30,20,20,20,20"
    expect receive("cy").ends_with("\nJOIN alder 0\nEND")
    expect send("desk", "ADJUSTMENTS") == "OK 5"
  })
}

test "taking back a drowned gauge's reading restores the flows and the status, for good" {
  with_server(() => {
    sign_in(["model", "ann", "bo"])
    expect send("model", slow_flood()) == "OK 1"
    expect send("ann", "JOIN alder 4") == "OK 2"
    expect send("ann", "SCALE alder wet 2026-05-01T02 2026-05-01T06 1.5") == "OK 3"
    expect send("model", "MEASURE alder 2026-05-01T02 80,0") == "OK 4"
    expect alder_flow("ann") == "10,10,80,0,0,0,22.5,30,20,20,20,20"
    expect send("bo", "WATCH").contains("\nADJUSTMENT alder wet 1 ann contradicted ")

    expect send("model", "RETRACT alder 2026-05-01T03 2026-05-01T05") == "OK 5"
    expect alder_flow("ann") == "10,10,80,165,115,80,60,30,20,20,20,20"
    expect send("ann", "FLOWS alder").lines()[2]
      == "MEASURED alder 2026-05-01T00 -,-,80,-,-,-,-,-,-,-,-,-"
    expect receive("bo").contains("\nADJUSTMENT alder wet 1 ann partly_overtaken ")

    expect send("model", "RETRACT alder 2026-05-01T02 2026-05-01T02") == "OK 6"
    restart_after_power_loss()
    sign_in(["cy"])
    expect alder_flow("cy") == "10,10,60,150,105,75,60,30,20,20,20,20"
    expect send("cy", "ADJUSTMENTS").starts_with("ADJUSTMENT alder wet 1 ann live ")
  })
}

test "a scale that matched the gauge leaves no gap once it's dropped, even after a restart" {
  with_server(() => {
    sign_in(["model", "ann"])
    expect send("model", forecast("2026-05-01T00", steady(10, 30))) == "OK 1"
    expect send("ann", "SCALE alder wet 2026-05-01T00 2026-05-01T01 10") == "OK 2"
    expect send("model", "MEASURE alder 2026-05-01T01 100") == "OK 3"
    expect send("model", forecast("2026-05-02T02", steady(10, 4))) == "OK 4"

    restart_after_power_loss()
    sign_in_as("ann", connection: "desk")
    expect send("desk", "JOIN alder 72") == "OK 5"
    expect high_dam_inflow("desk") == "10,10,10,10"

    // This is the cut-off itself.
    sign_in_as("model", connection: "gauge")
    expect send("gauge", "MEASURE alder 2026-05-01T02 82") == "OK 6"
    expect high_dam_inflow("desk") == "60,47,22.25,10"
  })
}

// ## Older data

// Each of these folders is the data that the build of some commit left after a clean stop, less the
// padding at the end of its log.

// Commit 47cced9 saved this, when a shift swapped hours. It had been sent `slow_flood()` and
// SHIFT alder late 2026-05-01T01 2026-05-01T05 2.
const store_before_held_shifts: [(Str, [u8])] = embed "../test/store-before-held-shifts/"

test "a shift that an older build saved follows today's rule" {
  with_saved_files(store_before_held_shifts, () => {
    sign_in(["ann"])
    expect send("ann", "FLOWS alder").lines()[0]
      == "FLOW alder 2026-05-01T00 10,10,10,10,40,100,70,50,20,20,20,20"
  })
}

test "an adjustment that an older build saved takes the saved automatic flows as its basis" {
  with_saved_files(store_before_held_shifts, () => {
    sign_in(["model"])
    expect send("model", "ADJUSTMENTS").starts_with("ADJUSTMENT alder late 1 ann live ")
    for (peak, status) in [("125", "live"), ("125.001", "outdated"), ("75", "live")] {
      expect send("model", forecast("2026-05-01T03", peak, birch: 2)).starts_with("OK ")
      expect send("model", "ADJUSTMENTS").starts_with("ADJUSTMENT alder late 1 ann {status} ")
    }
  })
}

// Commit 03f75c5 saved this, before there were joins. It had been sent `slow_flood()` and
// MEASURE alder 2026-05-01T00 10,20,80.
const store_before_joins: [(Str, [u8])] = embed "../test/store-before-joins/"

test "older data opens with nothing joined, and only its window counts as one forecast" {
  with_saved_files(store_before_joins, () => {
    sign_in(["model", "ann"])
    expect alder_flow("ann") == "10,20,80,100,70,50,40,30,20,20,20,20"
    expect send("ann", "JOIN alder 4") == "OK 3"
    expect alder_flow("ann") == "10,20,80,130,90,60,40,30,20,20,20,20"

    expect send("model", "RETRACT alder 2026-05-01T00 2026-05-01T02") == "OK 4"
    expect send("model", "MEASURE alder 2026-04-30T22 500") == "OK 5"
    expect send("ann", "CONTRIBUTIONS high-dam").lines()[1] == "JOINED alder 0"
  })
}

test "older data's window is still one forecast once a fresh one has started in the middle of it" {
  with_saved_files(store_before_joins, () => {
    sign_in(["model", "ann"])
    expect send("model", "FORECAST 2026-05-01T04 alder=140 birch=0") == "OK 3"
    expect send("ann", "JOIN alder 4") == "OK 4"
    expect alder_flow("ann") == "140,60,40,30,20,20,20,20"
  })
}

test "older data's window is still one forecast in a valley that was out of the river file as it moved on" {
  with_saved_files(store_before_joins, () => {
    restart_with("renamed.json")
    sign_in(["model"])
    expect send("model", "FORECAST 2026-05-01T04 alder=1 cedar=1") == "OK 3"
    expect send("model", "FORECAST 2026-05-01T05 alder=1 cedar=1") == "OK 4"

    restart_with("river.json")
    sign_in(["bo"])
    sign_in_as("model", connection: "gauge")
    expect send("gauge", "MEASURE birch 2026-05-01T03 8") == "OK 5"
    expect send("bo", "JOIN birch 4") == "OK 6"
    expect send("bo", "FLOWS birch").starts_with("FLOW birch 2026-05-01T05 4,2,0,0,0,0,0\n")
  })
}

// Commit 625ebbe saved this, before there were cut-offs or bases. Alder was forecast a steady 10
// from 2026-05-01T00, its first two hours were scaled by 10, and the second was measured at 100.
// Then a forecast from 2026-05-02T02 dropped the scale.
const store_before_cut_offs: [(Str, [u8])] = embed "../test/store-before-cut-offs/"

// README.md gives this as a limit.
test "an older build's drop sets no cut-off" {
  with_saved_files(store_before_cut_offs, () => {
    sign_in(["ann"])
    expect send("ann", "JOIN alder 72") == "OK 5"
    expect high_dam_inflow("ann") == "71.25,55.313,25,10"
  })
}

test "a saved window stays, though it's a day ahead of the clock" {
  with_saved_files(store_before_cut_offs, () => {
    set_clock("2026-05-01T02:00:00Z")
    start([])
    sign_in(["model"])
    expect send("model", forecast("2026-05-01T02", "5", birch: 2)).starts_with("ERR stale ")
    expect send("model", forecast("2026-05-02T02", "5", birch: 2)).starts_with("ERR future ")
    expect send("model", "FLOWS alder").starts_with("FLOW alder 2026-05-02T02 10,10,10,10\n")
  })
}

// Commit 028e63a saved this. It began as `store_before_cut_offs` did, but 2026-05-02T04 was scaled
// as `wet` before the second forecast took that hour from 10 to 20, and as `new` after it.
const store_with_bases: [(Str, [u8])] = embed "../test/store-with-bases/"

test "saved data keeps its cut-off and its bases, whether or not a forecast had set them aside" {
  with_saved_files(store_with_bases, () => {
    sign_in(["model", "ann"])
    expect send("ann", "JOIN alder 72") == "OK 7"
    expect statuses("ann") == ["wet outdated", "new live"]
    expect high_dam_inflow("ann") == "10,10,10,17.5"
    expect send("model", forecast("2026-05-02T02", steady(10, 4), birch: 2)) == "OK 8"
    expect statuses("ann") == ["wet live", "new outdated"]
  })
}

// Commit 028e63a saved this too. Alder's 2026-05-01T00 was forecast at 10, scaled as `wet` and
// forecast at 20. Then `wet` was withdrawn, and that build kept its basis.
const store_with_withdrawn_basis: [(Str, [u8])] = embed "../test/store-with-withdrawn-basis/"

test "a new adjustment doesn't inherit the basis that older data has under its label" {
  with_saved_files(store_with_withdrawn_basis, () => {
    sign_in(["ann"])
    expect send("ann", "SCALE alder wet 2026-05-01T00 2026-05-01T00 2") == "OK 5"
    expect statuses("ann") == ["wet live"]
  })
}

// ## Races and failures

test "ERR exists is only for the very adjustment that was sent, and any other use of its label is taken" {
  with_server(() => {
    sign_in(["model", "bo", "cy"])
    expect send("model", slow_flood()) == "OK 1"
    request = "SCALE birch wet 2026-05-01T00 2026-05-01T03 3"
    expect send("cy", request) == "OK 2"
    expect send("cy", "{request}.0").starts_with("ERR exists ")
    for (user, other) in [
      ("bo", "SCALE birch wet 2026-05-01T05 2026-05-01T06 0.5"),
      ("bo", request),
      ("cy", "SCALE birch wet 2026-05-01T00 2026-05-01T03 2"),
      ("cy", "SHIFT birch wet 2026-05-01T00 2026-05-01T03 3"),
    ] {
      expect send(user, other).starts_with("ERR label_taken ")
    }

    expect send("model", forecast("2026-05-01T03", "10", birch: 2)) == "OK 3"
    expect send("cy", request).starts_with("ERR exists ")

    // It goes by the author that the scale has now.
    expect send("bo", "RESCALE birch wet 3") == "OK 4"
    expect send("cy", request).starts_with("ERR label_taken ")
    expect send("bo", request).starts_with("ERR exists ")
  })
}

test "when two desks use one label at once, the valley is scaled once" {
  with_server(() => {
    sign_in(["model", "bo", "cy"])
    expect send("model", flood) == "OK 1"
    replies = simulate(only: [], () => {
      tasks.map(
        ["bo", "cy"],
        user => send(user, "SCALE birch wetter 2026-05-01T00 2026-05-01T01 2"),
      )
    })

    expect replies.sorted()
      == ["ERR label_taken the valley has a different adjustment with that label", "OK 2"]
    expect send("bo", "FLOWS birch").starts_with("FLOW birch 2026-05-01T00 4,4,2,2,2\n")
  })
}

test "edits that race with a forecast and a measurement all count, and a watcher hears of the last" {
  with_server(() => {
    sign_in(["model", "ann", "bo", "cy"])
    sign_in_as("model", connection: "gauge")
    expect send("model", flood) == "OK 1"
    _ = send("cy", "WATCH")
    requests = [
      ("ann", "SCALE alder wetter 2026-05-01T00 2026-05-01T00 2"),
      ("bo", "REDRAW birch shower 2026-05-01T00 10,10"),
      ("gauge", "MEASURE birch 2026-05-01T00 4"),
      ("model", "FORECAST 2026-05-01T00 alder=8,0,0,0,0 birch=0,0,0,0,0"),
    ]
    replies = simulate(only: [], () => tasks.map(requests, ((user, line)) => send(user, line)))

    expect replies.sorted() == ["OK 2", "OK 3", "OK 4", "OK 5"]
    expect receive("cy").contains("UPDATE 5\n")
    expect send("ann", "INFLOWS") == """
      INFLOW high-dam 2026-05-01T00 0,4,8,4,0
      INFLOW low-dam 2026-05-01T00 0,2,9,11,6
      OK 5
      """
  })
}

test "a join that races with a reading, a retraction and a scale ends the same in any order" {
  with_server(() => {
    sign_in(["model", "ann"])
    sign_in_as("model", connection: "gauge")
    sign_in_as("ann", connection: "desk")
    expect send("model", slow_flood()) == "OK 1"
    expect send("model", "MEASURE alder 2026-05-01T03 0") == "OK 2"
    requests = [
      ("ann", "JOIN alder 4"),
      ("desk", "SCALE alder wet 2026-05-01T02 2026-05-01T06 1.5"),
      ("gauge", "MEASURE alder 2026-05-01T02 80"),
      ("model", "RETRACT alder 2026-05-01T03 2026-05-01T05"),
    ]
    replies = simulate(only: [], () => tasks.map(requests, ((user, line)) => send(user, line)))

    expect replies.sorted() == ["OK 3", "OK 4", "OK 5", "OK 6"]
    expect alder_flow("ann") == "10,10,80,165,115,80,60,30,20,20,20,20"
  })
}

test "twenty desks that share a token all get their turn at CONTRIBUTIONS" {
  with_server(() => {
    sign_in(["model", "ann"])
    expect send("model", flood) == "OK 1"
    expect send("ann", "CONTRIBUTIONS fork").starts_with("ERR no_such_reservoir ")
    desks = List.filled_by(20, number => "desk{number}")
    for desk in desks { sign_in_as("ann", connection: desk) }
    expect tasks.map(desks, desk => send(desk, "CONTRIBUTIONS high-dam"))
      == List.filled(20, "BASE 288000\nTOTAL 288000\nOK 1")
  })
}

test "a desk that stops reading holds nobody up, and skips ahead when it reads again" {
  with_server(() => {
    sign_in(["model", "ann"])
    _ = send("ann", "WATCH")
    for revision in 1..=30 {
      flows = List.filled(384, "{100_000 + revision}.125").join(",")
      expect send("model", "FORECAST 2026-05-01T00 alder={flows} birch={flows}") == "OK {revision}"
    }

    backlog = receive("ann")
    expect backlog.contains("UPDATE 30\n") and backlog.count("UPDATE ") < 30
  })
}

test "a reply doesn't wait for the next request's" {
  with_server(() => {
    sign_in(["model"])
    set_disk_fault(:slow(2s))
    requests = "MEASURE alder 2026-05-01T00 1\nMEASURE birch 2026-05-01T00 1"
    expect send("model", requests) == "OK 1"
    expect send("model", "") == "OK 2"
  })
}

test "an edit that can't be saved reaches no desk" {
  with_server(() => {
    sign_in(["model", "ann", "bo"])
    expect send("model", flood) == "OK 1"
    _ = send("bo", "WATCH")
    set_disk_fault(:full)
    expect send("ann", "REDRAW alder x 2026-05-01T01 5").starts_with("ERR not_saved ")
    expect receive("bo") == ""

    set_disk_fault(:ok)
    expect send("ann", "REDRAW alder x 2026-05-01T01 5") == "OK 2"
    expect receive("bo").starts_with("UPDATE 2\n")
  })
}

test "an edit whose sync fails isn't reported as unsaved, and counts once if it's sent again" {
  with_server(() => {
    sign_in(["model", "ann"])
    expect send("model", flood) == "OK 1"
    request = "SCALE alder wetter 2026-05-01T00 2026-05-01T01 2"
    set_disk_fault(:error)
    expect send("ann", request) == "ERR unsure the change may or may not have been saved"

    set_disk_fault(:ok)
    start([])
    sign_in_as("ann", connection: "retry")
    _ = send("retry", request)
    expect send("retry", "FLOWS alder").starts_with("FLOW alder 2026-05-01T00 160,0,0,0,0\n")
  })
}

test "whatever fails, a confirmed adjustment is kept, and one that's sent again counts once" {
  set_time_limit(120s)
  with_server(() => {
    sign_in(["model", "ann"])
    expect send("model", flood) == "OK 1"
    expect send("model", "MEASURE alder 2026-05-01T01 7") == "OK 2"
    request = "SCALE alder wetter 2026-05-01T00 2026-05-01T01 2"
    first = simulate(() => send("ann", request))
    was_confirmed = first == "OK 3"

    sign_in_as("ann", connection: "retry")
    again = send("retry", request)
    expect again.starts_with("ERR exists ") or (again == "OK 3" and not was_confirmed)
    expect again == "OK 3" or not first.starts_with("ERR not_saved ")
    expect send("retry", "FLOWS alder").starts_with("FLOW alder 2026-05-01T00 160,7,0,0,0\n")
  })
}

test "a resend that arrives while the first try is being saved only gets ERR exists once it's on disk" {
  with_server(() => {
    sign_in(["model", "ann"])
    sign_in_as("ann", connection: "retry")
    expect send("model", sharp_flood) == "OK 1"
    set_disk_fault(:slow(2s))
    for desk in ["ann", "retry"] {
      expect write_bytes(desk, "{late_shift}\n", 100ms).bytes().is_empty()
    }

    expect send("retry", "").starts_with("ERR exists ")
    restart_after_power_loss()
    sign_in(["bo"])
    expect send("bo", "ADJUSTMENTS") == "{late_notice("live")}\nOK 2"
  })
}

test "whatever fails during a forecast, a shift is outdated just when that forecast was saved" {
  set_time_limit(120s)
  with_server(() => {
    sign_in(["model", "ann"])
    expect send("model", sharp_flood) == "OK 1"
    expect send("ann", late_shift) == "OK 2"
    first = simulate(() => send("model", later_flood))

    sign_in(["bo"])
    listed = send("bo", "ADJUSTMENTS")
    expect listed == "{late_notice("outdated")}\nOK 3"
      or (listed == "{late_notice("live")}\nOK 2" and first != "OK 3")
  })
}

// A desk's picture of `flood` with alder's first two hours scaled by a whole factor.
fn scaled_picture(factor: Int) -> Text {
  """
    INFLOW high-dam 2026-05-01T00 0,{20 * factor},{40 * factor},{20 * factor},0
    INFLOW low-dam 2026-05-01T00 0,1,{2 + 10 * factor},{2 + 30 * factor},{2 + 30 * factor}
    ADJUSTMENT alder wetter 1 ann live 2026-05-01T00 2026-05-01T01 scale {factor}
    END
    """
}

test "whatever fails during a rescale, desks see the old factor or the new, and the new once confirmed" {
  set_time_limit(120s)
  with_server(() => {
    sign_in(["model", "ann", "bo"])
    expect send("model", flood) == "OK 1"
    expect send("ann", "SCALE alder wetter 2026-05-01T00 2026-05-01T01 2") == "OK 2"
    expect send("bo", "WATCH").ends_with(scaled_picture(2))
    request = "RESCALE alder wetter 3"
    first = simulate(() => send("ann", request))

    // The watcher's connection may have been cut at any point.
    update = """
      UPDATE 3
      INFLOW high-dam 2026-05-01T01 60,120,60
      INFLOW low-dam 2026-05-01T02 32,92,92
      ADJUSTMENT alder wetter 1 ann live 2026-05-01T00 2026-05-01T01 scale 3
      END
      """
    heard = receive("bo")
    expect update.starts_with(heard)

    sign_in(["cy"])
    picture = send("cy", "WATCH")
    is_saved = picture.starts_with("OK 3\n")
    expect picture.ends_with(scaled_picture(if is_saved { 3 } else { 2 }))
    expect is_saved or (first != "OK 3" and heard == "")
    expect not (is_saved and first.starts_with("ERR not_saved "))

    sign_in_as("ann", connection: "retry")
    expect send("retry", request) == if is_saved { "OK 4" } else { "OK 3" }
    expect send("cy", "WATCH").ends_with(scaled_picture(3))
  })
}

test "when two desks rescale at once, the later one's factor and name stand, and the scale never goes" {
  with_server(() => {
    sign_in(["model", "ann", "bo", "cy"])
    expect send("model", flood) == "OK 1"
    expect send("bo", "SCALE birch wetter 2026-05-01T00 2026-05-01T01 2") == "OK 2"
    _ = send("ann", "WATCH")
    requests = [("bo", 3), ("cy", 5)]
    replies = simulate(only: [], () => {
      tasks.map(requests, ((user, factor)) => send(user, "RESCALE birch wetter {factor}"))
    })

    expect replies.sorted() == ["OK 3", "OK 4"]
    (author, last) = requests[if replies[0] == "OK 4" { 0 } else { 1 }]
    expect send("bo", "FLOWS birch")
      .starts_with("FLOW birch 2026-05-01T00 {2 * last},{2 * last},2,2,2\n")
    heard = receive("ann")
    expect heard.ends_with(" 1 {author} live 2026-05-01T00 2026-05-01T01 scale {last}\nEND")
    expect not heard.contains("GONE")
  })
}
