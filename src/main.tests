// These tests run the real main on a simulated network, disk and clock.
import server/scenarios { power_loss, start, write_bytes }
import ./helpers { example_file }

with scenarios

fn token_of(user: Str) -> Text { "{user}-0123456789abcdef" }

fn with_server(scenario: fn()) {
  tokens = ["model", "ann", "bo", "cy"].map(user => "{user}:{token_of(user)}").join(",")
  scenarios.run(
    main,
    settings: ["--listen", "127.0.0.1:8090", "--river", "river.json", "TOKENS={tokens}"],
    files: [("river.json", example_file)],
    scenario,
  )
}

// Sends a line on the named connection, which stays open, and returns what comes back.
fn send(connection: Str, line: Str) -> Text {
  write_bytes(connection, "{line}\n", 10s).bytes().utf8_lossy().trim_end()
}

// Gives each user a connection, under their own name.
fn sign_in(users: [Str]) {
  for user in users { expect send(user, "LOGIN {token_of(user)}") == "OK {user}" }
}

test "a confirmed forecast survives a power failure" {
  with_server(() => {
    sign_in(["model"])
    expect send("model", "FORECAST 2026-05-01T00 alder=1,2.5 birch=3,4") == "OK 1"
    power_loss()
    start([])
    sign_in(["ann"])
    expect send("ann", "FLOWS alder") == """
      FLOW alder 2026-05-01T00 1,2.5
      AUTOMATIC alder 2026-05-01T00 1,2.5
      MEASURED alder 2026-05-01T00 -,-
      OK 1
      """
  })
}

test "a line that isn't a command closes the connection, and the lines after it aren't run" {
  with_server(() => {
    sign_in(["model", "ann"])
    reply = write_bytes("model", "HELLO\nFORECAST 2026-05-01T00 alder=1 birch=1\n", 1s)
    expect reply.bytes() == "ERR unknown_command that isn't a command\n"
    expect reply.is_closed()
    expect send("ann", "FLOWS alder") == "ERR no_forecast no forecast has arrived yet"
  })
}

test "a client without a good token is turned away" {
  with_server(() => {
    unsigned = write_bytes("stranger", "INFLOWS\n", 1s)
    expect unsigned.bytes() == "ERR not_signed_in begin with LOGIN and your token\n"
    expect unsigned.is_closed()

    guessed = write_bytes("guesser", "LOGIN ann\nINFLOWS\n", 1s)
    expect guessed.bytes() == "ERR bad_token that token isn't known\n"
    expect guessed.is_closed()
  })
}

test "only a feed may send a forecast, or a line that long" {
  with_server(() => {
    sign_in(["model", "ann"])
    forecast = "FORECAST 2026-05-01T00 alder=1 birch=1"
    expect send("ann", forecast).starts_with("ERR not_a_feed ")
    expect send("ann", forecast.pad_end(9_000)) == "ERR too_long the line is too long"
    expect send("model", forecast.pad_end(9_000)) == "OK 1"
  })
}
