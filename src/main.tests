// These tests run the real main on a simulated network, disk and clock.
import server/scenarios { power_loss, start, write_bytes }

import ./helpers { example_file }

with scenarios

fn with_server(scenario: fn()) {
  scenarios.run(
    main,
    settings: ["--listen", "127.0.0.1:8090", "--river", "river.json"],
    files: [("river.json", example_file)],
    scenario,
  )
}

// Sends a line on the named connection, which stays open, and returns what comes back.
fn send(connection: Str, line: Str) -> Text {
  write_bytes(connection, "{line}\n", 10s).bytes().utf8_lossy().trim_end()
}

test "a confirmed forecast survives a power failure" {
  with_server(() => {
    expect send("model", "FORECAST 2026-05-01T00 alder=1,2.5 birch=3,4") == "OK 1"
    power_loss()
    start([])
    expect send("ann", "FLOWS alder") == "FLOW alder 2026-05-01T00 1,2.5\nOK 1"
  })
}

test "a line that isn't a command closes the connection, and the lines after it aren't run" {
  with_server(() => {
    reply = write_bytes("model", "HELLO\nFORECAST 2026-05-01T00 alder=1 birch=1\n", 1s)
    expect reply.bytes() == "ERR unknown_command that isn't a command\n"
    expect reply.is_closed()
    expect send("ann", "FLOWS alder") == "ERR no_forecast no forecast has arrived yet"
  })
}
