import ./client { Client }
import ./helpers

test "a slow desk hears of an adjustment that was replaced under the same label" {
  var bench = helpers.bench_with_flood(), mirror = Mirror(), client = Client {}
  bench.tell("REDRAW birch shower 2026-05-01T01 9", "bo")
  bench.tell("SCALE birch wetter 2026-05-01T02 2026-05-01T03 2", "bo")
  client.apply(mirror.advance(bench.state.revision, bench.board))

  bench.tell("WITHDRAW birch wetter", "cy")
  bench.tell("SCALE birch wetter 2026-05-01T02 2026-05-01T03 3", "cy")
  client.apply(mirror.advance(bench.state.revision, bench.board))
  expect client.adjustments.get(("birch", "wetter"))
    == "ADJUSTMENT birch wetter 2 cy live 2026-05-01T02 2026-05-01T03 scale 3"
}
