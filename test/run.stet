// Has 100 clients write to the built server at once, over real sockets, and then stops it.
import exec
import io
import net
import settings
import unix

const river_file: [u8] = embed "../example/river.json"

fn main() {
  program = Env.get("PROGRAM") else panic("PROGRAM isn't set")
  port = settings.port("PORT") else panic("PORT isn't set")
  io.save("river.json", river_file)
  command = exec.any_program(program, ["--listen", "127.0.0.1:{port}", "--river", "river.json"])
  :started(server) = exec.start(command, exec.Start {
    output: :pipe,
    error: :inherit,
    env: [exec.Variable { name: "TOKENS", value: "model:model-0123456789abcdef" }],
  }) else panic("the server didn't start")

  if Exec.stream(server, :output)?.next() is none { panic("the server didn't start") }

  var clients = List<net.Conn>(), revisions = List<Int>()
  for _ in 0..100 { clients.push(net.connect("127.0.0.1", port)) }
  for client in clients {
    client.add("LOGIN model-0123456789abcdef\n".bytes)
    if client.next() is none { panic("the server hung up") }
  }

  for client in clients { client.add("FORECAST 2026-05-01T00 alder=1 birch=1\n".bytes) }
  for client in clients {
    revisions.push(
      (client.next() else []).utf8_lossy().trim().trim_prefix("OK ").to_int()
        else panic("no revision")
    )
  }

  if revisions.sorted() != List.filled_by(100, i => i + 1) { panic("wrong revisions") }

  // On Windows, :term is a kill.
  stopped = exec.stop(server, :term, 10s)
  if stopped is not :exited(0) and Process.system() is not :windows {
    panic("the server didn't stop cleanly")
  }
}
