// Handles one connection. A write is confirmed only once it's on disk, and a read sees only what's
// on disk.
import cores
import error
import net
import server/auth_throttle
import server/config
import server/listener
import server/rules
import server/saved_state
import server/slots
import ./board { Board }
import ./commands
import ./latest
import ./mirror { Mirror }
import ./protocol
import ./queries
import ./refusal { Refusal }
import ./river { River }
import ./state { State, database }
import ./units { Name }

const max_desk_line_size = 8 << 10
const max_feed_line_size = 1 << 20  // A whole forecast is one line.
const max_wait_for_turn = 10m       // Twenty desks may share a token, even on the largest river.

pub const options: listener.Options = listener.Options {
  idle_timeout: 10m,
  request_read_timeout: 1m,
  shutdown_timeout: 4s,
}

pub fn handle_connection(
  edit connection: listener.Connection,
  river: River,
  tokens: config.Tokens,
) {
  // Nothing is changed or shown until a token has been accepted, and a change is made as its owner.
  claim before commands.run(_, _, author, _, _) {
    any auth_throttle.verify_token_text(_, _, _) returned outcome {
      outcome is :valid(name) and name == author
    }
  }

  claim before saved_state.Database.state(_) { auth_throttle.verify_token_text returned :valid(_) }

  user = sign_in(edit connection, tokens) catch Refusal(refusal) {
    return connection.send(error_line(refusal))
  }

  max_line_size = if river.is_feed(user) { max_feed_line_size } else { max_desk_line_size }
  var mirror: Mirror? = none
  loop {
    if edit mirror is some(watching) { send_update(edit connection, edit watching, river) }
    connection.mark_idle()  // A shutdown doesn't wait for a connection that is between requests.
    line = next_request(edit connection, max_line_size, mirror) else continue
    if line.trim().is_empty() { continue }

    connection.flush()  // Earlier replies mustn't wait for this one, which may be slow.
    reply = respond(river, user, edit mirror, line) catch e {
      match e {
        // The client may be speaking another protocol, so its later lines mustn't run as commands.
        Refusal(:unknown_command) => return connection.send(error_line(:unknown_command))
        Refusal(refusal) => error_line(refusal)
        error.Error(failure) => {
          Log.line("can't save a change: {failure}")
          error_line(if failure.had_no_effect() { :not_saved } else { :unsure })
        }
      }
    }

    connection.send(reply)
  }
}

fn sign_in(edit connection: listener.Connection, tokens: config.Tokens) -> Name {
  connection.mark_idle()
  token = protocol.parse_login(connection.read_line(max_desk_line_size))
  match auth_throttle.verify_token_text(connection.socket, token, tokens) {
    :valid(user) => {
      connection.send("OK {user}\n")
      Name.of(user) else panic("main checks the names")
    }
    :invalid => fail Refusal.bad_token
    :try_later => fail Refusal.busy
  }
}

fn send_update(edit connection: listener.Connection, edit mirror: Mirror, river: River) {
  state = database.state()
  if mirror.is_at(state.revision) { return }
  connection.send(mirror.advance(state.revision, latest.board_for(state, river)))
}

// Returns none if the desk's mirror falls behind before a request arrives.
fn next_request(
  edit connection: listener.Connection,
  max_size: Size,
  mirror: Mirror?,
) -> List<u8>? {
  watching = mirror else return connection.read_line(max_size)
  news = database.watch(state => not watching.is_at(state.revision)) catch e {
    Log.line("can't watch for changes: {e}")
    fail listener.EndReason.aborted
  }

  connection.idle_timeout = forever  // A desk may only listen. TCP keepalive drops a dead one.
  connection.read_line_or(max_size, news.key, () => news.is_due())
}

fn respond(river: River, user: Name, edit mirror: Mirror?, line: [u8]) -> Text {
  match protocol.parse(line) {
    :query(query) => answer(river, user, query)
    :command(command) => database.change(rules.no_caller(), (state, tx) => {
      commands.run(edit state, river, user, units.hour_of(tx.now), command)
    })
    :watch => {
      mirror = Mirror()
      "OK {database.state().revision}\n"
    }
  }
}

fn answer(river: River, user: Name, query: protocol.Query) -> Text {
  if query is not :contributions(..) {
    (state, board) = snapshot(river)
    return queries.run(state, river, board, query)
  }

  // CONTRIBUTIONS routes a valley once for each adjustment, and other desks mustn't wait for that.
  // So it runs in the background, and each account has only one running at a time.
  slots.run_when_free(user, slots_per_account, max_wait_for_turn, () => {
    (state, board) = snapshot(river)
    cores.compute(() => queries.run(state, river, board, query)) else fail Refusal.busy
  }) else fail Refusal.busy
}

// At a shutdown, those who are waiting give up.
fn slots_per_account() -> Int? {
  if listener.is_draining() { none } else { 1 }
}

fn snapshot(river: River) -> (Frozen<State>, Frozen<Board>) {
  state = database.state()
  (state, latest.board_for(state, river) else fail Refusal.no_forecast)
}

fn error_line(refusal: Refusal) -> Text { "ERR {refusal.name} {refusal.explanation}\n" }

// The listener calls this whenever a connection ends, unless handle_connection returned normally.
pub fn send_goodbye(socket: net.Conn, reason: listener.EndReason) {
  match reason {
    :full => _ = Net.write(socket, error_line(:busy))
    :too_long => _ = Net.write(socket, error_line(:too_long))
    :draining | :idle | :stopped(_) | :closed | :aborted => {}
  }
}
