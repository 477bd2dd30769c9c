// TOKENS=name:token,… river-desk --listen HOST:PORT --river FILE
//
// A server where forecasters adjust the flows of a river's valleys, and see the effect at each
// reservoir downstream. README.md describes the protocol.
import cli
import net
import settings
import system
import tasks
import server/config
import server/listener
import server/saved_state
import ./commands
import ./latest { Latest }
import ./river { Description, River }
import ./state { database }
import ./talk
import ./units { Name }

// Only `commands.run` changes a valley, so nothing gets round its test of who may.
claim never uses state.State.edit_valley except [commands.run]

// A forecast saves every valley at once. On the largest river, their redraws and bases alone take
// nearly all of the store's usual 64 MiB.
const store_options = saved_state.Options { max_change_bytes: 128 << 20 }

data Options is cli.Cli {
  listen: net.Address,  // where clients connect
  river: cli.File,      // the JSON file that describes the river
}

fn read_river(file: cli.File) -> River {
  description = settings.json_file<Description>(file.path())
  River(description) catch site {
    fail settings.invalid("--river", "site {site.name}: {site.flaw.explanation}")
  }
}

fn read_tokens() -> config.Tokens {
  tokens = config.tokens_from_env("TOKENS")
  if tokens.names().any(name => Name.of(name) is none) {
    fail settings.invalid("TOKENS", "a name is 1 to 32 of a-z, 0-9, - and _")
  }

  tokens
}

fn serve(address: net.Address, river: River, tokens: config.Tokens) {
  has_listened = listener.serve(
    address.host,
    address.port,
    talk.options,
    port => Console.line("listening on {address.line_with_port(port)}"),
    connection => talk.handle_connection(edit connection, river, tokens),
    talk.send_goodbye,
  )
  if not has_listened { tasks.quit(1) }
}

fn main() {
  system.private_file_modes()  // so that this machine's other users can't read what it saves
  options = cli.read<Options>("river-desk")
  river = read_river(options.river)
  tokens = read_tokens()
  with saved_state.Store = database.open(store_options), Latest = latest.Cache {} {
    database.upkeep().run(() => serve(options.listen, river, tokens))
  }
}
