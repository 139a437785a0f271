// sideways --listen HOST:PORT [--data DIR] [--memory MIB]
//
// Takes electrode recordings that are ordered by time, and serves them ordered by channel.
// README.md describes the protocol.
import cli
import net
import system
import tasks
import server/listener
import server/saved_state
import server/saved_state_disk
import ./access
import ./clearing
import ./places { AnalystPlaces, Places }
import ./state { database }
import ./storage
import ./talk

// The least is what the largest pieces and batches need, once the store's caches are full.
type Budget = Int where 256 <= it <= 1 << 30

data Options is cli.Cli {
  listen: net.Address,   // where clients connect
  data: cli.File?,       // the folder that holds the recordings (data by default)
  memory: Budget = 256,  // the memory budget, in MiB
}

// Clearing erases what has been deleted, so doing that on a schedule too would be wasted work.
const store_options: saved_state.Options = saved_state.Options { erase_within: forever }

// The server never deletes or renames a recording of its own accord.
claim never uses state.State.delete except [talk.respond]
claim never uses state.State.rename except [talk.respond]

// Any other change would end its connection, or the server, if it met damage or lacked memory.
claim never uses saved_state.Database.change except [storage.change]

fn run_listener(address: net.Address, listener_options: listener.Options, tokens: access.Tokens) {
  with AnalystPlaces = Places(listener_options.effective_max_connections()) {
    has_listened = listener.serve(
      address.host,
      address.port,
      listener_options,
      port => Console.line("listening on {address.line_with_port(port)}"),
      connection => talk.handle_connection(edit connection, tokens),
      talk.send_goodbye,
      background: clearing.run,
    )
    if not has_listened { tasks.quit(1) }
  }
}

fn run_server(listener_options: listener.Options) {
  system.private_file_modes()  // so that this machine's other users can't read what it saves
  options = cli.read<Options>("sideways")
  tasks.set_process_memory_limit(options.memory << 20)
  tokens = access.tokens_from_env()
  data: Path = options.data?.path() else "data"
  with saved_state.Store = saved_state_disk.open_in(database, data, store_options) {
    database.upkeep().run(() => run_listener(options.listen, listener_options, tokens))
  }
}

// The exit code is 2 for a bad setting, 3 if the data is in use, 4 if it's damaged, and 1 for any
// other failure.
fn main() { run_server(talk.options) }
