// treaty-desk --listen HOST:PORT [--data DIR]
//
// Keeps the cover that's left on each layer of an excess-of-loss treaty. README.md has the
// protocol.

must only panic explicitly

import cli
import net
import system
import tasks
import server/config
import server/listener
import server/mailbox
import server/saved_state
import ./access
import ./desk { database }
import ./memory
import ./owner { Requests }
import ./talk

// A request has one way to `database.change`, so later code can't skip the check of its role.
claim never uses talk.respond except [talk.handle_connection]
claim never uses owner.ask except [talk.respond]
claim never uses mailbox.call except [owner.ask]
claim never uses owner.carry_out except [owner.serve]
claim never uses saved_state.Database.change except [owner.carry_out, owner.restore_latest_entries]
claim never uses saved_state.Database.write  // This is how an HTTP route would change the desk.

data Options is cli.Cli {
  listen: net.Address,  // where clients connect
  data: cli.File?,      // the folder that holds the layers (data by default)
}

fn run_listener(address: net.Address, tokens: access.Tokens, limits: listener.Options) {
  with Requests = mailbox.new() {
    has_listened = listener.serve(
      address.host,
      address.port,
      limits,
      port => Console.line("listening on {address.line_with_port(port)}"),
      connection => talk.handle_connection(edit connection, tokens),
      talk.send_goodbye,
      background: owner.serve,  // This outlasts the connections, so a shutdown answers them all.
    )
    if not has_listened { tasks.quit(1) }
  }
}

// The listener's settings, or none if there's too little memory to serve the data. Room for a
// quarter of the usual connections is enough, unless compacting the journal might make room for
// them all.
fn limits_that_fit(is_compacted: Bool) -> listener.Options? {
  usual = talk.options.effective_max_connections()
  that_fit = memory.connections_that_fit(database.state().most_growth_by_reversals())
  if that_fit >= usual { return talk.options }
  if that_fit <= usual / 4 { return none }

  // If the data is below the mark where a desk stops growing, it's the program's code that's in the
  // way. Reading the data again would only bring in more of that.
  if not is_compacted and not config.has_memory_for_growth() { return none }
  listener.Options { ..talk.options, max_connections: that_fit }
}

fn main() {
  claim before run_listener(_, _, _) { owner.restore_latest_entries returned _ }

  system.private_file_modes()  // so that this machine's other users can't read what it saves
  options = cli.read<Options>("treaty-desk")
  tokens = access.read_tokens()
  folder: Path = options.data?.path() else "data"

  // Replaying a journal can take far more memory than its rows need. So a desk that's short
  // rewrites the journal with just the rows, and reads that, before it gives up.
  for is_compacted in [false, true] {
    with saved_state.Store = database.open_in(folder) {
      if limits_that_fit(is_compacted) is some(limits) {
        owner.restore_latest_entries()
        return database.upkeep().run(() => run_listener(options.listen, tokens, limits))
      }

      if is_compacted { fail memory.too_little() }
      Log.line("memory is short, so the journal is being compacted and read again")
      database.erase_removed_data() catch e { Log.line("can't compact the journal: {e}") }
      database.close()
    }
  }
}
