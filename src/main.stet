// treaty-desk --listen HOST:PORT [--data DIR]
//
// Keeps the cover that's left on each layer of an excess-of-loss treaty. README.md has the
// protocol.

must only panic explicitly

import cli
import net
import system
import tasks
import server/listener
import server/mailbox
import server/saved_state
import ./access
import ./desk { database }
import ./owner { Requests }
import ./talk

// A request has one way to `database.change`, so later code can't skip the check of its role.
claim never uses talk.respond except [talk.handle_connection]
claim never uses owner.ask except [talk.respond]
claim never uses mailbox.call except [owner.ask]
claim never uses owner.carry_out except [owner.serve]
claim never uses saved_state.Database.change except [owner.carry_out, owner.restore_latest_entries]
claim never uses saved_state.Database.write  // This is how an HTTP route would change the desk.

data Options is cli.Cli {
  listen: net.Address,  // where clients connect
  data: cli.File?,      // the folder that holds the layers (data by default)
}

fn run_listener(address: net.Address, tokens: access.Tokens) {
  with Requests = mailbox.new() {
    has_listened = listener.serve(
      address.host,
      address.port,
      talk.options,
      port => Console.line("listening on {address.line_with_port(port)}"),
      connection => talk.handle_connection(edit connection, tokens),
      talk.send_goodbye,
      background: owner.serve,  // This outlasts the connections, so a shutdown answers them all.
    )
    if not has_listened { tasks.quit(1) }
  }
}

fn main() {
  claim before run_listener(_, _) { owner.restore_latest_entries returned _ }

  system.private_file_modes()  // so that this machine's other users can't read what it saves
  options = cli.read<Options>("treaty-desk")
  tokens = access.read_tokens()
  folder: Path = options.data?.path() else "data"
  with saved_state.Store = database.open_in(folder) {
    owner.restore_latest_entries()
    database.upkeep().run(() => run_listener(options.listen, tokens))
  }
}
