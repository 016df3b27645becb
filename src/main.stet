// treaty-desk --listen HOST:PORT [--data DIR]
//
// Keeps the cover that's left on each layer of an excess-of-loss treaty. README.md has the
// protocol.

must only panic explicitly

import cli
import net
import system
import tasks
import server/listener
import server/mailbox
import server/saved_state
import ./access
import ./desk { database }
import ./memory
import ./owner { Requests }
import ./talk

// A request has one way to `database.change`, so later code can't skip the check of its role.
claim never uses talk.respond except [talk.handle_connection]
claim never uses owner.ask except [talk.respond]
claim never uses mailbox.call except [owner.ask]
claim never uses owner.carry_out except [owner.serve]
claim never uses saved_state.Database.change except [owner.carry_out, owner.restore_latest_entries]
claim never uses saved_state.Database.write  // This is how an HTTP route would change the desk.

data Options is cli.Cli {
  listen: net.Address,  // where clients connect
  data: cli.File?,      // the folder that holds the layers (data by default)
}

fn run_listener(address: net.Address, tokens: access.Tokens, limits: listener.Options) {
  with Requests = mailbox.new() {
    has_listened = listener.serve(
      address.host,
      address.port,
      limits,
      port => Console.line("listening on {address.line_with_port(port)}"),
      connection => talk.handle_connection(edit connection, tokens),
      talk.send_goodbye,
      background: owner.serve,  // This outlasts the connections, so a shutdown answers them all.
    )
    if not has_listened { tasks.quit(1) }
  }
}

// Serves the data that has just been read, until the desk is stopped. It fails before it changes
// anything if there's too little room.
fn serve(address: net.Address, tokens: access.Tokens, room: memory.Room) {
  limits = room.listener_options(talk.options)
  owner.restore_latest_entries()
  database.upkeep().run(() => run_listener(address, tokens, limits))
}

fn compact_and_close() {
  Log.line("memory is short, so the journal is being compacted and read again")
  database.erase_removed_data() catch e { Log.line("can't compact the journal: {e}") }
  database.close()
}

fn main() {
  claim before run_listener(_, _, _) { owner.restore_latest_entries returned _ }

  system.private_file_modes()  // so that this machine's other users can't read what it saves
  options = cli.read<Options>("treaty-desk")
  tokens = access.read_tokens()
  folder: Path = options.data?.path() else "data"

  with saved_state.Store = database.open_in(folder) {
    room = memory.room_to_serve(database.state(), talk.options)
    if not room.is_worth_compacting() { return serve(options.listen, tokens, room) }
    compact_and_close()
  }

  // There's nothing more to try, so this serves with the room that there is, or gives up.
  with saved_state.Store = database.open_in(folder) {
    room = memory.room_to_serve(database.state(), talk.options)
    serve(options.listen, tokens, room)
  }
}
