// Handles one connection: it reads each line, passes the request to the owner, and sends the reply.
import net
import server/listener
import ./owner { Reply }
import ./protocol

const max_line_size = 1_024

pub const options: listener.Options = listener.Options {
  idle_timeout: 30m,
  request_read_timeout: 30s,
  shutdown_timeout: 4s,
}

pub fn handle_connection(edit connection: listener.Connection) {
  loop {
    connection.mark_idle()  // A shutdown doesn't wait for a connection that is between requests.
    reply = respond(connection.read_line(max_line_size))
    connection.send("{protocol.format(reply)}\n")

    // The next request may wait for the disk, and this reply shouldn't wait with it.
    connection.flush()

    // The client may be speaking another protocol, so its later lines mustn't run as commands.
    if reply is :refused(:unknown_command) { return }
  }
}

fn respond(line: [u8]) -> Reply {
  request = protocol.parse(line) catch reason { return :refused(reason) }
  owner.ask(request)
}

// The listener calls this whenever a connection ends, unless handle_connection returned normally.
pub fn send_goodbye(socket: net.Conn, reason: listener.EndReason) {
  match reason {
    :full => _ = Net.write(socket, "ERR too_many_connections\n")
    :too_long => _ = Net.write(socket, "ERR line_too_long\n")
    :draining | :idle | :stopped(_) | :closed | :aborted => {}
  }
}
