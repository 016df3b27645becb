// Handles one connection: it signs the client in, and then passes each request to the owner and
// sends its reply.
import net
import server/listener
import ./access { Role }
import ./memory
import ./owner { Reply }
import ./protocol
import ./refusal { Refusal }

const max_line_size = 1_024
const signed_in_idle_timeout = 30m

pub const options: listener.Options = listener.Options {
  idle_timeout: 30s,
  request_read_timeout: 30s,
  shutdown_timeout: 4s,
  memory_per_connection: memory.listener_bytes_per_connection,
}

pub fn handle_connection(edit connection: listener.Connection, tokens: access.Tokens) {
  // A request only runs in a role whose token the client has shown, and once its whole line is in.
  claim before respond(acting, line) {
    access.Tokens.verify(role: acting) returned _
      and last listener.Connection.read_line returned whole
      and whole == line
  }

  role = sign_in(read_line(edit connection), connection.socket, tokens) catch Refusal(reason) {
    return send_line(edit connection, protocol.format(:refused(reason)))
  }

  send_line(edit connection, "OK")
  connection.idle_timeout = signed_in_idle_timeout
  loop {
    reply = respond(role, read_line(edit connection))
    send_line(edit connection, protocol.format(reply))

    // The client may be speaking another protocol, so its later lines mustn't run as commands.
    if reply is :refused(:unknown_command) { return }
  }
}

fn sign_in(line: [u8], socket: net.Conn, tokens: access.Tokens) -> Role {
  login = protocol.parse_login(line)
  tokens.verify(socket, login.role, login.token)
  login.role
}

fn respond(role: Role, line: [u8]) -> Reply {
  // Only an underwriter loads a layer, and only a handler posts or reverses a loss.
  claim before owner.ask(asked) {
    match asked {
      :show(_) | :show_event(_, _) | :list_events(_, _) => true
      :load(_, _) => role is :underwriter
      :post(_, _, _, _) | :reverse_entry(_, _) => role is :handler
    }
  }

  // What's carried out is the request that the line spells, and only once.
  claim before owner.ask(asked) { protocol.parse(line) returns request and request == asked }
  claim owner.ask.calls.size <= 1

  request = protocol.parse(line) catch reason { return :refused(reason) }
  if not access.may_send(role, request) { return :refused(:not_allowed) }
  owner.ask(request)
}

fn read_line(edit connection: listener.Connection) -> List<u8> {
  connection.mark_idle()  // A shutdown doesn't wait for a connection that is between requests.
  connection.read_line(max_line_size)
}

fn send_line(edit connection: listener.Connection, line: Str) {
  connection.send("{line}\n")
  connection.flush()  // The next request may wait for the disk, and this reply shouldn't.
}

// The listener calls this whenever a connection ends, unless handle_connection returned normally.
pub fn send_goodbye(socket: net.Conn, reason: listener.EndReason) {
  match reason {
    :full => _ = Net.write(socket, "ERR too_many_connections\n")
    :too_long => _ = Net.write(socket, "ERR line_too_long\n")
    :draining | :idle | :stopped(_) | :closed | :aborted => {}
  }
}
