// Handles one connection: it reads each line, carries it out, and sends the reply.
import net
import server/listener
import ./refusal { Refusal }
import ./sessions { Session }

const max_line_size = 65_536

pub const options: listener.Options = listener.Options {
  idle_timeout: 10m,
  request_read_timeout: 30s,
  shutdown_timeout: 4s,
  memory_per_connection: 4 << 20,  // a large transaction, or several deep cursors
  queues_new_callers: false,  // or one client's long fetch would keep new ones waiting for seconds
}

pub fn handle_connection(edit connection: listener.Connection) {
  var session = Session()
  loop {
    connection.mark_idle()  // A shutdown doesn't wait for a connection that is between requests.
    line = connection.read_line(max_line_size)
    reply = session.respond(line, edit connection) catch Refusal(refusal) {
      // The client may be speaking another protocol, so its later lines mustn't run as commands.
      if refusal is :unknown_command { return connection.send("{refusal.reply()}\n") }
      refusal.reply()
    }

    if reply is some(text) { connection.send("{text}\n") }
  }
}

pub fn send_goodbye(socket: net.Conn, reason: listener.EndReason) {
  match reason {
    :full => _ = Net.write(socket, "ERR unavailable the server is full\n")
    :too_long => _ = Net.write(socket, "ERR limit a line has at most {max_line_size} bytes\n")
    :draining | :idle | :stopped(_) | :closed | :aborted => {}
  }
}
