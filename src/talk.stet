// Handles one connection: it reads each line, carries it out, and sends the reply.
import error
import json
import net
import server/listener
import server/rules
import ./graphs { Addition, database }
import ./protocol
import ./refusal { Refusal }

const max_line_size = 65_536

pub const options: listener.Options = listener.Options {
  idle_timeout: 10m,
  request_read_timeout: 30s,
  shutdown_timeout: 4s,
}

pub fn handle_connection(edit connection: listener.Connection) {
  loop {
    connection.mark_idle()  // A shutdown doesn't wait for a connection that is between requests.
    line = connection.read_line(max_line_size)
    reply = respond(line) catch refusal {
      // The client may be speaking another protocol, so its later lines mustn't run as commands.
      if refusal is :unknown_command { return connection.send("{refusal.reply()}\n") }
      refusal.reply()
    }

    connection.send("{reply}\n")
  }
}

pub fn send_goodbye(socket: net.Conn, reason: listener.EndReason) {
  match reason {
    :full => _ = Net.write(socket, "ERR unavailable the server is full\n")
    :too_long => _ = Net.write(socket, "ERR limit a line has at most {max_line_size} bytes\n")
    :draining | :idle | :stopped(_) | :closed | :aborted => {}
  }
}

fn respond(line: [u8]) -> Text {
  match protocol.parse(line) {
    :add(addition) => {
      save(addition)
      "OK"
    }
    :get_node(key) => {
      graph = database.state()
      "OK {json.encode(graph.node(graph.id_of(key)))}"
    }
    :get_edge(id) => "OK {json.encode(database.state().keyed_edge(id))}"
  }
}

// Returns once the addition is on disk.
fn save(addition: Addition) {
  database.change(rules.no_caller(), (graph, _) => graph.add(addition)) catch error.Error(e) {
    Log.line("can't save a change: {e}")
    fail if e.had_no_effect() { Refusal.not_saved } else { Refusal.maybe_saved }
  }
}
