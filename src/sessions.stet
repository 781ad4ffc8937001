// What one client has in progress, and what each of its requests does.
import json
import server/listener
import ./committers
import ./cursors { Cursors }
import ./graphs { database }
import ./protocol
import ./refusal { Refusal }
import ./transactions { Transaction }

pub type Session { transaction: Transaction? = none, cursors: Cursors = Cursors() }

pub fn Session.new() -> Session { Session {} }

// Carries out one line, and returns what's left to send of its reply. A COMMIT sends all of its
// own, and a FETCH most of a long page.
pub fn Session.respond(edit self, line: [u8], edit connection: listener.Connection) -> Text? {
  @run(line, edit connection) catch Refusal(refusal) {
    is_part = protocol.verb_of(line) is some(:begin | :node | :edge | :replace | :delete)
    if is_part and edit @transaction is some(transaction) { transaction.spoil() }
    fail refusal
  }
}

fn Session.run(edit self, line: [u8], edit connection: listener.Connection) -> Text? {
  match protocol.parse(line) {
    :begin => {
      if @transaction is not none { fail Refusal.in_transaction }
      @transaction = Transaction()
      "OK"
    }
    :change(change) => {
      edit transaction = @transaction else fail Refusal.no_transaction
      transaction.add(change, line.size)
      "OK"
    }
    :commit => {
      committers.commit_and_reply(@end_transaction(), edit connection)
      none
    }
    :rollback => {
      _ = @end_transaction()
      "OK"
    }
    :get_node(key) => {
      graph = database.state()
      "OK {json.encode(graph.node(graph.id_of(key)))}"
    }
    :get_edge(id) => {
      edge = database.state().keyed_edge(id) else fail Refusal.missing_edge(id)
      "OK {json.encode(edge)}"
    }
    :open(pattern) => "OK {@cursors.open(pattern)}"
    :fetch(fetch) => @cursors.fetch(fetch, edit connection)
    :close(id) => {
      @cursors.close(id)
      "OK"
    }
  }
}

fn Session.end_transaction(edit self) -> Transaction {
  @transaction.take() else fail Refusal.no_transaction
}
