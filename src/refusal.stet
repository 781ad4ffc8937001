// Why a request is refused, and what the client is told.

pub type Refusal =
  | unknown_command
  | syntax(column: Int, problem: Text)
  | limit(rule: Text)
  | in_transaction
  | no_transaction
  | spoiled
  | duplicate_node(key: Text)
  | missing_node(key: Text)
  | missing_edge(id: Size)
  | attached(key: Text)
  | missing_cursor(id: Size)
  | not_saved
  | maybe_saved

// The second word is for programs, and the rest is for people.
pub fn Refusal.reply(self) -> Text {
  match self {
    :unknown_command => "ERR unknown that isn't a command"
    :syntax(column, problem) => "ERR syntax at column {column}: {problem}"
    :limit(rule) => "ERR limit {rule}"
    :in_transaction => "ERR state a transaction is already open"
    :no_transaction => "ERR state no transaction is open"
    :spoiled => "ERR aborted part of the transaction was refused, so none of it was saved"
    :duplicate_node(key) => "ERR exists there is already a node #{key}"
    :missing_node(key) => "ERR missing there is no node #{key}"
    :missing_edge(id) => "ERR missing there is no edge {id}"
    :attached(key) => "ERR attached node #{key} still has an edge"
    :missing_cursor(id) => "ERR missing this session has no open cursor {id}"
    :not_saved => "ERR unavailable nothing was saved, and the server's log says why"
    :maybe_saved => "ERR uncertain it may have been saved, so check before you send it again"
  }
}
