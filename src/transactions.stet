// A transaction collects changes in its session, so the graph sees nothing of them until COMMIT.
// commits.stet saves it.
import ./graphs { Change }
import ./refusal { Refusal }

// These limit what a session holds, but not how long its commit takes.
const max_changes = 10_000
const max_bytes = 1 << 20

pub type Transaction {
  pub readonly changes: List<Change> = [],
  pub readonly bytes: Size = 0,  // the size of the lines that the changes came in
  pub readonly is_spoiled: Bool = false,
}

pub fn Transaction.new() -> Transaction { Transaction {} }

pub fn Transaction.add(edit self, take change: Change, line_size: Size) {
  if @changes.size >= max_changes or line_size > max_bytes - @bytes {
    fail Refusal.limit("a transaction has at most {max_changes} changes and {max_bytes} bytes")
  }

  @changes.push(change)
  @bytes += line_size
}

// Records that a part of the transaction was refused. A client may send COMMIT before it has read
// that refusal, and the rest mustn't be saved without that part.
pub fn Transaction.spoil(edit self) { @is_spoiled = true }

pub fn Transaction.only_deletes(self) -> Bool {
  @changes.all(change => change is :delete_node(_, _) | :delete_edge(_))
}
