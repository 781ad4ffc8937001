// A transaction collects changes in its session, so the graph sees nothing of them until COMMIT.
import error
import semaphore
import tasks
import server/rules
import server/saved_state
import ./graphs { Change, database }
import ./memory
import ./refusal { Refusal }

// These limit what a session holds, but not how long its commit takes.
const max_changes = 10_000
const max_bytes = 1 << 20

// The store gives up on a change that runs for long while others wait for it, and a deletion may
// take any time. So a slow one holds this until it's saved, and other commits wait here and not in
// the store. They only pass through, so that they can still share a sync.
pub shared port Turnstile = semaphore.Semaphore

// The store makes a change of its own a second after it starts. A slow commit lets that go first,
// or else its first try would be wasted.
const time_to_settle = 2s

pub type Transaction {
  changes: List<Change> = [],
  bytes: Size = 0,  // the size of the lines that the changes came in
  is_spoiled: Bool = false,
}

pub fn Transaction.new() -> Transaction { Transaction {} }

pub fn Transaction.add(edit self, take change: Change, line_size: Size) {
  if @changes.size >= max_changes or line_size > max_bytes - @bytes {
    fail Refusal.limit("a transaction has at most {max_changes} changes and {max_bytes} bytes")
  }

  @changes.push(change)
  @bytes += line_size
}

// Records that a part of the transaction was refused. A client may send COMMIT before it has read
// that refusal, and the rest mustn't be saved without that part.
pub fn Transaction.spoil(edit self) { @is_spoiled = true }

// Saves all of the changes or none, and returns once they're on disk.
pub fn Transaction.commit(self, server_started: MonotonicTime) {
  // **A transaction is one change to the store,** and is confirmed only if that change was. It's
  // tried again only if every earlier try saved nothing.
  claim before Transaction.change_store(_) {
    not Transaction.change_store returned _
      and every Transaction.change_store failed problem {
        problem is error.Error(e) and e.had_no_effect()
      }
  }

  claim if succeeds { Transaction.change_store returned _ }
  claim never uses saved_state.Database.change except [Transaction.change_store]
  claim if @is_spoiled { saved_state.Database.change never called }

  // **It's never refused for taking long.** A try that took too long doesn't count as failed.
  claim if fails {
    @is_spoiled or Transaction.try_to_save failed _ or semaphore.with_permit failed _
  }

  if @is_spoiled { fail Refusal.spoiled }
  {
    if not database.state().is_slow_to_apply(@changes) {
      semaphore.with_permit(Turnstile, () => {})
      if @try_to_save() { return }
    }

    _ = tasks.sleep(server_started + time_to_settle - Clock.monotonic())
    semaphore.with_permit(Turnstile, () => @save_however_long())
  } catch tasks.CancelReason(_) {
    fail Refusal.not_saved
  }
}

// The store's own upkeep doesn't pass through the turnstile, so it may still cost a try.
fn Transaction.save_however_long(self) {
  claim fails == Transaction.try_to_save failed _

  while not @try_to_save() {}
}

// Returns false if the store gave up on it for taking long.
fn Transaction.try_to_save(self) -> Bool {
  claim every Transaction.change_store failed problem {
    if problem is error.Error(e) and e.cause is :slow and e.had_no_effect() { succeeds }
  }

  only_deletes = @changes.all(change => change is :delete_node(_, _) | :delete_edge(_))
  if not only_deletes and not memory.has_room_to_write(@bytes) {
    Log.line("can't save a transaction: memory is full, so only deletions are taken")
    fail Refusal.not_saved
  }

  @change_store() catch error.Error(e) {
    if e.cause is :slow and e.had_no_effect() { return false }
    Log.line("can't save a transaction: {e}")
    fail if e.had_no_effect() { Refusal.not_saved } else { Refusal.maybe_saved }
  }

  true
}

fn Transaction.change_store(self) {
  claim saved_state.Database.change.calls.size <= 1
  claim succeeds == saved_state.Database.change returned _

  database.change(rules.no_caller(), (graph, _) => graph.apply_all(@changes))
}
