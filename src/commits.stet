// Saves a transaction, as one change to the store.
//
// A transaction is *large* if we forecast that it will keep the store busy for long. A try is
// *dropped* if the store finds that it did, while another change was waiting. The store gives that
// failure the cause `:slow`. The forecast makes it rare, and a dropped try is made again.
import error
import semaphore
import server/rules
import server/saved_state
import ./graphs { database }
import ./memory
import ./refusal { Refusal }
import ./transactions { Transaction }
import ./turnstile

// How a try ends, unless it's refused.
type Outcome = saved | dropped

// Saves all of the changes or none, and returns once they're on disk.
pub fn commit(transaction: Transaction) {
  // **A transaction is one change to the store,** and is confirmed only if that change was. It's
  // tried again only if every earlier try saved nothing.
  claim before change_store(_) {
    not change_store returned _
      and every change_store failed problem { problem is error.Error(e) and e.had_no_effect() }
  }

  claim if succeeds { change_store returned _ }
  claim never uses saved_state.Database.change except [change_store]
  claim if transaction.is_spoiled { saved_state.Database.change never called }

  // **It's never refused for taking long.** A try that's dropped doesn't count as failed.
  claim if fails {
    transaction.is_spoiled or try_to_save failed _ or semaphore.with_permit failed _
  }

  if transaction.is_spoiled { fail Refusal.spoiled }
  if not database.state().is_large(transaction.changes) {
    turnstile.pass_through()
    if try_to_save(transaction) is :saved { return }
  }

  // It's large, or else it was dropped though the forecast said that it wouldn't be.
  turnstile.hold(() => retry_while_dropped(transaction))
}

// The store's own upkeep doesn't pass through the turnstile, so a try can be dropped even there.
fn retry_while_dropped(transaction: Transaction) {
  claim fails == try_to_save failed _

  while try_to_save(transaction) is :dropped {}
}

fn try_to_save(transaction: Transaction) -> Outcome {
  claim every change_store failed problem {
    if problem is error.Error(e) and e.cause is :slow and e.had_no_effect() { succeeds }
  }

  check_memory(transaction)  // It may have filled during the wait, or since the last try.
  change_store(transaction) catch error.Error(e) {
    if e.cause is :slow and e.had_no_effect() { return :dropped }
    Log.line("can't save a transaction: {e}")
    fail if e.had_no_effect() { Refusal.not_saved } else { Refusal.maybe_saved }
  }

  :saved
}

// Deletions are always taken, since they're the way to make room.
fn check_memory(transaction: Transaction) {
  if transaction.only_deletes() or memory.has_room_to_write(transaction.bytes) { return }
  Log.line("can't save a transaction: memory is full, so only deletions are taken")
  fail Refusal.not_saved
}

// The claims above ask how the store's `change` failed. A claim can't read the failure of a generic
// function such as that one, so this plain function stands in for it.
fn change_store(transaction: Transaction) {
  claim saved_state.Database.change.calls.size <= 1
  claim succeeds == saved_state.Database.change returned _

  database.change(rules.no_caller(), (graph, _) => graph.apply_all(transaction.changes))
}
