// The store rewrites its files once they've grown enough, but a deletion hardly adds to them. So
// after a large one, every restart would still read all that was deleted.
import server/store
import ./graphs { database }

// Reading this many deleted elements takes no noticeable time.
const few_elements = 1_000

// Rewrites the files whenever the graph has lost half of its elements. That takes time for those
// that are left, which is less than deleting the others took.
pub fn rewrite_when_halved() {
  // The most that the files may hold. Nothing records what an earlier run left in them.
  var most = database.state().count_ever_added()
  loop {
    size = current_size()
    most = max(most, size)
    if most - size > max(size, few_elements) {
      most = size
      database.erase_removed_data() catch e { Log.line("can't rewrite the saved graph: {e}") }
    }

    if not store.on_sync.wait_until(forever, () => current_size() != size) { return }
  }
}

fn current_size() -> Int {
  graph = database.state()
  graph.count(:node) + graph.count(:edge)
}
