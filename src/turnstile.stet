// Lets a large transaction have the store to itself.
//
// The store drops a change that runs for long while others wait for it, and a deletion may take any
// time. So a large transaction holds this turnstile until it's saved, and other commits wait here
// and not in the store. They only pass through, so that they can still share a sync.
import semaphore
import tasks
import ./refusal { Refusal }

// The store makes a change of its own a second after it starts, without passing through here. That
// has to go first, or the store would drop the large transaction's first try.
const time_to_settle = 2s

pub shared port Turnstile = semaphore.Semaphore

// How long the server has been listening.
pub shared port Uptime = Stopwatch { elapsed }

pub type Stopwatch { started: MonotonicTime }

pub fn Stopwatch.new() -> Stopwatch { Stopwatch { started: Clock.monotonic() } }

fn Stopwatch.elapsed(self, now: MonotonicTime) -> Duration { now - @started }

// Waits for the large transactions that came earlier. Both this and `hold` refuse the commit if a
// shutdown ends their wait.
pub fn pass_through() {
  semaphore.with_permit(Turnstile, () => {}) catch tasks.CancelReason(_) { fail Refusal.not_saved }
}

// Keeps every later commit waiting until `save` ends.
pub fn hold(save: fn() fails Refusal) {
  _ = tasks.sleep(time_to_settle - Uptime.elapsed(Clock.monotonic()))
  semaphore.with_permit(Turnstile, save) catch tasks.CancelReason(_) { fail Refusal.not_saved }
}
