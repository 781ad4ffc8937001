// Carries out each COMMIT, and sends its reply, from outside its session.
//
// When memory runs short, the runtime may stop a session wherever it runs, even once its
// transaction is saved, and leave it no room for a last word. It doesn't stop a session that's only
// waiting, or the tasks that main starts. So a committer is one of those.
import net
import queue
import semaphore
import tasks
import server/listener
import ./commits
import ./refusal { Refusal }
import ./transactions { Transaction }
import ./turnstile { Stopwatch, Turnstile, Uptime }

// This many commits can share one sync. Any others wait for a committer.
const max_committers = 256

pub type Job {
  transaction: Frozen<Transaction>,
  socket: net.ConnId,
  session: tasks.UnitId,
  canceled: tasks.Notify,
  answered: tasks.Notify,
}

pub shared port Jobs = queue.Queue<Job> { handle }

fn jobs(take request: queue.Request<Job>) -> queue.Response<Job> { Jobs.handle(request) }

// Returns once the reply has been sent.
pub fn commit_and_reply(take transaction: Transaction, edit connection: listener.Connection) {
  connection.flush()  // Replies to earlier requests go first, and needn't wait for the disk.
  (canceled, answered) = (tasks.Notify.new(), tasks.Notify.new())
  job = Job {
    transaction: Frozen.of(transaction),
    socket: connection.socket,
    session: tasks.current_unit(),
    canceled,
    answered,
  }

  if not queue.try_put(jobs, job) { panic("the queue has no limit, and is never closed") }
  if answered.wait() is :woke { return }

  // The server is shutting down, but the client should still hear how its commit ended.
  canceled.wake_all()
  if as_cleanup(() => answered.wait()) is not :woke { fail listener.EndReason.aborted }
}

// Works for this many sessions, until it's canceled.
pub fn run(sessions: Int) {
  with Turnstile = semaphore.Semaphore.new(1), Uptime = Stopwatch() {
    tasks.each_index(min(sessions, max_committers), _ => {
      while queue.pop(jobs) is :ok(job) {
        if not job.session.has_ended() { job.answer() }
      }
    })
  }
}

fn Job.answer(self) {
  reply = tasks.cancel_on_wake(@canceled, () => commit_for_reply(@transaction))

  // The client mustn't take a later reply for this one.
  if Net.write(@socket, "{reply}\n") is not :sent { Net.shutdown(@socket) }
  @answered.wake_all()
}

// The commit itself has to be stoppable, or a large one could take the whole process down.
fn commit_for_reply(transaction: Transaction) -> Text {
  tasks.isolated(count_frozen: false, () => commits.commit(transaction)) catch e {
    refusal: Refusal = match e {
      Refusal(given) => given
      tasks.StopReport(stop) => if stop.had_side_effect { :maybe_saved } else { :not_saved }
    }

    return refusal.reply()
  }

  "OK"
}
