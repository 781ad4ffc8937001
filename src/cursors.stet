// A session's open traversals, and how a page of one gets to the client.
import json { Json }
import tasks
import server/listener
import ./elements { EdgeId }
import ./graphs { database }
import ./patterns { Pattern }
import ./refusal { Refusal }
import ./traversals { Traversal }

const max_open_cursors = 32

// A fetch lets other sessions run after each slice of this many units of work. A unit usually
// takes microseconds, but a few milliseconds with the worst pattern that the limits allow.
const work_per_slice = 16

// A long page is sent in parts of about this many bytes, so it's never all in memory.
const send_size = 32_768

pub type CursorId = Size

pub data Fetch { cursor: CursorId, page_size: Size, allowance: Size }

// Ids are never reused, so a late FETCH can't take paths from a newer traversal.
pub type Cursors { traversals: Map<CursorId, Traversal> = Map(), last_id: CursorId = 0 }

pub fn Cursors.new() -> Cursors { Cursors {} }

// This fixes the snapshot, and explores nothing.
pub fn Cursors.open(edit self, pattern: Pattern) -> CursorId {
  if @traversals.size >= max_open_cursors {
    fail Refusal.limit("a session has at most {max_open_cursors} open cursors")
  }

  @last_id += 1
  @traversals[@last_id] = Traversal(database.state(), pattern)
  @last_id
}

pub fn Cursors.close(edit self, id: CursorId) {
  if @traversals.swap_remove(id) is none { fail Refusal.missing_cursor(id) }
}

// A path as clients see it.
data KeyedPath is Json { nodes: List<Text>, edges: List<EdgeId> }

// What a fetch has done so far.
data Reply { paths: Size = 0, work: Size = 0, unsent: Text = "" }

// Sends all but the last part of the reply, which it returns.
pub fn Cursors.fetch(edit self, fetch: Fetch, edit connection: listener.Connection) -> Text {
  edit traversal = @traversals.get(fetch.cursor) else fail Refusal.missing_cursor(fetch.cursor)
  connection.flush()  // Replies to earlier requests needn't wait for this one.
  var reply = Reply {}
  while reply.paths < fetch.page_size
      and reply.work < fetch.allowance
      and not traversal.is_finished() {
    if not tasks.yield_now() { fail listener.EndReason.aborted }
    if reply.unsent.size >= send_size { connection.send(replace(edit reply.unsent, "")) }
    reply.add_slice(edit traversal, fetch)
  }

  if not traversal.is_finished() { return "{reply.unsent}MORE {reply.paths} {reply.work}" }
  @close(fetch.cursor)
  "{reply.unsent}DONE {reply.paths} {reply.work}"
}

fn Reply.add_slice(edit self, edit traversal: Traversal, fetch: Fetch) {
  graph = database.state()
  page =
    traversal.fetch(graph, fetch.page_size - @paths, min(fetch.allowance - @work, work_per_slice))
  for trail in page.trails {
    path = KeyedPath { nodes: trail.nodes.map(id => graph.key_of(id)), edges: trail.edges }
    @unsent.add("PATH {json.encode(path)}\n")
  }

  @paths += page.trails.size
  @work += page.work
}
