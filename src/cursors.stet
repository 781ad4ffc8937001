// A session's open traversals, and how a page of one gets to the client.
import format { Flat }
import json { Json }
import tasks
import server/listener
import server/saved_state
import ./elements { EdgeId, KeyedEdge, Node }
import ./graphs { Graph, database }
import ./patterns { Pattern }
import ./refusal { Refusal }
import ./trails { Trail }
import ./traversals { Traversal }

const max_open_cursors = 32

// A fetch lets other sessions run after each slice of this many units of work. A unit usually
// takes microseconds, but a few milliseconds with the worst pattern that the limits allow.
const work_per_slice = 16

// A long page is sent in parts of about this many bytes, so it's never all in memory.
const send_size = 32_768

pub type CursorId = Size

pub data Fetch { cursor: CursorId, page_size: Size, allowance: Size, is_full: Bool = false }

// Ids are never reused, so a late FETCH can't take paths from a newer traversal.
pub type Cursors { traversals: Map<CursorId, Traversal> = Map(), last_id: CursorId = 0 }
  claim every id, _ in @traversals { id <= @last_id }

pub fn Cursors.new() -> Cursors { Cursors {} }

// This fixes the snapshot, and explores nothing.
pub fn Cursors.open(edit self, pattern: Pattern) -> CursorId {
  claim if succeeds {
    not (old @traversals).has(result)
      and @traversals.get(result) is some(traversal)
      and identical(traversal.search.plan.whole, pattern)
      and traversal.returned.is_empty()
      and last saved_state.Database<Graph>.state returned graph
      and identical(traversal.search.graph, graph)
  }

  if @traversals.size >= max_open_cursors {
    fail Refusal.limit("a session has at most {max_open_cursors} open cursors")
  }

  @last_id += 1
  @traversals[@last_id] = Traversal(database.state(), pattern)
  @last_id
}

pub fn Cursors.close(edit self, id: CursorId) {
  if @traversals.swap_remove(id) is none { fail Refusal.missing_cursor(id) }
}

// A path as clients see it, without FULL.
data KeyedPath is Json { nodes: List<Text>, edges: List<EdgeId> }

// What GET gives for an edge, with its number in front.
data NumberedEdge is Json { number: EdgeId, edge: Flat<KeyedEdge> }

fn numbered_edge(graph: Graph, number: EdgeId) -> NumberedEdge {
  claim result.number == number and graph.shows_edge(number, result.edge.value)

  edge = graph.keyed_edge(number) else panic("the id came from this graph")
  NumberedEdge { number, edge: Flat(edge) }
}

// What a fetch has done so far.
data Reply {
  paths: Size = 0,
  work: Size = 0,
  unsent: Text = "",
  written: ProofOnly<List<Trail>> = proof_only([]),
}

// It has gone from `start` to `end`, and stopped as soon as it reached a limit or finished.
spec fn Reply.is_page(
  self,
  start: Traversal,
  end: Traversal,
  page_size: Int,
  allowance: Int,
) -> Bool {
  end.has_run_from(start, page_size, @work, @written)
    and @paths == @written.size
    and @work <= allowance
    and (@paths == page_size or @work == allowance or end.is_finished())
}

// A cursor and the two limits allow just one page, which leaves the cursor in just one place.
pub proof fn limits_decide_the_page(
  start: Traversal,
  page_size: Int,
  allowance: Int,
  one: Reply,
  one_end: Traversal,
  other: Reply,
  other_end: Traversal,
) {
  require one.is_page(start, one_end, page_size, allowance)
  require other.is_page(start, other_end, page_size, allowance)
  claim one.written == other.written and one.paths == other.paths and one.work == other.work
  claim identical(one_end, other_end)
}

// Sends all but the last part of the reply, which it returns.
pub fn Cursors.fetch(edit self, fetch: Fetch, edit connection: listener.Connection) -> Text {
  // **A FETCH keeps to its page size and its allowance,** over all of its slices.
  claim if succeeds { Reply.add_path.calls.size <= fetch.page_size }
  claim if succeeds { Traversal.step.calls.size <= fetch.allowance }

  // **It says DONE just when its search has finished,** and only then closes the cursor. It says
  // MORE only at one of its limits. The numbers after either word are what it really did.
  claim if succeeds {
    any run_slices(traversal, _, _) returned reply {
      reply.paths == Reply.add_path.calls.size
        and reply.work == Traversal.step.calls.size
        and if traversal.is_finished() {
          result == "{reply.unsent}DONE {reply.paths} {reply.work}"
            and not @traversals.has(fetch.cursor)
        } else {
          result == "{reply.unsent}MORE {reply.paths} {reply.work}"
            and identical(@traversals.get(fetch.cursor), some(traversal))
            and (reply.paths == fetch.page_size or reply.work == fetch.allowance)
        }
    }
  }

  // It writes out just the paths that this cursor's traversal went on to return, in order.
  claim if succeeds and (old @traversals).get(fetch.cursor) is some(paused) {
    any run_slices(traversal, _, _) returned reply {
      traversal.has_gone_on_from(paused, reply.written)
    }
  }

  // **FULL changes only how the paths are written.** The page is the same with it or without it.
  claim if succeeds and (old @traversals).get(fetch.cursor) is some(paused) {
    any run_slices(traversal, _, _) returned reply {
      reply.is_page(paused, traversal, fetch.page_size, fetch.allowance)
    }
  }

  // It shows nothing from a later version of the graph.
  claim never uses saved_state.Database.state

  // An open cursor is never refused, and no other cursor moves.
  claim (fails Refusal) == not (old @traversals).has(fetch.cursor)
  claim every other: CursorId {
    other == fetch.cursor or identical(@traversals.get(other), (old @traversals).get(other))
  }

  edit traversal = @traversals.get(fetch.cursor) else fail Refusal.missing_cursor(fetch.cursor)
  connection.flush()  // Replies to earlier requests needn't wait for this one.
  reply = run_slices(edit traversal, fetch, edit connection)
  if not traversal.is_finished() { return "{reply.unsent}MORE {reply.paths} {reply.work}" }
  @close(fetch.cursor)
  "{reply.unsent}DONE {reply.paths} {reply.work}"
}

fn run_slices(
  edit traversal: Traversal,
  fetch: Fetch,
  edit connection: listener.Connection,
) -> Reply {
  // Its two numbers are what it really did.
  claim if succeeds {
    result.paths == Reply.add_path.calls.size and result.work == Traversal.step.calls.size
  }

  // It writes the page that the limits decide, which the traversal records as returned.
  claim if succeeds {
    result.is_page(old traversal, traversal, fetch.page_size, fetch.allowance)
      and result.paths <= fetch.page_size
      and traversal.has_gone_on_from(old traversal, result.written)
  }

  var reply = Reply {}
  while reply.paths < fetch.page_size
      and reply.work < fetch.allowance
      and not traversal.is_finished() {
    invariant reply.paths == reply.written.size
      and traversal.has_run_from(old traversal, fetch.page_size, reply.work, reply.written)

    reply.pause(edit connection)
    spec paused = traversal
    spec before = reply
    reply.add_slice(edit traversal, fetch, edit connection)
    proof traversals.runs_join(
      old traversal,
      paused,
      traversal,
      fetch.page_size,
      before.work,
      reply.work - before.work,
      before.written,
      reply.written[before.written.size..],
    )
  }

  reply
}

// Lets other sessions run, and sends what has been written if there's enough of it.
fn Reply.pause(edit self, edit connection: listener.Connection) {
  if not tasks.yield_now() { fail listener.EndReason.aborted }
  if @unsent.size >= send_size { connection.send(replace(edit @unsent, "")) }
}

fn Reply.add_slice(
  edit self,
  edit traversal: Traversal,
  fetch: Fetch,
  edit connection: listener.Connection,
) {
  proved require @paths < fetch.page_size and @work < fetch.allowance
  claim @paths <= fetch.page_size and @work <= fetch.allowance

  // Its two numbers go up by what it really did.
  claim if succeeds {
    @paths == old @paths + Reply.add_path.calls.size
      and @work == old @work + Traversal.step.calls.size
  }

  // It gets somewhere, but does no more than a slice before other sessions can run.
  claim if succeeds {
    (@work > old @work or traversal.is_finished()) and @work <= old @work + work_per_slice
  }

  // It adds just what the traversal finds in that work, which the traversal records as returned.
  claim if succeeds {
    added = @written[(old @written).size..]
    (old @written).is_prefix_of(@written)
      and @paths == old @paths + added.size
      and traversal.has_gone_on_from(old traversal, added)
      and traversal.has_run_from(
        old traversal,
        fetch.page_size - old @paths,
        @work - old @work,
        added,
      )
  }

  page = traversal.fetch(fetch.page_size - @paths, min(fetch.allowance - @work, work_per_slice))
  for trail in page.trails {
    @add_path(traversal.search.graph, trail, fetch.is_full, edit connection)
  }

  @work += page.work
}

fn Reply.add_path(
  edit self,
  graph: Graph,
  trail: Trail,
  is_full: Bool,
  edit connection: listener.Connection,
) {
  if is_full {
    @add_full_line(graph, trail, edit connection)
  } else {
    path = KeyedPath { nodes: trail.nodes.map(id => graph.key_of(id)), edges: trail.edges }
    @unsent.add("PATH {json.encode(path)}\n")
  }

  @paths += 1
  @written = proof_only(@written + [trail])
}

// One such line can be over 10 MB, so it's written a node or an edge at a time, with pauses.
fn Reply.add_full_line(
  edit self,
  graph: Graph,
  trail: Trail,
  edit connection: listener.Connection,
) {
  // **Each node and edge is written whole,** in the path's order, as this graph has it.
  claim before Reply.add_item<Node>(_, i, node, _) {
    i == Reply.add_item<Node>.calls.size
      and i < trail.nodes.size
      and identical(some(node), graph.node_row(trail.nodes[i]))
  }

  claim before Reply.add_item<NumberedEdge>(_, i, item, _) {
    i == Reply.add_item<NumberedEdge>.calls.size
      and trail.edges.get(i) == item.number
      and graph.shows_edge(item.number, item.edge.value)
  }

  claim if succeeds {
    Reply.add_item<Node>.calls.size == trail.nodes.size
      and Reply.add_item<NumberedEdge>.calls.size == trail.edges.size
  }

  @unsent.add(`PATH {"nodes":[`)
  for i, id in trail.nodes { @add_item(i, graph.node(id), edit connection) }
  @unsent.add(`],"edges":[`)
  for i, id in trail.edges { @add_item(i, numbered_edge(graph, id), edit connection) }
  @unsent.add("]}\n")
}

fn Reply.add_item<T: Json>(
  edit self,
  position: Int,
  item: T,
  edit connection: listener.Connection,
) {
  if position > 0 { @unsent.push(',') }
  json.encode_to(item, edit @unsent)
  if @unsent.size >= send_size { @pause(edit connection) }
}
