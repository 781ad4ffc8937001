// A depth-first search that can stop after any unit of work. Its whole stack is plain data, and it
// holds no part of the graph, so it can wait between fetches for as long as the client likes.
import ./elements { EdgeId }
import ./graphs { Graph, IdRange, Snapshot }
import ./matching { Progress }
import ./patterns { Pattern }
import ./trails { Trail }

// A trail that fits so far. The edges at its end are tried in the order of their ids.
data Frame { trail: Trail, progress: Progress, untried: IdRange }

pub type Traversal {
  pub readonly snapshot: Snapshot,
  pattern: Pattern,
  next_start: Size = 0,
  frames: List<Frame> = [],
}

pub data Page { trails: List<Trail>, work: Size }

pub fn Traversal.new(graph: Graph, pattern: Pattern) -> Traversal {
  Traversal { snapshot: graph.snapshot(), pattern }
}

pub fn Traversal.is_finished(self) -> Bool { @frames.is_empty() and @next_start == @snapshot.nodes }

// `graph` is the one that the traversal began on, with whatever has been added since.
pub fn Traversal.fetch(edit self, graph: Graph, page_size: Size, allowance: Size) -> Page {
  var trails = List<Trail>(), work: Size = 0
  while trails.size < page_size and work < allowance and not @is_finished() {
    if @step(graph) is some(trail) { trails.push(trail) }
    work += 1
  }

  Page { trails, work }
}

// Does one unit of work, which is to try one edge or one starting point. Returns the match that
// this completes, if any.
fn Traversal.step(edit self, graph: Graph) -> Trail? {
  while @frames.last() is some(frame) {
    candidate = frame.progress.first_candidate(graph, @pattern, frame.trail.end(), frame.untried)
    if candidate is some(edge) { return @try_edge(graph, edge) }
    _ = @frames.pop()
  }

  if @is_finished() { return none }
  node = @next_start
  @next_start += 1
  @enter(Trail(node), try matching.start(graph, @pattern, node))
}

fn Traversal.try_edge(edit self, graph: Graph, edge: EdgeId) -> Trail? {
  top = @frames.size - 1
  @frames[top].untried.start = edge + 1
  frame = @frames[top]
  near = frame.trail.end()
  far = graph.other_end(edge, near)
  trail = try frame.trail.extended(edge, far)
  @enter(trail, try frame.progress.after(graph, @pattern, near, edge, far))
}

// Puts a trail on the stack, and returns it if it's a match.
fn Traversal.enter(edit self, take trail: Trail, take progress: Progress) -> Trail? {
  found: Trail? = if progress.is_match(@pattern) { trail } else { none }
  @frames.push(Frame { trail, progress, untried: IdRange { start: 0, end: @snapshot.edges } })
  found
}
