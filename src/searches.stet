// A depth-first search that can stop after any unit of work. Its whole stack is plain data, and it
// holds no part of the graph, so it can wait between fetches for as long as the client likes.
//
// From each starting point it matches the plan's forward half, and for each of those matches it
// goes back to the starting point and matches the backward half.
import ./elements { EdgeId, NodeId }
import ./graphs { Graph, IdRange, Snapshot }
import ./matching { Progress }
import ./patterns { Pattern }
import ./plans { Plan }
import ./scans { Scan }
import ./trails { End, Trail }

// Which half of the plan is being matched, and the end of the trail that grows meanwhile.
//
// A probe looks for one match of the backward half by itself. If there's none, its starting point
// is dropped, where otherwise every forward match from there would be explored for nothing.
table Phase | end: End {
  forward   | :last
  probe     | :first
  backward  | :first
}

fn half(plan: Plan, phase: Phase) -> read Pattern {
  if phase is :forward { plan.forward } else { plan.backward }
}

// A trail that fits so far. The edges at its growing end are tried in the order of their ids.
data Frame { phase: Phase, trail: Trail, progress: Progress, untried: IdRange }

pub type Search {
  pub readonly snapshot: Snapshot,
  pub readonly plan: Plan,
  starts: Scan,
  frames: List<Frame> = [],
  probed_start: NodeId? = none,  // the latest starting point whose probe succeeded
}
  claim @starts.snapshot == @snapshot
  claim every frame in @frames { frame.is_in(@snapshot) }

spec fn Frame.is_in(self, snapshot: Snapshot) -> Bool {
  has_only_edges_of(@trail, snapshot) and @untried.end <= snapshot.edges
}

pub spec fn has_only_edges_of(trail: Trail, snapshot: Snapshot) -> Bool {
  every edge in trail.edges { edge < snapshot.edges }
}

pub fn Search.new(graph: Graph, pattern: Pattern) -> Search {
  claim result.snapshot == graph.snapshot()

  start = plans.best_start(graph, pattern)
  Search { snapshot: graph.snapshot(), plan: Plan(pattern, start.anchor), starts: start.scan }
}

pub fn Search.is_finished(self) -> Bool { @frames.is_empty() and @starts.is_empty() }

// Tries one edge or one starting point. Returns the match that this completes, if any.
pub fn Search.try_next(edit self, graph: Graph) -> Trail? {
  claim @snapshot == old @snapshot
  claim if result is some(found) { has_only_edges_of(found, @snapshot) }

  while @frames.last() is some(frame) {
    node = frame.trail.node_at(frame.phase.end)
    candidate = frame.progress.first_candidate(graph, half(@plan, frame.phase), node, frame.untried)
    if candidate is some(edge) { return @try_edge(graph, edge) }
    @backtrack()
  }

  @try_next_start(graph)
}

fn Search.backtrack(edit self) {
  if @frames.pop() is some(frame) and frame.phase is :probe and frame.trail.edges.is_empty() {
    @frames.retain(other => other.trail.node_at(:first) != frame.trail.node_at(:first))
  }
}

fn Search.try_next_start(edit self, graph: Graph) -> Trail? {
  claim if result is some(found) { has_only_edges_of(found, @snapshot) }

  id = try @starts.next_id(graph)
  if @starts.kind is :node { return @start_at(graph, id, @snapshot.edge_ids()) }

  // The anchor may be at either end of an edge. Nothing can match until that edge is followed.
  (from, to) = graph.ends_of(id)
  only_this_edge = IdRange { start: id, end: id + 1 }
  if to != from { _ = @start_at(graph, to, only_this_edge) }
  @start_at(graph, from, only_this_edge)
}

fn Search.start_at(edit self, graph: Graph, node: NodeId, untried: IdRange) -> Trail? {
  proved require untried.end <= @snapshot.edges

  progress = try matching.start(graph, @plan.forward, node)
  @enter(graph, Frame { phase: :forward, trail: Trail(node), progress, untried })
}

fn Search.try_edge(edit self, graph: Graph, edge: EdgeId) -> Trail? {
  proved require edge < @snapshot.edges
  claim if result is some(found) { has_only_edges_of(found, @snapshot) }

  top = @frames.size - 1
  @frames[top].untried.start = edge + 1
  Frame { phase, trail, progress, .. } = @frames[top]
  near = trail.node_at(phase.end)
  (from, to) = graph.ends_of(edge)
  far = if from == near { to } else { from }
  @enter(graph, Frame {
    phase,
    trail: try trail.extended(phase.end, edge, far),
    progress: try progress.after(graph, half(@plan, phase), near, edge, far),
    untried: @snapshot.edge_ids(),
  })
}

// Puts a frame on the stack, and returns its trail if that matches the whole pattern.
fn Search.enter(edit self, graph: Graph, take frame: Frame) -> Trail? {
  proved require frame.is_in(@snapshot)

  phase = frame.phase
  matched: Trail? = if frame.progress.is_match(half(@plan, phase)) { frame.trail } else { none }
  @frames.push(frame)
  trail = try matched
  match phase {
    :forward => @turn_back(graph, trail)
    :probe => {
      @probed_start = trail.node_at(:last)
      @frames.retain(other => other.phase is not :probe)
      none
    }
    :backward => trail
  }
}

// Begins the backward half, for a trail that matches the forward half.
fn Search.turn_back(edit self, graph: Graph, trail: Trail) -> Trail? {
  proved require has_only_edges_of(trail, @snapshot)

  start = trail.node_at(:first)
  progress =
    matching.start(graph, @plan.backward, start) else panic("both halves begin with the same test")
  untried = @snapshot.edge_ids()
  @frames.push(Frame { phase: :backward, trail, progress, untried })
  if progress.is_match(@plan.backward) { return trail }
  if @probed_start != start {
    @frames.push(Frame { phase: :probe, trail: Trail(start), progress, untried })
  }

  none
}
