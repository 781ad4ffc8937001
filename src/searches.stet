// A depth-first search that can stop after any unit of work. Its whole stack is plain data, and it
// holds no part of the graph, so it can wait between fetches for as long as the client likes.
//
// From each starting point it matches the plan's forward half, and for each of those matches it
// goes back to the starting point and matches the backward half.
import ./elements { EdgeId, NodeId }
import ./graphs { Graph, IdRange, Snapshot }
import ./matching { Progress }
import ./patterns { Pattern }
import ./plans { Plan }
import ./scans { Scan }
import ./trails { End, Trail }

// Which half of the plan is being matched, and the end of the trail that grows meanwhile.
//
// A probe looks for one match of the backward half by itself. If there's none, its starting point
// is dropped, where otherwise every forward match from there would be explored for nothing.
table Phase | end: End {
  forward   | :last
  probe     | :first
  backward  | :first
}

fn half(plan: Plan, phase: Phase) -> read Pattern {
  if phase is :forward { plan.forward } else { plan.backward }
}

// A trail that fits so far. The edges at its growing end are tried in the order of their ids.
data Frame { phase: Phase, trail: Trail, progress: Progress, untried: IdRange }

pub type Search {
  pub readonly snapshot: Snapshot,
  pub readonly plan: Plan,
  starts: Scan,
  frames: List<Frame> = [],
  probed_start: NodeId? = none,  // the latest starting point whose probe succeeded
  pub readonly began: ProofOnly<Graph>,  // the graph that it began on
  later: ProofOnly<List<Graph>> = proof_only([]),  // the one that each step has been given
}
  claim @starts.snapshot == @snapshot
  claim every frame in @frames { frame.is_in(@snapshot) }
  claim if @has_only_grown() { @snapshot.counts(@began) and @starts.stays_in_snapshot() }
  claim if @has_only_grown() {
    every frame in @frames { frame.is_sound(@began) }
  }

spec fn Frame.is_sound(self, began: Graph) -> Bool { @trail.exists_in(began) }

// Whether the graph that it began on was valid, and each one since then had grown from that.
pub spec fn Search.has_only_grown(self) -> Bool { all_grew_from(@began, @later) }

spec fn all_grew_from(began: Graph, later: [Graph]) -> Bool {
  opaque
  began.is_valid() and every graph in later { graph.has_grown_from(began) and graph.is_indexed() }
}

pub spec fn Search.can_use(self, graph: Graph) -> Bool {
  graph.has_grown_from(@began) and graph.is_indexed()
}

spec fn Frame.is_in(self, snapshot: Snapshot) -> Bool {
  has_only_edges_of(@trail, snapshot) and @untried.end <= snapshot.edges
}

pub spec fn has_only_edges_of(trail: Trail, snapshot: Snapshot) -> Bool {
  every edge in trail.edges { edge < snapshot.edges }
}

pub fn Search.new(graph: Graph, pattern: Pattern) -> Search {
  claim result.snapshot == graph.snapshot()
  claim identical(result.began, graph) and identical(result.plan.whole, pattern)
  claim result.has_only_grown() == graph.is_valid()

  start = plans.best_start(graph, pattern)
  Search {
    snapshot: graph.snapshot(),
    plan: Plan(pattern, start.anchor),
    starts: start.scan,
    began: proof_only(graph),
  }
}

pub fn Search.is_finished(self) -> Bool { @frames.is_empty() and @starts.is_empty() }

// Tries one edge or one starting point. Returns the match that this completes, if any.
pub fn Search.try_next(edit self, graph: Graph) -> Trail? {
  claim @snapshot == old @snapshot
  claim if result is some(found) { has_only_edges_of(found, @snapshot) }
  claim @has_only_grown() == ((old self).has_only_grown() and @can_use(graph))
  claim if @has_only_grown() and result is some(found) { found.exists_in(@began) }

  @later = proof_only(@later + [graph])
  while @frames.last() is some(frame) {
    node = frame.trail.node_at(frame.phase.end)
    candidate = frame.progress.first_candidate(graph, half(@plan, frame.phase), node, frame.untried)
    if candidate is some(edge) { return @try_edge(graph, edge) }
    @backtrack()
  }

  @try_next_start(graph)
}

fn Search.backtrack(edit self) {
  if @frames.pop() is some(frame) and frame.phase is :probe and frame.trail.edges.is_empty() {
    @frames.retain(other => other.trail.node_at(:first) != frame.trail.node_at(:first))
  }
}

fn Search.try_next_start(edit self, graph: Graph) -> Trail? {
  proved require if @has_only_grown() { @can_use(graph) }
  claim if result is some(found) { has_only_edges_of(found, @snapshot) }
  claim if @has_only_grown() and result is some(found) { found.exists_in(@began) }

  id = try @starts.next_id(graph)
  if @starts.kind is :node { return @start_at(graph, id, @snapshot.edge_ids()) }

  // The anchor may be at either end of an edge. Nothing can match until that edge is followed.
  (from, to) = graph.ends_of(id)
  only_this_edge = IdRange { start: id, end: id + 1 }
  if to != from { _ = @start_at(graph, to, only_this_edge) }
  @start_at(graph, from, only_this_edge)
}

fn Search.start_at(edit self, graph: Graph, node: NodeId, untried: IdRange) -> Trail? {
  proved require untried.end <= @snapshot.edges
  proved require if @has_only_grown() { @can_use(graph) and @began.node_row(node) is not none }
  claim if @has_only_grown() and result is some(found) { found.exists_in(@began) }

  progress = try matching.start(graph, @plan.forward, node)
  @enter(graph, Frame { phase: :forward, trail: Trail(node), progress, untried })
}

fn Search.try_edge(edit self, graph: Graph, edge: EdgeId) -> Trail? {
  proved require @frames.last() is some(frame)
    and edge < @snapshot.edges
    and graph.touches(edge, frame.trail.node_at(frame.phase.end))
  proved require if @has_only_grown() { @can_use(graph) }
  claim if result is some(found) { has_only_edges_of(found, @snapshot) }
  claim if @has_only_grown() and result is some(found) { found.exists_in(@began) }

  top = @frames.size - 1
  next = @follow(graph, @frames[top], edge)
  @frames[top].untried.start = edge + 1
  @enter(graph, try next)
}

// The frame after following an edge from this one, or none if that can't lead to a match.
fn Search.follow(self, graph: Graph, frame: Frame, edge: EdgeId) -> Frame? {
  proved require frame.is_in(@snapshot) and edge < @snapshot.edges
  proved require graph.touches(edge, frame.trail.node_at(frame.phase.end))
  proved require if @has_only_grown() { @can_use(graph) and frame.is_sound(@began) }
  claim if result is some(next) { next.is_in(@snapshot) }
  claim if @has_only_grown() and result is some(next) { next.is_sound(@began) }

  Frame { phase, trail, progress, .. } = frame
  near = trail.node_at(phase.end)
  (from, to) = graph.ends_of(edge)
  far = if from == near { to } else { from }
  longer = try trail.extended(phase.end, edge, far)
  proof if @has_only_grown() {
    unfold @snapshot.counts(@began)
    trails.still_exists(@began, trail, longer, phase.end, edge, far)
  }

  Frame {
    phase,
    trail: longer,
    progress: try progress.after(graph, half(@plan, phase), near, edge, far),
    untried: @snapshot.edge_ids(),
  }
}

// Puts a frame on the stack, and returns its trail if that matches the whole pattern.
fn Search.enter(edit self, graph: Graph, take frame: Frame) -> Trail? {
  proved require frame.is_in(@snapshot)
  proved require if @has_only_grown() { @can_use(graph) and frame.is_sound(@began) }
  claim if @has_only_grown() and result is some(found) { found.exists_in(@began) }

  phase = frame.phase
  matched: Trail? = if frame.progress.is_match(half(@plan, phase)) { frame.trail } else { none }
  @frames.push(frame)
  trail = try matched
  match phase {
    :forward => @turn_back(graph, trail)
    :probe => {
      @probed_start = trail.node_at(:last)
      @frames.retain(other => other.phase is not :probe)
      none
    }
    :backward => trail
  }
}

// Begins the backward half, for a trail that matches the forward half.
fn Search.turn_back(edit self, graph: Graph, trail: Trail) -> Trail? {
  proved require has_only_edges_of(trail, @snapshot)
  proved require if @has_only_grown() { @can_use(graph) and trail.exists_in(@began) }
  claim if @has_only_grown() and result is some(found) { found.exists_in(@began) }

  start = trail.node_at(:first)
  progress =
    matching.start(graph, @plan.backward, start) else panic("both halves begin with the same test")
  untried = @snapshot.edge_ids()
  @frames.push(Frame { phase: :backward, trail, progress, untried })
  if progress.is_match(@plan.backward) { return trail }
  if @probed_start != start {
    @frames.push(Frame { phase: :probe, trail: Trail(start), progress, untried })
  }

  none
}
