// A depth-first search that can stop after any unit of work. Its whole stack is plain data, and it
// keeps the version of the graph that it began on, so it can wait between fetches for as long as
// the client likes.
//
// From each starting point it matches the plan's forward half, and for each of those matches it
// goes back to the starting point and matches the backward half. So it comes to some nodes again
// and again, and remembers their dead ends so as not to try those each time.
//
// **turns.stet depends on the order in which this tries things.** Starting points come in the
// scan's order, each is finished before the next, and a node's edges come in the order of their
// ids. Change either order only together with `Order.turn_of`, or a path that's found from several
// starts will be held back past its first find.
part proofs/dead_ends, proofs/searches

import ./dead_ends { Branch, DeadEnds, Spot }
import ./elements { EdgeId, NodeId }
import ./graphs { Graph, IdRange }
import ./matching { Goal, Progress }
import ./patterns { Pattern }
import ./plans { Plan }
import ./scans { Scan }
import ./trails { End, Trail }
import ./turns { Order }

// Which half of the plan is being matched, and the end of the trail that grows meanwhile.
//
// A probe looks for one match of the backward half by itself. If there's none, its starting point
// is dropped, where otherwise every forward match from there would be explored for nothing.
table Phase | end: End {
  forward   | :last
  probe     | :first
  backward  | :first
}

fn half(plan: Plan, phase: Phase) -> read Pattern {
  if phase is :forward { plan.forward } else { plan.backward }
}

// A trail that fits so far. The edges at its growing end are tried in the order of their ids.
data Frame {
  phase: Phase,
  trail: Trail,
  progress: Progress,
  untried: IdRange,

  // The edge that this frame's parent followed to get here, with any that it passed over just
  // before. If no trail could match from here, the parent's spot has those as dead ends. It's none
  // for a frame that begins a half, or if they aren't worth remembering.
  parent_branch: Branch? = none,
}

fn Frame.spot(self) -> Spot {
  Spot { end: @phase.end, node: @trail.node_at(@phase.end), progress: @progress }
}

// The lowest frame of a probe, which is left only once the whole probe has failed.
fn Frame.begins_probe(self) -> Bool { @phase is :probe and @trail.edges.is_empty() }

// What comes of following an edge from a frame.
type Step =
  | onward(Frame)
  | dead_end(to_remember: Branch?)  // No trail could match by this edge.
  | already_used  // This trail has the edge, but another that comes to this spot may not.

pub type Search {
  // A commit makes a new version, which shares what it didn't touch with this one. So no commit
  // shows here, and what one removes is freed when the last search that has it is dropped.
  pub readonly graph: Frozen<Graph>,
  pub readonly plan: Plan,
  pub readonly starts: Scan,
  frames: List<Frame> = [],
  probed_start: NodeId? = none,  // the latest starting point whose probe succeeded
  dead_ends: DeadEnds = DeadEnds(),
}
  claim probes_are_on_top(@frames)
  claim @starts.kind is :node or @plan.forward.needs_an_edge()
  claim if @graph.is_searchable() {
    every frame in @frames { frame.is_sound(@plan, @graph) }
  }
  claim if @graph.is_searchable() {
    every frame in @frames { frame.decides_parent_branch(@plan, @graph) }
  }
  // **What it passes over as a dead end can't lead to a match.**
  claim if @graph.is_searchable() { are_dead(@dead_ends, @plan, @graph) }

// How many times the search has found this trail from this origin, as `try_next` claims.
pub spec fn Search.times_found(self, target: Trail) -> Int { @times_due(target) - @pending(target) }

// It's due once for each time that the scan has given its start, if it matches from there.
pub spec fn Search.times_due(self, target: Trail) -> Int {
  if is_anchored(@plan, @graph, target) { @starts.given.count_of(@start_of(target)) } else { 0 }
}

// The node or the edge that the scan has to give for this trail to be found.
pub spec fn Search.start_of(self, target: Trail) -> Size {
  if @starts.kind is :node { target.origin_node() } else { target.edges.get(target.origin) else 0 }
}

// These two are what's supposed of the scan, which is only tested.
pub spec fn Search.has_tried_no_start_twice(self) -> Bool {
  every id: Size { @starts.given.count_of(id) <= 1 }
}

pub spec fn Search.has_tried_every_start(self) -> Bool {
  every id: Size {
    if @is_candidate(id) { @starts.given.has(id) }
  }
}

// It's a node that passes the anchor's test, or else an edge that passes that of the hop after it.
spec fn Search.is_candidate(self, id: Size) -> Bool {
  if @starts.kind is :node { return @graph.node_passes(id, @plan.forward.start) }
  @graph.edge_row(id) is some(edge)
    and @plan.forward.hops.first() is some(hop)
    and hop.is_met_by(edge)
}

pub spec fn Search.is_between_steps(self) -> Bool {
  if @graph.is_searchable() { probes_hold(@frames, @plan, @graph) } else { true }
}

pub fn Search.new(take graph: Frozen<Graph>, pattern: Pattern) -> Search {
  claim identical(result.graph, graph) and identical(result.plan.whole, pattern)
  claim result.is_between_steps() and every target: Trail { result.times_found(target) == 0 }

  start = plans.best_start(graph, pattern)
  Search {
    graph,
    plan: Plan(pattern, start.anchor, Order {
      kind: start.scan.kind,
      sorted_by: start.scan.sorted_by,
    }),
    starts: start.scan,
  }
}

// ## Searching

pub fn Search.is_finished(self) -> Bool { @frames.is_empty() and @starts.is_empty() }

// Tries one edge or one starting point. Returns the match that this completes, if any.
pub fn Search.try_next(edit self) -> Trail? {
  proved require @is_between_steps()
  claim @is_between_steps() and identical(@graph, old @graph)
  claim if @graph.is_searchable() and result is some(found) { found.exists_in(@graph) }
  claim if @graph.is_searchable() {
    every target: Trail {
      @times_found(target) == (old self).times_found(target) + one_if(result == target)
    }
  }

  while @frames.last() is some(frame) {
    invariant if @graph.is_searchable() {
      every target: Trail { @pending(target) == (old self).pending(target) }
    }

    node = frame.trail.node_at(frame.phase.end)
    ids = IdRange { ..frame.untried, start: @dead_ends.skip(frame.spot(), frame.untried.start) }
    candidate = frame.progress.first_candidate(@graph, half(@plan, frame.phase), node, ids)
    proof passes_over_dead_ends(self, frame, ids, candidate)
    proof candidate_comes_first(self, frame, candidate)
    if candidate is some(edge) { return @try_edge(edge) }
    @backtrack()
  }

  @try_next_start()
}

// Leaves the top frame, which has no edge left to try.
fn Search.backtrack(edit self) {
  proved require @is_between_steps() and @frames.last() is some(frame) and @comes_first(frame, none)
  proved require @frames.last() is some(frame) and @is_dead_before(frame, frame.untried.end)
  claim @is_between_steps()
  claim if @graph.is_searchable() {
    every target: Trail { @pending(target) == (old self).pending(target) }
  }

  proof backtracking_loses_nothing(self)
  frame = @frames.pop() else return
  if frame.begins_probe() { @drop_start(frame.trail.origin_node()) }
  if frame.parent_branch is some(branch) and @led_nowhere(frame) {
    proof parent_branch_is_dead(self, frame, branch)
    @add_dead_end(branch)
  }
}

// Gives up on a starting point from which the backward half has no match.
fn Search.drop_start(edit self, start: NodeId) {
  @frames.retain(other => other.trail.origin_node() != start)
}

fn Search.try_next_start(edit self) -> Trail? {
  proved require @frames.is_empty()
  claim @is_between_steps() and @has_reported(result)
  claim if @graph.is_searchable() {
    every target: Trail {
      @times_found(target) == (old self).times_found(target) + one_if(result == target)
    }
  }

  id = try @starts.next_id(@graph)
  proof matches_start_at_their_edges(self)
  if @starts.kind is :node { return @start_at(id, @graph.edge_ids()) }

  // The anchor may be at either end of an edge. Nothing can match until that edge is followed.
  (from, to) = @graph.ends_of(id)
  only_this_edge = IdRange { start: id, end: id + 1 }
  if to != from { _ = @start_at(to, only_this_edge) }
  @start_at(from, only_this_edge)
}

fn Search.start_at(edit self, node: NodeId, untried: IdRange) -> Trail? {
  proved require has_no_probe(@frames)
  claim @is_between_steps() and @has_reported(result)
  claim if @plan.forward.needs_an_edge() { result is none and has_no_probe(@frames) }
  claim if @graph.is_searchable() {
    every target: Trail {
      @gain(old self, result, target) == one_if(@starts_from(node, untried, target))
    }
  }

  begun = matching.start(@graph, @plan.forward, node)
  trail = Trail(node)
  proof starting_gains_its_matches(self, trail, untried, begun)
  @enter(Frame { phase: :forward, trail, progress: try begun, untried })
}

fn Search.try_edge(edit self, edge: EdgeId) -> Trail? {
  proved require @is_between_steps()
  proved require @frames.last() is some(frame)
    and frame.untried.has(edge)
    and @graph.touches(edge, frame.trail.node_at(frame.phase.end))
    and @comes_first(frame, edge)
    and @is_dead_before(frame, edge)
  claim @is_between_steps() and @has_reported(result)
  claim if @graph.is_searchable() {
    every target: Trail { @gain(old self, result, target) == 0 }
  }

  top = @frames.size - 1
  step = @follow(@frames[top], edge)
  proof trying_an_edge_keeps_count(self, edge, step.child())
  @frames[top].untried.start = edge + 1
  match take step {
    :onward(child) => return @enter(child)
    :dead_end(to_remember) => if to_remember is some(branch) { @add_dead_end(branch) }
    :already_used => {}
  }

  none
}

fn Search.follow(self, frame: Frame, edge: EdgeId) -> Step {
  proved require @graph.touches(edge, frame.trail.node_at(frame.phase.end))
  proved require if @graph.is_searchable() { frame.is_sound(@plan, @graph) }
  proved require @is_dead_before(frame, edge)
  claim if @graph.is_searchable() and result is :onward(child) {
    child.decides_parent_branch(@plan, @graph)
  }

  claim if @graph.is_searchable() and result is :dead_end(some(branch)) {
    is_dead(branch, @plan, @graph)
  }

  claim if result is :onward(child) { child.is_child_of(frame) }
  claim if @graph.is_searchable() { @takes_over(frame, edge, result.child()) }

  Frame { phase, trail, progress, .. } = frame
  near = trail.node_at(phase.end)
  (from, to) = @graph.ends_of(edge)
  far = if from == near { to } else { from }
  branch = frame.branch_through(edge)
  stepped = progress.after(@graph, half(@plan, phase), near, edge, far)
  proof step_shows_dead_end(self, frame, edge, far, stepped)
  after = stepped else return :dead_end(branch)
  proof used_edge_leads_nowhere(self, frame, edge)
  longer = trail.extended(phase.end, edge, far) else return :already_used
  untried = @graph.edge_ids()
  child = Frame { phase, trail: longer, progress: after, untried, parent_branch: branch }
  proof child_takes_over(self, frame, edge, far, child)
  :onward(child)
}

// Puts a frame on the stack, and returns its trail if that matches the whole pattern.
fn Search.enter(edit self, take frame: Frame) -> Trail? {
  proved require frame.is_deeper_probe() or (has_no_probe(@frames) and frame.phase is not :probe)
  proved require if @graph.is_searchable() {
    frame.is_sound(@plan, @graph)
      and frame.decides_parent_branch(@plan, @graph)
      and probes_hold_with(@frames, frame, @plan, @graph)
  }

  claim @is_between_steps() and @has_reported(result)
  claim if frame.phase is :forward and not frame.progress.has_matched(@plan.forward) {
    result is none and has_no_probe(@frames)
  }

  claim if @graph.is_searchable() {
    every target: Trail {
      @gain(old self, result, target)
        == one_if(frame.covers(@plan, @graph, target) and frame.suits(@plan, @graph, target))
    }
  }

  proof entering_keeps_count(self, frame)
  phase = frame.phase
  matched: Trail? = if frame.progress.is_match(half(@plan, phase)) { frame.trail } else { none }
  @frames.push(frame)
  trail = try matched
  match phase {
    :forward => @turn_back(trail)
    :probe => {
      @probed_start = trail.node_at(:last)
      @frames.retain(other => other.phase is not :probe)
      none
    }
    :backward => trail
  }
}

// Begins the backward half, for a trail that matches the forward half.
fn Search.turn_back(edit self, trail: Trail) -> Trail? {
  proved require has_no_probe(@frames)
  proved require if @graph.is_searchable() { trail.exists_in(@graph) and trail.origin == 0 }
  claim @is_between_steps() and @has_reported(result)
  claim if @graph.is_searchable() {
    every target: Trail {
      @gain(old self, result, target) == one_if(@turns_into(trail, target))
    }
  }

  start = trail.node_at(:first)
  progress =
    matching.start(@graph, @plan.backward, start) else panic("both halves begin with the same test")
  untried = @graph.edge_ids()
  backward = Frame { phase: :backward, trail, progress, untried }
  proof turning_back_gains_its_matches(self, backward)
  @frames.push(backward)
  if progress.is_match(@plan.backward) { return trail }
  if @probed_start != start {
    probe = Frame { phase: :probe, trail: Trail(start), progress, untried }
    proof new_probe_holds(self, probe)
    @frames.push(probe)
  }

  none
}

// ## Dead ends

// Its untried edges up to this one, if they're worth remembering. A search comes to a trail with no
// edges just once, unless it's probing.
fn Frame.branch_through(self, edge: EdgeId) -> Branch? {
  if @trail.edges.is_empty() and @phase is not :probe { return none }
  Branch { spot: @spot(), edges: IdRange { start: @untried.start, end: edge + 1 } }
}

// Whether a frame that has nothing left to try has shown that no trail can match from its spot. It
// mustn't be a match itself, and all that it tried has to be remembered as dead. An edge isn't if
// it led to a match, or was turned down only because this trail had used it.
fn Search.led_nowhere(self, frame: Frame) -> Bool {
  not frame.progress.is_match(half(@plan, frame.phase))
    and @dead_ends.skip(frame.spot(), 0) >= frame.untried.start
}

fn Search.add_dead_end(edit self, branch: Branch) {
  proved require if @graph.is_searchable() { is_dead(branch, @plan, @graph) }
  claim identical(self, Search { ..old self, dead_ends: @dead_ends })

  @dead_ends.add(branch)
  if @dead_ends.needs_sweep() { @dead_ends.sweep(@spots_in_use()) }
}

// The spots on the stack, and the one where each match of the forward half will turn back.
fn Search.spots_in_use(self) -> List<Spot> {
  var spots = @frames.map(frame => frame.spot())
  if @frames.last()?.trail.origin_node() is some(node)
      and matching.start(@graph, @plan.backward, node) is some(progress) {
    spots.push(Spot { end: :first, node, progress })
  }

  spots
}
