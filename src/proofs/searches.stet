// Why a search finds each match once for each time that its scan gives the match's start.
//
// Take any trail, called the target. A frame *leads to* it if exploring what the frame has left
// will find it. Trying a start adds one such frame if the target matches from there, and none
// otherwise. Every other step keeps the number of them, unless it uses one up to return the target.
part of searches

spec fn Phase.pattern_in(self, plan: Plan) -> Pattern {
  if self is :forward { plan.forward } else { plan.backward }
}

spec fn half_matches(plan: Plan, graph: Graph, target: Trail, phase: Phase) -> Bool {
  target.half_in(graph, phase.end).matches(phase.pattern_in(plan))
}

// Whether the frame's trail can grow into the target's half, and match as it does so.
spec fn Frame.can_become(self, plan: Plan, graph: Graph, target: Trail) -> Bool {
  pattern = @phase.pattern_in(plan)
  goal = matching.goal_of(target.half_in(graph, @phase.end), pattern)
  target.exists_in(graph)
    and @trail.is_part_of(target)
    and @progress.can_reach(pattern, goal, @trail.reach(@phase.end))
}

spec fn Frame.next_edge_of(self, target: Trail) -> EdgeId? {
  if target.step_at(@phase.end, @trail.reach(@phase.end)) is some((edge, _)) { edge } else { none }
}

spec fn Frame.heads_for(self, plan: Plan, graph: Graph, target: Trail) -> Bool {
  opaque
  @can_become(plan, graph, target) and @next_edge_of(target) is some(edge) and @untried.has(edge)
}

// It heads for the end of the target's half, or is there already.
spec fn Frame.covers(self, plan: Plan, graph: Graph, target: Trail) -> Bool {
  @heads_for(plan, graph, target)
    or (@can_become(plan, graph, target) and @next_edge_of(target) is none)
}

// Whether the target's other half has been matched, or will be.
spec fn Frame.suits(self, plan: Plan, graph: Graph, target: Trail) -> Bool {
  match @phase {
    :forward => half_matches(plan, graph, target, :backward)
    :probe => false
    :backward => @trail.reach(:last) == target.reach(:last)
  }
}

spec fn Frame.leads_to(self, plan: Plan, graph: Graph, target: Trail) -> Bool {
  opaque
  @heads_for(plan, graph, target) and @suits(plan, graph, target)
}

spec fn pending(frames: [Frame], plan: Plan, graph: Graph, target: Trail) -> Int {
  frames.count(frame => frame.leads_to(plan, graph, target))
}

spec fn Search.pending(self, target: Trail) -> Int { pending(@frames, @plan, @graph, target) }

pub spec fn one_if(condition: Bool) -> Int {
  if condition { 1 } else { 0 }
}

// How many more times the target has been found or is still to be, than before.
spec fn Search.gain(self, before: Search, found: Trail?, target: Trail) -> Int {
  @pending(target) + one_if(found == target) - before.pending(target)
}

spec fn Search.has_reported(self, found: Trail?) -> Bool {
  trail = found else return true
  not @graph.is_searchable() or trail.exists_in(@graph)
}

// The trail is in the graph, and both of the plan's halves match it from its origin.
pub spec fn is_anchored(plan: Plan, graph: Graph, target: Trail) -> Bool {
  target.exists_in(graph)
    and half_matches(plan, graph, target, :forward)
    and half_matches(plan, graph, target, :backward)
}

spec fn Frame.is_sound(self, plan: Plan, graph: Graph) -> Bool {
  opaque

  claim if result {
    @trail.exists_in(graph) and (@phase is not :forward or @trail.origin == 0)
  }

  @trail.exists_in(graph) and match @phase {
    :forward => @trail.origin == 0
    :probe => true
    :backward => every target: Trail {
      if @can_become(plan, graph, target) { half_matches(plan, graph, target, :backward) }
    }
  }
}

// ## Probes

// A probe's frames are at the top of the stack, and only the lowest of them has no edges.
spec fn probes_are_on_top(frames: [Frame]) -> Bool {
  every j in 0..frames.size {
    every i in 0..j {
      if frames[i].phase is :probe { frames[j].is_deeper_probe() }
    }
  }
}

spec fn Frame.is_deeper_probe(self) -> Bool { @phase is :probe and not @trail.edges.is_empty() }

spec fn has_no_probe(frames: [Frame]) -> Bool {
  every frame in frames { frame.phase is not :probe }
}

// Whether it's a probe that ought to succeed, as the target's backward half shows.
spec fn Frame.probes_for(self, plan: Plan, graph: Graph, target: Trail) -> Bool {
  opaque

  claim if result { @phase is :probe }

  @phase is :probe
    and @trail.origin_node() == target.origin_node()
    and target.exists_in(graph)
    and half_matches(plan, graph, target, :probe)
}

spec fn is_probed_for(frames: [Frame], plan: Plan, graph: Graph, target: Trail) -> Bool {
  any frame in frames { frame.probes_for(plan, graph, target) }
}

spec fn is_headed_for(frames: [Frame], plan: Plan, graph: Graph, target: Trail) -> Bool {
  any frame in frames {
    frame.phase is :probe and frame.heads_for(plan, graph, target)
  }
}

// A probe that ought to succeed still can.
spec fn probes_hold(frames: [Frame], plan: Plan, graph: Graph) -> Bool {
  opaque
  every target: Trail {
    if is_probed_for(frames, plan, graph, target) { is_headed_for(frames, plan, graph, target) }
  }
}

// The same, with the help of a frame that's about to be entered.
spec fn probes_hold_with(frames: [Frame], next: Frame, plan: Plan, graph: Graph) -> Bool {
  opaque
  every target: Trail {
    if is_probed_for(frames, plan, graph, target) or next.probes_for(plan, graph, target) {
      is_headed_for(frames, plan, graph, target)
        or (next.phase is :probe and next.covers(plan, graph, target))
    }
  }
}

proof fn no_probe_to_hold(frames: [Frame], plan: Plan, graph: Graph) {
  claim if has_no_probe(frames) { probes_hold(frames, plan, graph) }
}

// ## One frame

proof fn frame_is_at_goal(search: Search, frame: Frame, target: Trail) {
  spec end = frame.phase.end
  spec pattern = frame.phase.pattern_in(search.plan)
  spec goal = matching.goal_of(target.half_in(search.graph, end), pattern)
  spec at = frame.trail.reach(end)

  require search.graph.is_searchable(),
    target.exists_in(search.graph),
    frame.trail.is_part_of(target)

  claim goal.visits(search.graph, pattern, at, frame.trail.node_at(end))
    and goal.to == target.reach(end)
  claim if target.step_at(end, at) is some((edge, node)) {
    goal.path.edges[at] == edge
      and goal.path.nodes[at + 1] == node
      and search.graph.joins(edge, frame.trail.node_at(end), node)
      and search.graph.edge_ids().has(edge)
  }

  claim if at == goal.to {
    frame.progress.can_reach(pattern, goal, at) == frame.progress.has_matched(pattern)
  }

  trails.place_in_half(search.graph, frame.trail, target, end)
}

// A frame that begins a half covers just the targets whose half matches.
spec fn Search.begins_half(self, phase: Phase, node: NodeId, progress: Progress?) -> Bool {
  pattern = phase.pattern_in(@plan)
  every goal: Goal {
    if goal.visits(@graph, pattern, 0, node) {
      goal.is_met(pattern) == (progress is some(begun) and begun.can_reach(pattern, goal, 0))
    }
  }
}

proof fn first_frame_of_half(search: Search, frame: Frame, target: Trail) {
  require search.graph.is_searchable(), frame.trail.reach(frame.phase.end) == 0
  require search.begins_half(frame.phase, frame.trail.origin_node(), frame.progress)
  claim frame.can_become(search.plan, search.graph, target)
    == (target.exists_in(search.graph)
      and frame.trail.is_part_of(target)
      and half_matches(search.plan, search.graph, target, frame.phase))

  if target.exists_in(search.graph) and frame.trail.is_part_of(target) {
    frame_is_at_goal(search, frame, target)
  }
}

// A frame that has tried nothing covers every target that it can become.
proof fn fresh_frame(search: Search, frame: Frame, target: Trail) {
  require search.graph.is_searchable(), frame.untried == search.graph.edge_ids()
  claim frame.covers(search.plan, search.graph, target)
    == frame.can_become(search.plan, search.graph, target)
}

// A frame is at the end of a target's half just if it has matched, and has all of that half's
// edges.
proof fn frame_ends_half(search: Search, frame: Frame, target: Trail) {
  spec ends_here = target.exists_in(search.graph)
    and frame.trail.is_part_of(target)
    and frame.trail.reach(frame.phase.end) == target.reach(frame.phase.end)
    and frame.progress.has_matched(frame.phase.pattern_in(search.plan))

  require search.graph.is_searchable()

  claim frame.covers(search.plan, search.graph, target)
    == (frame.heads_for(search.plan, search.graph, target) or ends_here)
  claim not (frame.heads_for(search.plan, search.graph, target) and ends_here)
  claim frame.leads_to(search.plan, search.graph, target)
    == (frame.heads_for(search.plan, search.graph, target)
      and frame.suits(search.plan, search.graph, target))
}

// ## Choosing an edge

// The frame heads for no target by an edge before this one, or by any edge if it's none.
spec fn Search.comes_first(self, frame: Frame, candidate: EdgeId?) -> Bool {
  opaque
  not @graph.is_searchable() or every target: Trail {
    if frame.heads_for(@plan, @graph, target) {
      candidate is some(first) and frame.next_edge_of(target) is some(edge) and first <= edge
    }
  }
}

proof fn candidate_comes_first(search: Search, frame: Frame, candidate: EdgeId?) {
  require search.is_dead_before(frame, candidate else frame.untried.end)
  claim search.comes_first(frame, candidate)

  prove every target: Trail {
    if search.graph.is_searchable() and frame.heads_for(search.plan, search.graph, target) {
      candidate is some(first) and frame.next_edge_of(target) is some(edge) and first <= edge
    }
  } by {
    next_edge_can_match(search, frame, target)
  }
}

// ## Backtracking

proof fn backtracking_loses_nothing(search: Search) {
  spec plan = search.plan
  spec graph = search.graph
  spec rest = search.frames[..max(search.frames.size - 1, 0)]

  require search.is_between_steps(),
    search.frames.last() is some(frame) and search.comes_first(frame, none)

  claim if search.graph.is_searchable() {
    probes_hold(rest, plan, graph)
      and every target: Trail { pending(rest, plan, graph, target) == search.pending(target) }
  }

  claim if search.graph.is_searchable()
      and search.frames.last() is some(top)
      and top.phase is :probe
      and top.trail.edges.is_empty() {
    spec kept = rest.filter(other => other.trail.origin_node() != top.trail.origin_node())
    probes_hold(kept, plan, graph)
      and every target: Trail { pending(kept, plan, graph, target) == search.pending(target) }
  }

  if search.graph.is_searchable() and search.frames.last() is some(top) {
    unfold probes_hold(search.frames, plan, graph)
    prove search.frames == rest + [top]

    if top.phase is :probe and top.trail.edges.is_empty() {
      spec kept = rest.filter(other => other.trail.origin_node() != top.trail.origin_node())
      prove has_no_probe(rest)
      no_probe_to_hold(kept, plan, graph)
      prove every target: Trail {
        pending(kept, plan, graph, target) == pending(rest, plan, graph, target)
      } by {
        prove every other in rest {
          if other.leads_to(plan, graph, target) {
            other.trail.origin_node() != top.trail.origin_node()
          }
        }
      }
    }
  }
}

// ## Starting

// The target matches from this node, and its first edge after that is one of these, if it has any.
spec fn Search.starts_from(self, node: NodeId, untried: IdRange, target: Trail) -> Bool {
  is_anchored(@plan, @graph, target)
    and target.origin_node() == node
    and (target.origin == target.edges.size or untried.has(target.edges[target.origin]))
}

proof fn matches_start_at_their_edges(search: Search) {
  spec plan = search.plan
  spec graph = search.graph

  claim if search.graph.is_searchable() {
    every target: Trail {
      if is_anchored(plan, graph, target) {
        if target.origin == target.edges.size {
          search.starts.kind is :node
        } else {
          graph.edge_ids().has(target.edges[target.origin])
            and graph.touches(target.edges[target.origin], target.origin_node())
        }
      }
    }
  }
}

proof fn starting_gains_its_matches(
  search: Search,
  trail: Trail,
  untried: IdRange,
  begun: Progress?,
) {
  spec plan = search.plan
  spec graph = search.graph
  spec node = trail.origin_node()

  require has_no_probe(search.frames), trail.edges.is_empty()
  require search.begins_half(:forward, node, begun)
  require begun is none or graph.node_row(node) is not none

  claim probes_hold(search.frames, plan, graph)
  claim if search.graph.is_searchable() and begun is some(progress) {
    spec frame = Frame { phase: :forward, trail, progress, untried }
    frame.is_sound(plan, graph)
      and probes_hold_with(search.frames, frame, plan, graph)
      and every target: Trail {
        search.starts_from(node, untried, target)
          == (frame.covers(plan, graph, target) and frame.suits(plan, graph, target))
      }
  }

  claim if search.graph.is_searchable() and begun is none {
    every target: Trail { not search.starts_from(node, untried, target) }
  }

  if search.graph.is_searchable() {
    if begun is none {
      prove every target: Trail { not search.starts_from(node, untried, target) } by {
        trails.place_in_half(graph, trail, target, :last)
      }
    }
  }
}

// ## Following an edge

spec fn Step.child(self) -> Frame? {
  if self is :onward(frame) { frame } else { none }
}

spec fn Frame.is_child_of(self, parent: Frame) -> Bool {
  @phase == parent.phase
    and not @trail.edges.is_empty()
    and @trail.origin_node() == parent.trail.origin_node()
    and (@phase is :forward or @trail.reach(:last) == parent.trail.reach(:last))
}

// The child covers just the targets that the frame could become by this edge.
spec fn Search.takes_over(self, frame: Frame, edge: EdgeId, child: Frame?) -> Bool {
  opaque

  claim if result and child is some(next) { next.is_sound(@plan, @graph) }

  (child is not some(next) or next.is_sound(@plan, @graph)) and every target: Trail {
    (child is some(next) and next.covers(@plan, @graph, target))
      == (frame.can_become(@plan, @graph, target) and frame.next_edge_of(target) == edge)
  }
}

proof fn used_edge_leads_nowhere(search: Search, frame: Frame, edge: EdgeId) {
  claim if frame.trail.edges.has(edge) { search.takes_over(frame, edge, none) }
}

// This is how the frame's half fits once it has followed the edge to `far`.
spec fn Search.steps_to(self, frame: Frame, edge: EdgeId, far: NodeId, after: Progress?) -> Bool {
  pattern = frame.phase.pattern_in(@plan)
  near = frame.trail.node_at(frame.phase.end)
  @graph.joins(edge, near, far) and every goal: Goal {
    every at in 0..goal.to {
      if goal.visits(@graph, pattern, at, near)
          and goal.path.edges[at] == edge
          and goal.path.nodes[at + 1] == far {
        frame.progress.can_reach(pattern, goal, at)
          == (after is some(next) and next.can_reach(pattern, goal, at + 1))
      }
    }
  }
}

proof fn child_takes_over(search: Search, frame: Frame, edge: EdgeId, far: NodeId, child: Frame) {
  spec plan = search.plan
  spec graph = search.graph

  require not search.graph.is_searchable() or frame.is_sound(plan, graph)
  require child.phase == frame.phase, child.untried == graph.edge_ids()
  require child.trail.extends(frame.trail, frame.phase.end, edge, far)
  require search.steps_to(frame, edge, far, child.progress)

  claim if search.graph.is_searchable() { search.takes_over(frame, edge, child) }

  if search.graph.is_searchable() {
    prove every target: Trail {
      child.can_become(plan, graph, target)
        == (frame.can_become(plan, graph, target) and frame.next_edge_of(target) == edge)
    } by {
      // The longer trail is part of the target just if this edge is the target's next.
      trails.longer_part(frame.trail, child.trail, target, frame.phase.end, edge, far)
      if target.exists_in(graph) and frame.trail.is_part_of(target) {
        frame_is_at_goal(search, frame, target)
      }
    }

    prove every target: Trail {
      child.covers(plan, graph, target) == child.can_become(plan, graph, target)
    } by {
      fresh_frame(search, child, target)
    }
  }
}

spec fn Frame.past(self, edge: EdgeId) -> Frame {
  require edge < @untried.end

  Frame { ..self, untried: IdRange { start: edge + 1, end: @untried.end } }
}

proof fn trying_an_edge_keeps_count(search: Search, edge: EdgeId, child: Frame?) {
  spec plan = search.plan
  spec graph = search.graph
  spec top = search.frames.size - 1

  require top >= 0, search.is_between_steps()
  require search.frames[top].untried.has(edge), search.comes_first(search.frames[top], edge)
  require if child is some(next) { next.is_child_of(search.frames[top]) }
  require if search.graph.is_searchable() { search.takes_over(search.frames[top], edge, child) }

  claim if search.graph.is_searchable() {
    spec frames = search.frames.with_item_at(top, search.frames[top].past(edge))
    search.frames[top].past(edge).is_sound(plan, graph)
      and (if child is some(next) {
        probes_hold_with(frames, next, plan, graph)
      } else {
        probes_hold(frames, plan, graph)
      })
      and every target: Trail {
        search.pending(target) - pending(frames, plan, graph, target) == one_if(
          child is some(next)
            and next.covers(plan, graph, target)
            and next.suits(plan, graph, target)
        )
      }
  }

  if search.graph.is_searchable() {
    spec frame = search.frames[top]
    spec rest = frame.past(edge)
    spec frames = search.frames.with_item_at(top, rest)
    prove rest.is_sound(plan, graph)

    prove every target: Trail {
      one_if(frame.heads_for(plan, graph, target))
        == one_if(rest.heads_for(plan, graph, target))
          + one_if(child is some(next) and next.covers(plan, graph, target))
    } by {
      unfold rest.heads_for(plan, graph, target)
    }

    prove every target: Trail {
      search.pending(target) - pending(frames, plan, graph, target) == one_if(
        child is some(next) and next.covers(plan, graph, target) and next.suits(plan, graph, target)
      )
    } by {
      unfold frame.leads_to(plan, graph, target)
    }

    prove every target: Trail {
      if is_probed_for(frames, plan, graph, target)
          or (child is some(next) and next.probes_for(plan, graph, target)) {
        is_headed_for(frames, plan, graph, target)
          or (child is some(next) and next.phase is :probe and next.covers(plan, graph, target))
      }
    }
  }
}

// ## Entering a frame

// The trail is the target's forward half, and the target's backward half matches.
spec fn Search.turns_into(self, trail: Trail, target: Trail) -> Bool {
  target.exists_in(@graph)
    and trail.is_part_of(target)
    and trail.reach(:last) == target.reach(:last)
    and half_matches(@plan, @graph, target, :backward)
}

// What a frame is worth, besides the targets that it leads to.
spec fn Search.ends_at(self, frame: Frame, target: Trail) -> Bool {
  frame.progress.has_matched(frame.phase.pattern_in(@plan)) and match frame.phase {
    :forward => @turns_into(frame.trail, target)
    :probe => false
    :backward => frame.trail == target
  }
}

proof fn frame_leads_or_ends(search: Search, frame: Frame) {
  spec plan = search.plan
  spec graph = search.graph

  require search.graph.is_searchable(), frame.is_sound(plan, graph)

  claim every target: Trail {
    one_if(frame.covers(plan, graph, target) and frame.suits(plan, graph, target))
      == one_if(frame.leads_to(plan, graph, target)) + one_if(search.ends_at(frame, target))
  }
}

proof fn entering_keeps_count(search: Search, frame: Frame) {
  spec plan = search.plan
  spec graph = search.graph
  spec frames = search.frames + [frame]

  require frame.is_deeper_probe() or (has_no_probe(search.frames) and frame.phase is not :probe)
  require if search.graph.is_searchable() {
    frame.is_sound(plan, graph) and probes_hold_with(search.frames, frame, plan, graph)
  }

  claim if search.graph.is_searchable() {
    every target: Trail {
      one_if(frame.covers(plan, graph, target) and frame.suits(plan, graph, target))
        == pending(frames, plan, graph, target)
          - search.pending(target)
          + one_if(search.ends_at(frame, target))
    }
  }

  claim every target: Trail {
    pending(frames.filter(other => other.phase is not :probe), plan, graph, target)
      == pending(frames, plan, graph, target)
  }

  claim if search.graph.is_searchable()
      and not (frame.phase is :probe and frame.progress.has_matched(plan.backward)) {
    probes_hold(frames, plan, graph)
  }

  if search.graph.is_searchable() {
    frame_leads_or_ends(search, frame)
    if frame.phase is :probe and not frame.progress.has_matched(plan.backward) {
      probe_goes_on(search, frame)
    }
  }
}

proof fn probe_goes_on(search: Search, probe: Frame) {
  spec plan = search.plan
  spec graph = search.graph
  spec frames = search.frames + [probe]

  require search.graph.is_searchable(),
    probe.phase is :probe,
    not probe.progress.has_matched(plan.backward)
  require probes_hold_with(search.frames, probe, plan, graph)

  claim probes_hold(frames, plan, graph)

  prove every target: Trail {
    if is_probed_for(frames, plan, graph, target) { is_headed_for(frames, plan, graph, target) }
  } by {
    frame_ends_half(search, probe, target)
  }
}

// ## Turning back

spec fn Search.begins_backward(self, frame: Frame) -> Bool {
  frame.untried == @graph.edge_ids()
    and frame.trail.origin == 0
    and @begins_half(frame.phase, frame.trail.origin_node(), frame.progress)
}

proof fn turning_back_gains_its_matches(search: Search, frame: Frame) {
  spec plan = search.plan
  spec graph = search.graph

  require frame.phase is :backward
  require if search.graph.is_searchable() {
    search.begins_backward(frame) and frame.trail.exists_in(graph)
  }

  claim if search.graph.is_searchable() {
    frame.is_sound(plan, graph) and every target: Trail {
      one_if(search.turns_into(frame.trail, target))
        == one_if(frame.leads_to(plan, graph, target)) + one_if(search.ends_at(frame, target))
    }
  }

  if search.graph.is_searchable() {
    prove every target: Trail {
      frame.can_become(plan, graph, target)
          == (target.exists_in(graph)
            and frame.trail.is_part_of(target)
            and half_matches(plan, graph, target, :backward))
        and frame.covers(plan, graph, target) == frame.can_become(plan, graph, target)
    } by {
      first_frame_of_half(search, frame, target)
      fresh_frame(search, frame, target)
    }

    frame_leads_or_ends(search, frame)
  }
}

proof fn new_probe_holds(search: Search, probe: Frame) {
  spec plan = search.plan
  spec graph = search.graph

  require has_no_probe(search.frames), probe.phase is :probe, probe.trail.edges.is_empty()
  require not probe.progress.has_matched(plan.backward)
  require if search.graph.is_searchable() {
    search.begins_backward(probe) and graph.node_row(probe.trail.origin_node()) is not none
  }

  claim every target: Trail { not probe.leads_to(plan, graph, target) }
  claim if search.graph.is_searchable() {
    probe.is_sound(plan, graph) and probes_hold(search.frames + [probe], plan, graph)
  }

  if search.graph.is_searchable() {
    prove every target: Trail {
      if probe.probes_for(plan, graph, target) { probe.covers(plan, graph, target) }
    } by {
      first_frame_of_half(search, probe, target)
    }

    probe_goes_on(search, probe)
  }
}

// ## What has been found

proof fn anchored_is_a_match(plan: Plan, graph: Graph, target: Trail) {
  claim is_anchored(plan, graph, target)
    == (target.exists_in(graph)
      and target.path_in(graph).has_anchor_at(plan.whole, plan.anchor(), target.origin))

  if target.exists_in(graph) {
    plans.halves_make_a_match(plan, target.path_in(graph), target.origin)
  }
}

pub proof fn found_only_when_due(search: Search, target: Trail) {
  require search.times_found(target) > 0
  claim target.exists_in(search.graph)
  claim target.path_in(search.graph)
    .has_anchor_at(search.plan.whole, search.plan.anchor(), target.origin)
  claim search.times_found(target) <= search.starts.given.count_of(search.start_of(target))

  anchored_is_a_match(search.plan, search.graph, target)
}

pub proof fn found_when_finished(search: Search, target: Trail) {
  spec graph = search.graph
  spec forward = search.plan.forward

  require search.is_finished(), search.has_tried_every_start(), target.exists_in(graph)
  require target.path_in(graph)
    .has_anchor_at(search.plan.whole, search.plan.anchor(), target.origin)

  claim search.times_found(target) > 0

  spec half = target.half_in(graph, :last)
  anchored_is_a_match(search.plan, graph, target)
  if search.starts.kind is :edge { prove half.edge_passes(0, forward.hops[0]) }
}
