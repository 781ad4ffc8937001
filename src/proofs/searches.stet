// Why a search finds each match once for each time that its scan gives the match's start.
//
// Take any trail, called the target. A frame *leads to* it if exploring what the frame has left
// will find it. Trying a start adds one such frame if the target matches from there, and none
// otherwise. Every other step keeps the number of them, unless it uses one up to return the target.
part of searches

spec fn Phase.pattern_in(self, plan: Plan) -> Pattern {
  if self is :forward { plan.forward } else { plan.backward }
}

spec fn half_matches(plan: Plan, began: Graph, target: Trail, phase: Phase) -> Bool {
  target.half_in(began, phase.end).matches(phase.pattern_in(plan))
}

// Whether the frame's trail can grow into the target's half, and match as it does so.
spec fn Frame.can_become(self, plan: Plan, began: Graph, target: Trail) -> Bool {
  pattern = @phase.pattern_in(plan)
  goal = matching.goal_of(target.half_in(began, @phase.end), pattern)
  target.exists_in(began)
    and @trail.is_part_of(target)
    and @progress.can_reach(pattern, goal, @trail.reach(@phase.end))
}

spec fn Frame.next_edge_of(self, target: Trail) -> EdgeId? {
  if target.step_at(@phase.end, @trail.reach(@phase.end)) is some((edge, _)) { edge } else { none }
}

spec fn Frame.heads_for(self, plan: Plan, began: Graph, target: Trail) -> Bool {
  opaque
  @can_become(plan, began, target) and @next_edge_of(target) is some(edge) and @untried.has(edge)
}

// It heads for the end of the target's half, or is there already.
spec fn Frame.covers(self, plan: Plan, began: Graph, target: Trail) -> Bool {
  @heads_for(plan, began, target)
    or (@can_become(plan, began, target) and @next_edge_of(target) is none)
}

// Whether the target's other half has been matched, or will be.
spec fn Frame.suits(self, plan: Plan, began: Graph, target: Trail) -> Bool {
  match @phase {
    :forward => half_matches(plan, began, target, :backward)
    :probe => false
    :backward => @trail.reach(:last) == target.reach(:last)
  }
}

spec fn Frame.leads_to(self, plan: Plan, began: Graph, target: Trail) -> Bool {
  opaque
  @heads_for(plan, began, target) and @suits(plan, began, target)
}

spec fn pending(frames: [Frame], plan: Plan, began: Graph, target: Trail) -> Int {
  frames.count(frame => frame.leads_to(plan, began, target))
}

spec fn Search.pending(self, target: Trail) -> Int { pending(@frames, @plan, @began, target) }

pub spec fn one_if(condition: Bool) -> Int {
  if condition { 1 } else { 0 }
}

// How many more times the target has been found or is still to be, than before.
spec fn Search.gain(self, before: Search, found: Trail?, target: Trail) -> Int {
  @pending(target) + one_if(found == target) - before.pending(target)
}

spec fn Search.has_reported(self, found: Trail?) -> Bool {
  trail = found else return true
  has_only_edges_of(trail, @snapshot) and (not @has_only_grown() or trail.exists_in(@began))
}

spec fn Search.is_given(self, graph: Graph) -> Bool { not @has_only_grown() or @can_use(graph) }

// The trail is in the graph, and both of the plan's halves match it from its origin.
pub spec fn is_anchored(plan: Plan, began: Graph, target: Trail) -> Bool {
  target.exists_in(began)
    and half_matches(plan, began, target, :forward)
    and half_matches(plan, began, target, :backward)
}

spec fn Frame.is_sound(self, plan: Plan, began: Graph) -> Bool {
  opaque

  claim if result {
    @trail.exists_in(began) and (@phase is not :forward or @trail.origin == 0)
  }

  @trail.exists_in(began) and match @phase {
    :forward => @trail.origin == 0
    :probe => true
    :backward => every target: Trail {
      if @can_become(plan, began, target) { half_matches(plan, began, target, :backward) }
    }
  }
}

// ## Probes

// A probe's frames are at the top of the stack, and only the lowest of them has no edges.
spec fn probes_are_on_top(frames: [Frame]) -> Bool {
  every j in 0..frames.size {
    every i in 0..j {
      if frames[i].phase is :probe { frames[j].is_deeper_probe() }
    }
  }
}

spec fn Frame.is_deeper_probe(self) -> Bool { @phase is :probe and not @trail.edges.is_empty() }

spec fn has_no_probe(frames: [Frame]) -> Bool {
  every frame in frames { frame.phase is not :probe }
}

// Whether it's a probe that ought to succeed, as the target's backward half shows.
spec fn Frame.probes_for(self, plan: Plan, began: Graph, target: Trail) -> Bool {
  opaque

  claim if result { @phase is :probe }

  @phase is :probe
    and @trail.origin_node() == target.origin_node()
    and target.exists_in(began)
    and half_matches(plan, began, target, :probe)
}

spec fn is_probed_for(frames: [Frame], plan: Plan, began: Graph, target: Trail) -> Bool {
  any frame in frames { frame.probes_for(plan, began, target) }
}

spec fn is_headed_for(frames: [Frame], plan: Plan, began: Graph, target: Trail) -> Bool {
  any frame in frames {
    frame.phase is :probe and frame.heads_for(plan, began, target)
  }
}

// A probe that ought to succeed still can.
spec fn probes_hold(frames: [Frame], plan: Plan, began: Graph) -> Bool {
  opaque
  every target: Trail {
    if is_probed_for(frames, plan, began, target) { is_headed_for(frames, plan, began, target) }
  }
}

// The same, with the help of a frame that's about to be entered.
spec fn probes_hold_with(frames: [Frame], next: Frame, plan: Plan, began: Graph) -> Bool {
  opaque
  every target: Trail {
    if is_probed_for(frames, plan, began, target) or next.probes_for(plan, began, target) {
      is_headed_for(frames, plan, began, target)
        or (next.phase is :probe and next.covers(plan, began, target))
    }
  }
}

proof fn no_probe_to_hold(frames: [Frame], plan: Plan, began: Graph) {
  claim if has_no_probe(frames) { probes_hold(frames, plan, began) }
}

// ## One frame

spec fn Search.is_ready(self, graph: Graph) -> Bool { @has_only_grown() and @can_use(graph) }

proof fn frame_is_at_goal(search: Search, graph: Graph, frame: Frame, target: Trail) {
  spec end = frame.phase.end
  spec pattern = frame.phase.pattern_in(search.plan)
  spec goal = matching.goal_of(target.half_in(search.began, end), pattern)
  spec at = frame.trail.reach(end)

  require search.is_ready(graph), target.exists_in(search.began), frame.trail.is_part_of(target)

  claim goal.visits(graph, pattern, at, frame.trail.node_at(end)) and goal.to == target.reach(end)
  claim if target.step_at(end, at) is some((edge, node)) {
    goal.path.edges[at] == edge
      and goal.path.nodes[at + 1] == node
      and graph.joins(edge, frame.trail.node_at(end), node)
      and edge < search.snapshot.edges
  }

  claim if at == goal.to {
    frame.progress.can_reach(pattern, goal, at) == frame.progress.has_matched(pattern)
  }

  trails.place_in_half(search.began, graph, frame.trail, target, end)
}

// A frame that begins a half covers just the targets whose half matches.
spec fn Search.begins_half(
  self,
  graph: Graph,
  phase: Phase,
  node: NodeId,
  progress: Progress?,
) -> Bool {
  pattern = phase.pattern_in(@plan)
  every goal: Goal {
    if goal.visits(graph, pattern, 0, node) {
      goal.is_met(pattern) == (progress is some(begun) and begun.can_reach(pattern, goal, 0))
    }
  }
}

proof fn first_frame_of_half(search: Search, graph: Graph, frame: Frame, target: Trail) {
  require search.is_ready(graph), frame.trail.reach(frame.phase.end) == 0
  require search.begins_half(graph, frame.phase, frame.trail.origin_node(), frame.progress)
  claim frame.can_become(search.plan, search.began, target)
    == (target.exists_in(search.began)
      and frame.trail.is_part_of(target)
      and half_matches(search.plan, search.began, target, frame.phase))

  if target.exists_in(search.began) and frame.trail.is_part_of(target) {
    frame_is_at_goal(search, graph, frame, target)
  }
}

// A frame that has tried nothing covers every target that it can become.
proof fn fresh_frame(search: Search, graph: Graph, frame: Frame, target: Trail) {
  require search.is_ready(graph),
    frame.untried.start == 0,
    frame.untried.end == search.snapshot.edges
  claim frame.covers(search.plan, search.began, target)
    == frame.can_become(search.plan, search.began, target)
}

// A frame is at the end of a target's half just if it has matched, and has all of that half's
// edges.
proof fn frame_ends_half(search: Search, graph: Graph, frame: Frame, target: Trail) {
  spec ends_here = target.exists_in(search.began)
    and frame.trail.is_part_of(target)
    and frame.trail.reach(frame.phase.end) == target.reach(frame.phase.end)
    and frame.progress.has_matched(frame.phase.pattern_in(search.plan))

  require search.is_ready(graph)

  claim frame.covers(search.plan, search.began, target)
    == (frame.heads_for(search.plan, search.began, target) or ends_here)
  claim not (frame.heads_for(search.plan, search.began, target) and ends_here)
  claim frame.leads_to(search.plan, search.began, target)
    == (frame.heads_for(search.plan, search.began, target)
      and frame.suits(search.plan, search.began, target))
}

// ## Choosing an edge

// The frame heads for no target by an edge before this one, or by any edge if it's none.
spec fn Search.comes_first(self, frame: Frame, candidate: EdgeId?) -> Bool {
  opaque
  not @has_only_grown() or every target: Trail {
    if frame.heads_for(@plan, @began, target) {
      candidate is some(first) and frame.next_edge_of(target) is some(edge) and first <= edge
    }
  }
}

proof fn candidate_comes_first(search: Search, graph: Graph, frame: Frame, candidate: EdgeId?) {
  spec pattern = frame.phase.pattern_in(search.plan)

  require search.is_given(graph)
  require every goal: Goal {
    every at in 0..goal.to {
      if goal.visits(graph, pattern, at, frame.trail.node_at(frame.phase.end))
          and frame.progress.can_reach(pattern, goal, at)
          and frame.untried.has(goal.path.edges[at]) {
        candidate is some(id) and id <= goal.path.edges[at]
      }
    }
  }

  claim search.comes_first(frame, candidate)

  prove every target: Trail {
    if search.has_only_grown() and frame.heads_for(search.plan, search.began, target) {
      candidate is some(first) and frame.next_edge_of(target) is some(edge) and first <= edge
    }
  } by {
    frame_is_at_goal(search, graph, frame, target)
  }
}

// ## Backtracking

proof fn backtracking_loses_nothing(search: Search) {
  spec plan = search.plan
  spec began = search.began
  spec rest = search.frames[..max(search.frames.size - 1, 0)]

  require search.is_between_steps(),
    search.frames.last() is some(frame) and search.comes_first(frame, none)

  claim if search.has_only_grown() {
    probes_hold(rest, plan, began)
      and every target: Trail { pending(rest, plan, began, target) == search.pending(target) }
  }

  claim if search.has_only_grown()
      and search.frames.last() is some(top)
      and top.phase is :probe
      and top.trail.edges.is_empty() {
    spec kept = rest.filter(other => other.trail.origin_node() != top.trail.origin_node())
    probes_hold(kept, plan, began)
      and every target: Trail { pending(kept, plan, began, target) == search.pending(target) }
  }

  if search.has_only_grown() and search.frames.last() is some(top) {
    unfold probes_hold(search.frames, plan, began)
    prove search.frames == rest + [top]

    if top.phase is :probe and top.trail.edges.is_empty() {
      spec kept = rest.filter(other => other.trail.origin_node() != top.trail.origin_node())
      prove has_no_probe(rest)
      no_probe_to_hold(kept, plan, began)
      prove every target: Trail {
        pending(kept, plan, began, target) == pending(rest, plan, began, target)
      } by {
        prove every other in rest {
          if other.leads_to(plan, began, target) {
            other.trail.origin_node() != top.trail.origin_node()
          }
        }
      }
    }
  }
}

// ## Starting

// The target matches from this node, and its first edge after that is one of these, if it has any.
spec fn Search.starts_from(self, node: NodeId, untried: IdRange, target: Trail) -> Bool {
  is_anchored(@plan, @began, target)
    and target.origin_node() == node
    and (target.origin == target.edges.size or untried.has(target.edges[target.origin]))
}

proof fn start_is_in_snapshot(search: Search, graph: Graph, id: Size) {
  spec plan = search.plan
  spec began = search.began

  require search.is_given(graph),
    not search.has_only_grown() or id < search.snapshot.count(search.starts.kind)

  claim if search.has_only_grown() and search.starts.kind is :node {
    began.node_row(id) is not none
  }

  claim if search.has_only_grown() and search.starts.kind is :edge {
    graph.edge_row(id) is some(edge)
      and began.node_row(edge.from) is not none
      and began.node_row(edge.to) is not none
  }

  claim if search.has_only_grown() {
    every target: Trail {
      if is_anchored(plan, began, target) {
        if target.origin == target.edges.size {
          search.starts.kind is :node
        } else {
          target.edges[target.origin] < search.snapshot.edges
            and graph.touches(target.edges[target.origin], target.origin_node())
        }
      }
    }
  }
}

proof fn starting_gains_its_matches(
  search: Search,
  graph: Graph,
  trail: Trail,
  untried: IdRange,
  begun: Progress?,
) {
  spec plan = search.plan
  spec began = search.began
  spec node = trail.origin_node()

  require search.is_given(graph), has_no_probe(search.frames), trail.edges.is_empty()
  require search.begins_half(graph, :forward, node, begun)
  require if search.has_only_grown() { began.node_row(node) is not none }

  claim probes_hold(search.frames, plan, began)
  claim if search.has_only_grown() and begun is some(progress) {
    spec frame = Frame { phase: :forward, trail, progress, untried }
    frame.is_sound(plan, began)
      and probes_hold_with(search.frames, frame, plan, began)
      and every target: Trail {
        search.starts_from(node, untried, target)
          == (frame.covers(plan, began, target) and frame.suits(plan, began, target))
      }
  }

  claim if search.has_only_grown() and begun is none {
    every target: Trail { not search.starts_from(node, untried, target) }
  }

  if search.has_only_grown() {
    if begun is none {
      prove every target: Trail { not search.starts_from(node, untried, target) } by {
        trails.place_in_half(began, graph, trail, target, :last)
      }
    }
  }
}

// ## Following an edge

spec fn Frame.is_child_of(self, parent: Frame) -> Bool {
  @phase == parent.phase
    and not @trail.edges.is_empty()
    and @trail.origin_node() == parent.trail.origin_node()
    and (@phase is :forward or @trail.reach(:last) == parent.trail.reach(:last))
}

// The child covers just the targets that the frame could become by this edge.
spec fn Search.takes_over(self, frame: Frame, edge: EdgeId, child: Frame?) -> Bool {
  opaque

  claim if result and child is some(next) { next.is_sound(@plan, @began) }

  (child is not some(next) or next.is_sound(@plan, @began)) and every target: Trail {
    (child is some(next) and next.covers(@plan, @began, target))
      == (frame.can_become(@plan, @began, target) and frame.next_edge_of(target) == edge)
  }
}

proof fn used_edge_leads_nowhere(search: Search, frame: Frame, edge: EdgeId) {
  claim if frame.trail.edges.has(edge) { search.takes_over(frame, edge, none) }
}

spec fn Search.child(self, phase: Phase, trail: Trail, after: Progress?) -> Frame? {
  progress = after else return none
  Frame { phase, trail, progress, untried: @snapshot.edge_ids() }
}

proof fn child_takes_over(
  search: Search,
  graph: Graph,
  frame: Frame,
  edge: EdgeId,
  far: NodeId,
  longer: Trail,
  after: Progress?,
) {
  spec plan = search.plan
  spec began = search.began
  spec pattern = frame.phase.pattern_in(plan)
  spec near = frame.trail.node_at(frame.phase.end)
  spec child = search.child(frame.phase, longer, after)

  require search.is_given(graph), not search.has_only_grown() or frame.is_sound(plan, began)
  require edge < search.snapshot.edges,
    graph.joins(edge, near, far),
    longer.extends(frame.trail, frame.phase.end, edge, far)
  require every goal: Goal {
    every at in 0..goal.to {
      if goal.visits(graph, pattern, at, near)
          and goal.path.edges[at] == edge
          and goal.path.nodes[at + 1] == far {
        frame.progress.can_reach(pattern, goal, at)
          == (after is some(next) and next.can_reach(pattern, goal, at + 1))
      }
    }
  }

  claim if search.has_only_grown() { search.takes_over(frame, edge, child) }

  if search.has_only_grown() {
    prove every target: Trail {
      (child is some(next) and next.can_become(plan, began, target))
        == (frame.can_become(plan, began, target) and frame.next_edge_of(target) == edge)
    } by {
      // The longer trail is part of the target just if this edge is the target's next.
      trails.longer_part(frame.trail, longer, target, frame.phase.end, edge, far)
      if target.exists_in(began) and frame.trail.is_part_of(target) {
        frame_is_at_goal(search, graph, frame, target)
      }
    }

    if child is some(next) {
      prove every target: Trail {
        next.covers(plan, began, target) == next.can_become(plan, began, target)
      } by {
        fresh_frame(search, graph, next, target)
      }
    }
  }
}

spec fn Frame.past(self, edge: EdgeId) -> Frame {
  require edge < @untried.end

  Frame { ..self, untried: IdRange { start: edge + 1, end: @untried.end } }
}

proof fn trying_an_edge_keeps_count(search: Search, edge: EdgeId, child: Frame?) {
  spec plan = search.plan
  spec began = search.began
  spec top = search.frames.size - 1

  require top >= 0, search.is_between_steps()
  require search.frames[top].untried.has(edge), search.comes_first(search.frames[top], edge)
  require if child is some(next) { next.is_child_of(search.frames[top]) }
  require if search.has_only_grown() { search.takes_over(search.frames[top], edge, child) }

  claim if search.has_only_grown() {
    spec frames = search.frames.with_item_at(top, search.frames[top].past(edge))
    search.frames[top].past(edge).is_sound(plan, began)
      and (if child is some(next) {
        probes_hold_with(frames, next, plan, began)
      } else {
        probes_hold(frames, plan, began)
      })
      and every target: Trail {
        search.pending(target) - pending(frames, plan, began, target) == one_if(
          child is some(next)
            and next.covers(plan, began, target)
            and next.suits(plan, began, target)
        )
      }
  }

  if search.has_only_grown() {
    spec frame = search.frames[top]
    spec rest = frame.past(edge)
    spec frames = search.frames.with_item_at(top, rest)
    prove rest.is_sound(plan, began)

    prove every target: Trail {
      one_if(frame.heads_for(plan, began, target))
        == one_if(rest.heads_for(plan, began, target))
          + one_if(child is some(next) and next.covers(plan, began, target))
    } by {
      unfold rest.heads_for(plan, began, target)
    }

    prove every target: Trail {
      search.pending(target) - pending(frames, plan, began, target) == one_if(
        child is some(next) and next.covers(plan, began, target) and next.suits(plan, began, target)
      )
    } by {
      unfold frame.leads_to(plan, began, target)
    }

    prove every target: Trail {
      if is_probed_for(frames, plan, began, target)
          or (child is some(next) and next.probes_for(plan, began, target)) {
        is_headed_for(frames, plan, began, target)
          or (child is some(next) and next.phase is :probe and next.covers(plan, began, target))
      }
    }
  }
}

// ## Entering a frame

// The trail is the target's forward half, and the target's backward half matches.
spec fn Search.turns_into(self, trail: Trail, target: Trail) -> Bool {
  target.exists_in(@began)
    and trail.is_part_of(target)
    and trail.reach(:last) == target.reach(:last)
    and half_matches(@plan, @began, target, :backward)
}

// What a frame is worth, besides the targets that it leads to.
spec fn Search.ends_at(self, frame: Frame, target: Trail) -> Bool {
  frame.progress.has_matched(frame.phase.pattern_in(@plan)) and match frame.phase {
    :forward => @turns_into(frame.trail, target)
    :probe => false
    :backward => frame.trail == target
  }
}

proof fn frame_leads_or_ends(search: Search, graph: Graph, frame: Frame) {
  spec plan = search.plan
  spec began = search.began

  require search.is_ready(graph), frame.is_sound(plan, began)

  claim every target: Trail {
    one_if(frame.covers(plan, began, target) and frame.suits(plan, began, target))
      == one_if(frame.leads_to(plan, began, target)) + one_if(search.ends_at(frame, target))
  }
}

proof fn entering_keeps_count(search: Search, graph: Graph, frame: Frame) {
  spec plan = search.plan
  spec began = search.began
  spec frames = search.frames + [frame]

  require search.is_given(graph),
    frame.is_deeper_probe() or (has_no_probe(search.frames) and frame.phase is not :probe)
  require if search.has_only_grown() {
    frame.is_sound(plan, began) and probes_hold_with(search.frames, frame, plan, began)
  }

  claim if search.has_only_grown() {
    every target: Trail {
      one_if(frame.covers(plan, began, target) and frame.suits(plan, began, target))
        == pending(frames, plan, began, target)
          - search.pending(target)
          + one_if(search.ends_at(frame, target))
    }
  }

  claim every target: Trail {
    pending(frames.filter(other => other.phase is not :probe), plan, began, target)
      == pending(frames, plan, began, target)
  }

  claim if search.has_only_grown()
      and not (frame.phase is :probe and frame.progress.has_matched(plan.backward)) {
    probes_hold(frames, plan, began)
  }

  if search.has_only_grown() {
    frame_leads_or_ends(search, graph, frame)
    if frame.phase is :probe and not frame.progress.has_matched(plan.backward) {
      probe_goes_on(search, graph, frame)
    }
  }
}

proof fn probe_goes_on(search: Search, graph: Graph, probe: Frame) {
  spec plan = search.plan
  spec began = search.began
  spec frames = search.frames + [probe]

  require search.is_ready(graph),
    probe.phase is :probe,
    not probe.progress.has_matched(plan.backward)
  require probes_hold_with(search.frames, probe, plan, began)

  claim probes_hold(frames, plan, began)

  prove every target: Trail {
    if is_probed_for(frames, plan, began, target) { is_headed_for(frames, plan, began, target) }
  } by {
    frame_ends_half(search, graph, probe, target)
  }
}

// ## Turning back

spec fn Search.begins_backward(self, graph: Graph, frame: Frame) -> Bool {
  frame.untried == @snapshot.edge_ids()
    and frame.trail.origin == 0
    and @begins_half(graph, frame.phase, frame.trail.origin_node(), frame.progress)
}

proof fn turning_back_gains_its_matches(search: Search, graph: Graph, frame: Frame) {
  spec plan = search.plan
  spec began = search.began

  require search.is_given(graph), frame.phase is :backward
  require if search.has_only_grown() {
    search.begins_backward(graph, frame) and frame.trail.exists_in(began)
  }

  claim if search.has_only_grown() {
    frame.is_sound(plan, began) and every target: Trail {
      one_if(search.turns_into(frame.trail, target))
        == one_if(frame.leads_to(plan, began, target)) + one_if(search.ends_at(frame, target))
    }
  }

  if search.has_only_grown() {
    prove every target: Trail {
      frame.can_become(plan, began, target)
          == (target.exists_in(began)
            and frame.trail.is_part_of(target)
            and half_matches(plan, began, target, :backward))
        and frame.covers(plan, began, target) == frame.can_become(plan, began, target)
    } by {
      first_frame_of_half(search, graph, frame, target)
      fresh_frame(search, graph, frame, target)
    }

    frame_leads_or_ends(search, graph, frame)
  }
}

proof fn new_probe_holds(search: Search, graph: Graph, probe: Frame) {
  spec plan = search.plan
  spec began = search.began

  require search.is_given(graph),
    has_no_probe(search.frames),
    probe.phase is :probe,
    probe.trail.edges.is_empty()
  require not probe.progress.has_matched(plan.backward)
  require if search.has_only_grown() {
    search.begins_backward(graph, probe) and began.node_row(probe.trail.origin_node()) is not none
  }

  claim every target: Trail { not probe.leads_to(plan, began, target) }
  claim if search.has_only_grown() {
    probe.is_sound(plan, began) and probes_hold(search.frames + [probe], plan, began)
  }

  if search.has_only_grown() {
    prove every target: Trail {
      if probe.probes_for(plan, began, target) { probe.covers(plan, began, target) }
    } by {
      first_frame_of_half(search, graph, probe, target)
    }

    probe_goes_on(search, graph, probe)
  }
}

// ## What has been found

proof fn anchored_is_a_match(plan: Plan, began: Graph, target: Trail) {
  claim is_anchored(plan, began, target)
    == (target.exists_in(began)
      and target.path_in(began).has_anchor_at(plan.whole, plan.anchor(), target.origin))

  if target.exists_in(began) {
    plans.halves_make_a_match(plan, target.path_in(began), target.origin)
  }
}

pub proof fn found_only_when_due(search: Search, target: Trail) {
  require search.times_found(target) > 0
  claim target.exists_in(search.began)
  claim target.path_in(search.began)
    .has_anchor_at(search.plan.whole, search.plan.anchor(), target.origin)
  claim search.times_found(target) <= search.starts.given.count_of(search.start_of(target))

  anchored_is_a_match(search.plan, search.began, target)
}

pub proof fn found_when_finished(search: Search, target: Trail) {
  spec began = search.began
  spec forward = search.plan.forward

  require search.is_finished(), search.has_tried_every_start(), target.exists_in(began)
  require target.path_in(began)
    .has_anchor_at(search.plan.whole, search.plan.anchor(), target.origin)

  claim search.times_found(target) > 0

  spec half = target.half_in(began, :last)
  anchored_is_a_match(search.plan, began, target)
  if search.starts.kind is :edge { prove half.edge_passes(0, forward.hops[0]) }
}
