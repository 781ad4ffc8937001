// Why `Plan.is_repeat` is right, and why it keeps just one find of each match.
part of plans

// ## Telling a repeat

proof fn other_anchor_needs_room(plan: Plan, graph: Graph, trail: Trail) {
  claim every path: Path {
    every at in 0..trail.nodes.size {
      if path.is_seen_as(graph, trail)
          and at != trail.origin
          and path.has_anchor_at(plan.whole, plan.anchor(), at) {
        plan.could_shift(trail)
      }
    }
  } by {
    halves_make_a_match(plan, path, at)
    paths.length_is_bounded(path.back(at), plan.backward, 0, 0, at)
    paths.length_is_bounded(path.onward(at), plan.forward, 0, 0, path.edges.size - at)
  }
}

proof fn earlier_finds_are_among(plan: Plan, graph: Graph, trail: Trail, places: [Size]) {
  require every at: Size { places.has(at) == plan.is_earlier_origin(graph, trail, at) }
  claim every path: Path {
    if path.is_seen_as(graph, trail) {
      plan.has_earlier_find(path.graph, trail)
        == any at in places { path.has_anchor_at(plan.whole, plan.anchor(), at) }
    }
  } by {
    if path.is_seen_as(graph, trail) {
      unfold plan.has_earlier_find(path.graph, trail)
      prove every at in 0..trail.nodes.size {
        if plan.is_found_at(path.graph, trail, at) {
          graph.node_passes(trail.nodes[at], plan.forward.start)
        }
      }
    }
  }
}

// ## Just one find of each match counts

pub proof fn one_find_is_first(plan: Plan, graph: Graph, one: Trail, other: Trail) {
  require one.is_same_path(other)
  require plan.is_found_at(graph, one, one.origin), not plan.has_earlier_find(graph, one)
  require plan.is_found_at(graph, other, other.origin), not plan.has_earlier_find(graph, other)
  claim one == other

  // Neither turn is before the other. A turn names its first edge, which a trail has only once.
  prove plan.order.turn_in(graph, one, one.origin) == plan.order.turn_in(graph, one, other.origin)
}

// Of the places before `end` that can be the anchor, the one with the first turn.
pub spec fn first_find(plan: Plan, graph: Graph, trail: Trail, end: Int) -> Int? {
  claim if result is some(first) { 0 <= first < end and plan.is_found_at(graph, trail, first) }
  claim every at in 0..end {
    if plan.is_found_at(graph, trail, at) {
      result is some(first)
        and not (plan.order.turn_in(graph, trail, at) < plan.order.turn_in(graph, trail, first))
    }
  }

  if end <= 0 { return none }
  earlier = first_find(plan, graph, trail, end - 1)
  if not plan.is_found_at(graph, trail, end - 1) { return earlier }
  if earlier is some(first)
      and plan.order.turn_in(graph, trail, first) < plan.order.turn_in(graph, trail, end - 1) {
    first
  } else {
    end - 1
  }
}

pub proof fn first_find_counts(plan: Plan, graph: Graph, trail: Trail) {
  claim if first_find(plan, graph, trail, trail.nodes.size) is some(first) {
    not plan.has_earlier_find(graph, trail.with_origin(first))
  }

  if first_find(plan, graph, trail, trail.nodes.size) is some(first) {
    turns.ignores_origin(plan.order, graph, trail, trail.with_origin(first))
  }
}
