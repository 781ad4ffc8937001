// Chooses where in a pattern its search starts.
part proofs/plans

import ./graphs { Graph }
import ./matching
import ./paths { Path }
import ./patterns { Pattern }
import ./scans { Scan }
import ./trails { Trail }
import ./turns { Order }

// A search grows outward from one of the pattern's nodes, its anchor. The scan gives either
// candidates for that node, or candidates for the first edge after it.
pub data Start { anchor: Size, scan: Scan }

spec fn Start.scans_its_part(self, graph: Graph, pattern: Pattern) -> Bool {
  match @scan.kind {
    :node => @anchor <= pattern.hops.size and @scan == scans.for_node(graph, pattern.node(@anchor))
    :edge =>
      pattern.hops.get(@anchor) is some(hop) and hop.min > 0 and @scan == scans.for_hop(graph, hop)
  }
}

pub spec fn Start.is_fresh(self, pattern: Pattern) -> Bool {
  @scan.given.is_empty()
    and (@scan.kind is :node or (pattern.hops.get(@anchor) is some(hop) and hop.min > 0))
}

// On a tie, a node is better than a hop, and then the earlier one is.
pub fn best_start(graph: Graph, pattern: Pattern) -> Start {
  // **The search starts from the most selective part.** No node has fewer candidates, and nor does
  // any hop that needs an edge. Counting one part's candidates is only tested.
  claim every position in 0..=pattern.hops.size {
    result.scan.size() <= scans.for_node(graph, pattern.node(position)).size()
  }

  claim every hop in pattern.hops {
    if hop.min > 0 { result.scan.size() <= scans.for_hop(graph, hop).size() }
  }

  claim result.scans_its_part(graph, pattern) and result.is_fresh(pattern)
  claim possible_starts(graph, pattern).has(result)
  claim every other in possible_starts(graph, pattern) { result.scan.size() <= other.scan.size() }

  possible_starts(graph, pattern).min_by(start => start.scan.size())
    else panic("every pattern has a node")
}

fn possible_starts(graph: Graph, pattern: Pattern) -> List<Start> {
  claim every start in result {
    start.scans_its_part(graph, pattern) and start.is_fresh(pattern)
  }

  claim every position in 0..=pattern.hops.size {
    result.get(position) is some(start)
      and start.scan == scans.for_node(graph, pattern.node(position))
  }

  claim every hop in pattern.hops {
    if hop.min > 0 {
      any start in result { start.scan == scans.for_hop(graph, hop) }
    }
  }

  var starts = List<Start>()
  for anchor in 0..=pattern.hops.size {
    starts.push(Start { anchor, scan: scans.for_node(graph, pattern.node(anchor)) })
  }

  for anchor, hop in pattern.hops {
    // A hop that may have no edges has matches that no scan of edges would find.
    if hop.min > 0 {
      starts.push(Start { anchor, scan: scans.for_hop(graph, hop) })
    }
  }

  starts
}

// A pattern that's cut in two at its anchor. Both halves begin there, so `backward` is reversed.
pub type Plan {
  pub readonly whole: Pattern,
  pub readonly forward: Pattern,
  pub readonly backward: Pattern,
  pub readonly order: Order,
}
  claim @forward.is_tail_of(@whole, @backward.hops.size) and @backward.is_mirror_of(@whole)

pub spec fn Plan.anchor(self) -> Int { @backward.hops.size }

// Both halves match, outward from a place, just if the whole does with its anchor there.
pub proof fn halves_make_a_match(plan: Plan, path: Path, origin: Int) {
  require path.exists(), 0 <= origin <= path.edges.size
  claim path.has_anchor_at(plan.whole, plan.anchor(), origin)
    == (path.onward(origin).matches(plan.forward) and path.back(origin).matches(plan.backward))

  paths.onward_spans(path, origin, plan.whole, plan.anchor(), plan.forward, 0, 0)
  paths.back_spans(path, origin, plan.whole, plan.backward, 0, 0)
}

pub fn Plan.new(whole: Pattern, anchor: Size, order: Order) -> Plan {
  claim identical(result.whole, whole) and result.anchor() == anchor

  start = whole.node(anchor)
  Plan {
    whole,
    forward: Pattern { start, hops: copy whole.hops[anchor..] },
    backward: Pattern { start: whole.start, hops: copy whole.hops[..anchor] }.reversed(),
    order,
  }
}

// If both halves vary in length, a matching path may have several nodes that could be the anchor,
// and the search finds it once from each. Only the first find counts, so that no page waits for a
// path that has been found. That can be told from the path alone, so a traversal needn't remember
// what it has returned.
pub fn Plan.is_repeat(self, graph: Graph, trail: Trail) -> Bool {
  claim every path: Path {
    if path.is_seen_as(graph, trail) { result == @has_earlier_find(path.graph, trail) }
  }

  proof other_anchor_needs_room(self, graph, trail)
  if not @could_shift(trail) { return false }
  earlier = @earlier_origins(graph, trail)
  proof earlier_finds_are_among(self, graph, trail, earlier)
  not earlier.is_empty() and @has_anchor_among(graph, trail, earlier)
}

fn Plan.has_anchor_among(self, graph: Graph, trail: Trail, places: [Size]) -> Bool {
  claim every path: Path {
    if path.is_seen_as(graph, trail) {
      result == any at in places { path.has_anchor_at(@whole, @anchor(), at) }
    }
  }

  anchor = @backward.hops.size
  reached = matching.places_reached(graph, trail, @whole, 0, anchor, [0])
  anchors = places.filter(at => reached.has(at))
  ends = matching.places_reached(graph, trail, @whole, anchor, @whole.hops.size, anchors)
  ends.has(trail.edges.size)
}

// Whether the trail matches with the anchor at this place.
pub spec fn Plan.is_found_at(self, graph: Graph, trail: Trail, at: Int) -> Bool {
  trail.path_in(graph).has_anchor_at(@whole, @anchor(), at)
}

// The path also matches with its anchor at a place whose turn comes before that of its origin.
pub spec fn Plan.has_earlier_find(self, graph: Graph, trail: Trail) -> Bool {
  opaque
  any at in 0..trail.nodes.size {
    @is_found_at(graph, trail, at)
      and @order.turn_in(graph, trail, at) < @order.turn_in(graph, trail, trail.origin)
  }
}

// The trail's places that pass the anchor's test, and whose turns come before that of its origin.
fn Plan.earlier_origins(self, graph: Graph, trail: Trail) -> List<Size> {
  claim every at: Size { result.has(at) == @is_earlier_origin(graph, trail, at) }

  own_turn = @order.turn_of(graph, trail, trail.origin)
  var places = List<Size>()
  for at, node in trail.nodes {
    invariant every place: Size {
      places.has(place) == (place < at and @is_earlier_origin(graph, trail, place))
    }

    if graph.node_fits(node, @forward.start) and @order.turn_of(graph, trail, at) < own_turn {
      places.push(at)
    }
  }

  places
}

spec fn Plan.is_earlier_origin(self, graph: Graph, trail: Trail, at: Size) -> Bool {
  at < trail.nodes.size
    and graph.node_passes(trail.nodes[at], @forward.start)
    and @order.turn_in(graph, trail, at) < @order.turn_in(graph, trail, trail.origin)
}

// Whether one half has an edge to spare, and the other has room for it.
fn Plan.could_shift(self, trail: Trail) -> Bool {
  (behind, ahead) = (trail.origin, trail.edges.size - trail.origin)
  (behind < @backward.hops.sum(hop => hop.max) and ahead > @forward.hops.sum(hop => hop.min))
    or (behind > @backward.hops.sum(hop => hop.min) and ahead < @forward.hops.sum(hop => hop.max))
}
