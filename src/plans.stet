// Chooses where in a pattern its search starts.
import ./graphs { Graph }
import ./matching
import ./paths { Path }
import ./patterns { Pattern }
import ./scans { Scan }
import ./trails { Trail }

// A search grows outward from one of the pattern's nodes, its anchor. The scan gives either
// candidates for that node, or candidates for the first edge after it.
pub data Start { anchor: Size, scan: Scan }

spec fn Start.scans_its_part(self, graph: Graph, pattern: Pattern) -> Bool {
  match @scan.kind {
    :node => @anchor <= pattern.hops.size and @scan == scans.for_node(graph, pattern.node(@anchor))
    :edge =>
      pattern.hops.get(@anchor) is some(hop) and hop.min > 0 and @scan == scans.for_hop(graph, hop)
  }
}

pub spec fn Start.is_fresh(self, pattern: Pattern) -> Bool {
  @scan.given.is_empty()
    and (@scan.kind is :node or (pattern.hops.get(@anchor) is some(hop) and hop.min > 0))
}

// On a tie, a node is better than a hop, and then the earlier one is.
pub fn best_start(graph: Graph, pattern: Pattern) -> Start {
  // **The search starts from the most selective part.** No node has fewer candidates, and nor does
  // any hop that needs an edge. Counting one part's candidates is only tested.
  claim every position in 0..=pattern.hops.size {
    result.scan.size() <= scans.for_node(graph, pattern.node(position)).size()
  }

  claim every hop in pattern.hops {
    if hop.min > 0 { result.scan.size() <= scans.for_hop(graph, hop).size() }
  }

  claim result.scans_its_part(graph, pattern) and result.is_fresh(pattern)
  claim if graph.is_valid() { result.scan.stays_in_snapshot() }
  claim possible_starts(graph, pattern).has(result)
  claim every other in possible_starts(graph, pattern) { result.scan.size() <= other.scan.size() }

  possible_starts(graph, pattern).min_by(start => start.scan.size())
    else panic("every pattern has a node")
}

fn possible_starts(graph: Graph, pattern: Pattern) -> List<Start> {
  claim every start in result { start.scan.snapshot == graph.snapshot() }
  claim every start in result {
    start.scans_its_part(graph, pattern) and start.is_fresh(pattern)
  }

  claim if graph.is_valid() {
    every start in result { start.scan.stays_in_snapshot() }
  }

  claim every position in 0..=pattern.hops.size {
    result.get(position) is some(start)
      and start.scan == scans.for_node(graph, pattern.node(position))
  }

  claim every hop in pattern.hops {
    if hop.min > 0 {
      any start in result { start.scan == scans.for_hop(graph, hop) }
    }
  }

  var starts = List<Start>()
  for anchor in 0..=pattern.hops.size {
    starts.push(Start { anchor, scan: scans.for_node(graph, pattern.node(anchor)) })
  }

  for anchor, hop in pattern.hops {
    // A hop that may have no edges has matches that no scan of edges would find.
    if hop.min > 0 {
      starts.push(Start { anchor, scan: scans.for_hop(graph, hop) })
    }
  }

  starts
}

// A pattern that's cut in two at its anchor. Both halves begin there, so `backward` is reversed.
pub type Plan {
  pub readonly whole: Pattern,
  pub readonly forward: Pattern,
  pub readonly backward: Pattern,
}
  claim @forward.is_tail_of(@whole, @backward.hops.size) and @backward.is_mirror_of(@whole)

pub spec fn Plan.anchor(self) -> Int { @backward.hops.size }

// Both halves match, outward from a place, just if the whole does with its anchor there.
pub proof fn halves_make_a_match(plan: Plan, path: Path, origin: Int) {
  require path.exists(), 0 <= origin <= path.edges.size
  claim path.has_anchor_at(plan.whole, plan.anchor(), origin)
    == (path.onward(origin).matches(plan.forward) and path.back(origin).matches(plan.backward))

  paths.onward_spans(path, origin, plan.whole, plan.anchor(), plan.forward, 0, 0)
  paths.back_spans(path, origin, plan.whole, plan.backward, 0, 0)
}

pub fn Plan.new(whole: Pattern, anchor: Size) -> Plan {
  claim identical(result.whole, whole) and result.anchor() == anchor

  start = whole.node(anchor)
  Plan {
    whole,
    forward: Pattern { start, hops: copy whole.hops[anchor..] },
    backward: Pattern { start: whole.start, hops: copy whole.hops[..anchor] }.reversed(),
  }
}

// If both halves vary in length, a matching path may have several nodes that could be the anchor,
// and the search finds it once from each. Only the find from the last of them counts. That can be
// told from the path alone, so a traversal needn't remember what it has returned.
//
// It's the last because short forward halves are tried first. If it were the first, a traversal
// could begin with a vast run of repeats.
pub fn Plan.is_repeat(self, graph: Graph, trail: Trail) -> Bool {
  claim every path: Path {
    if path.is_seen_as(graph, trail) {
      result == path.has_anchor_after(@whole, @anchor(), trail.origin)
    }
  }

  proof later_anchor_needs_room(self, graph, trail)
  could_shift = trail.origin < @backward.hops.sum(hop => hop.max)
    and trail.edges.size - trail.origin > @forward.hops.sum(hop => hop.min)
  could_shift and matching.fits_with_later_anchor(graph, @whole, @backward.hops.size, trail)
}

proof fn later_anchor_needs_room(plan: Plan, graph: Graph, trail: Trail) {
  spec has_room = trail.origin < plan.backward.hops.sum(hop => hop.max)
    and trail.edges.size - trail.origin > plan.forward.hops.sum(hop => hop.min)

  claim every path: Path {
    if path.is_seen_as(graph, trail)
        and path.has_anchor_after(plan.whole, plan.anchor(), trail.origin) {
      has_room
    }
  } by {
    prove every at in trail.origin + 1..=path.edges.size {
      if path.has_anchor_at(plan.whole, plan.anchor(), at) { has_room }
    } by {
      halves_make_a_match(plan, path, at)
      paths.length_is_bounded(path.back(at), plan.backward, 0, 0, at)
      paths.length_is_bounded(path.onward(at), plan.forward, 0, 0, path.edges.size - at)
    }
  }
}
