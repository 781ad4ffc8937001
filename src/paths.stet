// What it means for a path to match a pattern. The search's claims are stated in these words, and
// none of this is compiled.
part proofs/paths

import ./elements { EdgeId, NodeId }
import ./graphs { Graph }
import ./patterns { Hop, NodeTest, Pattern }
import ./trails { Trail }

// A path in one version of the graph. Its places are numbered as its nodes are.
pub spec data Path { graph: Graph, nodes: List<NodeId>, edges: List<EdgeId> }

// Its nodes are in its graph, and each of its edges joins the nodes beside it.
pub spec fn Path.exists(self) -> Bool {
  @nodes.size == @edges.size + 1
    and (every at in 0..@nodes.size { @graph.node_row(@nodes[at]) is not none })
    and every at in 0..@edges.size { @graph.joins(@edges[at], @nodes[at], @nodes[at + 1]) }
}

pub spec fn Path.matches(self, pattern: Pattern) -> Bool {
  @spans(pattern, 0, pattern.hops.size, 0, @edges.size)
}

// Whether the pattern, from its node `first` to its node `last`, fits the places `from` to `to`.
pub spec fn Path.spans(self, pattern: Pattern, first: Int, last: Int, from: Int, to: Int) -> Bool {
  opaque

  decreases last - first
  claim if result { 0 <= first <= last <= pattern.hops.size and 0 <= from <= to }
  claim if result { @node_passes(from, pattern.test_at(first)) }

  if not 0 <= first <= last <= pattern.hops.size { return false }
  if not @node_passes(from, pattern.test_at(first)) { return false }
  if first == last { return from == to }
  any middle in from..=to {
    @fits_hop(pattern.hops[first], from, middle) and @spans(pattern, first + 1, last, middle, to)
  }
}

pub spec fn Path.fits_hop(self, hop: Hop, from: Int, to: Int) -> Bool {
  hop.min <= to - from <= hop.max and @edges_pass(hop, from, to)
}

pub spec fn Path.edges_pass(self, hop: Hop, from: Int, to: Int) -> Bool {
  opaque
  every at in from..to { @edge_passes(at, hop) }
}

pub spec fn Path.node_passes(self, at: Int, test: NodeTest) -> Bool {
  opaque

  claim if result { 0 <= at < @nodes.size }

  0 <= at < @nodes.size and @graph.node_passes(@nodes[at], test)
}

pub spec fn Path.edge_passes(self, at: Int, hop: Hop) -> Bool {
  opaque
  0 <= at < @edges.size and at < @nodes.size and @graph.edge_passes(@edges[at], hop, @nodes[at])
}

// ## Halves

// Whether it matches in some way that puts the pattern's node `anchor` at this place.
pub spec fn Path.has_anchor_at(self, pattern: Pattern, anchor: Int, at: Int) -> Bool {
  @spans(pattern, 0, anchor, 0, at) and @spans(pattern, anchor, pattern.hops.size, at, @edges.size)
}

// The part from a place to the end.
pub spec fn Path.onward(self, origin: Int) -> Path {
  if not 0 <= origin <= @edges.size < @nodes.size { return self }
  Path { graph: @graph, nodes: @nodes[origin..], edges: @edges[origin..] }
}

// The part from a place back to the start.
pub spec fn Path.back(self, origin: Int) -> Path {
  if not 0 <= origin <= @edges.size < @nodes.size { return self }
  Path { graph: @graph, nodes: @nodes[..=origin].reversed(), edges: @edges[..origin].reversed() }
}

// ## What a search sees

// Whether it's a path of that graph, whose edges a search can find through the index.
pub spec fn Path.is_seen_in(self, graph: Graph) -> Bool {
  opaque

  claim if result { @nodes.size == @edges.size + 1 }

  @exists() and identical(graph, @graph) and graph.is_indexed()
}

pub spec fn Path.is_seen_as(self, graph: Graph, trail: Trail) -> Bool {
  @is_seen_in(graph) and @nodes == trail.nodes and @edges == trail.edges
}

pub proof fn sees_edge(graph: Graph, path: Path, at: Int, hop: Hop) {
  require path.is_seen_in(graph), 0 <= at < path.edges.size
  claim graph.is_indexed() and graph.joins(path.edges[at], path.nodes[at], path.nodes[at + 1])
  claim path.edge_passes(at, hop) == graph.edge_passes(path.edges[at], hop, path.nodes[at])
}
