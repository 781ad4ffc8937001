// A search can find one path several times, each from a different origin. This tells from the path
// alone which of those finds comes first.
import ./graphs { Graph, Kind }
import ./trails { Trail }

// The order of a search's starting points, which is that of its scan.
pub data Order { kind: Kind, sorted_by: Text? }

// The starting point's sort key and id, and then the first edge that's followed from it, or -1 for
// none. Finds come in this order, since a node's edges are tried in the order of their ids.
pub type Turn = (Text, Int, Int)

// When the search would find this trail with its origin at the place `at`.
pub fn Order.turn_of(self, graph: Graph, trail: Trail, at: Size) -> Turn {
  claim result == @turn_in(graph, trail, at)

  edge: Int = trail.edges.get(at) else -1
  start = if @kind is :node { trail.nodes[at] } else { edge }
  if @sorted_by is some(name) and start >= 0 {
    return (graph.sort_key(@kind, start, name), start, edge)
  }

  ("", start, edge)
}

// ## The same, for claims

pub spec fn Order.turn_in(self, graph: Graph, trail: Trail, at: Int) -> Turn {
  opaque

  claim result.2 == (trail.edges.get(at) else -1)

  edge: Int = trail.edges.get(at) else -1
  start: Int = if @kind is :node { trail.nodes.get(at) else -1 } else { edge }
  if @sorted_by is some(name) and start >= 0 {
    return (graph.sort_key_in(@kind, start, name), start, edge)
  }

  ("", start, edge)
}

pub proof fn ignores_origin(order: Order, graph: Graph, one: Trail, other: Trail) {
  require one.is_same_path(other)
  claim every at: Int {
    order.turn_in(graph, one, at) == order.turn_in(graph, other, at)
  }
}
