// Follows a pattern along a path, an edge at a time.
//
// With hops of variable length, one path can fit a pattern in several ways. A Progress holds all of
// them together, so that a search walks each path once, and not once for each way.
import ./elements { EdgeId, NodeId }
import ./graphs { Graph, IdRange }
import ./patterns { Pattern }
import ./trails { Trail }

// One way in which the path fits so far: its last `taken` edges belong to this hop. The hop after
// the last one stands for a whole match.
data Position { hop: Size, taken: Size }

pub type Progress { positions: List<Position> }

// The progress of a path that has only this node, or none if the pattern can't start there.
pub fn start(graph: Graph, pattern: Pattern, node: NodeId) -> Progress? {
  if not graph.node_fits(node, pattern.start) { return none }
  arrive(graph, pattern, [Position { hop: 0, taken: 0 }], node)
}

// The progress after following an edge from `near` to `far`, or none if that fits in no way.
pub fn Progress.after(
  self,
  graph: Graph,
  pattern: Pattern,
  near: NodeId,
  edge: EdgeId,
  far: NodeId,
) -> Progress? {
  var positions = List<Position>()
  for index, hop in pattern.hops {
    if not @can_extend(pattern, index) or not graph.edge_fits(edge, hop, near) { continue }
    for position in @positions {
      if position.hop == index and position.taken < hop.max {
        positions.push(Position { hop: index, taken: position.taken + 1 })
      }
    }
  }

  if positions.is_empty() { none } else { arrive(graph, pattern, positions, far) }
}

// Begins the next hop wherever one can end at this node. Going in order lets a run of hops that
// need no edges be skipped.
fn arrive(
  graph: Graph,
  pattern: Pattern,
  take positions: List<Position>,
  node: NodeId,
) -> Progress {
  for index, hop in pattern.hops {
    can_end = positions.any(position => position.hop == index and position.taken >= hop.min)
    if can_end and graph.node_fits(node, hop.end) {
      positions.push(Position { hop: index + 1, taken: 0 })
    }
  }

  Progress { positions }
}

fn Progress.can_extend(self, pattern: Pattern, hop: Size) -> Bool {
  @positions.any(position => position.hop == hop and position.taken < pattern.hops[hop].max)
}

pub fn Progress.is_match(self, pattern: Pattern) -> Bool {
  @positions.any(position => position.hop == pattern.hops.size)
}

// Whether the trail matches in some way that puts the pattern's node `anchor` after its origin.
pub fn fits_with_later_anchor(graph: Graph, pattern: Pattern, anchor: Size, trail: Trail) -> Bool {
  require trail.origin < trail.edges.size

  var progress = start(graph, pattern, trail.nodes[0]) else return false
  for i, edge in trail.edges {
    if i == trail.origin { progress.positions.retain(position => position.hop < anchor) }

    progress =
      progress.after(graph, pattern, trail.nodes[i], edge, trail.nodes[i + 1]) else return false
  }

  progress.is_match(pattern)
}

// The first of a node's edges in `ids` that has a label and a direction that could come next. Its
// other edges cost nothing, however many it has.
pub fn Progress.first_candidate(
  self,
  graph: Graph,
  pattern: Pattern,
  node: NodeId,
  ids: IdRange,
) -> EdgeId? {
  claim if result is some(id) { ids.start <= id < ids.end }

  var first = ids.end
  for index, hop in pattern.hops {
    if not @can_extend(pattern, index) { continue }
    if graph.first_edge_at(node, hop, IdRange { start: ids.start, end: first }) is some(id) {
      first = id
    }
  }

  if first < ids.end { first } else { none }
}
