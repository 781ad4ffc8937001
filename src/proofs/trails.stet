// How a trail grows, an edge at a time, into a longer one with the same origin.
part of trails

pub spec fn Trail.with_origin(self, origin: Int) -> Trail {
  if 0 <= origin < @nodes.size { Trail { ..self, origin } } else { self }
}

// How many edges lie between its origin and this end.
pub spec fn Trail.reach(self, end: End) -> Int {
  if end is :first { @origin } else { @edges.size - @origin }
}

// The path from its origin to this end.
pub spec fn Trail.half_in(self, graph: Graph, end: End) -> Path {
  opaque
  if end is :first { @path_in(graph).back(@origin) } else { @path_in(graph).onward(@origin) }
}

// The edge that's this far out from its origin, and the node beyond that.
pub spec fn Trail.step_at(self, end: End, distance: Int) -> (EdgeId, NodeId)? {
  opaque

  claim (result is not none) == (0 <= distance < @reach(end))

  if not 0 <= distance < @reach(end) { return none }
  match end {
    :first => (@edges[@origin - distance - 1], @nodes[@origin - distance - 1])
    :last => (@edges[@origin + distance], @nodes[@origin + distance + 1])
  }
}

pub spec fn Trail.is_part_of(self, whole: Trail) -> Bool {
  opaque

  claim if result {
    @origin_node() == whole.origin_node()
      and @reach(:first) <= whole.reach(:first)
      and @reach(:last) <= whole.reach(:last)
  }

  shift = whole.origin - @origin
  0 <= shift <= whole.edges.size - @edges.size
    and (every at in 0..@nodes.size { @nodes[at] == whole.nodes[shift + at] })
    and every at in 0..@edges.size { @edges[at] == whole.edges[shift + at] }
}

pub proof fn longer_part(
  part: Trail,
  longer: Trail,
  whole: Trail,
  end: End,
  edge: EdgeId,
  node: NodeId,
) {
  require longer.extends(part, end, edge, node)
  claim longer.is_part_of(whole)
    == (part.is_part_of(whole) and whole.step_at(end, part.reach(end)) == some((edge, node)))
}

// Where a part of a trail has got to along one of that trail's halves.
pub proof fn place_in_half(graph: Graph, part: Trail, whole: Trail, end: End) {
  spec half = whole.half_in(graph, end)
  spec at = part.reach(end)

  require part.is_part_of(whole), whole.exists_in(graph), graph.is_indexed()

  claim half.is_seen_in(graph)
    and half.edges.size == whole.reach(end)
    and half.nodes[at] == part.node_at(end)
  claim if whole.step_at(end, at) is some((edge, node)) {
    half.edges[at] == edge
      and half.nodes[at + 1] == node
      and graph.joins(edge, part.node_at(end), node)
  }
}
