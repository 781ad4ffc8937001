// The words in which claims describe a graph. None of this is compiled.
part of graphs

pub spec fn Graph.node_row(self, id: NodeId) -> Node? { @nodes.row(id) }
pub spec fn Graph.edge_row(self, id: EdgeId) -> Edge? { @edges.row(id) }

// Every id in use is below the next one, and every edge has both of its ends.
pub spec fn Graph.is_valid(self) -> Bool {
  (every id: NodeId {
    if @node_row(id) is not none { id < @next_node_id() }
  })
    and every id: EdgeId {
      if @edge_row(id) is some(edge) {
        id < @next_edge_id() and @node_row(edge.from) is not none and @node_row(edge.to) is not none
      }
    }
}

pub proof fn new_graph_is_valid() { claim Graph().is_valid() }

// A number that the earlier graph had given out means the same edge, or else none. So once its edge
// has gone, it stays unused.
pub spec fn Graph.keeps_numbers_of(self, earlier: Graph) -> Bool {
  @next_edge_id() >= earlier.next_edge_id() and every id: EdgeId {
    if id < earlier.next_edge_id() and @edge_row(id) is some(edge) {
      earlier.edge_row(id) is some(was)
        and edge.from == was.from
        and edge.to == was.to
        and edge.label == was.label
    }
  }
}

// The store lists each edge under the four keys that `add_keys` is proved to give it. That has to
// be supposed, since a proof can't rule out a row so large that `add_keys` runs out of room.
pub spec fn Graph.is_indexed(self) -> Bool {
  opaque
  every id: EdgeId {
    if @edge_row(id) is some(edge) {
      @lists(:outgoing, (edge.from, edge.label), id)
        and @lists(:outgoing, (edge.from, any_label), id)
        and @lists(:incoming, (edge.to, edge.label), id)
        and @lists(:incoming, (edge.to, any_label), id)
    }
  }
}

// What a search's proofs suppose of its graph.
pub spec fn Graph.is_searchable(self) -> Bool {
  opaque
  @is_valid() and @is_indexed()
}

spec fn Graph.lists(self, side: Side, key: (NodeId, Text), id: EdgeId) -> Bool {
  match side {
    :outgoing => @edges.rows_with(it => it.outgoing, key).has(id)
    :incoming => @edges.rows_with(it => it.incoming, key).has(id)
  }
}

spec fn Graph.has_key(self, id: NodeId, key: Str) -> Bool {
  @node_row(id) is some(node) and node.key == key
}

// It has the keys of the edge's own ends, its label and all of its properties.
pub spec fn Graph.shows_edge(self, id: EdgeId, shown: KeyedEdge) -> Bool {
  @edge_row(id) is some(edge)
    and @has_key(edge.from, shown.from)
    and @has_key(edge.to, shown.to)
    and shown.label == edge.label
    and identical(shown.properties, edge.properties)
}

pub spec fn Graph.node_passes(self, id: NodeId, test: NodeTest) -> Bool {
  @node_row(id) is some(node) and test.is_met_by(node)
}

pub spec fn Graph.sort_key_in(self, kind: Kind, id: Size, name: Str) -> Text {
  match kind {
    :node => if @node_row(id) is some(node) { property_key(node.properties, name) } else { "" }
    :edge => if @edge_row(id) is some(edge) { property_key(edge.properties, name) } else { "" }
  }
}

// Whether the hop can follow this edge away from `near`.
pub spec fn Graph.edge_passes(self, id: EdgeId, hop: Hop, near: NodeId) -> Bool {
  @edge_row(id) is some(edge) and hop.is_met_by(edge) and hop.direction.leaves(edge, near)
}

pub spec fn Graph.touches(self, id: EdgeId, node: NodeId) -> Bool {
  @edge_row(id) is some(edge) and (edge.from == node or edge.to == node)
}

pub spec fn Graph.joins(self, id: EdgeId, one: NodeId, other: NodeId) -> Bool {
  @edge_row(id) is some(edge)
    and ((edge.from == one and edge.to == other) or (edge.from == other and edge.to == one))
}
