// What each line of a transaction does to the graph.
part of graphs

pub type Change =
  | add_node(Node)
  | add_edge(KeyedEdge)
  | replace_node(Node)
  | replace_edge(id: EdgeId, properties: Properties)
  | delete_node(key: Text, detach: Bool)
  | delete_edge(EdgeId)

// Each change sees the graph as the earlier ones left it, and the first to fail ends them.
pub fn Graph.apply_all(edit self, changes: [Change]) {
  claim if (old self).is_valid() { @is_valid() }
  claim @keeps_numbers_of(old self)

  for change in changes { @apply(change) }
}

pub fn Graph.apply(edit self, change: Change) {
  claim if (old self).is_valid() { @is_valid() }
  claim @keeps_numbers_of(old self)

  // A plain DELETE of a node takes no edge with it, and DETACH takes just those at the node.
  claim if change is :delete_node(key, detach) and (old self).find_node(key) is some(node) {
    if not detach {
      identical(@edges, old @edges)
    } else {
      succeeds and @node_row(node) is none and @lacks_just_edges_at(old self, node)
    }
  }

  match change {
    :add_node(node) => @add_node(node)
    :add_edge(edge) => @add_edge(edge)
    :replace_node(node) => @replace_node(node)
    :replace_edge(id, properties) => @replace_edge(id, properties)
    :delete_node(key, detach) => {
      id = @id_of(key)
      if detach { @detach(id) }
      @delete_node(id)
    }
    :delete_edge(id) => @delete_edge(id)
  }
}

fn Graph.add_node(edit self, node: Node) {
  spec id = (old self).next_node_id()

  // What's stored is what was given, under the next id, and nothing else changes.
  claim if succeeds {
    identical(@node_row(id), some(node)) and @next_node_id() == id + 1
  }

  claim @differs_at_node(old self, id)
  claim if fails { identical(self, old self) }

  if @find_node(node.key) is not none { fail Refusal.duplicate_node(node.key) }
  @nodes.insert(@next_node_id(), node)
}

fn Graph.add_edge(edit self, given: KeyedEdge) {
  spec id = (old self).next_edge_id()

  // The same goes for a new edge.
  claim if succeeds {
    @edge_row(id) is some(edge)
      and edge.label == given.label
      and identical(edge.properties, given.properties)
      and @has_key(edge.from, given.from)
      and @has_key(edge.to, given.to)
      and @next_edge_id() == id + 1
  }

  claim @differs_at_edge(old self, id)
  claim if fails { identical(self, old self) }

  KeyedEdge { from, to, label, properties } = given
  edge = Edge { from: @id_of(from), to: @id_of(to), label, properties }
  @edges.insert(@next_edge_id(), edge)
}

fn Graph.replace_node(edit self, node: Node) {
  // The node with this key becomes what was given, and keeps its edges.
  claim match (old self).find_node(node.key) {
    some(id) => succeeds and identical(@node_row(id), some(node)) and @differs_at_node(old self, id)
    none => fails and identical(self, old self)
  }

  @nodes.put(@id_of(node.key), node)
}

fn Graph.replace_edge(edit self, id: EdgeId, properties: Properties) {
  // An edge that's there gets just these properties, and nothing else changes.
  claim match (old self).edge_row(id) {
    some(was) => succeeds and identical(@edge_row(id), some(Edge { ..was, properties }))
    none => fails and identical(self, old self)
  }

  claim @differs_at_edge(old self, id)

  edge = @edges.get(id) else fail Refusal.missing_edge(id)
  @edges.put(id, Edge { ..edge, properties })
}

fn Graph.delete_node(edit self, id: NodeId) {
  proved require @node_row(id) is not none

  // It's refused just if the node has an edge. Otherwise it goes, and nothing else does.
  claim fails == any edge: EdgeId { (old self).touches(edge, id) }
  claim if succeeds { @node_row(id) is none } else { identical(self, old self) }
  claim @differs_at_node(old self, id) and @next_node_id() == (old self).next_node_id()

  if not @edges_at(id, most: 1).is_empty() { fail Refusal.attached(@key_of(id)) }
  @nodes.remove(id)
  @deleted_nodes += 1
}

// Deletes every edge at the node.
fn Graph.detach(edit self, node: NodeId) {
  claim succeeds and @lacks_just_edges_at(old self, node)
  claim @has_nodes_of(old self) and @next_edge_id() == (old self).next_edge_id()

  // The store is several times faster at a great many edits if they're in the order of their keys.
  ids = @edges_at(node).sorted()
  for done, id in ids {
    invariant @lacks_just(old self, ids[..done])

    if @edges.has(id) { @delete_edge(id) }  // A loop is listed twice.
  }
}

fn Graph.delete_edge(edit self, id: EdgeId) {
  // Just this edge goes, and its number stays used.
  claim succeeds == ((old self).edge_row(id) is not none)
  claim @edge_row(id) is none and @differs_at_edge(old self, id)
  claim @next_edge_id() == (old self).next_edge_id()

  if not @edges.has(id) { fail Refusal.missing_edge(id) }
  @edges.remove(id)
  @deleted_edges += 1
}

// ## Words for those claims

spec fn Graph.differs_at_node(self, was: Graph, id: Int) -> Bool {
  @has_edges_of(was) and every other: NodeId {
    other == id or identical(@node_row(other), was.node_row(other))
  }
}

spec fn Graph.differs_at_edge(self, was: Graph, id: Int) -> Bool {
  @has_nodes_of(was) and every other: EdgeId {
    other == id or identical(@edge_row(other), was.edge_row(other))
  }
}

spec fn Graph.lacks_just(self, was: Graph, ids: [EdgeId]) -> Bool {
  @has_nodes_of(was) and @next_edge_id() == was.next_edge_id() and every id: EdgeId {
    if ids.has(id) { @edge_row(id) is none } else { identical(@edge_row(id), was.edge_row(id)) }
  }
}

spec fn Graph.lacks_just_edges_at(self, was: Graph, node: NodeId) -> Bool {
  every id: EdgeId {
    if was.touches(id, node) {
      @edge_row(id) is none
    } else {
      identical(@edge_row(id), was.edge_row(id))
    }
  }
}

spec fn Graph.has_nodes_of(self, was: Graph) -> Bool {
  identical(@nodes, was.nodes) and @deleted_nodes == was.deleted_nodes
}

spec fn Graph.has_edges_of(self, was: Graph) -> Bool {
  identical(@edges, was.edges) and @deleted_edges == was.deleted_edges
}
