// The saved graph, and the rules that every change to it has to follow.
import server/saved_state
import server/store
import ./elements { Edge, EdgeId, KeyedEdge, Node, NodeId }
import ./refusal { Refusal }

data NodeIndexes { key: store.Index<Text> }

NodeIndexes is store.Indexes<NodeId, Node> {
  fn add_keys(edit self, _id: NodeId, node: Node) { @key.add_unique(node.key) }
}

pub type Graph {
  nodes: store.Table<NodeId, Node, store.InMemory, NodeIndexes> = store.Table(),
  edges: store.Table<EdgeId, Edge> = store.Table(),
}

pub Graph is store.Tables

pub const database = saved_state.Database<Graph>.new()

pub fn Graph.new() -> Graph { Graph {} }

pub Graph is saved_state.Stored {
  fn rules(before: Graph, after: Graph, edit tx: saved_state.Tx) {
    nothing_changes = after.nodes.all_old_rows(before.nodes, _ => false)
      and after.edges.all_old_rows(before.edges, _ => false)
    tx.guard_rule("a node or an edge is never changed or removed", nothing_changes)

    ends_exist = after.edges.all_new_values(
      before.edges,
      edge => (edge.from, edge.to),
      ((from, to)) => after.nodes.has(from) and after.nodes.has(to),
    )
    tx.guard_rule("both ends of an edge exist", ends_exist)
  }
}

// ## Adding

pub type Addition = node(Node) | edge(KeyedEdge)

pub fn Graph.add(edit self, addition: Addition) {
  match addition {
    :node(node) => {
      if @find_node(node.key) is not none { fail Refusal.duplicate_node(node.key) }
      @nodes.insert(@nodes.size(), node)
    }
    :edge(KeyedEdge { from, to, label, properties }) => {
      edge = Edge { from: @id_of(from), to: @id_of(to), label, properties }
      @edges.insert(@edges.size(), edge)
    }
  }
}

// ## Reading

pub fn Graph.find_node(self, key: Str) -> NodeId? {
  var rows = @nodes.all_with_key(it => it.key, key)
  rows.next()?.key()
}

pub fn Graph.id_of(self, key: Str) -> NodeId { @find_node(key) else fail Refusal.missing_node(key) }

pub fn Graph.node(self, id: NodeId) -> Node {
  @nodes.get(id) else panic("the id came from this graph, and nodes are never removed")
}

pub fn Graph.keyed_edge(self, id: EdgeId) -> KeyedEdge {
  Edge { from, to, label, properties } = @edges.get(id) else fail Refusal.missing_edge(id)
  KeyedEdge { from: @node(from).key, to: @node(to).key, label, properties }
}
