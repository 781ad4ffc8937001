// The saved graph, and the rules that every change to it has to follow.
import server/saved_state
import server/store
import ./elements { Node, NodeId }
import ./refusal { Refusal }

data NodeIndexes { key: store.Index<Text> }

NodeIndexes is store.Indexes<NodeId, Node> {
  fn add_keys(edit self, _id: NodeId, node: Node) { @key.add_unique(node.key) }
}

pub type Graph { nodes: store.Table<NodeId, Node, store.InMemory, NodeIndexes> = store.Table() }

pub Graph is store.Tables

pub const database = saved_state.Database<Graph>.new()

pub fn Graph.new() -> Graph { Graph {} }

pub Graph is saved_state.Stored {
  fn rules(before: Graph, after: Graph, edit tx: saved_state.Tx) {
    nodes_are_fixed = after.nodes.all_old_rows(before.nodes, _ => false)
    tx.guard_rule("a node is never changed or removed", nodes_are_fixed)
  }
}

// ## Adding

pub fn Graph.add_node(edit self, node: Node) {
  if @find_node(node.key) is not none { fail Refusal.duplicate_node(node.key) }
  @nodes.insert(@nodes.size(), node)
}

// ## Reading

pub fn Graph.find_node(self, key: Str) -> NodeId? {
  var rows = @nodes.all_with_key(it => it.key, key)
  rows.next()?.key()
}
