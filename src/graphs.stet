// The saved graph, which is two tables and their indexes. The parts in graphs/ have what's done
// with it.
part graphs/changes, graphs/large_transactions, graphs/reads, graphs/rules, graphs/vocabulary

import server/saved_state
import server/store
import ./elements { Edge, EdgeId, Node, NodeId, Properties }
import ./terms { Term, terms_of }

data NodeIndexes { key: store.Index<Text>, terms: store.Index<Term> }

NodeIndexes is store.Indexes<NodeId, Node> {
  fn add_keys(edit self, id: NodeId, node: Node) {
    claim every key: Text { @key.has(key) == ((old @key).has(key) or key == node.key) }

    @key.add_unique(node.key)
    for term in terms_of(id, node.labels.keys(), node.properties) { @terms.add(term) }
  }
}

// How many keys the store holds for a node: its row's, and those from the `add_keys` above. The
// forecast of large transactions goes by this, so change the two together.
fn count_node_keys(node: Node) -> Int { 2 + node.labels.size + node.properties.size }

const any_label = ""  // No real label is empty.

// An edge is found from each of its ends, both with its label and with `any_label`.
data EdgeIndexes {
  outgoing: store.Index<(NodeId, Text)>,
  incoming: store.Index<(NodeId, Text)>,
  terms: store.Index<Term>,
}

spec fn is_key_for(key: (NodeId, Text), end: NodeId, label: Text) -> Bool {
  key.0 == end and (key.1 == label or key.1 == any_label)
}

EdgeIndexes is store.Indexes<EdgeId, Edge> {
  fn add_keys(edit self, id: EdgeId, edge: Edge) {
    claim every key: (NodeId, Text) {
      @outgoing.has(key) == ((old @outgoing).has(key) or is_key_for(key, edge.from, edge.label))
    }

    claim every key: (NodeId, Text) {
      @incoming.has(key) == ((old @incoming).has(key) or is_key_for(key, edge.to, edge.label))
    }

    @outgoing.add((edge.from, edge.label))
    @outgoing.add((edge.from, any_label))
    @incoming.add((edge.to, edge.label))
    @incoming.add((edge.to, any_label))
    for term in terms_of(id, [edge.label], edge.properties) { @terms.add(term) }
  }
}

// Its row's, two at each end, and its label's.
const keys_of_bare_edge = 6

// As for a node, this has to agree with the `add_keys` above.
fn count_edge_keys(properties: Properties) -> Int { keys_of_bare_edge + properties.size }

pub type Graph {
  nodes: store.Table<NodeId, Node, store.InMemory, NodeIndexes> = store.Table(),
  edges: store.Table<EdgeId, Edge, store.InMemory, EdgeIndexes> = store.Table(),

  // How many have ever been deleted.
  deleted_nodes: Size = 0,
  deleted_edges: Size = 0,
}

pub Graph is store.Tables

pub const database = saved_state.Database<Graph>.new()

pub fn Graph.new() -> Graph { Graph {} }

// Every edge that was ever added is either there or counted as deleted. So no number is given
// twice, and data that was saved before anything could be deleted needs no conversion.
fn Graph.next_edge_id(self) -> Int { @edges.size() + @deleted_edges }
fn Graph.next_node_id(self) -> Int { @nodes.size() + @deleted_nodes }

pub fn Graph.count_ever_added(self) -> Int { @next_node_id() + @next_edge_id() }
