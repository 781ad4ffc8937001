// Forecasts whether a transaction is large, which means that it will keep the store busy for long.
// Its time follows the index keys that it adds and removes, and one short line can remove millions.
part of graphs

// The store takes a second or two over this many.
const many_keys = 200_000

// Beside those for its labels and properties, an element has its row and these other keys.
const node_keys = 2
const edge_keys = 6

pub fn Graph.is_large(self, changes: [Change]) -> Bool {
  var keys = 0
  changes.any(change => {
    keys += keys_added(change) + @keys_removed(change)
    keys > many_keys
  })
}

fn keys_of(node: Node) -> Int { node_keys + node.labels.size + node.properties.size }

fn keys_added(change: Change) -> Int {
  match change {
    :add_node(node) | :replace_node(node) => keys_of(node)
    :add_edge(edge) => edge_keys + edge.properties.size
    :replace_edge(_, properties) => edge_keys + properties.size
    :delete_node(_, _) | :delete_edge(_) => 0
  }
}

// What isn't there yet counts as nothing, since the line that adds it is counted.
fn Graph.keys_removed(self, change: Change) -> Int {
  match change {
    :add_node(_) | :add_edge(_) => 0
    :replace_node(node) => @keys_at_node(node.key, with_edges: false)
    :delete_node(key, detach) => @keys_at_node(key, with_edges: detach)
    :replace_edge(id, _) | :delete_edge(id) => @keys_of_edge(id)
  }
}

fn Graph.keys_of_edge(self, id: EdgeId) -> Int {
  @edges.read(id, edge => edge_keys + edge.properties.size) else 0
}

// It counts no more edges than it takes to make many keys.
fn Graph.keys_at_node(self, key: Str, with_edges: Bool) -> Int {
  id = @find_node(key) else return 0
  own = @nodes.read(id, keys_of) else panic("the id came from this graph")
  if not with_edges { return own }

  at_node: (NodeId, Text) = (id, any_label)
  enough = many_keys / edge_keys + 1
  outgoing = @edges.all_with_key(it => it.outgoing, at_node).limit(enough).keys()
  incoming = @edges.all_with_key(it => it.incoming, at_node).limit(enough).keys()
  own + (outgoing + incoming).sum(edge => @keys_of_edge(edge))
}
