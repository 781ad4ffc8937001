// Forecasts whether a transaction is large, which means that it will keep the store busy for long.
// Its time follows the index keys that it adds and removes, and one short line can remove millions.
part of graphs

// The store takes a second or two over this many.
const many_keys = 200_000

pub fn Graph.is_large(self, changes: [Change]) -> Bool {
  var keys = 0
  changes.any(change => {
    keys += keys_added(change) + @keys_removed(change)
    keys > many_keys
  })
}

fn keys_added(change: Change) -> Int {
  match change {
    :add_node(node) | :replace_node(node) => count_node_keys(node)
    :add_edge(edge) => count_edge_keys(edge.properties)
    :replace_edge(_, properties) => count_edge_keys(properties)
    :delete_node(_, _) | :delete_edge(_) => 0
  }
}

// What isn't there yet counts as nothing, since the line that adds it is counted.
fn Graph.keys_removed(self, change: Change) -> Int {
  match change {
    :add_node(_) | :add_edge(_) => 0
    :replace_node(node) => @keys_at_node(node.key, with_edges: false)
    :delete_node(key, detach) => @keys_at_node(key, with_edges: detach)
    :replace_edge(id, _) | :delete_edge(id) => @keys_of_edge(id)
  }
}

fn Graph.keys_of_edge(self, id: EdgeId) -> Int {
  @edges.read(id, edge => count_edge_keys(edge.properties)) else 0
}

// It counts no more edges than it takes to make many keys.
fn Graph.keys_at_node(self, key: Str, with_edges: Bool) -> Int {
  id = @find_node(key) else return 0
  own = @nodes.read(id, count_node_keys) else panic("the id came from this graph")
  if not with_edges { return own }
  enough = many_keys / keys_of_bare_edge + 1
  own + @edges_at(id, most: enough).sum(edge => @keys_of_edge(edge))
}
