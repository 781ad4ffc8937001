// The first of these break each rule in `Graph.rules` on purpose, which no command does.
import ./elements { Value }
import ./fixtures { change_of, graph_of }

const two_nodes = "NODE (#a)\nNODE (#b)\nEDGE (#a)-[:R]->(#b)"

fn is_allowed(make_edit: fn(edit Graph)) -> Bool { is_allowed_after(two_nodes, make_edit) }

fn is_allowed_after(commands: Text, make_edit: fn(edit Graph)) -> Bool {
  before = graph_of(commands)
  var after = copy before, tx = saved_state.fake_tx("", Moment.epoch())
  make_edit(edit after)
  saved_state.run_rules(before, after, edit tx)
  tx.broken_rule is none
}

fn remove_node(edit graph: Graph, id: NodeId) {
  graph.nodes.remove(id)
  graph.deleted_nodes += 1
}

fn edge_to(node: NodeId) -> Edge { Edge { from: 0, to: node, label: "R", properties: Map() } }

test "a node keeps its key, and an edge its label and its ends" {
  properties: Properties = Map.of_pairs([("x", Value.integer(1))])
  expect is_allowed(graph => graph.edges.put(0, Edge { ..edge_to(1), properties }))
  expect is_allowed(graph => graph.nodes.put(1, Node { key: "b", properties }))
  expect not is_allowed(graph => graph.edges.put(0, edge_to(0)))
  expect not is_allowed(graph => graph.edges.put(0, Edge { ..edge_to(1), from: 1 }))
  expect not is_allowed(graph => graph.edges.put(0, Edge { ..edge_to(1), label: "S" }))
  expect not is_allowed(graph => graph.nodes.put(1, Node { key: "c" }))
}

test "an edge needs both of its ends" {
  expect is_allowed(graph => graph.edges.put(1, edge_to(1)))
  expect not is_allowed(graph => graph.edges.put(1, edge_to(2)))
}

test "a node can't go while it has an edge, in either direction" {
  node = each(0, 1)
  expect not is_allowed(graph => remove_node(edit graph, node))
  expect is_allowed_after("{two_nodes}\nDELETE 0", graph => remove_node(edit graph, node))
}

test "a new node or edge can't skip a number" {
  expect is_allowed(graph => graph.nodes.put(2, Node { key: "c" }))
  expect not is_allowed(graph => graph.nodes.put(3, Node { key: "c" }))
  expect not is_allowed(graph => graph.edges.put(2, edge_to(1)))
  expect not is_allowed(graph => {
    for id in [1, 3] { graph.edges.put(id, edge_to(1)) }
  })
}

test "an edge's number can't be freed, or given out again" {
  expect is_allowed(graph => graph.delete_edge(0))
  expect not is_allowed(graph => graph.edges.remove(0))

  deleted = "{two_nodes}\nDELETE 0"
  expect is_allowed_after(deleted, graph => graph.edges.put(1, edge_to(1)))
  expect not is_allowed_after(deleted, graph => graph.edges.put(0, edge_to(1)))
  expect not is_allowed_after(deleted, graph => { graph.deleted_edges = 0 })
}

// An earlier release saved just the two tables, so its data opens with both counts at 0.
test "a graph that was saved before deletion existed goes on from its last number" {
  tables = graph_of(two_nodes)
  var graph = Graph { nodes: copy tables.nodes, edges: copy tables.edges }
  graph.apply(:delete_edge(0))
  graph.apply(:add_edge(KeyedEdge { from: "b", to: "a", label: "S" }))
  expect graph.edges.all().keys() == [1]
}

// ## Large transactions

test "the forecast counts just the keys that the store holds for a node and an edge" {
  (labels, properties) = each(("", ""), (":A:B", `{x: 1, y: "two", z: true}`))
  graph = graph_of("NODE (#a{labels} {properties})\nEDGE (#a)-[:R {properties}]->(#a)")
  expect graph.keys_at_node("a", with_edges: false)
    == graph.nodes.size()
      + graph.nodes.all_by(it => it.key).count()
      + graph.nodes.all_by(it => it.terms).count()
  expect graph.keys_of_edge(0)
    == graph.edges.size()
      + graph.edges.all_by(it => it.outgoing).count()
      + graph.edges.all_by(it => it.incoming).count()
      + graph.edges.all_by(it => it.terms).count()
}

test "a transaction is large if it removes many keys, however short its lines are" {
  wide = "\{{List.filled_by(5_000, i => "p{i}: 0").join(", ")}}"
  graph = graph_of("NODE (#wide {wide})\nNODE (#end)\nEDGE (#wide)-[:R {wide}]->(#end)")
  for line in [
    "DELETE #wide",
    "REPLACE (#wide)",
    "DELETE 0",
    `REPLACE 0 {}`,
    "DELETE #end DETACH",
  ] {
    expect not graph.is_large([change_of(line)])
    expect graph.is_large(List.filled(50, change_of(line)))
  }
}

test "one DETACH can be large, but the longest transaction of small lines isn't" {
  edge = each("EDGE (#hub)-[:R]->(#end)", "EDGE (#end)-[:R]->(#hub)")
  var graph = graph_of("NODE (#hub)\nNODE (#end)")
  edges = List.filled(10_000, change_of(edge))
  for _ in 0..4 { graph.apply_all(edges) }
  expect not graph.is_large(edges)
  expect not graph.is_large(List.filled_by(10_000, i => change_of("DELETE {i}")))
  expect graph.is_large([change_of("DELETE #hub DETACH")])
}
