// The saved graph, and the rules that every change to it has to follow.
part changes, large_transactions

import server/saved_state
import server/store
import ./elements { Edge, EdgeId, KeyedEdge, Node, NodeId, Properties }
import ./patterns { Hop, NodeTest }
import ./refusal { Refusal }
import ./terms { Term, TermRange, property_key, terms_of }

data NodeIndexes { key: store.Index<Text>, terms: store.Index<Term> }

NodeIndexes is store.Indexes<NodeId, Node> {
  fn add_keys(edit self, id: NodeId, node: Node) {
    claim every key: Text { @key.has(key) == ((old @key).has(key) or key == node.key) }

    @key.add_unique(node.key)
    for term in terms_of(id, node.labels.keys(), node.properties) { @terms.add(term) }
  }
}

const any_label = ""  // No real label is empty.

// An edge is found from each of its ends, both with its label and with `any_label`.
data EdgeIndexes {
  outgoing: store.Index<(NodeId, Text)>,
  incoming: store.Index<(NodeId, Text)>,
  terms: store.Index<Term>,
}

spec fn is_key_for(key: (NodeId, Text), end: NodeId, label: Text) -> Bool {
  key.0 == end and (key.1 == label or key.1 == any_label)
}

EdgeIndexes is store.Indexes<EdgeId, Edge> {
  fn add_keys(edit self, id: EdgeId, edge: Edge) {
    claim every key: (NodeId, Text) {
      @outgoing.has(key) == ((old @outgoing).has(key) or is_key_for(key, edge.from, edge.label))
    }

    claim every key: (NodeId, Text) {
      @incoming.has(key) == ((old @incoming).has(key) or is_key_for(key, edge.to, edge.label))
    }

    @outgoing.add((edge.from, edge.label))
    @outgoing.add((edge.from, any_label))
    @incoming.add((edge.to, edge.label))
    @incoming.add((edge.to, any_label))
    for term in terms_of(id, [edge.label], edge.properties) { @terms.add(term) }
  }
}

pub type Graph {
  nodes: store.Table<NodeId, Node, store.InMemory, NodeIndexes> = store.Table(),
  edges: store.Table<EdgeId, Edge, store.InMemory, EdgeIndexes> = store.Table(),

  // How many have ever been deleted.
  deleted_nodes: Size = 0,
  deleted_edges: Size = 0,
}

pub Graph is store.Tables

pub const database = saved_state.Database<Graph>.new()

pub fn Graph.new() -> Graph { Graph {} }

// Every edge that was ever added is either there or counted as deleted. So no number is given
// twice, and data that was saved before anything could be deleted needs no conversion.
fn Graph.next_edge_id(self) -> Int { @edges.size() + @deleted_edges }
fn Graph.next_node_id(self) -> Int { @nodes.size() + @deleted_nodes }

pub fn Graph.count_ever_added(self) -> Int { @next_node_id() + @next_edge_id() }

// What REPLACE can't change about an edge.
fn fixed_part(edge: Edge) -> (NodeId, Text, NodeId) { (edge.from, edge.label, edge.to) }

pub Graph is saved_state.Stored {
  fn rules(before: Graph, after: Graph, edit tx: saved_state.Tx) {
    keeps_keys = after.nodes.all_changes(before.nodes, (_, was, now) => {
      was is none or now is none or was?.key == now?.key
    })

    tx.guard_rule("a node keeps its key", keeps_keys)

    keeps_meanings = after.edges.all_changes(before.edges, (_, was, now) => {
      was is none or now is none or was.map(fixed_part) == now.map(fixed_part)
    })

    tx.guard_rule("an edge keeps its label and its ends", keeps_meanings)

    ends_exist = after.edges.all_new_values(
      before.edges,
      edge => (edge.from, edge.to),
      ((from, to)) => after.nodes.has(from) and after.nodes.has(to),
    )
    no_end_is_deleted = after.nodes.all_changes(before.nodes, (id, _, now) => {
      now is not none
        or (after.edges.count_by(it => it.outgoing, (id, any_label)) == 0
          and after.edges.count_by(it => it.incoming, (id, any_label)) == 0)
    })

    tx.guard_rule("both ends of an edge exist", ends_exist and no_end_is_deleted)

    (first_node, next_node) = (before.next_node_id(), after.next_node_id())
    (first_edge, next_edge) = (before.next_edge_id(), after.next_edge_id())
    has_new_numbers = first_node <= next_node
      and first_edge <= next_edge
      and after.nodes.all_changes(before.nodes, (id, was, _) => {
        was is not none or first_node <= id < next_node
      })
      and after.edges.all_changes(before.edges, (id, was, _) => {
        was is not none or first_edge <= id < next_edge
      })

    tx.guard_rule("a number is never given twice, or skipped", has_new_numbers)

    // **No commit leaves an edge without both of its ends, or gives its number to another edge.**
    if not tx.skips_proof {
      proved require after.keeps_numbers_of(before)
      proved require if before.is_valid() { after.is_valid() }
    }
  }
}

// ## What proofs know of a graph

pub spec fn Graph.node_row(self, id: NodeId) -> Node? { @nodes.row(id) }
pub spec fn Graph.edge_row(self, id: EdgeId) -> Edge? { @edges.row(id) }

// Every id in use is below the next one, and every edge has both of its ends.
pub spec fn Graph.is_valid(self) -> Bool {
  (every id: NodeId {
    if @node_row(id) is not none { id < @next_node_id() }
  })
    and every id: EdgeId {
      if @edge_row(id) is some(edge) {
        id < @next_edge_id() and @node_row(edge.from) is not none and @node_row(edge.to) is not none
      }
    }
}

pub proof fn new_graph_is_valid() { claim Graph().is_valid() }

// A number that the earlier graph had given out means the same edge, or else none. So once its edge
// has gone, it stays unused.
pub spec fn Graph.keeps_numbers_of(self, earlier: Graph) -> Bool {
  @next_edge_id() >= earlier.next_edge_id() and every id: EdgeId {
    if id < earlier.next_edge_id() and @edge_row(id) is some(edge) {
      earlier.edge_row(id) is some(was)
        and edge.from == was.from
        and edge.to == was.to
        and edge.label == was.label
    }
  }
}

// The store lists each edge under the four keys that `add_keys` is proved to give it. That has to
// be supposed, since a proof can't rule out a row so large that `add_keys` runs out of room.
pub spec fn Graph.is_indexed(self) -> Bool {
  opaque
  every id: EdgeId {
    if @edge_row(id) is some(edge) {
      @lists_outgoing((edge.from, edge.label), id)
        and @lists_outgoing((edge.from, any_label), id)
        and @lists_incoming((edge.to, edge.label), id)
        and @lists_incoming((edge.to, any_label), id)
    }
  }
}

// What a search's proofs suppose of its graph.
pub spec fn Graph.is_searchable(self) -> Bool {
  opaque
  @is_valid() and @is_indexed()
}

spec fn Graph.lists_outgoing(self, key: (NodeId, Text), id: EdgeId) -> Bool {
  @edges.rows_with(it => it.outgoing, key).has(id)
}

spec fn Graph.lists_incoming(self, key: (NodeId, Text), id: EdgeId) -> Bool {
  @edges.rows_with(it => it.incoming, key).has(id)
}

spec fn Graph.has_key(self, id: NodeId, key: Str) -> Bool {
  @node_row(id) is some(node) and node.key == key
}

// It has the keys of the edge's own ends, its label and all of its properties.
pub spec fn Graph.shows_edge(self, id: EdgeId, shown: KeyedEdge) -> Bool {
  @edge_row(id) is some(edge)
    and @has_key(edge.from, shown.from)
    and @has_key(edge.to, shown.to)
    and shown.label == edge.label
    and identical(shown.properties, edge.properties)
}

pub spec fn Graph.node_passes(self, id: NodeId, test: NodeTest) -> Bool {
  @node_row(id) is some(node) and test.is_met_by(node)
}

pub spec fn Graph.sort_key_in(self, kind: Kind, id: Size, name: Str) -> Text {
  match kind {
    :node => if @node_row(id) is some(node) { property_key(node.properties, name) } else { "" }
    :edge => if @edge_row(id) is some(edge) { property_key(edge.properties, name) } else { "" }
  }
}

// Whether the hop can follow this edge away from `near`.
pub spec fn Graph.edge_passes(self, id: EdgeId, hop: Hop, near: NodeId) -> Bool {
  @edge_row(id) is some(edge) and hop.is_met_by(edge) and hop.direction.leaves(edge, near)
}

pub spec fn Graph.touches(self, id: EdgeId, node: NodeId) -> Bool {
  @edge_row(id) is some(edge) and (edge.from == node or edge.to == node)
}

pub spec fn Graph.joins(self, id: EdgeId, one: NodeId, other: NodeId) -> Bool {
  @edge_row(id) is some(edge)
    and ((edge.from == one and edge.to == other) or (edge.from == other and edge.to == one))
}

// ## Reading

pub fn Graph.find_node(self, key: Str) -> NodeId? {
  claim if result is some(id) { @has_key(id, key) }

  var rows = @nodes.all_with_key(it => it.key, key)
  rows.next()?.key()
}

pub fn Graph.id_of(self, key: Str) -> NodeId { @find_node(key) else fail Refusal.missing_node(key) }

pub fn Graph.node(self, id: NodeId) -> Node {
  claim identical(some(result), @node_row(id))

  @nodes.get(id) else panic("the id came from this graph")
}

pub fn Graph.key_of(self, id: NodeId) -> Text {
  claim @has_key(id, result)

  @nodes.read(id, node => node.key) else panic("the id came from this graph")
}

pub fn Graph.keyed_edge(self, id: EdgeId) -> KeyedEdge? {
  claim if result is some(shown) { @shows_edge(id, shown) } else { @edge_row(id) is none }

  Edge { from, to, label, properties } = try @edges.get(id)
  KeyedEdge { from: @key_of(from), to: @key_of(to), label, properties }
}

// ## Searching

pub type Kind = node | edge

pub fn Graph.count(self, kind: Kind) -> Size {
  match kind {
    :node => @nodes.size()
    :edge => @edges.size()
  }
}

// The ids from `start`, up to but not including `end`.
pub data IdRange { start: Int, end: Int }

pub spec fn IdRange.has(self, id: Size) -> Bool { @start <= id < @end }

// Every edge's id is in this range.
pub fn Graph.edge_ids(self) -> IdRange { IdRange { start: 0, end: @next_edge_id() } }

pub fn Graph.node_fits(self, id: NodeId, test: NodeTest) -> Bool {
  claim result == @node_passes(id, test)

  @nodes.read(id, node => test.accepts(node)) else panic("the id came from this graph")
}

pub fn Graph.edge_fits(self, id: EdgeId, hop: Hop, near: NodeId) -> Bool {
  claim if @touches(id, near) { result == @edge_passes(id, hop, near) }

  @edges.read(id, edge => hop.accepts(edge, near)) else panic("the id came from this graph")
}

pub fn Graph.ends_of(self, id: EdgeId) -> (NodeId, NodeId) {
  claim @edge_row(id) is some(edge) and result == (edge.from, edge.to)

  @edges.read(id, edge => (edge.from, edge.to)) else panic("the id came from this graph")
}

// The first of a node's edges in `ids` that has the hop's label and direction.
pub fn Graph.first_edge_at(self, node: NodeId, hop: Hop, ids: IdRange) -> EdgeId? {
  claim if result is some(id) { ids.has(id) and @touches(id, node) }

  // It passes over no edge that the hop could follow.
  claim every id: EdgeId {
    if @is_indexed() and ids.has(id) and @edge_passes(id, hop, node) {
      result is some(first) and first <= id
    }
  }

  key: (NodeId, Text) = (node, hop.label else any_label)
  var first = ids.end
  if hop.direction is not :incoming and @first_outgoing(key, ids.start) is some(id) {
    first = min(first, id)
  }

  if hop.direction is not :outgoing and @first_incoming(key, ids.start) is some(id) {
    first = min(first, id)
  }

  if first < ids.end { first } else { none }
}

fn Graph.first_outgoing(self, key: (NodeId, Text), start: EdgeId) -> EdgeId? {
  claim if result is some(id) { start <= id }
  claim if result is some(id) { @touches(id, key.0) }
  claim every id: EdgeId {
    if start <= id and @lists_outgoing(key, id) { result is some(first) and first <= id }
  }

  var rows = @edges.all_with_key(it => it.outgoing, key).from(start)
  prove every id: EdgeId {
    if start <= id and @lists_outgoing(key, id) { rows.plan.rows.has(id) }
  }

  rows.next()?.key()
}

fn Graph.first_incoming(self, key: (NodeId, Text), start: EdgeId) -> EdgeId? {
  claim if result is some(id) { start <= id }
  claim if result is some(id) { @touches(id, key.0) }
  claim every id: EdgeId {
    if start <= id and @lists_incoming(key, id) { result is some(first) and first <= id }
  }

  var rows = @edges.all_with_key(it => it.incoming, key).from(start)
  prove every id: EdgeId {
    if start <= id and @lists_incoming(key, id) { rows.plan.rows.has(id) }
  }

  rows.next()?.key()
}

pub fn Graph.sort_key(self, kind: Kind, id: Size, name: Str) -> Text {
  claim result == @sort_key_in(kind, id, name)

  key = match kind {
    :node => @nodes.read(id, node => property_key(node.properties, name))
    :edge => @edges.read(id, edge => property_key(edge.properties, name))
  }

  key else panic("the id came from this graph")
}

pub fn Graph.count_terms(self, kind: Kind, range: TermRange) -> Size {
  low = (range.field, range.low)
  high = (range.field, range.high)
  match kind {
    :node => @nodes.all_by(it => it.terms).from(low).before(high).count()
    :edge => @edges.all_by(it => it.terms).from(low).before(high).count()
  }
}

// The first id in use from `from` on.
pub fn Graph.first_id(self, kind: Kind, from: Size) -> Size? {
  // Until something is deleted the ids have no gaps, which saves a scan a lookup for each.
  deleted = if kind is :node { @deleted_nodes } else { @deleted_edges }
  if deleted == 0 and from < @count(kind) { return from }

  match kind {
    :node => for row in @nodes.all().from(from) { return row.key() }
    :edge => for row in @edges.all().from(from) { return row.key() }
  }

  none
}

// The first term from `from` on.
pub fn Graph.first_term(self, kind: Kind, from: Term) -> Term? {
  match kind {
    :node => for row in @nodes.all_by(it => it.terms).from(from) { return row.walk_key() }
    :edge => for row in @edges.all_by(it => it.terms).from(from) { return row.walk_key() }
  }

  none
}
