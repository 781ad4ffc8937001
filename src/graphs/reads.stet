// What the commands and the search read from a graph.
part of graphs

import system
import ../elements { KeyedEdge }
import ../patterns { Hop, NodeTest }
import ../refusal { Refusal }
import ../terms { TermRange, property_key }

// ## Nodes and edges

pub fn Graph.find_node(self, key: Str) -> NodeId? {
  claim if result is some(id) { @has_key(id, key) }

  var rows = @nodes.all_with_key(it => it.key, key)
  rows.next()?.key()
}

pub fn Graph.id_of(self, key: Str) -> NodeId { @find_node(key) else fail Refusal.missing_node(key) }

pub fn Graph.node(self, id: NodeId) -> Node {
  claim identical(some(result), @node_row(id))

  @nodes.get(id) else panic("the id came from this graph")
}

pub fn Graph.key_of(self, id: NodeId) -> Text {
  claim @has_key(id, result)

  @nodes.read(id, node => node.key) else panic("the id came from this graph")
}

pub fn Graph.keyed_edge(self, id: EdgeId) -> KeyedEdge? {
  claim if result is some(shown) { @shows_edge(id, shown) } else { @edge_row(id) is none }

  Edge { from, to, label, properties } = try @edges.get(id)
  KeyedEdge { from: @key_of(from), to: @key_of(to), label, properties }
}

// ## Searching

pub type Kind = node | edge

pub fn Graph.count(self, kind: Kind) -> Size {
  match kind {
    :node => @nodes.size()
    :edge => @edges.size()
  }
}

// The ids from `start`, up to but not including `end`.
pub data IdRange { start: Int, end: Int }

pub spec fn IdRange.has(self, id: Size) -> Bool { @start <= id < @end }

// Every edge's id is in this range.
pub fn Graph.edge_ids(self) -> IdRange { IdRange { start: 0, end: @next_edge_id() } }

pub fn Graph.node_fits(self, id: NodeId, test: NodeTest) -> Bool {
  claim result == @node_passes(id, test)

  @nodes.read(id, node => test.accepts(node)) else panic("the id came from this graph")
}

pub fn Graph.edge_fits(self, id: EdgeId, hop: Hop, near: NodeId) -> Bool {
  claim if @touches(id, near) { result == @edge_passes(id, hop, near) }

  @edges.read(id, edge => hop.accepts(edge, near)) else panic("the id came from this graph")
}

pub fn Graph.ends_of(self, id: EdgeId) -> (NodeId, NodeId) {
  claim @edge_row(id) is some(edge) and result == (edge.from, edge.to)

  @edges.read(id, edge => (edge.from, edge.to)) else panic("the id came from this graph")
}

pub fn Graph.sort_key(self, kind: Kind, id: Size, name: Str) -> Text {
  claim result == @sort_key_in(kind, id, name)

  key = match kind {
    :node => @nodes.read(id, node => property_key(node.properties, name))
    :edge => @edges.read(id, edge => property_key(edge.properties, name))
  }

  key else panic("the id came from this graph")
}

pub fn Graph.count_terms(self, kind: Kind, range: TermRange) -> Size {
  low = (range.field, range.low)
  high = (range.field, range.high)
  match kind {
    :node => @nodes.all_by(it => it.terms).from(low).before(high).count()
    :edge => @edges.all_by(it => it.terms).from(low).before(high).count()
  }
}

// The first id in use from `from` on.
pub fn Graph.first_id(self, kind: Kind, from: Size) -> Size? {
  // Until something is deleted the ids have no gaps, which saves a scan a lookup for each.
  deleted = if kind is :node { @deleted_nodes } else { @deleted_edges }
  if deleted == 0 and from < @count(kind) { return from }

  match kind {
    :node => for row in @nodes.all().from(from) { return row.key() }
    :edge => for row in @edges.all().from(from) { return row.key() }
  }

  none
}

// The first term from `from` on.
pub fn Graph.first_term(self, kind: Kind, from: Term) -> Term? {
  match kind {
    :node => for row in @nodes.all_by(it => it.terms).from(from) { return row.walk_key() }
    :edge => for row in @edges.all_by(it => it.terms).from(from) { return row.walk_key() }
  }

  none
}

// ## A node's edges

type Side = outgoing | incoming

// The edges that one side's index lists under a node and a label, in the order of their ids.
fn Graph.walk_side(
  self,
  side: Side,
  key: (NodeId, Text),
) -> store.Iter<EdgeId, Edge, store.InMemory, store.ByIndex<EdgeId>> {
  match side {
    :outgoing => @edges.all_with_key(it => it.outgoing, key)
    :incoming => @edges.all_with_key(it => it.incoming, key)
  }
}

// Every edge at the node, or the first `most` on each side. A loop is listed twice.
fn Graph.edges_at(self, node: NodeId, most: Int = system.no_limit) -> List<EdgeId> {
  key: (NodeId, Text) = (node, any_label)
  @walk_side(:outgoing, key).limit(most).keys() + @walk_side(:incoming, key).limit(most).keys()
}

// The first of a node's edges in `ids` that has the hop's label and direction.
pub fn Graph.first_edge_at(self, node: NodeId, hop: Hop, ids: IdRange) -> EdgeId? {
  claim if result is some(id) { ids.has(id) and @touches(id, node) }

  // It passes over no edge that the hop could follow.
  claim every id: EdgeId {
    if @is_indexed() and ids.has(id) and @edge_passes(id, hop, node) {
      result is some(first) and first <= id
    }
  }

  key: (NodeId, Text) = (node, hop.label else any_label)
  var first = ids.end
  if hop.direction is not :incoming and @first_on_side(:outgoing, key, ids.start) is some(id) {
    first = min(first, id)
  }

  if hop.direction is not :outgoing and @first_on_side(:incoming, key, ids.start) is some(id) {
    first = min(first, id)
  }

  if first < ids.end { first } else { none }
}

fn Graph.first_on_side(self, side: Side, key: (NodeId, Text), start: EdgeId) -> EdgeId? {
  claim if result is some(id) { start <= id }
  claim if result is some(id) { @touches(id, key.0) }
  claim every id: EdgeId {
    if start <= id and @lists(side, key, id) { result is some(first) and first <= id }
  }

  var rows = @walk_side(side, key).from(start)
  prove every id: EdgeId {
    if start <= id and @lists(side, key, id) { rows.plan.rows.has(id) }
  }

  rows.next()?.key()
}
