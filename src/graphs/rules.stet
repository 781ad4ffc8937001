// The rules that the store checks before it saves any change to the graph.
part of graphs

pub Graph is saved_state.Stored {
  fn rules(before: Graph, after: Graph, edit tx: saved_state.Tx) {
    tx.guard_rule("a node keeps its key", nodes_keep_their_keys(before, after))
    tx.guard_rule("an edge keeps its label and its ends", edges_keep_their_meanings(before, after))
    tx.guard_rule("both ends of an edge exist", edges_have_their_ends(before, after))
    tx.guard_rule("a number is never given twice, or skipped", numbers_are_new(before, after))

    // **No commit leaves an edge without both of its ends, or gives its number to another edge.**
    if not tx.skips_proof {
      proved require after.keeps_numbers_of(before)
      proved require if before.is_valid() { after.is_valid() }
    }
  }
}

fn nodes_keep_their_keys(before: Graph, after: Graph) -> Bool {
  after.nodes.all_changes(before.nodes, (_, was, now) => {
    was is none or now is none or was?.key == now?.key
  })
}

fn edges_keep_their_meanings(before: Graph, after: Graph) -> Bool {
  after.edges.all_changes(before.edges, (_, was, now) => {
    was is none or now is none or was.map(fixed_part) == now.map(fixed_part)
  })
}

// What REPLACE can't change about an edge.
fn fixed_part(edge: Edge) -> (NodeId, Text, NodeId) { (edge.from, edge.label, edge.to) }

// This checks DELETE and DETACH, so it doesn't share their way of finding a node's edges.
fn edges_have_their_ends(before: Graph, after: Graph) -> Bool {
  ends_exist = after.edges.all_new_values(
    before.edges,
    edge => (edge.from, edge.to),
    ((from, to)) => after.nodes.has(from) and after.nodes.has(to),
  )
  no_end_is_deleted = after.nodes.all_changes(before.nodes, (id, _, now) => {
    now is not none
      or (after.edges.count_by(it => it.outgoing, (id, any_label)) == 0
        and after.edges.count_by(it => it.incoming, (id, any_label)) == 0)
  })

  ends_exist and no_end_is_deleted
}

fn numbers_are_new(before: Graph, after: Graph) -> Bool {
  (first_node, next_node) = (before.next_node_id(), after.next_node_id())
  (first_edge, next_edge) = (before.next_edge_id(), after.next_edge_id())
  first_node <= next_node
    and first_edge <= next_edge
    and after.nodes.all_changes(before.nodes, (id, was, _) => {
      was is not none or first_node <= id < next_node
    })
    and after.edges.all_changes(before.edges, (id, was, _) => {
      was is not none or first_edge <= id < next_edge
    })
}
