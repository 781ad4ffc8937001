// A trail is a path that uses no edge twice. It's the only kind of path that a search can build.
part proofs/trails

import ./elements { EdgeId, NodeId }
import ./graphs { Graph }
import ./paths { Path }

// `edges[i]` joins `nodes[i]` to `nodes[i + 1]`.
pub type Trail {
  pub readonly nodes: List<NodeId>,
  pub readonly edges: List<EdgeId>,
  pub readonly origin: Size,  // the position of the node that it grew from
}
  claim @nodes.size == @edges.size + 1 and @origin < @nodes.size
  // **No path uses the same edge twice.**
  claim every i in 0..@edges.size {
    every j in 0..i { @edges[i] != @edges[j] }
  }

pub type End = first | last

pub spec fn Trail.path_in(self, graph: Graph) -> Path {
  Path { graph, nodes: @nodes, edges: @edges }
}

pub spec fn Trail.exists_in(self, graph: Graph) -> Bool {
  opaque
  @path_in(graph).exists()
}

// The two read the same to a client, wherever they grew from.
pub spec fn Trail.is_same_path(self, other: Trail) -> Bool {
  @nodes == other.nodes and @edges == other.edges
}

pub fn Trail.new(node: NodeId) -> Trail { Trail { nodes: [node], edges: [], origin: 0 } }

pub fn Trail.origin_node(self) -> NodeId { @nodes[@origin] }

pub fn Trail.node_at(self, end: End) -> NodeId {
  match end {
    :first => @nodes[0]
    :last => @nodes[@edges.size]
  }
}

pub fn Trail.extended(self, end: End, edge: EdgeId, node: NodeId) -> Trail? {
  // An edge is turned down only if the trail already has it.
  claim (result is none) == @edges.has(edge)
  claim if result is some(longer) { longer.extends(self, end, edge, node) }

  if @edges.has(edge) { return none }
  match end {
    :first => Trail { nodes: [node] + @nodes, edges: [edge] + @edges, origin: @origin + 1 }
    :last => Trail { nodes: @nodes + [node], edges: @edges + [edge], origin: @origin }
  }
}

pub spec fn Trail.extends(self, shorter: Trail, end: End, edge: EdgeId, node: NodeId) -> Bool {
  match end {
    :first => @nodes == [node] + shorter.nodes
      and @edges == [edge] + shorter.edges
      and @origin == shorter.origin + 1
    :last => @nodes == shorter.nodes + [node]
      and @edges == shorter.edges + [edge]
      and @origin == shorter.origin
  }
}
