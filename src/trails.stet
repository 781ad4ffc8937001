// A trail is a path that uses no edge twice. It's the only kind of path that a search can build.
import ./elements { EdgeId, NodeId }

// `edges[i]` joins `nodes[i]` to `nodes[i + 1]`.
pub type Trail { pub readonly nodes: List<NodeId>, pub readonly edges: List<EdgeId> }
  claim @nodes.size == @edges.size + 1
  // **No path uses the same edge twice.**
  claim every i in 0..@edges.size {
    every j in 0..i { @edges[i] != @edges[j] }
  }

pub fn Trail.new(node: NodeId) -> Trail { Trail { nodes: [node], edges: [] } }

pub fn Trail.end(self) -> NodeId { @nodes[@edges.size] }

pub fn Trail.extended(self, edge: EdgeId, node: NodeId) -> Trail? {
  // An edge is turned down only if the trail already has it.
  claim (result is none) == @edges.has(edge)

  if @edges.has(edge) { return none }
  Trail { nodes: @nodes + [node], edges: @edges + [edge] }
}
