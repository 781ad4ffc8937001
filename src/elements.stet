// What a graph is made of.

// Nodes are numbered from 0, in the order in which they were committed.
pub type NodeId = Size

// A node's key is chosen by the client, and no other node has it.
pub data Node { key: Text }
