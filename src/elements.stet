// What a graph is made of.
import json { Json }

// Nodes are numbered from 0, in the order in which they were committed, and so are edges.
pub type NodeId = Size
pub type EdgeId = Size

pub type Value = integer(Int) | text(Text) | flag(Bool)
pub Value is Json { tag = :untagged }

pub type Properties = Map<Text, Value>

// A node's key is chosen by the client, and no other node has it.
pub data Node is Json { key: Text, labels: Set<Text> = Set(), properties: Properties = Map() }

pub data Edge { from: NodeId, to: NodeId, label: Text, properties: Properties }

// An edge as clients see it, with keys for its ends.
pub data KeyedEdge is Json { from: Text, to: Text, label: Text, properties: Properties = Map() }
