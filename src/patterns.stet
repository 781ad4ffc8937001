// A pattern, and which nodes and edges fit each of its parts.
import ./elements { Edge, Node, NodeId, Properties, Value }

pub type Comparison = equal | unequal | less | at_most | greater | at_least

pub data PropertyTest { name: Text, comparison: Comparison, value: Value }

// A node has to have the key, if there is one, and all of the labels.
pub data NodeTest { key: Text? = none, labels: List<Text> = [], tests: List<PropertyTest> = [] }

pub type Direction = outgoing | incoming | either

// A run of `min` to `max` edges that each fit, and then a node that passes `end`. The nodes in
// between can be anything.
pub data Hop {
  direction: Direction,
  label: Text? = none,
  tests: List<PropertyTest> = [],
  min: Size = 1,
  max: Size = 1,
  end: NodeTest = NodeTest {},
}

pub data Pattern { start: NodeTest, hops: List<Hop> }

// The node before the hop at this position, or the last node if that's the number of hops.
pub fn Pattern.node(self, position: Size) -> NodeTest {
  if position == 0 { @start } else { @hops[position - 1].end }
}

// The pattern that matches the same paths, read from their other end.
pub fn Pattern.reversed(self) -> Pattern {
  var hops = List<Hop>()
  for position, hop in reverse @hops {
    hops.push(Hop { ..hop, direction: opposite(hop.direction), end: @node(position) })
  }

  Pattern { start: @node(@hops.size), hops }
}

table opposite(direction: Direction) -> Direction {
  :outgoing => :incoming
  :incoming => :outgoing
  :either   => :either
}

// A missing property fails every test, and values of different types are never in order.
pub fn PropertyTest.accepts(self, properties: Properties) -> Bool {
  actual = properties.get(@name) else return false
  match @comparison {
    :equal => actual == @value
    :unequal => actual != @value
    :less => is_less(actual, @value)
    :at_most => is_less(actual, @value) or actual == @value
    :greater => is_less(@value, actual)
    :at_least => is_less(@value, actual) or actual == @value
  }
}

fn is_less(first: Value, second: Value) -> Bool {
  match first {
    :integer(a) => second is :integer(b) and a < b
    :text(a) => second is :text(b) and a < b
    :flag(a) => second is :flag(b) and a < b
  }
}

pub fn NodeTest.accepts(self, node: Node) -> Bool {
  (@key is none or @key == node.key)
    and @labels.all(label => node.labels.has(label))
    and @tests.all(test => test.accepts(node.properties))
}

// Whether the hop can follow this edge away from `near`, which is one of its ends.
pub fn Hop.accepts(self, edge: Edge, near: NodeId) -> Bool {
  points_right_way = match @direction {
    :outgoing => edge.from == near
    :incoming => edge.to == near
    :either => true
  }

  points_right_way
    and (@label is none or @label == edge.label)
    and @tests.all(test => test.accepts(edge.properties))
}
