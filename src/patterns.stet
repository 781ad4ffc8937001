// A pattern, and which nodes and edges fit each of its parts.
import ./elements { Edge, Node, NodeId, Properties, Value }

pub type Comparison = equal | unequal | less | at_most | greater | at_least

pub data PropertyTest { name: Text, comparison: Comparison, value: Value }

// A node has to have the key, if there is one, and all of the labels.
pub data NodeTest { key: Text? = none, labels: List<Text> = [], tests: List<PropertyTest> = [] }

pub type Direction = outgoing | incoming | either

// A run of `min` to `max` edges that each fit, and then a node that passes `end`. The nodes in
// between can be anything.
pub data Hop {
  direction: Direction,
  label: Text? = none,
  tests: List<PropertyTest> = [],
  min: Size = 1,
  max: Size = 1,
  end: NodeTest = NodeTest {},
}

pub data Pattern { start: NodeTest, hops: List<Hop> }

// The node before the hop at this position, or the last node if that's the number of hops.
pub fn Pattern.node(self, position: Size) -> NodeTest {
  claim identical(result, @test_at(position))

  if position == 0 { @start } else { @hops[position - 1].end }
}

// The pattern that matches the same paths, read from their other end.
pub fn Pattern.reversed(self) -> Pattern {
  claim result.hops.size == @hops.size and result.is_mirror_of(self)

  var hops = List<Hop>()
  for position, hop in reverse @hops {
    invariant hops.size == @hops.size - position
    invariant every i in 0..hops.size {
      hops[i].is_mirror_of(@hops[@hops.size - 1 - i])
        and identical(hops[i].end, @test_at(@hops.size - 1 - i))
    }

    hops.push(Hop { ..hop, direction: opposite(hop.direction), end: @node(position) })
  }

  Pattern { start: @node(@hops.size), hops }
}

table opposite(direction: Direction) -> Direction {
  :outgoing => :incoming
  :incoming => :outgoing
  :either   => :either
}

// A missing property fails every test, and values of different types are never in order.
pub fn PropertyTest.accepts(self, properties: Properties) -> Bool {
  claim result == @is_met_by(properties)

  actual = properties.get(@name) else return false
  match @comparison {
    :equal => actual == @value
    :unequal => actual != @value
    :less => is_less(actual, @value)
    :at_most => is_less(actual, @value) or actual == @value
    :greater => is_less(@value, actual)
    :at_least => is_less(@value, actual) or actual == @value
  }
}

fn is_less(first: Value, second: Value) -> Bool {
  match first {
    :integer(a) => second is :integer(b) and a < b
    :text(a) => second is :text(b) and a < b
    :flag(a) => second is :flag(b) and a < b
  }
}

pub fn NodeTest.accepts(self, node: Node) -> Bool {
  claim result == @is_met_by(node)

  (@key is none or @key == node.key)
    and @labels.all(label => node.labels.has(label))
    and @tests.all(test => test.accepts(node.properties))
}

// Whether the hop can follow this edge away from `near`, which is one of its ends.
pub fn Hop.accepts(self, edge: Edge, near: NodeId) -> Bool {
  claim if near == edge.from or near == edge.to {
    result == (@is_met_by(edge) and @direction.leaves(edge, near))
  }

  points_right_way = match @direction {
    :outgoing => edge.from == near
    :incoming => edge.to == near
    :either => true
  }

  points_right_way
    and (@label is none or @label == edge.label)
    and @tests.all(test => test.accepts(edge.properties))
}

// ## The same rules, for claims

pub spec fn Pattern.test_at(self, position: Int) -> NodeTest {
  if 0 < position <= @hops.size { @hops[position - 1].end } else { @start }
}

pub spec fn Pattern.needs_an_edge(self) -> Bool { @hops.size > 0 and @hops[0].min > 0 }

// It's the part of the whole pattern from the node `anchor` on.
pub spec fn Pattern.is_tail_of(self, whole: Pattern, anchor: Int) -> Bool {
  0 <= anchor <= whole.hops.size
    and identical(@start, whole.test_at(anchor))
    and @hops == whole.hops[anchor..]
}

// It's the first hops of the whole pattern, read backward.
pub spec fn Pattern.is_mirror_of(self, whole: Pattern) -> Bool {
  @hops.size <= whole.hops.size
    and identical(@start, whole.test_at(@hops.size))
    and every i in 0..@hops.size {
      @hops[i].is_mirror_of(whole.hops[@hops.size - 1 - i])
        and identical(@hops[i].end, whole.test_at(@hops.size - 1 - i))
    }
}

pub spec fn Hop.is_mirror_of(self, other: Hop) -> Bool {
  @label == other.label
    and @tests == other.tests
    and @min == other.min
    and @max == other.max
    and (@direction is :incoming) == (other.direction is :outgoing)
    and (@direction is :outgoing) == (other.direction is :incoming)
}

// -1, 0 or 1 as the first value is below, equal to or above the second, if they have one type.
spec fn order_of(first: Value, second: Value) -> Int? {
  match (first, second) {
    (:integer(a), :integer(b)) => if a < b { -1 } else if a == b { 0 } else { 1 }
    (:text(a), :text(b)) => if a < b { -1 } else if a == b { 0 } else { 1 }
    (:flag(a), :flag(b)) => if a == b { 0 } else if a { 1 } else { -1 }
    else => none
  }
}

spec fn PropertyTest.is_met_by(self, properties: Properties) -> Bool {
  opaque
  actual = properties.get(@name) else return false
  order = order_of(actual, @value) else return @comparison is :unequal
  match @comparison {
    :equal => order == 0
    :unequal => order != 0
    :less => order < 0
    :at_most => order <= 0
    :greater => order > 0
    :at_least => order >= 0
  }
}

pub spec fn NodeTest.is_met_by(self, node: Node) -> Bool {
  opaque
  (@key is none or @key == node.key)
    and (every label in @labels { node.labels.has(label) })
    and every test in @tests { test.is_met_by(node.properties) }
}

pub spec fn Hop.is_met_by(self, edge: Edge) -> Bool {
  (@label is none or @label == edge.label)
    and every test in @tests { test.is_met_by(edge.properties) }
}

// Whether the edge leads away from `near` in this direction.
pub spec fn Direction.leaves(self, edge: Edge, near: NodeId) -> Bool {
  (self is not :incoming and edge.from == near) or (self is not :outgoing and edge.to == near)
}
