import ./elements { Node, Properties, Value }
import ./patterns { Comparison }

fn add_nodes(edit graph: Graph, values: [Value]) {
  for value in values {
    properties: Properties = Map.of_pairs([("x", value)])
    graph.apply(:add_node(Node { key: "n{graph.count(:node)}", properties }))
  }
}

fn scanned_ids(values: [Value], tests: List<PropertyTest>) -> List<Size> {
  var graph = Graph(), ids = List<Size>()
  add_nodes(edit graph, values)
  var scan = for_node(graph, NodeTest { tests })
  while scan.next_id(graph) is some(id) { ids.push(id) }
  ids.sorted()
}

fn passing_ids(values: [Value], tests: List<PropertyTest>) -> List<Size> {
  var ids = List<Size>()
  for id, value in values {
    properties: Properties = Map.of_pairs([("x", value)])
    if tests.all(test => test.accepts(properties)) { ids.push(id) }
  }

  ids
}

const awkward_values: List<Value> = [
  :integer(Int.min_value()),
  :integer(-1),
  :integer(0),
  :integer(9),
  :integer(16),
  :integer(Int.max_value()),
  :text(""),
  :text("\0"),
  :text("\0".repeat(255)),
  :text("a"),
  :text("a\0"),
  :text("a\u{1}"),
  :text("a/b"),
  :text("ab"),
  :text("\u{10ffff}"),
  :flag(false),
  :flag(true),
]

test "a scan has just the values that pass a test, at the edges of each type" {
  comparison = each(Comparison.all)
  for value in awkward_values {
    tests: List<PropertyTest> = [PropertyTest { name: "x", comparison, value }]
    expect scanned_ids(awkward_values, tests) == passing_ids(awkward_values, tests)
  }
}

test "tests of one property narrow a scan together" (
  values: List<Value>,
  first: (Comparison, Value),
  second: (Comparison, Value),
) {
  tests =
    [first, second].map(((comparison, value)) => PropertyTest { name: "x", comparison, value })
  passing = passing_ids(values, tests)

  // The index can't always tell two long texts apart, so it leaves those for the search to test.
  may_tie = is_long_text(first.1) or is_long_text(second.1)
  var scanned = scanned_ids(values, tests)
  if may_tie {
    scanned.retain(id => passing.has(id) or not is_long_text(values[id]))
  }

  expect scanned == passing
}

fn is_long_text(value: Value) -> Bool { value is :text(text) and text.char_count() >= 256 }

test "a scan of a property goes in the order of its keys, and then of ids" {
  ends = ["b", "ab", "aa", "", "\u{10000}"]
  values = awkward_values.reversed() + ends.map(end => Value.text("\u{10000}".repeat(255) + end))
  var graph = Graph(), given = List<(Text, Size)>()
  add_nodes(edit graph, values)
  test = PropertyTest { name: "x", comparison: :unequal, value: :integer(0) }
  var scan = for_node(graph, NodeTest { tests: [test] })
  expect scan.sorted_by == "x"
  while scan.next_id(graph) is some(id) { given.push((graph.sort_key(:node, id, "x"), id)) }
  expect given.size == values.size - 1 and given.is_sorted()
}

test "a scan misses no long text and repeats none, though it can't tell them all apart" {
  comparison = each(Comparison.all)
  values = ["", "a", "aa", "ab", "é", "éa"].map(end => Value.text("é".repeat(255) + end))
  for value in values {
    tests: List<PropertyTest> = [PropertyTest { name: "x", comparison, value }]
    passing = passing_ids(values, tests)
    expect scanned_ids(values, tests).filter(id => passing.has(id)) == passing
  }
}
