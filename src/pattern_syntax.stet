// The notation for patterns:
//
//     (#acme)-[:PARTNER*2..4 {since < 2020}]-(:Company)-[:RUNS]->(:Project {open: true})
import scan { Scanner }
import ./patterns { Comparison, Direction, Hop, NodeTest, Pattern, PropertyTest }
import ./syntax { read_name, read_number }

// These bound a cursor's memory, and the time that one unit of work can take.
const max_path_edges = 100
const max_conditions = 200

pub fn read_pattern(edit scanner: Scanner) -> Pattern {
  start = read_node_test(edit scanner)
  var hops = List<Hop>()
  while scanner.skip_to_token() is some('-' | '<') { hops.push(read_hop(edit scanner)) }

  if hops.sum(hop => hop.max) > max_path_edges {
    fail scanner.error("a pattern's hops add up to at most {max_path_edges} edges")
  }

  conditions = condition_count(start) + hops.sum(hop => hop.tests.size + condition_count(hop.end))
  if conditions > max_conditions {
    fail scanner.error("a pattern has at most {max_conditions} node labels and property tests")
  }

  Pattern { start, hops }
}

fn condition_count(node: NodeTest) -> Int { node.labels.size + node.tests.size }

fn read_node_test(edit scanner: Scanner) -> NodeTest {
  scanner.expect_token("(")
  key: Text? = if scanner.skip_to_token() == '#' { syntax.read_key(edit scanner) } else { none }
  labels = syntax.read_labels(edit scanner)
  tests = read_tests(edit scanner)
  scanner.expect_token(")")
  NodeTest { key, labels, tests }
}

fn read_hop(edit scanner: Scanner) -> Hop {
  is_incoming = scanner.eat_token("<")
  scanner.expect_token("-[")
  label: Text? = if scanner.eat_token(":") { read_name(edit scanner, "a label") } else { none }
  (fewest, most) = read_lengths(edit scanner)
  tests = read_tests(edit scanner)
  scanner.expect_token("]-")
  direction: Direction = if is_incoming {
    :incoming
  } else if scanner.eat(">") {
    :outgoing
  } else {
    :either
  }

  Hop { direction, label, tests, min: fewest, max: most, end: read_node_test(edit scanner) }
}

// Reads `*2..4`, `*3`, or nothing for a single edge. A range with no end is refused, since ending
// it at a limit of our own would silently leave out paths.
fn read_lengths(edit scanner: Scanner) -> (Size, Size) {
  if not scanner.eat_token("*") { return (1, 1) }
  fewest = read_number(edit scanner, "a length", 0, max_path_edges)
  if fewest > 0 and scanner.skip_to_token() != '.' { return (fewest, fewest) }
  scanner.expect_token("..")
  (fewest, read_number(edit scanner, "a greatest length", max(fewest, 1), max_path_edges))
}

fn read_tests(edit scanner: Scanner) -> List<PropertyTest> {
  var tests = List<PropertyTest>()
  syntax.read_braces(edit scanner, item => {
    name = read_name(edit item, "a property's name")
    comparison = read_comparison(edit item)
    tests.push(PropertyTest { name, comparison, value: syntax.read_value(edit item) })
  })

  tests
}

fn read_comparison(edit scanner: Scanner) -> Comparison {
  if scanner.eat_token(":") or scanner.eat_token("=") { return :equal }
  if scanner.eat_token("!=") { return :unequal }
  if scanner.eat_token("<=") { return :at_most }
  if scanner.eat_token(">=") { return :at_least }
  if scanner.eat_token("<") { return :less }
  if scanner.eat_token(">") { return :greater }
  fail scanner.error("expected one of : = != < <= > >=")
}
