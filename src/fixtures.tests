// Helpers that several modules' tests share.
import scan
import ./graphs { Change, Graph }
import ./pattern_syntax
import ./patterns { Pattern }
import ./protocol
import ./traversals { Traversal }

pub fn pattern_of(text: Str) -> Pattern {
  var scanner = scan.new(text)
  pattern = pattern_syntax.read_pattern(edit scanner)
  scanner.expect_end()
  pattern
}

pub fn traversal_of(graph: Graph, pattern: Text) -> Traversal {
  Traversal(Frozen.of(copy graph), pattern_of(pattern))
}

pub fn change_of(line: Str) -> Change {
  :change(change) = protocol.parse(line) else panic("expected a line of a transaction")
  change
}

// Builds a graph from the lines of a transaction.
pub fn graph_of(commands: Text) -> Graph {
  var graph = Graph()
  for line in commands.lines() { graph.apply(change_of(line)) }
  graph
}
