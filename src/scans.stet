// Goes through the nodes or the edges that might fit one part of a pattern, one at a time.
// turns.stet depends on the order in which they come.
import ./graphs { Graph, Kind }
import ./patterns { Hop, NodeTest, PropertyTest }
import ./terms { Term, TermRange }

type Place = id(Size) | term(Term)

// Candidates that follow one another, by id or in an index, from `next` on. Ids may have gaps.
data Run { next: Place, left: Size }

// The runs are in reverse order.
pub type Scan {
  pub readonly kind: Kind,
  pub readonly sorted_by: Text?,  // It goes by this property's sort keys, if any, and then by id.
  runs: List<Run>,
  pub readonly given: ProofOnly<List<Size>> = proof_only([]),  // the candidates that it has given
}
  claim every run in @runs { run.left > 0 }

fn Scan.new(kind: Kind, runs: [Run], sorted_by: Text? = none) -> Scan {
  Scan { kind, sorted_by, runs: runs.filter(run => run.left > 0).reversed() }
}

// How many candidates are still to come.
pub fn Scan.size(self) -> Int { @runs.sum(run => run.left) }

pub fn Scan.is_empty(self) -> Bool { @runs.is_empty() }

// The shortest scan that has every node which passes the test.
pub fn for_node(graph: Graph, test: NodeTest) -> Scan {
  key = test.key else return shortest(graph, :node, test.labels, test.tests)
  id = graph.find_node(key) else return Scan(:node, [])
  Scan(:node, [Run { next: :id(id), left: 1 }])
}

// The shortest scan that has every edge which the hop could follow.
pub fn for_hop(graph: Graph, hop: Hop) -> Scan {
  labels: List<Text> = if hop.label is some(label) { [label] } else { [] }
  shortest(graph, :edge, labels, hop.tests)
}

// Chooses among scanning everything, one label and one property.
fn shortest(graph: Graph, kind: Kind, labels: [Text], tests: [PropertyTest]) -> Scan {
  claim result.kind == kind and result.given.is_empty()

  choices: List<(Text?, List<TermRange>)> = labels.map(label => (none, [terms.label_range(label)]))
    + Set.of(tests.map(test => test.name))
      .map(name => (some(name), terms.property_ranges(name, tests)))
  var best = Scan(kind, [Run { next: :id(0), left: graph.count(kind) }])
  for (sorted_by, ranges) in choices {
    scan = Scan(kind, ranges.map(range => run_through(graph, kind, range)), sorted_by)
    if scan.size() < best.size() { best = scan }
  }

  best
}

fn run_through(graph: Graph, kind: Kind, range: TermRange) -> Run {
  Run { next: :term((range.field, range.low, 0)), left: graph.count_terms(kind, range) }
}

// `graph` is the one that the scan was made for.
pub fn Scan.next_id(edit self, graph: Graph) -> Size? {
  claim @given == if result is some(found) { old @given + [found] } else { old @given }

  run = try @runs.pop()
  (id, next) = match run.next {
    :id(from) => {
      found = graph.first_id(@kind, from) else panic("what was counted is still there")
      (found, Place.id(found + 1))
    }
    :term(from) => {
      (field, sort_key, found) =
        graph.first_term(@kind, from) else panic("what was counted is still there")
      (found, Place.term((field, sort_key, found + 1)))
    }
  }

  if run.left > 1 { @runs.push(Run { next, left: run.left - 1 }) }
  @given = proof_only(@given + [id])
  id
}
