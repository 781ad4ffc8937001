// Goes through the nodes or the edges that might fit one part of a pattern, one at a time.
import ./graphs { Graph, Kind, Snapshot }
import ./patterns { Hop, NodeTest, PropertyTest }
import ./terms { Term, TermRange }

type Place = id(Size) | term(Term)

// Candidates that follow one another, by id or in an index.
data Run { next: Place, left: Size }

// The runs are in reverse order.
pub type Scan {
  pub readonly kind: Kind,
  pub readonly snapshot: Snapshot,  // what the graph held when the scan was made
  pub readonly sorted_by: Text?,    // It goes by this property's sort keys, if any, and then by id.
  runs: List<Run>,
  pub readonly given: ProofOnly<List<Size>> = proof_only([]),  // the candidates that it has given
}
  claim every run in @runs { run.left > 0 }
  claim if @kind is :edge {
    every run in @runs { run.ends_by(@snapshot.edges) }
  }

spec fn Run.ends_by(self, end: Int) -> Bool {
  if @next is :id(id) { id + @left <= end } else { true }
}

// A scan of nodes needs this too, and has it if its graph's numbers have no gaps.
pub spec fn Scan.stays_in_snapshot(self) -> Bool {
  every run in @runs { run.ends_by(@snapshot.count(@kind)) }
}

fn Scan.new(graph: Graph, kind: Kind, runs: [Run], sorted_by: Text? = none) -> Scan {
  proved require if kind is :edge {
    every run in runs { run.ends_by(graph.snapshot().edges) }
  }

  Scan {
    kind,
    snapshot: graph.snapshot(),
    sorted_by,
    runs: runs.filter(run => run.left > 0).reversed(),
  }
}

// How many candidates are still to come.
pub fn Scan.size(self) -> Int { @runs.sum(run => run.left) }

pub fn Scan.is_empty(self) -> Bool { @runs.is_empty() }

// The shortest scan that has every node which passes the test.
pub fn for_node(graph: Graph, test: NodeTest) -> Scan {
  claim if graph.is_valid() { result.stays_in_snapshot() }

  key = test.key else return shortest(graph, :node, test.labels, test.tests)
  id = graph.find_node(key) else return Scan(graph, :node, [])
  Scan(graph, :node, [Run { next: :id(id), left: 1 }])
}

// The shortest scan that has every edge which the hop could follow.
pub fn for_hop(graph: Graph, hop: Hop) -> Scan {
  labels: List<Text> = if hop.label is some(label) { [label] } else { [] }
  shortest(graph, :edge, labels, hop.tests)
}

// Chooses among scanning everything, one label and one property.
fn shortest(graph: Graph, kind: Kind, labels: [Text], tests: [PropertyTest]) -> Scan {
  claim result.snapshot == graph.snapshot() and result.kind == kind and result.given.is_empty()
  claim result.stays_in_snapshot()

  choices: List<(Text?, List<TermRange>)> = labels.map(label => (none, [terms.label_range(label)]))
    + Set.of(tests.map(test => test.name))
      .map(name => (some(name), terms.property_ranges(name, tests)))
  var best = Scan(graph, kind, [Run { next: :id(0), left: graph.snapshot().count(kind) }])
  for (sorted_by, ranges) in choices {
    scan = Scan(graph, kind, ranges.map(range => run_through(graph, kind, range)), sorted_by)
    if scan.size() < best.size() { best = scan }
  }

  best
}

fn run_through(graph: Graph, kind: Kind, range: TermRange) -> Run {
  Run { next: :term((range.field, range.low, 0)), left: graph.count_terms(kind, range) }
}

pub fn Scan.next_id(edit self, graph: Graph) -> Size? {
  claim if @kind is :edge and result is some(found) { found < @snapshot.edges }
  claim @given == if result is some(found) { old @given + [found] } else { old @given }
  claim if (old self).stays_in_snapshot() { @stays_in_snapshot() }
  claim if (old self).stays_in_snapshot() and result is some(found) {
    found < @snapshot.count(@kind)
  }

  run = try @runs.pop()
  (id, next) = match run.next {
    :id(found) => (found, Place.id(found + 1))
    :term(from) => {
      (field, sort_key, found) =
        graph.first_term(@kind, from, @snapshot) else panic("what was counted is never removed")
      (found, Place.term((field, sort_key, found + 1)))
    }
  }

  if run.left > 1 { @runs.push(Run { next, left: run.left - 1 }) }
  @given = proof_only(@given + [id])
  id
}
