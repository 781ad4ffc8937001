import ./fixtures { pattern_of }

test "every part of a pattern is read" {
  text = `(#acme:A:B)-[:PARTNER*2..4 {since <= 2020}]-()<-[*3]-({name: "x"})-[]->()`
  since = PropertyTest { name: "since", comparison: :at_most, value: :integer(2020) }
  named = PropertyTest { name: "name", comparison: :equal, value: :text("x") }
  expect pattern_of(text) == Pattern {
    start: NodeTest { key: "acme", labels: ["A", "B"] },
    hops: [
      Hop { direction: :either, label: "PARTNER", tests: [since], min: 2, max: 4 },
      Hop { direction: :incoming, min: 3, max: 3, end: NodeTest { tests: [named] } },
      Hop { direction: :outgoing },
    ],
  }
}

test "a hop needs one direction at most, and a range that isn't empty or endless" {
  hop = each("<-[]->", "-[*]-", "-[*2..]-", "-[*3..2]-", "-[*0]-", "-[*0..0]-", "-[*-1..2]-")
  expect pattern_of("(){hop}()") fails scan.ParseError { .. }
}

test "patterns are accepted up to their limits" {
  expect pattern_of("()-[*0..99]-()-[]-()").hops.size == 2
  expect pattern_of("()-[*0..100]-()-[]-()") fails scan.ParseError { .. }
  expect pattern_of("({":A".repeat(199)})-[\{x: 1}]-()").hops.size == 1
  expect pattern_of("({":A".repeat(199)})-[\{x: 1}]-(:B)") fails scan.ParseError { .. }
}
