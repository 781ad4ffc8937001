import random { Rng }
import ./fixtures { graph_of, traversal_of }

// Returns all of the matches in order, each as its keys and edge numbers, as in "a0b1c".
fn matches(graph: Graph, pattern: Text) -> Text {
  var traversal = traversal_of(graph, pattern)
  page = traversal.fetch(1_000, 1_000)
  if not traversal.is_finished() { panic("the graph is too large for this helper") }
  page.trails.map(trail => spell(graph, trail)).sorted().join(" ")
}

fn spell(graph: Graph, trail: Trail) -> Text {
  var text = graph.node(trail.nodes[0]).key
  for i, edge in trail.edges { text.add("{edge}{graph.node(trail.nodes[i + 1]).key}") }
  text
}

fn triangle() -> Graph {
  graph_of("""
    NODE (#a)
    NODE (#b:Mid)
    NODE (#c:Mid)
    EDGE (#a)-[:R \{weight: 1}]->(#b)
    EDGE (#b)-[:R \{weight: 2}]->(#c)
    EDGE (#c)-[:S]->(#a)
    """)
}

test "a hop keeps to its direction, its label and its tests" {
  expect matches(triangle(), "(#a)-[]->()") == "a0b"
  expect matches(triangle(), "(#a)<-[]-()") == "a2c"
  expect matches(triangle(), "()-[:S]-()") == "a2c c2a"
  expect matches(triangle(), `()-[*1..3 {weight > 1}]->()`) == "b1c"
}

test "a path may come back to a node, but never along an edge that it has used" {
  expect matches(triangle(), "(#a)-[*0..9]->()") == "a a0b a0b1c a0b1c2a"
  expect matches(triangle(), "(#a)-[]-()-[]-(#a)") == ""
}

test "a path that fits in several ways is returned once" {
  expect matches(triangle(), "(#a)-[*1..2]->()-[*1..2]->()") == "a0b1c a0b1c2a"

  // This search starts in the middle, and a0b1c2a is found both from b and from c.
  expect matches(triangle(), "()-[*1..2]->(:Mid)-[*1..2]->()")
    == "a0b1c a0b1c2a b1c2a b1c2a0b c2a0b1c"
}

test "a loop is one path, and parallel edges are two" {
  graph = graph_of("""
    NODE (#a)
    NODE (#b)
    EDGE (#a)-[:R]->(#a)
    EDGE (#a)-[:R]->(#b)
    EDGE (#a)-[:R]->(#b)
    """)
  expect matches(graph, "(#a)-[]-()") == "a0a a1b a2b"
}

test "a search that starts from an edge tries both of its ends" {
  expect matches(triangle(), "()<-[:R]-()-[:S]-()") == "b0a2c"
  expect matches(triangle(), "()-[:R]->()-[:S]-()") == "b1c2a"
}

expect matches(Graph(), "()") == ""

// ## How much work a search takes

// A line of 500 companies, n0 to n499, with one shortcut and one project.
fn chain() -> Graph {
  var commands = "NODE (#p:Project)\n"
  for i in 0..500 { commands.add("NODE (#n{i}:Company \{rank: {i}})\n") }
  for i in 0..499 {
    commands.add("EDGE (#n{i})-[:NEXT \{step: {i}}]->(#n{i + 1})\n")
  }

  graph_of(commands + "EDGE (#n100)-[:SHORTCUT]->(#n400)\nEDGE (#n300)-[:RUNS]->(#p)")
}

test "a search starts from its most selective part, wherever that is" {
  graph = chain()
  for pattern in [
    "(#n250)-[]->(:Company)-[]->(:Company)",
    "(:Company)-[]->(#n250)-[]->(:Company)",
    "(:Company)-[]->(:Company)-[]->(:Project)",
    "(:Company)-[]->()-[:SHORTCUT]->(:Company)",
    `(:Company)-[]->()-[:NEXT {step: 250}]->(:Company)`,
    `(:Company)-[]->(:Company {rank > 249, rank < 251})-[]->()`,
  ] {
    var traversal = traversal_of(graph, pattern)
    expect traversal.fetch(10, 6).trails.size == 1 and traversal.is_finished()
  }

  expect traversal_of(graph, "()-[*1..50]-(:Absent)").is_finished()
}

// Twenty nodes, with an edge between every two.
fn clique() -> Graph {
  var commands = ""
  for i in 0..20 {
    commands.add(if i < 19 { "NODE (#n{i}:Most)\n" } else { "NODE (#n{i})\n" })
    for j in 0..i { commands.add("EDGE (#n{j})-[:R]->(#n{i})\n") }
  }

  graph_of(commands)
}

test "a page of a search with countless matches takes only the work that fills it" {
  graph = clique()
  pattern = each("()-[*1..100]-()", "()-[*0..50]-(:Most)-[*0..50]-()")
  var traversal = traversal_of(graph, pattern)
  page = traversal.fetch(5, 100_000)
  expect page.trails.size == 5 and page.work <= 15
}

test "a starting point is soon dropped if either half has no match from it" {
  graph = clique()  // No edge leads to n0.
  pattern = each("()-[]->(#n0)-[*1..50]-()", "()-[*1..50]-(#n0)<-[]-()")
  var traversal = traversal_of(graph, pattern)
  expect traversal.fetch(1, 5).trails.is_empty() and traversal.is_finished()
}

// Thirty layers of two packages, where each uses both in the layer below. One in each of the last
// two layers is a Library, and one of the three Bugs is in the last of those.
fn layers() -> Graph {
  var commands = "NODE (#bug:Bug)\nNODE (#bug2:Bug)\nNODE (#bug3:Bug)\n"
  for i in 0..30 {
    commands.add("NODE (#a{i}{if i >= 28 { ":Library" } else { "" }})\nNODE (#b{i})\n")
    if i == 0 { continue }
    for (from, to) in [("a", "a"), ("a", "b"), ("b", "a"), ("b", "b")] {
      commands.add("EDGE (#{from}{i - 1})-[:USES]->(#{to}{i})\n")
    }
  }

  graph_of(commands + "EDGE (#a29)-[:HAS]->(#bug)")
}

test "a page is soon filled when its paths pass several nodes that the search could start from" {
  graph = layers()
  var traversal = traversal_of(graph, "()-[*0..40]->(:Library)-[*0..40]->(:Bug)")
  page = traversal.fetch(5, 1_000)
  expect page.trails.size == 5 and page.work <= 15
}

// One side of a hub, which has many arms of one or two edges. Only the marked ones match.
data Side {
  label: Text,
  is_marked: List<Bool>,
  is_long: Bool,
  marks_edges: Bool,  // An arm's mark is on its last edge, or else on its last node.
  is_directed: Bool,
}

fn random_side(edit rng: Rng, label: Str) -> Side {
  one_in = [1, 2, 10, 10, 50, 10_000][rng.below(6)]
  Side {
    label,
    is_marked: List.filled_by([3, 150, 150][rng.below(3)], _ => rng.below(one_in) == 0),
    is_long: rng.below(3) == 0,
    marks_edges: rng.below(2) == 0,
    is_directed: rng.below(2) == 0,
  }
}

fn Side.commands(self) -> Text {
  var commands = ""
  for i, is_marked in @is_marked {
    var inner: Text = "hub"
    if @is_long {
      inner = "{@label}{i}.inner"
      commands.add("NODE (#{inner})\nEDGE (#hub)-[:{@label}]->(#{inner})\n")
    }

    mark = "\{{@label}: {is_marked}}"
    commands.add("NODE (#{@label}{i} {mark})\nEDGE (#{inner})-[:{@label} {mark}]->(#{@label}{i})\n")
  }

  commands
}

// Its part of a pattern, to go on the left or the right of the hub.
fn Side.spelling(self, is_left: Bool) -> Text {
  mark = "\{{@label}: true}"
  before = if @is_directed and is_left { "<-" } else { "-" }
  after = if @is_directed and not is_left { "->" } else { "-" }
  var parts: List<Text> = if @is_long { ["{before}[:{@label}]{after}", "()"] } else { [] }
  parts.push("{before}[:{@label} {if @marks_edges { mark[..] } else { "" }}]{after}")
  parts.push("({if @marks_edges { "" } else { mark[..] }})")
  if is_left { parts.reverse() }
  parts.join("")
}

// A search starts from the hub if it's named, and otherwise from a node or an edge on either side.
test "the work of a search through a hub follows its edges plus its paths, either way round" (
  seed: u64,
) {
  set_time_limit(120s)
  var rng = random.new(seed)
  (one, other) = (random_side(edit rng, "A"), random_side(edit rng, "B"))
  graph = graph_of("NODE (#hub)\n{one.commands()}{other.commands()}")
  paths =
    one.is_marked.count(is_marked => is_marked) * other.is_marked.count(is_marked => is_marked)
  allowance = 3 * graph.count(:edge) + 2 * paths
  for middle in ["(#hub)", "()"] {
    for (left, right) in [(one, other), (other, one)] {
      pattern = "{left.spelling(is_left: true)}{middle}{right.spelling(is_left: false)}"
      var traversal = traversal_of(graph, pattern)
      page = traversal.fetch(paths + 1, allowance)
      expect (pattern, page.trails.size, traversal.is_finished()) == (pattern, paths, true)
    }
  }
}

test "a search remembers the dead ends where it turns back, while it forgets those further out" {
  side = Side {
    label: "A",
    is_marked: List.filled_by(4_000, i => i % 200 == 0),
    is_long: true,
    marks_edges: false,
    is_directed: true,
  }

  other = Side { ..side, label: "B" }
  graph = graph_of("NODE (#hub)\n{side.commands()}{other.commands()}")
  pattern = "{side.spelling(is_left: true)}(#hub){other.spelling(is_left: false)}"
  var traversal = traversal_of(graph, pattern)
  expect traversal.fetch(1_000, 17_000).trails.size == 400 and traversal.is_finished()
}
