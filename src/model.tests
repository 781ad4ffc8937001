// Compares the search with a slow model, on small random graphs and patterns. The model lists every
// path and keeps those that fit. It has its own types, and calls none of the server's code.
import random { Rng }
import ./fixtures { graph_of, pattern_of }
import ./traversals { Traversal }

// A node or an edge has one label, and perhaps a property x.
data Element { label: Text, x: Int? }
data Link { from: Int, to: Int, element: Element }
data World { nodes: List<Element> = [], links: List<Link> = [] }

data Filter { label: Text?, tests: List<(Text, Int)> }
data Stop { id: Int?, filter: Filter }
data Leg { forward: Bool, backward: Bool, fewest: Int, most: Int, filter: Filter }
data Question { stops: List<Stop>, legs: List<Leg> }

// ## The model

// A route is a node's id, and then the ids of a link and a node for each step.
type Route = List<Int>

fn World.add_routes(self, route: Route, used: List<Int>, edit routes: List<Route>) {
  routes.push(route)
  here = route[route.size - 1]
  for id, link in @links {
    if used.has(id) or (link.from != here and link.to != here) { continue }
    @add_routes(route + [id, link.from + link.to - here], used + [id], edit routes)
  }
}

fn World.answer(self, question: Question) -> List<Route> {
  var routes = List<Route>()
  for node in 0..@nodes.size { @add_routes([node], [], edit routes) }
  routes.filter(route => @fits(route, question.stops, question.legs))
}

fn World.fits(self, route: [Int], stops: [Stop], legs: [Leg]) -> Bool {
  if stops[0].id is some(id) and id != route[0] { return false }
  if not stops[0].filter.passes(@nodes[route[0]]) { return false }
  leg = legs.first() else return route.size == 1
  for length in leg.fewest..=min(leg.most, route.size / 2) {
    if @follows(route[..2 * length], leg) and @fits(route[2 * length..], stops[1..], legs[1..]) {
      return true
    }
  }

  false
}

fn World.follows(self, steps: [Int], leg: Leg) -> Bool {
  for i in 0..steps.size by 2 {
    link = @links[steps[i + 1]]
    can_leave = (leg.forward and link.from == steps[i]) or (leg.backward and link.to == steps[i])
    if not can_leave or not leg.filter.passes(link.element) { return false }
  }

  true
}

fn Filter.passes(self, element: Element) -> Bool {
  (@label is none or @label == element.label) and @tests.all(((sign, number)) => {
    x = element.x else return false
    if x < number { return sign is "<" | "<=" | "!=" }
    if x > number { sign is ">" | ">=" | "!=" } else { sign is "=" | "<=" | ">=" }
  })
}

// ## Random cases

fn random_label(edit rng: Rng) -> Text {
  if rng.below(3) == 0 { "Rare" } else { "Common" }
}

fn random_element(edit rng: Rng) -> Element {
  x: Int? = if rng.below(5) == 0 { none } else { rng.below(3) - 1 }
  Element { label: random_label(edit rng), x }
}

// So few nodes make for many loops, cycles and parallel edges.
fn World.grow(edit self, edit rng: Rng) {
  for _ in 0..=rng.below(6) { @nodes.push(random_element(edit rng)) }
  for _ in 0..=rng.below(6) {
    from = rng.below(@nodes.size)
    to = rng.below(@nodes.size)
    @links.push(Link { from, to, element: random_element(edit rng) })
  }
}

fn random_filter(edit rng: Rng) -> Filter {
  label: Text? = if rng.below(4) == 0 { random_label(edit rng) } else { none }
  var tests = List<(Text, Int)>()
  while rng.below(5) == 0 {
    sign = ["=", "!=", "<", "<=", ">", ">="][rng.below(6)]
    tests.push((sign, rng.below(3) - 1))
  }

  Filter { label, tests }
}

fn random_stop(edit rng: Rng) -> Stop {
  id: Int? = if rng.below(8) == 0 { rng.below(4) } else { none }
  Stop { id, filter: random_filter(edit rng) }
}

fn random_leg(edit rng: Rng) -> Leg {
  way = rng.below(4)
  fewest = [0, 0, 1, 1, 2][rng.below(5)]
  most = max(1, fewest + rng.below(3))
  Leg { forward: way != 0, backward: way != 1, fewest, most, filter: random_filter(edit rng) }
}

fn random_question(edit rng: Rng) -> Question {
  count = rng.below(4)
  stops = List.filled_by(count + 1, _ => random_stop(edit rng))
  Question { stops, legs: List.filled_by(count, _ => random_leg(edit rng)) }
}

// ## The same cases, as a client would send them

fn Element.spelling(self) -> Text {
  if @x is some(x) { ":{@label} \{x: {x}}" } else { ":{@label}" }
}

fn World.commands(self) -> Text {
  var text = ""
  for id, node in @nodes { text.add("NODE (#n{id}{node.spelling()})\n") }
  for link in @links {
    text.add("EDGE (#n{link.from})-[{link.element.spelling()}]->(#n{link.to})\n")
  }

  text
}

fn Filter.spelling(self, lengths: Str = "") -> Text {
  label: Text = if @label is some(name) { ":{name}" } else { "" }
  tests = @tests.map(((sign, number)) => "x {sign} {number}").join(", ")
  "{label}{lengths} \{{tests}}"
}

fn Stop.spelling(self) -> Text {
  if @id is some(id) { "(#n{id}{@filter.spelling()})" } else { "({@filter.spelling()})" }
}

fn Question.spelling(self) -> Text {
  var text = @stops[0].spelling()
  for i, leg in @legs {
    text.add(if leg.forward { "-[" } else { "<-[" })
    text.add(leg.filter.spelling("*{leg.fewest}..{leg.most}"))
    text.add(if leg.backward { "]-" } else { "]->" })
    text.add(@stops[i + 1].spelling())
  }

  text
}

// ## The comparison

// Fetches every match, with a new page size and allowance each time, while the graph grows.
fn search(take world: World, pattern: Text, edit rng: Rng) -> List<Route> {
  var graph = graph_of(world.commands()), routes = List<Route>()
  var traversal = Traversal(graph, pattern_of(pattern))
  while not traversal.is_finished() {
    if world.nodes.size < 10 and rng.below(4) == 0 {
      world.grow(edit rng)
      graph = graph_of(world.commands())
    }

    page_size = 1 + rng.below(4)
    for trail in traversal.fetch(graph, page_size, 1 + rng.below(8)).trails {
      var route: Route = [trail.nodes[0]]
      for i, edge in trail.edges { route += [edge, trail.nodes[i + 1]] }
      routes.push(route)
    }
  }

  routes
}

test "every path that matched at the start is returned exactly once, and no other" (seed: u64) {
  var rng = random.new(seed)
  for _ in 0..40 {
    var world = World {}
    world.grow(edit rng)
    question = random_question(edit rng)
    pattern = question.spelling()
    expect (pattern, search(world, pattern, edit rng).sorted())
      == (pattern, world.answer(question).sorted())
  }
}
