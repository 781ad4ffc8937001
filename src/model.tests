// Compares the search with a slow model, on small random graphs and patterns. The model lists every
// path and keeps those that fit. It has its own types, and calls none of the server's code.
import random { Rng }
import ./fixtures { graph_of, pattern_of, traversal_of }
import ./plans
import ./trails { Trail }

type Datum = number(Int) | word(Text) | flag(Bool)

// An edge has exactly one label, and a node has any number.
data Element { labels: List<Text>, properties: List<(Text, Datum)> }
data Link { from: Int, to: Int, element: Element }
data World { nodes: List<Element> = [], links: List<Link> = [] }

data Check { name: Text, sign: Text, datum: Datum }
data Filter { labels: List<Text>, checks: List<Check> }
data Stop { id: Int?, filter: Filter }
data Leg { forward: Bool, backward: Bool, fewest: Int, most: Int, filter: Filter }
data Question { stops: List<Stop>, legs: List<Leg> }

// ## The model

// A route is a node's id, and then the ids of a link and a node for each step.
type Route = List<Int>

fn World.add_routes(self, route: Route, used: List<Int>, edit routes: List<Route>) {
  routes.push(route)
  here = route[route.size - 1]
  for id, link in @links {
    if used.has(id) or (link.from != here and link.to != here) { continue }
    @add_routes(route + [id, link.from + link.to - here], used + [id], edit routes)
  }
}

fn World.answer(self, question: Question) -> List<Route> {
  var routes = List<Route>()
  for node in 0..@nodes.size { @add_routes([node], [], edit routes) }
  routes.filter(route => @fits(route, question.stops, question.legs))
}

fn World.fits(self, route: [Int], stops: [Stop], legs: [Leg]) -> Bool {
  if stops[0].id is some(id) and id != route[0] { return false }
  if not stops[0].filter.passes(@nodes[route[0]]) { return false }
  leg = legs.first() else return route.size == 1
  for length in leg.fewest..=min(leg.most, route.size / 2) {
    if @follows(route[..2 * length], leg) and @fits(route[2 * length..], stops[1..], legs[1..]) {
      return true
    }
  }

  false
}

fn World.follows(self, steps: [Int], leg: Leg) -> Bool {
  for i in 0..steps.size by 2 {
    link = @links[steps[i + 1]]
    can_leave = (leg.forward and link.from == steps[i]) or (leg.backward and link.to == steps[i])
    if not can_leave or not leg.filter.passes(link.element) { return false }
  }

  true
}

fn Filter.passes(self, element: Element) -> Bool {
  @labels.all(label => element.labels.has(label)) and @checks.all(check => check.passes(element))
}

fn Check.passes(self, element: Element) -> Bool {
  (_, actual) = element.properties.first_where(((name, _)) => name == @name) else return false
  (actual_type, actual_rank) = actual.rank()
  (given_type, given_rank) = @datum.rank()
  if actual_type != given_type { return @sign == "!=" }
  if actual_rank < given_rank { return @sign is "<" | "<=" | "!=" }
  if actual_rank > given_rank { @sign is ">" | ">=" | "!=" } else { @sign is "=" | "<=" | ">=" }
}

// These are listed in order, so that the model needn't compare strings as the server does.
const words: List<Text> = ["", "10", "9", "B", "a", "ab", "true", "é"]

// A datum's type, and its place among the values of that type.
fn Datum.rank(self) -> (Str, Int) {
  match self {
    :number(number) => ("number", number)
    :word(word) => ("word", words.find(word) else panic("every word is listed"))
    :flag(flag) => ("flag", if flag { 1 } else { 0 })
  }
}

// ## Random cases

// Plain cases have one label and one integer, so that long patterns often match. Varied ones have
// several labels, and two properties of any types.
pub type Style = plain | varied

fn random_label(edit rng: Rng) -> Text {
  if rng.below(3) == 0 { "Rare" } else { "Common" }
}

// One label has a property's name, since they share an index.
fn random_labels(edit rng: Rng) -> List<Text> {
  List.filled_by(rng.below(4), _ => ["Common", "Common", "Rare", "x"][rng.below(4)])
}

fn random_datum(edit rng: Rng, style: Style) -> Datum {
  match if style is :plain { 0 } else { rng.below(4) } {
    0 => :number(rng.below(3) - 1)
    1 => :number([Int.min_value(), 0, 9, 10, Int.max_value()][rng.below(5)])
    2 => :word(words[rng.below(words.size)])
    else => :flag(rng.below(2) == 0)
  }
}

fn property_names(style: Style) -> List<Text> {
  if style is :plain { ["x"] } else { ["x", "xy"] }
}

fn random_element(edit rng: Rng, style: Style, is_node: Bool) -> Element {
  labels: List<Text> = if is_node and style is :varied {
    random_labels(edit rng)
  } else {
    [random_label(edit rng)]
  }

  names = property_names(style).filter(_ => rng.below(5) > 0)
  Element { labels, properties: names.map(name => (name, random_datum(edit rng, style))) }
}

// So few nodes make for many loops, cycles and parallel edges.
fn World.grow(edit self, edit rng: Rng, style: Style) {
  for _ in 0..=rng.below(6) { @nodes.push(random_element(edit rng, style, is_node: true)) }
  for _ in 0..=rng.below(6) {
    from = rng.below(@nodes.size)
    to = rng.below(@nodes.size)
    @links.push(Link { from, to, element: random_element(edit rng, style, is_node: false) })
  }
}

fn random_filter(edit rng: Rng, style: Style, is_node: Bool) -> Filter {
  labels: List<Text> = if rng.below(4) == 0 {
    random_element(edit rng, style, is_node).labels
  } else {
    []
  }

  names = property_names(style)
  var checks = List<Check>()
  while rng.below(if style is :plain { 5 } else { 3 }) == 0 {
    name = names[rng.below(names.size)]
    sign = ["=", "!=", "<", "<=", ">", ">="][rng.below(6)]
    checks.push(Check { name, sign, datum: random_datum(edit rng, style) })
  }

  Filter { labels, checks }
}

fn random_stop(edit rng: Rng, style: Style) -> Stop {
  id: Int? = if rng.below(8) == 0 { rng.below(4) } else { none }
  Stop { id, filter: random_filter(edit rng, style, is_node: true) }
}

fn random_leg(edit rng: Rng, style: Style) -> Leg {
  way = rng.below(4)
  fewest = [0, 0, 1, 1, 2][rng.below(5)]
  most = max(1, fewest + rng.below(3))
  filter = random_filter(edit rng, style, is_node: false)
  Leg { forward: way != 0, backward: way != 1, fewest, most, filter }
}

fn random_question(edit rng: Rng, style: Style) -> Question {
  count = rng.below(4)
  stops = List.filled_by(count + 1, _ => random_stop(edit rng, style))
  Question { stops, legs: List.filled_by(count, _ => random_leg(edit rng, style)) }
}

// ## The same cases, as a client would send them

fn Datum.spelling(self) -> Text {
  match self {
    :number(number) => "{number}"
    :word(word) => "\"{word}\""
    :flag(flag) => "{flag}"
  }
}

fn spell_labels(labels: [Text]) -> Text { labels.map(label => ":{label}").join("") }

fn Element.spelling(self) -> Text {
  properties = @properties.map(((name, datum)) => "{name}: {datum.spelling()}").join(", ")
  "{spell_labels(@labels)} \{{properties}}"
}

// The commands that add what the earlier world lacks.
fn World.commands(self, earlier: World = World {}) -> Text {
  var text = ""
  for id in earlier.nodes.size..@nodes.size { text.add("NODE (#n{id}{@nodes[id].spelling()})\n") }
  for link in @links[earlier.links.size..] {
    text.add("EDGE (#n{link.from})-[{link.element.spelling()}]->(#n{link.to})\n")
  }

  text
}

fn Filter.spelling(self, lengths: Str = "") -> Text {
  checks = @checks.map(check => "{check.name} {check.sign} {check.datum.spelling()}").join(", ")
  "{spell_labels(@labels)}{lengths} \{{checks}}"
}

fn Stop.spelling(self) -> Text {
  if @id is some(id) { "(#n{id}{@filter.spelling()})" } else { "({@filter.spelling()})" }
}

fn Question.spelling(self) -> Text {
  var text = @stops[0].spelling()
  for i, leg in @legs {
    text.add(if leg.forward { "-[" } else { "<-[" })
    text.add(leg.filter.spelling("*{leg.fewest}..{leg.most}"))
    text.add(if leg.backward { "]-" } else { "]->" })
    text.add(@stops[i + 1].spelling())
  }

  text
}

// ## The comparison

fn route_of(trail: Trail) -> Route {
  var route: Route = [trail.nodes[0]]
  for i, edge in trail.edges { route += [edge, trail.nodes[i + 1]] }
  route
}

// Fetches every match, with a new page size and allowance each time.
fn search(world: World, pattern: Text, edit rng: Rng) -> List<Route> {
  var traversal = traversal_of(graph_of(world.commands()), pattern), routes = List<Route>()
  while not traversal.is_finished() {
    page_size = 1 + rng.below(4)
    routes += traversal.fetch(page_size, 1 + rng.below(8)).trails.map(route_of)
  }

  routes
}

test "every path that matches is returned exactly once, and no other" (seed: u64) {
  style = each(Style.all)
  var rng = random.new(seed)
  for _ in 0..40 {
    var world = World {}
    world.grow(edit rng, style)
    question = random_question(edit rng, style)
    pattern = question.spelling()
    expect (pattern, search(world, pattern, edit rng).sorted())
      == (pattern, world.answer(question).sorted())
  }
}

// A path can fit this with its middle stop in several places, and so be found several times. The
// search mostly starts from there, or from the leg after it.
fn loose_question(edit rng: Rng, style: Style) -> Question {
  any_stop = Stop { id: none, filter: Filter { labels: [], checks: [] } }
  middle = Stop { id: none, filter: loose_filter(edit rng, style) }
  before = Leg { ..random_leg(edit rng, style), most: 3, filter: any_stop.filter }
  after = Leg { ..random_leg(edit rng, style), most: 3, filter: loose_filter(edit rng, style) }
  Question { stops: [any_stop, middle, any_stop], legs: [before, after] }
}

// Most elements pass this. Those that pass a check have several values, so that the index doesn't
// list them by their ids.
fn loose_filter(edit rng: Rng, style: Style) -> Filter {
  check = Check { name: "x", sign: "!=", datum: random_datum(edit rng, style) }
  match rng.below(3) {
    0 => Filter { labels: [], checks: [] }
    1 => Filter { labels: ["Common"], checks: [] }
    else => Filter { labels: [], checks: [check] }
  }
}

// A match that's held back leaves a page waiting for work that it didn't need.
test "a path is returned by the first unit of work that finds it" (seed: u64) {
  style = each(Style.all)
  var rng = random.new(seed)
  for _ in 0..40 {
    var world = World {}
    world.grow(edit rng, style)
    text = loose_question(edit rng, style).spelling()
    var traversal = traversal_of(graph_of(world.commands()), text)
    var finder = copy traversal.search, found = Set<Route>()
    while not traversal.is_finished() {
      var new_routes = List<Route>()
      if finder.try_next() is some(trail) and found.add(route_of(trail)) {
        new_routes.push(route_of(trail))
      }

      expect (text, traversal.fetch(1, 1).trails.map(route_of)) == (text, new_routes)
    }
  }
}

// ## Cases for main.tests to send to the server

// A pattern, and the PATH lines that it should give once just the first transaction is committed.
pub data Query { pattern: Text, paths: List<Text> }
pub data Script { transactions: List<Text>, queries: List<Query> }

fn path_line(route: Route) -> Text {
  var keys = List<Text>(), ids = List<Text>()
  for i, id in route {
    if i % 2 == 0 { keys.push("\"n{id}\"") } else { ids.push("{id}") }
  }

  "PATH \{\"nodes\":[{keys.join(",")}],\"edges\":[{ids.join(",")}]}"
}

pub fn random_script(edit rng: Rng, style: Style) -> Script {
  var world = World {}
  world.grow(edit rng, style)
  queries = List.filled_by(8, _ => {
    question = random_question(edit rng, style)
    Query { pattern: question.spelling(), paths: world.answer(question).map(path_line).sorted() }
  })

  var transactions: List<Text> = [world.commands()]
  for _ in 0..4 {
    earlier = world
    world.grow(edit rng, style)
    transactions.push(world.commands(earlier))
  }

  Script { transactions, queries }
}

// ## The most selective part

// How many elements have the rarest of the filter's labels, or pass its tests of one property.
fn Filter.candidates(self, elements: [Element]) -> Int {
  by_label = @labels.map(label => elements.count(element => element.labels.has(label)))
  by_property = @checks.map(check => {
    together = @checks.filter(other => other.name == check.name)
    elements.count(element => together.all(other => other.passes(element)))
  })

  (by_label + by_property).min() else elements.size
}

// Each part that could be the start, as whether it's a leg, its position and its candidates.
fn World.parts(self, question: Question) -> List<(Bool, Int, Int)> {
  var parts = List<(Bool, Int, Int)>()
  for i, stop in question.stops {
    count = match stop.id {
      some(id) => if id < @nodes.size { 1 } else { 0 }
      none => stop.filter.candidates(@nodes)
    }

    parts.push((false, i, count))
  }

  for i, leg in question.legs {
    if leg.fewest == 0 { continue }
    parts.push((true, i, leg.filter.candidates(@links.map(link => link.element))))
  }

  parts
}

test "a search tries just the candidates of a part that has the fewest" (seed: u64) {
  style = each(Style.all)
  var rng = random.new(seed)
  for _ in 0..40 {
    var world = World {}
    for _ in 0..=rng.below(4) { world.grow(edit rng, style) }
    question = random_question(edit rng, style)
    pattern = question.spelling()
    graph = graph_of(world.commands())

    var start = plans.best_start(graph, pattern_of(pattern)), tried = List<Size>()
    while start.scan.next_id(graph) is some(id) { tried.push(id) }
    parts = world.parts(question)
    expect parts.has((start.scan.kind is :edge, start.anchor, tried.size))
    expect (pattern, some(tried.size)) == (pattern, parts.map(part => part.2).min())
    expect Set.of(tried).size == tried.size
  }
}

// The proof that every match is returned once supposes this of the scan.
test "a scan gives each start that passes once" (seed: u64) {
  style = each(Style.all)
  var rng = random.new(seed)
  for _ in 0..40 {
    var world = World {}
    world.grow(edit rng, style)
    question = random_question(edit rng, style)
    pattern = question.spelling()
    graph = graph_of(world.commands())
    var start = plans.best_start(graph, pattern_of(pattern)), tried = List<Int>()
    is_leg = start.scan.kind is :edge
    count = if is_leg { world.links.size } else { world.nodes.size }
    needed = List.filled_by(count, id => id).filter(id => {
      if is_leg {
        return question.legs[start.anchor].filter.passes(world.links[id].element)
      }

      stop = question.stops[start.anchor]
      (stop.id is none or stop.id == id) and stop.filter.passes(world.nodes[id])
    })

    while not start.scan.is_empty() {
      tried.push(start.scan.next_id(graph) else panic("the scan wasn't empty"))
    }

    expect (pattern, tried.filter(id => needed.has(id)).sorted()) == (pattern, needed)
    expect tried.all(id => id < count) and Set.of(tried).size == tried.size
  }
}
