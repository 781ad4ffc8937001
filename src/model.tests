// Compares the search with a slow model, on small random graphs and patterns. The model lists every
// path and keeps those that fit. It has its own types, and calls none of the server's code.
import random { Rng }
import ./fixtures { graph_of, pattern_of, traversal_of }
import ./graphs { Graph }
import ./plans
import ./trails { Trail }

type Datum = number(Int) | word(Text) | flag(Bool)

// An edge has exactly one label, and a node has any number.
data Element { labels: List<Text>, properties: List<(Text, Datum)> }
data Link { from: Int, to: Int, element: Element }

// A node's position is the number in its key, and a link's is its number. A deleted one is none.
data World { nodes: List<Element?> = [], links: List<Link?> = [], history: List<Text> = [] }

type Line =
  | node(id: Int, element: Element)
  | link(Link)
  | replace_node(id: Int, element: Element)
  | replace_link(id: Int, properties: List<(Text, Datum)>)
  | delete_node(id: Int, detach: Bool)
  | delete_link(id: Int)

data Check { name: Text, sign: Text, datum: Datum }
data Filter { labels: List<Text>, checks: List<Check> }
data Stop { id: Int?, filter: Filter }
data Leg { forward: Bool, backward: Bool, fewest: Int, most: Int, filter: Filter }
data Question { stops: List<Stop>, legs: List<Leg> }

// ## The model

fn World.has_node(self, id: Int) -> Bool { @nodes.get(id) is some(some(_)) }
fn World.has_link(self, id: Int) -> Bool { @links.get(id) is some(some(_)) }
fn World.node(self, id: Int) -> Element { @nodes[id] else panic("the node was deleted") }
fn World.link(self, id: Int) -> Link { @links[id] else panic("the link was deleted") }
fn World.node_ids(self) -> List<Int> { range_of(@nodes.size).filter(id => @has_node(id)) }
fn World.link_ids(self) -> List<Int> { range_of(@links.size).filter(id => @has_link(id)) }

fn range_of(size: Size) -> List<Int> { List.filled_by(size, id => id) }

fn World.links_at(self, node: Int) -> List<Int> {
  @link_ids().filter(id => @link(id).from == node or @link(id).to == node)
}

// The code that this line would get at COMMIT, if it would fail.
fn World.refusal(self, line: Line) -> Text? {
  is_there = match line {
    :node(id, _) => return if @has_node(id) { "exists" } else { none }
    :link(link) => @has_node(link.from) and @has_node(link.to)
    :replace_node(id, _) | :delete_node(id, _) => @has_node(id)
    :replace_link(id, _) | :delete_link(id) => @has_link(id)
  }

  if not is_there { return "missing" }
  if line is :delete_node(id, false) and not @links_at(id).is_empty() { "attached" } else { none }
}

fn World.apply(edit self, line: Line) {
  @history.push(line.spelling())
  match line {
    :node(id, element) | :replace_node(id, element) => {
      @nodes.grow_to(id + 1, none)
      @nodes[id] = element
    }
    :link(link) => @links.push(link)
    :replace_link(id, properties) => {
      link = @link(id)
      @links[id] = Link { ..link, element: Element { ..link.element, properties } }
    }
    :delete_node(id, _) => {
      for link in @links_at(id) { @links[link] = none }
      @nodes[id] = none
    }
    :delete_link(id) => @links[id] = none
  }
}

// A route is a node's id, and then the ids of a link and a node for each step.
type Route = List<Int>

fn World.add_routes(self, route: Route, used: List<Int>, edit routes: List<Route>) {
  routes.push(route)
  here = route[route.size - 1]
  for id, slot in @links {
    link = slot else continue
    if used.has(id) or (link.from != here and link.to != here) { continue }
    @add_routes(route + [id, link.from + link.to - here], used + [id], edit routes)
  }
}

fn World.answer(self, question: Question) -> List<Route> {
  var routes = List<Route>()
  for node in @node_ids() { @add_routes([node], [], edit routes) }
  routes.filter(route => @fits(route, question.stops, question.legs))
}

fn World.fits(self, route: [Int], stops: [Stop], legs: [Leg]) -> Bool {
  if stops[0].id is some(id) and id != route[0] { return false }
  if not stops[0].filter.passes(@node(route[0])) { return false }
  leg = legs.first() else return route.size == 1
  for length in leg.fewest..=min(leg.most, route.size / 2) {
    if @follows(route[..2 * length], leg) and @fits(route[2 * length..], stops[1..], legs[1..]) {
      return true
    }
  }

  false
}

fn World.follows(self, steps: [Int], leg: Leg) -> Bool {
  for i in 0..steps.size by 2 {
    link = @link(steps[i + 1])
    can_leave = (leg.forward and link.from == steps[i]) or (leg.backward and link.to == steps[i])
    if not can_leave or not leg.filter.passes(link.element) { return false }
  }

  true
}

fn Filter.passes(self, element: Element) -> Bool {
  @labels.all(label => element.labels.has(label)) and @checks.all(check => check.passes(element))
}

fn Check.passes(self, element: Element) -> Bool {
  (_, actual) = element.properties.first_where(((name, _)) => name == @name) else return false
  (actual_type, actual_rank) = actual.rank()
  (given_type, given_rank) = @datum.rank()
  if actual_type != given_type { return @sign == "!=" }
  if actual_rank < given_rank { return @sign is "<" | "<=" | "!=" }
  if actual_rank > given_rank { @sign is ">" | ">=" | "!=" } else { @sign is "=" | "<=" | ">=" }
}

// These are listed in order, so that the model needn't compare strings as the server does.
const words: List<Text> = ["", "10", "9", "B", "a", "ab", "true", "é"]

// A datum's type, and its place among the values of that type.
fn Datum.rank(self) -> (Str, Int) {
  match self {
    :number(number) => ("number", number)
    :word(word) => ("word", words.find(word) else panic("every word is listed"))
    :flag(flag) => ("flag", if flag { 1 } else { 0 })
  }
}

// ## Random cases

// Plain cases have one label and one integer, so that long patterns often match. Varied ones have
// several labels, and two properties of any types.
pub type Style = plain | varied

fn random_label(edit rng: Rng) -> Text {
  if rng.below(3) == 0 { "Rare" } else { "Common" }
}

// One label has a property's name, since they share an index.
fn random_labels(edit rng: Rng) -> List<Text> {
  List.filled_by(rng.below(4), _ => ["Common", "Common", "Rare", "x"][rng.below(4)])
}

fn random_datum(edit rng: Rng, style: Style) -> Datum {
  match if style is :plain { 0 } else { rng.below(4) } {
    0 => :number(rng.below(3) - 1)
    1 => :number([Int.min_value(), 0, 9, 10, Int.max_value()][rng.below(5)])
    2 => :word(words[rng.below(words.size)])
    else => :flag(rng.below(2) == 0)
  }
}

fn property_names(style: Style) -> List<Text> {
  if style is :plain { ["x"] } else { ["x", "xy"] }
}

fn random_element(edit rng: Rng, style: Style, is_node: Bool) -> Element {
  labels: List<Text> = if is_node and style is :varied {
    random_labels(edit rng)
  } else {
    [random_label(edit rng)]
  }

  names = property_names(style).filter(_ => rng.below(5) > 0)
  Element { labels, properties: names.map(name => (name, random_datum(edit rng, style))) }
}

// So few nodes make for many loops, cycles and parallel edges.
fn World.grow(edit self, edit rng: Rng, style: Style) {
  for _ in 0..=rng.below(6) {
    @apply(:node(@nodes.size, random_element(edit rng, style, is_node: true)))
  }

  ids = @node_ids()
  for _ in 0..=rng.below(6) {
    from = ids[rng.below(ids.size)]
    to = ids[rng.below(ids.size)]
    @apply(:link(Link { from, to, element: random_element(edit rng, style, is_node: false) }))
  }
}

// It may name what has been deleted, or was never there.
fn World.random_line(self, edit rng: Rng, style: Style) -> Line {
  (node, other) = (rng.below(@nodes.size + 1), rng.below(@nodes.size + 1))
  link = rng.below(@links.size + 1)
  kind = rng.below(7)
  element = random_element(edit rng, style, is_node: kind < 2)
  match kind {
    0 => :node(node, element)
    1 => :replace_node(node, element)
    2 => :link(Link { from: node, to: other, element })
    3 => :replace_link(link, element.properties)
    4 => :delete_link(link)
    else => :delete_node(node, detach: kind == 5)
  }
}

// Half of these have only grown. The rest have gaps in their numbers, and keys that were reused.
fn random_world(edit rng: Rng, style: Style, growths: Int = 1) -> World {
  var world = World {}
  has_churn = rng.below(2) == 0
  for _ in 0..growths {
    world.grow(edit rng, style)
    for _ in 0..if has_churn { 8 } else { 0 } {
      line = world.random_line(edit rng, style)
      if world.refusal(line) is none { world.apply(line) }
    }
  }

  world
}

fn random_filter(edit rng: Rng, style: Style, is_node: Bool) -> Filter {
  labels: List<Text> = if rng.below(4) == 0 {
    random_element(edit rng, style, is_node).labels
  } else {
    []
  }

  names = property_names(style)
  var checks = List<Check>()
  while rng.below(if style is :plain { 5 } else { 3 }) == 0 {
    name = names[rng.below(names.size)]
    sign = ["=", "!=", "<", "<=", ">", ">="][rng.below(6)]
    checks.push(Check { name, sign, datum: random_datum(edit rng, style) })
  }

  Filter { labels, checks }
}

fn random_stop(edit rng: Rng, style: Style) -> Stop {
  id: Int? = if rng.below(8) == 0 { rng.below(4) } else { none }
  Stop { id, filter: random_filter(edit rng, style, is_node: true) }
}

fn random_leg(edit rng: Rng, style: Style) -> Leg {
  way = rng.below(4)
  fewest = [0, 0, 1, 1, 2][rng.below(5)]
  most = max(1, fewest + rng.below(3))
  filter = random_filter(edit rng, style, is_node: false)
  Leg { forward: way != 0, backward: way != 1, fewest, most, filter }
}

fn random_question(edit rng: Rng, style: Style) -> Question {
  count = rng.below(4)
  stops = List.filled_by(count + 1, _ => random_stop(edit rng, style))
  Question { stops, legs: List.filled_by(count, _ => random_leg(edit rng, style)) }
}

// ## The same cases, as a client would send them

fn Datum.spelling(self) -> Text {
  match self {
    :number(number) => "{number}"
    :word(word) => "\"{word}\""
    :flag(flag) => "{flag}"
  }
}

fn spell_labels(labels: [Text]) -> Text { labels.map(label => ":{label}").join("") }

fn spell_properties(properties: [(Text, Datum)]) -> Text {
  "\{{properties.map(((name, datum)) => "{name}: {datum.spelling()}").join(", ")}}"
}

fn Element.spelling(self) -> Text { "{spell_labels(@labels)} {spell_properties(@properties)}" }

fn Line.spelling(self) -> Text {
  match self {
    :node(id, element) => "NODE (#n{id}{element.spelling()})"
    :link(link) => "EDGE (#n{link.from})-[{link.element.spelling()}]->(#n{link.to})"
    :replace_node(id, element) => "REPLACE (#n{id}{element.spelling()})"
    :replace_link(id, properties) => "REPLACE {id} {spell_properties(properties)}"
    :delete_node(id, detach) => "DELETE #n{id}{if detach { " DETACH" } else { "" }}"
    :delete_link(id) => "DELETE {id}"
  }
}

fn World.commands(self) -> Text { @history.join("\n") }

fn Filter.spelling(self, lengths: Str = "") -> Text {
  checks = @checks.map(check => "{check.name} {check.sign} {check.datum.spelling()}").join(", ")
  "{spell_labels(@labels)}{lengths} \{{checks}}"
}

fn Stop.spelling(self) -> Text {
  if @id is some(id) { "(#n{id}{@filter.spelling()})" } else { "({@filter.spelling()})" }
}

fn Question.spelling(self) -> Text {
  var text = @stops[0].spelling()
  for i, leg in @legs {
    text.add(if leg.forward { "-[" } else { "<-[" })
    text.add(leg.filter.spelling("*{leg.fewest}..{leg.most}"))
    text.add(if leg.backward { "]-" } else { "]->" })
    text.add(@stops[i + 1].spelling())
  }

  text
}

// ## The comparison

// The server gives a node a new id each time that its key is reused, and the model doesn't.
fn number_of(graph: Graph, node: Size) -> Int {
  graph.key_of(node)[1..].to_int() else panic("every key has a number")
}

fn route_of(graph: Graph, trail: Trail) -> Route {
  var route: Route = [number_of(graph, trail.nodes[0])]
  for i, edge in trail.edges { route += [edge, number_of(graph, trail.nodes[i + 1])] }
  route
}

// Fetches every match, with a new page size and allowance each time.
fn search(world: World, pattern: Text, edit rng: Rng) -> List<Route> {
  graph = graph_of(world.commands())
  var traversal = traversal_of(graph, pattern), routes = List<Route>()
  while not traversal.is_finished() {
    page_size = 1 + rng.below(4)
    routes += traversal.fetch(page_size, 1 + rng.below(8)).trails
      .map(trail => route_of(graph, trail))
  }

  routes
}

test "every path that matches is returned exactly once, and no other" (seed: u64) {
  set_time_limit(120s)
  style = each(Style.all)
  var rng = random.new(seed)
  for _ in 0..80 {
    world = random_world(edit rng, style)
    question = random_question(edit rng, style)
    pattern = question.spelling()
    expect (pattern, search(world, pattern, edit rng).sorted())
      == (pattern, world.answer(question).sorted())
  }
}

// A path can fit this with its middle stop in several places, and so be found several times. The
// search mostly starts from there, or from the leg after it.
fn loose_question(edit rng: Rng, style: Style) -> Question {
  any_stop = Stop { id: none, filter: Filter { labels: [], checks: [] } }
  middle = Stop { id: none, filter: loose_filter(edit rng, style) }
  before = Leg { ..random_leg(edit rng, style), most: 3, filter: any_stop.filter }
  after = Leg { ..random_leg(edit rng, style), most: 3, filter: loose_filter(edit rng, style) }
  Question { stops: [any_stop, middle, any_stop], legs: [before, after] }
}

// Most elements pass this. Those that pass a check have several values, so that the index doesn't
// list them by their ids.
fn loose_filter(edit rng: Rng, style: Style) -> Filter {
  check = Check { name: "x", sign: "!=", datum: random_datum(edit rng, style) }
  match rng.below(3) {
    0 => Filter { labels: [], checks: [] }
    1 => Filter { labels: ["Common"], checks: [] }
    else => Filter { labels: [], checks: [check] }
  }
}

// A match that's held back leaves a page waiting for work that it didn't need.
test "a path is returned by the first unit of work that finds it" (seed: u64) {
  set_time_limit(120s)
  style = each(Style.all)
  var rng = random.new(seed)
  for _ in 0..80 {
    world = random_world(edit rng, style)
    text = loose_question(edit rng, style).spelling()
    graph = graph_of(world.commands())
    var traversal = traversal_of(graph, text)
    var finder = copy traversal.search, found = Set<Route>()
    while not traversal.is_finished() {
      var new_routes = List<Route>()
      if finder.try_next() is some(trail) and found.add(route_of(graph, trail)) {
        new_routes.push(route_of(graph, trail))
      }

      expect (text, traversal.fetch(1, 1).trails.map(trail => route_of(graph, trail)))
        == (text, new_routes)
    }
  }
}

// ## Cases for the scenes to send to the server

// A pattern, and the PATH lines that it should give. `full_lines` has what FULL should give in
// place of each.
pub data Query { pattern: Text, paths: List<Text>, full_lines: Map<Text, Text> }

fn path_line(route: Route) -> Text {
  var keys = List<Text>(), ids = List<Text>()
  for i, id in route {
    if i % 2 == 0 { keys.push("\"n{id}\"") } else { ids.push("{id}") }
  }

  "PATH \{\"nodes\":[{keys.join(",")}],\"edges\":[{ids.join(",")}]}"
}

fn Element.properties_field(self) -> Text {
  members = @properties.map(((name, datum)) => "\"{name}\":{datum.spelling()}")
  "\"properties\":\{{members.join(",")}}"
}

fn World.node_object(self, id: Int) -> Text {
  var labels = List<Text>()
  for label in @node(id).labels { labels.push_unique("\"{label}\"") }
  "\{\"key\":\"n{id}\",\"labels\":[{labels.join(",")}],{@node(id).properties_field()}}"
}

fn World.link_object(self, id: Int) -> Text {
  Link { from, to, element } = @link(id)
  ends = "\"from\":\"n{from}\",\"to\":\"n{to}\""
  "\{\"number\":{id},{ends},\"label\":\"{element.labels[0]}\",{element.properties_field()}}"
}

fn World.full_line(self, route: Route) -> Text {
  var nodes = List<Text>(), links = List<Text>()
  for i, id in route {
    if i % 2 == 0 { nodes.push(@node_object(id)) } else { links.push(@link_object(id)) }
  }

  "PATH \{\"nodes\":[{nodes.join(",")}],\"edges\":[{links.join(",")}]}"
}

fn World.query(self, question: Question) -> Query {
  routes = @answer(question)
  Query {
    pattern: question.spelling(),
    paths: routes.map(path_line).sorted(),
    full_lines: Map.of(routes, route => (path_line(route), @full_line(route))),
  }
}

// A transaction, how the reply to its COMMIT begins, and what a new cursor should then give.
pub data Round { lines: List<Text>, reply: Text, queries: List<Query> }

// What to draw for a round. To churn is to draw lines of every kind, some of which may be refused.
pub data Recipe { grows: Bool = false, churns: Bool = false, queries: Size = 0 }

// All of the queries come first, since the graph soon has too many paths for the model to list.
pub const growth: List<Recipe> =
  [Recipe { grows: true, queries: 8 }] + List.filled(4, Recipe { grows: true })

pub const churn: List<Recipe> = [Recipe { grows: true, churns: true, queries: 3 }]
  + List.filled(7, Recipe { churns: true, queries: 3 })

pub fn random_rounds(edit rng: Rng, style: Style, recipes: [Recipe]) -> List<Round> {
  var world = World {}, rounds = List<Round>()
  for recipe in recipes {
    var draft = World { ..world, history: [] }, reply: Text = "OK"
    if recipe.grows { draft.grow(edit rng, style) }
    if recipe.churns { reply = draft.churn(edit rng, style) }
    if reply == "OK" { world = draft }
    queries = List.filled_by(recipe.queries, _ => world.query(random_question(edit rng, style)))
    rounds.push(Round { lines: draft.history, reply, queries })
  }

  rounds
}

// Adds random lines to a transaction, and returns how the reply to its COMMIT begins.
fn World.churn(edit self, edit rng: Rng, style: Style) -> Text {
  var reply: Text = "OK"
  for _ in 0..=rng.below(12) {
    line = @random_line(edit rng, style)
    if @refusal(line) is some(code) {
      if rng.below(8) > 0 { continue }
      @history.push(line.spelling())
      if reply == "OK" { reply = "ERR {code}" }
    } else if line is not :link(_) or @link_ids().size < 7 {  // The model lists every path.
      @apply(line)
    }
  }

  reply
}

// ## The most selective part

// How many elements have the rarest of the filter's labels, or pass its tests of one property.
fn Filter.candidates(self, elements: [Element]) -> Int {
  by_label = @labels.map(label => elements.count(element => element.labels.has(label)))
  by_property = @checks.map(check => {
    together = @checks.filter(other => other.name == check.name)
    elements.count(element => together.all(other => other.passes(element)))
  })

  (by_label + by_property).min() else elements.size
}

// Each part that could be the start, as whether it's a leg, its position and its candidates.
fn World.parts(self, question: Question) -> List<(Bool, Int, Int)> {
  var parts = List<(Bool, Int, Int)>()
  for i, stop in question.stops {
    count = match stop.id {
      some(id) => if @has_node(id) { 1 } else { 0 }
      none => stop.filter.candidates(@node_ids().map(id => @node(id)))
    }

    parts.push((false, i, count))
  }

  for i, leg in question.legs {
    if leg.fewest == 0 { continue }
    parts.push((true, i, leg.filter.candidates(@link_ids().map(id => @link(id).element))))
  }

  parts
}

test "a search tries just the candidates of a part that has the fewest" (seed: u64) {
  style = each(Style.all)
  var rng = random.new(seed)
  for _ in 0..80 {
    growths = 1 + rng.below(4)
    world = random_world(edit rng, style, growths)
    question = random_question(edit rng, style)
    pattern = question.spelling()
    graph = graph_of(world.commands())

    var start = plans.best_start(graph, pattern_of(pattern)), tried = List<Size>()
    while start.scan.next_id(graph) is some(id) { tried.push(id) }
    parts = world.parts(question)
    expect parts.has((start.scan.kind is :edge, start.anchor, tried.size))
    expect (pattern, some(tried.size)) == (pattern, parts.map(part => part.2).min())
    expect Set.of(tried).size == tried.size
  }
}

// The proof that every match is returned once supposes this of the scan.
test "a scan gives each start that passes once" (seed: u64) {
  style = each(Style.all)
  var rng = random.new(seed)
  for _ in 0..80 {
    world = random_world(edit rng, style)
    question = random_question(edit rng, style)
    pattern = question.spelling()
    graph = graph_of(world.commands())
    var start = plans.best_start(graph, pattern_of(pattern)), tried = List<Int>()
    is_leg = start.scan.kind is :edge
    present = if is_leg { world.link_ids() } else { world.node_ids() }
    needed = present.filter(id => {
      if is_leg {
        return question.legs[start.anchor].filter.passes(world.link(id).element)
      }

      stop = question.stops[start.anchor]
      (stop.id is none or stop.id == id) and stop.filter.passes(world.node(id))
    })

    while not start.scan.is_empty() {
      id = start.scan.next_id(graph) else panic("the scan wasn't empty")
      tried.push(if is_leg { id } else { number_of(graph, id) })
    }

    expect (pattern, tried.filter(id => needed.has(id)).sorted()) == (pattern, needed)
    expect tried.all(id => present.has(id)) and Set.of(tried).size == tried.size
  }
}
