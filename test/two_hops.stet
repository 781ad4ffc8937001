// Runs two-hop patterns through a node with 25,000 edges, written both ways, and counts their work.
import server/listener { Connection }
import ./support/clients {
  commit, commit_in_batches, expect_reply, fetch_exactly, fetch_rest, with_client,
}
import ./support/servers { on_empty_server }

const staff = 20_000
const products = 5_000
const most_work = 100_000

fn main() {
  on_empty_server(_ => with_client(client => {
    add_company(edit client)
    expect_both_ways("Product", [7, 8], products)
    pair_the_bosses(edit client)
    recall_products(edit client)
  }))
}

fn numbers_below(end: Size) -> List<Int> { List.filled_by(end, i => i) }

fn add_company(edit client: Connection) {
  var lines: List<Text> = ["NODE (#acme)"]
  for i in 0..staff {
    lines.push("NODE (#e{i}:Person{if i is 7 | 8 { ":Boss" } else { "" }})")
  }

  for i in 0..staff { lines.push("EDGE (#e{i})-[:WORKS_AT]->(#acme)") }
  for i in 0..products { lines.push("NODE (#p{i}:Product)") }
  for i in 0..products { lines.push("EDGE (#acme)-[:SELLS]->(#p{i})") }
  commit_in_batches(edit client, lines, 10_000)
}

fn path(first: Str, first_edge: Int, last_edge: Int, last: Str) -> Text {
  "PATH \{\"nodes\":[\"{first}\",\"acme\",\"{last}\"],\"edges\":[{first_edge},{last_edge}]}"
}

// The paths from each of these bosses to each of the first products, or their reverses.
fn paths_between(bosses: [Int], product_count: Size, is_reversed: Bool = false) -> List<Text> {
  bosses.flat_map(boss => List.filled_by(product_count, product => {
    if is_reversed {
      path("p{product}", staff + product, boss, "e{boss}")
    } else {
      path("e{boss}", boss, staff + product, "p{product}")
    }
  }))
}

// The rest of cursor 1 has to be just these paths, for little work.
fn expect_rest(edit client: Connection, limits: Str, expected: [Text]) {
  paths = fetch_rest(edit client, limits, most_work)
  if paths != Set.of(expected) { panic("the {paths.size} paths aren't the right ones") }
}

fn expect_search(pattern: Str, limits: Str, expected: [Text]) {
  with_client(client => {
    expect_reply(edit client, "MATCH {pattern}", "OK 1")
    expect_rest(edit client, limits, expected)
  })
}

fn expect_both_ways(label: Str, bosses: [Int], product_count: Size) {
  for limits in ["", "10000 100000"] {
    expect_search(
      "(:Boss)-[:WORKS_AT]->(#acme)-[:SELLS]->(:{label})",
      limits,
      paths_between(bosses, product_count),
    )
    expect_search(
      "(:{label})<-[:SELLS]-(#acme)<-[:WORKS_AT]-(:Boss)",
      limits,
      paths_between(bosses, product_count, is_reversed: true),
    )
  }
}

// Both halves have the same two matches, but no path may use an edge twice.
fn pair_the_bosses(edit client: Connection) {
  expect_reply(edit client, "MATCH (:Boss)-[:WORKS_AT]->(#acme)<-[:WORKS_AT]-(:Boss)", "OK 1")
  expect_rest(edit client, "1 7", [path("e7", 7, 8, "e8"), path("e8", 8, 7, "e7")])
}

// Now most of the edges on both sides are dead ends.
fn recall_products(edit writer: Connection) {
  bosses = numbers_below(100)
  commit(edit writer, bosses.flat_map(i => [
    "REPLACE (#e{i}:Person:Boss)",
    "REPLACE (#p{i}:Product:Recalled)",
  ]))
  expect_both_ways("Recalled", bosses, 100)

  with_client(reader => {
    expect_reply(edit reader, "MATCH (:Boss)-[:WORKS_AT]->(#acme)-[:SELLS]->(:Recalled)", "OK 1")
    first_page = Set.of(fetch_exactly(edit reader, 1, 150))

    commit(edit writer, ["DELETE #e7 DETACH", "REPLACE (#e500:Person:Boss)"])
    rest = paths_between(bosses, 100).filter(line => not first_page.has(line))
    if rest.size != 10_000 - 150 { panic("the first page was wrong") }
    expect_rest(edit reader, "", rest)
  })

  expect_both_ways("Recalled", bosses.filter(boss => boss != 7) + [500], 100)
}
