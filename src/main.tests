// These tests run the real main on a simulated network, disk and clock.
import random
import runtime
import tasks
import server/scenarios {
  becomes_true, checkpoint, count_files_containing, kill, power_loss, close, send_sigterm,
  set_disk_fault, start, wait, write_bytes, write_bytes_until,
}
import ./model

with scenarios

fn with_server(scenario: fn()) { scenarios.run(main, settings: ["--port", "8090"], scenario) }

// Sends a request on the named connection, which stays open. Returns the reply, which is empty if
// there wasn't one.
fn send(connection: Str, request: Str) -> Text {
  write_bytes(connection, "{request}\n", 10s).bytes().utf8_lossy().trim_end()
}

// Sends a whole transaction without waiting for replies, and returns the reply to its COMMIT.
fn commit(connection: Str, changes: [Text]) -> Text {
  request = "BEGIN\n{changes.map(line => "{line}\n").join("")}COMMIT\n"

  // On a slow disk, that reply comes well after the others.
  replies = write_bytes_until(connection, request, 1m, reply => {
    reply.bytes().count(byte => byte == '\n') == changes.size + 2
  })

  replies.bytes().utf8_lossy().lines().get(changes.size + 1) else ""
}

fn exists(element: Str) -> Bool {
  reply = send("reader", "GET {element}")
  if not reply.starts_with("OK") and not reply.starts_with("ERR missing") { panic("no answer") }
  reply.starts_with("OK")
}

// Whether a COMMIT's reply agrees with what happened. Only these two replies promise anything.
fn is_truthful(reply: Str, was_saved: Bool) -> Bool {
  if was_saved { not reply.starts_with("ERR unavailable") } else { reply != "OK" }
}

// Calls `interrupt` in the middle of the reader's `fetch`, whose reply has to be more than a
// connection holds unread. `get` is sent just before that fetch and just after it, so its replies
// can show that the interruption came between them. Returns all three replies.
fn interrupt_fetch(fetch: Str, get: Str, interrupt: fn()) -> Text {
  // The reader's own commit waits for the disk, so its fetch starts once it has stopped reading.
  // The unread reply then holds that fetch partway.
  set_disk_fault(:slow(1s))
  expect send("reader", "BEGIN\nNODE (#own)\nCOMMIT\n{get}\n{fetch}\n{get}") == "OK\nOK"
  set_disk_fault(:ok)
  wait(5s)
  interrupt()

  replies = write_bytes("reader", "", 10s).bytes().utf8_lossy()
  replies.strip_prefix("OK\n") else panic("the reader's own commit wasn't confirmed")
}

// ## Transactions

test "confirmed nodes and edges survive a power failure" {
  with_server(() => {
    expect commit("before", [
      `NODE (#acme:Company:Client {name: "Acme", staff: 40})`,
      "NODE (#bolt)",
      `EDGE (#acme)-[:PARTNER {active: true}]->(#bolt)`,
    ]) == "OK"
    power_loss()
    start([])
    expect send("after", "GET #acme")
      == `OK {"key":"acme","labels":["Company","Client"],"properties":{"name":"Acme","staff":40}}`
    expect send("after", "GET 0")
      == `OK {"from":"acme","to":"bolt","label":"PARTNER","properties":{"active":true}}`
    expect send("after", "GET #cog") == "ERR missing there is no node #cog"
    expect send("after", "GET 1") == "ERR missing there is no edge 1"
    expect commit("after", ["NODE (#acme)"]) == "ERR exists there is already a node #acme"
  })
}

test "the longest names and strings are saved, and can be searched for" {
  name = "n".repeat(128)
  filler = each(`\u0000`.repeat(10_000), "\u{10ffff}".repeat(16_000), "/".repeat(65_000))
  property = "\{{name}: \"{filler}\"}"
  with_server(() => {
    edge = "EDGE (#a)-[:{name} {property}]->(#{name})"
    expect commit("client", ["NODE (#a)", "NODE (#{name}:{name} {property})", edge]) == "OK"
    expect send("client", "MATCH ({property})") == "OK 1"
    expect fetch_all("client", "9").size == 1
  })
}

test "a transaction shows nothing until it's committed, and nothing if it's dropped" {
  with_server(() => {
    for key in ["a", "b", "c"] { expect send(key, "BEGIN\nNODE (#{key})") == "OK\nOK" }
    expect not exists("#a")
    expect send("a", "COMMIT") == "OK"
    expect send("b", "ROLLBACK\nCOMMIT") == "OK\nERR state no transaction is open"
    close("c")
    expect send("c", "NODE (#c)") == "ERR state no transaction is open"
    expect exists("#a") and not exists("#b") and not exists("#c")
  })
}

test "one bad line keeps a whole transaction from being saved" {
  (bad_line, code) = each(
    ("NODE (#a)", "ERR exists"),
    ("EDGE (#a)-[:R]->(#nobody)", "ERR missing"),
    ("REPLACE (#nobody)", "ERR missing"),
    (`REPLACE 0 {}`, "ERR missing"),
    ("DELETE 0", "ERR missing"),
    ("DELETE #b", "ERR missing"),
    ("DELETE #b DETACH", "ERR missing"),
    ("DELETE oops", "ERR aborted"),
    ("REPLACE oops", "ERR aborted"),
    ("NODE oops", "ERR aborted"),
    ("EDGE oops", "ERR aborted"),
    ("BEGIN", "ERR aborted"),
  )
  with_server(() => {
    expect commit("writer", ["NODE (#a)", bad_line, "NODE (#b)"]).starts_with(code)
    expect not exists("#a") and not exists("#b")
    expect commit("writer", ["NODE (#a)", "GET #nobody"]) == "OK"
  })
}

test "a COMMIT ends its transaction even if it's refused, unless it's mistyped" {
  with_server(() => {
    expect send("writer", "BEGIN\nNODE (#a)") == "OK\nOK"
    expect send("writer", each("COMMIT;", "ROLLBACK;")).starts_with("ERR syntax")
    expect not exists("#a")
    expect send("writer", "COMMIT") == "OK"
    expect exists("#a")

    expect commit("writer", ["NODE (#a)"]).starts_with("ERR exists")
    expect send("writer", "COMMIT") == "ERR state no transaction is open"
  })
}

test "a transaction that the disk has no room for leaves nothing" {
  with_server(() => {
    expect commit("writer", ["NODE (#a)"]) == "OK"
    set_disk_fault(:full)
    expect commit("writer", ["NODE (#b)"]).starts_with("ERR unavailable")
    expect not exists("#b")
    set_disk_fault(:ok)
    expect commit("writer", ["NODE (#b)"]) == "OK"
  })
}

test "when memory is full, a transaction is saved only if it does nothing but delete" {
  with_server(() => {
    expect commit("writer", [`NODE (#a {x: 1})`, "NODE (#b)", "EDGE (#a)-[:R]->(#a)"]) == "OK"
    runtime.simulate_memory_shortage(true)
    for line in [`REPLACE (#a {x: 2})`, `REPLACE 0 {}`, "NODE (#c)", "EDGE (#a)-[:R]->(#a)"] {
      expect commit("writer", ["DELETE #b", line]).starts_with("ERR unavailable")
    }

    expect commit("writer", ["DELETE #b", "DELETE 0"]) == "OK"
    runtime.simulate_memory_shortage(false)
    expect commit("writer", [`REPLACE (#a {x: 2})`]) == "OK"
  })
}

test "when two sessions commit the same key at once, only one is saved" {
  with_server(() => {
    replies = simulate(only: [], () => tasks.map_index(2, i => {
      commit("writer-{i}", ["NODE (#own-{i})", "NODE (#shared)"])
    }))

    expect replies.sorted() == ["ERR exists there is already a node #shared", "OK"]
    for i, reply in replies { expect exists("#own-{i}") == (reply == "OK") }
  })
}

test "whatever fails, a transaction is saved whole or not at all, and a confirmed one is kept" {
  with_server(() => {
    reply = simulate(() => commit("writer", ["NODE (#a)", "NODE (#b)", "EDGE (#a)-[:R]->(#b)"]))

    // If the writer was cut off, its save may still be under way, and could land between two GETs.
    // So look through one snapshot now, and make the separate reads once it has had time to end.
    expect send("reader", "MATCH ()-[*0..1]->()") == "OK 1"
    expect fetch_all("reader", "9").size is 0 | 3
    wait(1m)

    was_saved = exists("#a")
    expect exists("#b") == was_saved and exists("0") == was_saved
    expect is_truthful(reply, was_saved)
  })
}

// ## Cursors

// Commits a hub with this many spokes. Spoke i is reached by edge i.
fn add_star(spokes: Size) {
  var lines: List<Text> = ["NODE (#hub)"]
  for i in 0..spokes {
    lines += ["NODE (#s{i} \{rank: {i}})", "EDGE (#hub)-[:R]->(#s{i})"]
  }

  if commit("writer", lines) != "OK" { panic("the star wasn't saved") }
}

fn spoke(i: Int) -> Text { "PATH \{\"nodes\":[\"hub\",\"s{i}\"],\"edges\":[{i}]}" }

// Fetches from cursor 1 until it's done, and returns its PATH lines.
fn fetch_all(connection: Str, limits: Str) -> List<Text> {
  var paths = List<Text>()
  loop {
    for line in send(connection, "FETCH 1 {limits}").lines() {
      if line.starts_with("DONE") { return paths }
      if line.starts_with("PATH") {
        paths.push(line)
      } else if not line.starts_with("MORE") {
        panic("the fetch was refused")
      }
    }
  }
}

test "each fetch carries on where the last one stopped" {
  with_server(() => {
    add_star(3)
    expect send("reader", "MATCH (#hub)-[:R]->()") == "OK 1"
    expect send("reader", "FETCH 1 2") == "{spoke(0)}\n{spoke(1)}\nMORE 2 3"
    expect send("reader", "FETCH 1 2") == "{spoke(2)}\nDONE 1 2"
    expect send("reader", "FETCH 1") == "ERR missing this session has no open cursor 1"
  })
}

test "a fetch that uses up its allowance returns what it has, even if that's nothing" {
  with_server(() => {
    add_star(5)
    expect send("reader", `MATCH (#hub)-[:R]->({rank >= 3})`) == "OK 1"
    expect send("reader", "FETCH 1 10 3") == "MORE 0 3"
    expect send("reader", "FETCH 1 10 2") == "{spoke(3)}\nMORE 1 2"
    expect send("reader", "FETCH 1 10 9") == "{spoke(4)}\nDONE 1 2"
  })
}

test "a long page keeps exactly to its size and its allowance" {
  with_server(() => {
    add_star(1_000)
    expect send("reader", "MATCH (#hub)-[:R]->()") == "OK 1"
    all = List.filled_by(1_000, spoke)
    expect send("reader", "FETCH 1 870") == "{all[..870].join("\n")}\nMORE 870 871"
    expect send("reader", "FETCH 1 870 65") == "{all[870..935].join("\n")}\nMORE 65 65"
    expect fetch_all("reader", "64 64") == all[935..]
  })
}

test "a cursor doesn't see what's committed after MATCH, and a later cursor does" {
  with_server(() => {
    add_star(2)
    expect send("writer", "BEGIN\nNODE (#s2)\nEDGE (#hub)-[:R]->(#s2)") == "OK\nOK\nOK"
    expect send("early", "MATCH ()-[:R]->()") == "OK 1"
    expect send("writer", "COMMIT") == "OK"
    expect send("late", "MATCH ()-[:R]->()") == "OK 1"
    expect send("early", "FETCH 1 1") == "{spoke(0)}\nMORE 1 2"
    expect commit("writer", ["EDGE (#hub)-[:R]->(#s1)", "EDGE (#s1)-[:R]->(#s0)"]) == "OK"
    expect fetch_all("early", "1") == [spoke(1)]
    expect fetch_all("late", "1") == [spoke(0), spoke(1), spoke(2)]
  })
}

// Fetches one page, which has to keep to its limits and say what it holds. Returns whether it's the
// last.
fn fetch_page(cursor: Int, page_size: Int, allowance: Int, edit paths: List<Text>) -> Bool {
  reply = send("reader", "FETCH {cursor} {page_size} {allowance}")
  var lines = reply.lines()
  [ending, count, units] = (lines.pop() else "").words().list() else panic("a fetch got {reply}")
  work = units.to_int() else panic("a fetch got {reply}")
  expect count == "{lines.size}" and lines.size <= page_size and work <= allowance
  expect ending == "DONE" or (ending == "MORE" and (lines.size == page_size or work == allowance))
  for line in lines { paths.push(line) }
  ending == "DONE"
}

test "cursors that take turns with a writer each give the slow model's paths" (seed: u64) {
  var rng = random.new(seed)
  rounds = model.random_rounds(edit rng, each(model.Style.all), model.growth)
  queries = rounds[0].queries
  with_server(() => {
    expect commit("writer", rounds[0].lines) == "OK"
    for i, query in queries {
      expect send("reader", "MATCH {query.pattern}") == "OK {i + 1}"
    }

    var found = queries.map(_ => List<Text>()), committed = 1
    var unfinished = List.filled_by(found.size, i => i)
    while rng.choice(unfinished) is some(i) {
      if committed < rounds.size and rng.below(3) == 0 {
        expect commit("writer", rounds[committed].lines) == "OK"
        committed += 1
      }

      // The larger limits take several slices.
      most = [4, 40, 400][rng.below(3)]
      is_done = fetch_page(i + 1, 1 + rng.below(most), 1 + rng.below(2 * most), edit found[i])
      if is_done { unfinished.retain(other => other != i) }
    }

    for i, query in queries {
      expect (query.pattern, found[i].sorted()) == (query.pattern, query.paths)
    }
  })
}

fn long_key(i: Int) -> Text { "{"x".repeat(120)}{i}" }

// Their keys make a page of them several times what a connection holds unread. Ranks repeat, so
// later spokes fall all through an index of the earlier ones.
fn add_long_spokes(first: Int, end: Int) {
  var lines = List<Text>()
  for i in first..end {
    key = long_key(i)
    rank = "\{rank: {i % 100}}"
    lines += ["NODE (#{key} {rank})", "EDGE (#hub)-[:R {rank}]->(#{key})"]
  }

  if commit("writer", lines) != "OK" { panic("the spokes weren't saved") }
}

test "a commit in the middle of one long fetch doesn't show in it" {
  // These start from a key, every node, a range of nodes, every edge and a range of edges.
  pattern = each(
    "(#hub)-[]->()",
    "()-[*0..1]->()",
    `()-[]->({rank >= 0})`,
    "()-[]->()",
    `()-[{rank >= 0}]->()`,
  )

  // These delete some spokes, and move others to the far end of their index or out of it.
  removes = each(false, true)
  removals = List.filled_by(2_000, i => match i % 4 {
    0 => "DELETE #{long_key(i)} DETACH"
    1 => "DELETE {i + 1}"
    2 => "REPLACE (#{long_key(i)} \{rank: {50 - i % 100}})"
    else => "REPLACE {i + 1} \{rank: {50 - i % 100}}"
  })

  with_server(() => {
    expect commit("writer", ["NODE (#hub)", "EDGE (#hub)-[:R]->(#hub)"]) == "OK"
    add_long_spokes(0, 2_000)
    expect send("reader", "MATCH {pattern}\nMATCH {pattern}") == "OK 1\nOK 2"
    undisturbed = send("reader", "FETCH 1 10000 100000")
    expect undisturbed.size > 250_000 and undisturbed.contains("DONE")

    replies = interrupt_fetch("FETCH 2 10000 100000", "GET 2100", () => {
      add_long_spokes(2_000, 2_100)
      if removes { expect commit("writer", removals) == "OK" }
    })

    (rest, last_line) = replies.trim_end().cut_last('\n')
    expect rest == "ERR missing there is no edge 2100\n{undisturbed}"
    expect last_line is some(line) and line.starts_with("OK \{")
  })
}

test "readers that race with writers see whole transactions, each once" {
  with_server(() => {
    add_star(1)
    results = simulate(only: [], () => tasks.map_index(3, i => {
      edges: List<Text> = ["EDGE (#hub)-[:R]->(#s0)", "EDGE (#s0)-[:R]->(#hub)"]
      expect send("client-{i}", "BEGIN\n{edges.join("\n")}\nCOMMIT\nMATCH ()-[]->()")
        .ends_with("OK\nOK 1")
      expect commit("client-{i}", edges) == "OK"
      fetch_all("client-{i}", "2 5")
    }))

    // Each sees the star's edge and its own first pair, but not its own second pair.
    for paths in results {
      expect paths.size % 2 == 1 and 3 <= paths.size <= 11
      expect Set.of(paths).size == paths.size
    }
  })
}

test "a session's cursors are its own, and it can have only so many" {
  with_server(() => {
    for id in 1..=32 { expect send("owner", "MATCH ()") == "OK {id}" }
    expect send("owner", "MATCH ()") == "ERR limit a session has at most 32 open cursors"
    expect send("other", each("FETCH 1", "CLOSE 1")).starts_with("ERR missing")
    expect send("owner", "CLOSE 1\nMATCH ()\nFETCH 2\nMATCH ()") == "OK\nOK 33\nDONE 0 0\nOK 34"
  })
}

// ## Replacing and deleting

fn with_partners(scenario: fn()) {
  with_server(() => {
    expect commit("writer", [
      "NODE (#acme:Company)",
      "NODE (#bolt:Company)",
      `NODE (#dam:Project {name: "High Dam", budget: 900})`,
      `NODE (#mill:Project {budget: 200})`,
      `EDGE (#acme)-[:PARTNER {since: 2019}]->(#bolt)`,
      "EDGE (#bolt)-[:PARTNER]->(#dam)",
      "EDGE (#mill)-[:PARTNER]->(#dam)",
    ]) == "OK"
    scenario()
  })
}

const projects = `(#acme)-[:PARTNER*2..4]-(:Project {budget >= 100})`
const path_to_mill = `PATH {"nodes":["acme","bolt","dam","mill"],"edges":[0,1,2]}`

fn paths_of(pattern: Str) -> List<Text> { paths_in_order(pattern).sorted() }

// The PATH lines of a new cursor.
fn paths_in_order(pattern: Str) -> List<Text> {
  expect send("searcher", "MATCH {pattern}") == "OK 1"
  paths = fetch_all("searcher", "100")
  close("searcher")
  paths
}

test "REPLACE leaves just the new labels and properties, and they survive a power failure" {
  with_partners(() => {
    changes: List<Text> = [`REPLACE (#dam:Project:Closed {budget: 50})`, `REPLACE 0 {until: 2026}`]
    expect commit("writer", changes) == "OK"
    if each(false, true) {
      power_loss()
      start([])
    }

    expect send("reader", "GET #dam")
      == `OK {"key":"dam","labels":["Project","Closed"],"properties":{"budget":50}}`
    expect send("reader", "GET 0")
      == `OK {"from":"acme","to":"bolt","label":"PARTNER","properties":{"until":2026}}`
    expect paths_of(projects) == [path_to_mill]
    expect paths_of(`()-[{since: 2019}]->()`).is_empty()
  })
}

test "a REPLACE that only reorders labels and properties is saved too" {
  with_server(() => {
    expect commit("writer", [`NODE (#a:A:B {x: 1, y: 2})`]) == "OK"
    expect commit("writer", [`REPLACE (#a:B:A {y: 2, x: 1})`]) == "OK"
    power_loss()
    start([])
    expect send("reader", "GET #a")
      == `OK {"key":"a","labels":["B","A"],"properties":{"y":2,"x":1}}`
  })
}

test "of two sessions that replace the same thing, the later commit wins" {
  with_partners(() => {
    for name in ["A", "B"] {
      expect send(name, "BEGIN\nREPLACE (#acme:{name})") == "OK\nOK"
    }

    (first, last) = each(("A", "B"), ("B", "A"))
    expect send(first, "COMMIT") == "OK" and send(last, "COMMIT") == "OK"
    expect send("reader", "GET #acme").contains("[\"{last}\"]")
  })
}

test "an edge's number is used up, even if the edge is deleted at once and the server restarts" {
  with_partners(() => {
    edge = "EDGE (#acme)-[:OWNS]->(#mill)"
    expect commit("writer", ["DELETE 2"]) == "OK"
    expect commit("writer", [edge, `REPLACE 3 {x: 1}`, "DELETE 3"]) == "OK"
    expect commit("writer", [edge, "DELETE 2"]) == "ERR missing there is no edge 2"
    power_loss()
    start([])
    expect commit("after", [edge]) == "OK"
    expect ["0", "1", "2", "3", "4", "5"].filter(id => exists(id)) == ["0", "1", "4"]
    expect paths_of("()-[]->(#mill)") == [`PATH {"nodes":["acme","mill"],"edges":[4]}`]
    expect paths_of("()-[]->()").size == 3
  })
}

test "REPLACE and DELETE need a transaction, and spoil it if they're refused" {
  with_partners(() => {
    expect send("writer", each("DELETE 0", `REPLACE 0 {}`)).starts_with("ERR state")
    expect send("writer", "BEGIN\nDELETE 0") == "OK\nOK"
    expect send("writer", each("REPLACE 1", "DELETE 1 DETACH")).starts_with("ERR syntax")
    expect send("writer", "COMMIT").starts_with("ERR aborted")
    expect exists("0")
  })
}

test "the first line to fail gives the reply, and a node with an edge isn't deleted" {
  with_partners(() => {
    expect send("writer", "BEGIN\nREPLACE (#acme)\nDELETE #mill\nDELETE 9\nCOMMIT")
      == "OK\nOK\nOK\nOK\nERR attached node #mill still has an edge"
    expect send("reader", "GET #acme").contains("Company")
    expect commit("writer", ["DELETE #dam"]).starts_with("ERR attached")  // Its edges lead in.

    expect commit("writer", ["DELETE 2", "DELETE #mill"]) == "OK"
    expect not exists("#mill")
    for line in ["DELETE 2", "REPLACE (#mill)", "DELETE #mill"] {
      expect commit("writer", [line]).starts_with("ERR missing")
    }
  })
}

test "DETACH takes every edge at a node, and a new node with its key has nothing of the old one" {
  with_partners(() => {
    changes: List<Text> = [
      "EDGE (#dam)-[:OWNS]->(#dam)",
      "DELETE #dam DETACH",
      "NODE (#dam:Project)",
    ]
    expect commit("writer", changes) == "OK"
    kill()
    start([])
    expect commit("after", ["EDGE (#acme)-[:PARTNER]->(#dam)"]) == "OK"
    expect not exists("1") and not exists("2") and not exists("3")
    expect send("reader", "GET #dam") == `OK {"key":"dam","labels":["Project"],"properties":{}}`
    expect paths_of("()-[]->()")
      == [`PATH {"nodes":["acme","bolt"],"edges":[0]}`, `PATH {"nodes":["acme","dam"],"edges":[4]}`]
  })
}

test "an open cursor judges by the old values, and goes through what has been deleted" {
  with_partners(() => {
    funded = `(:Project {budget >= 100})`
    expect send("reader", "MATCH {projects}\nMATCH {funded}") == "OK 1\nOK 2"
    expect send("reader", "FETCH 1 1").lines()[0]
      == `PATH {"nodes":["acme","bolt","dam"],"edges":[0,1]}`
    expect commit(each("writer", "reader"), [
      "DELETE #bolt DETACH",
      `REPLACE (#mill:Project {budget: 5})`,
      `REPLACE (#dam:Project {budget: 1000})`,
      `REPLACE (#acme:Project {budget: 100})`,
    ]) == "OK"

    var first = List<Text>(), second = List<Text>()
    while not fetch_page(1, 100, 1, edit first) {}
    while not fetch_page(2, 100, 1, edit second) {}
    expect first == [path_to_mill]
    expect second.sorted() == [lone("dam"), lone("mill")]
    expect paths_of(funded) == [lone("acme"), lone("dam")]
    expect paths_of(projects).is_empty()
  })
}

fn lone(key: Str) -> Text { "PATH \{\"nodes\":[\"{key}\"],\"edges\":[]}" }

test "an edge and a DETACH of its end leave no edge there, whichever commits first" {
  with_partners(() => {
    expect send("linker", "BEGIN\nEDGE (#acme)-[:PARTNER]->(#mill)") == "OK\nOK"
    expect send("deleter", "BEGIN\nDELETE #mill DETACH") == "OK\nOK"
    if each(true, false) {
      expect send("deleter", "COMMIT") == "OK"
      expect send("linker", "COMMIT") == "ERR missing there is no node #mill"
    } else {
      expect send("linker", "COMMIT") == "OK" and send("deleter", "COMMIT") == "OK"
    }

    expect not exists("#mill") and not exists("2") and not exists("3")
  })
}

// A cursor that's under way, and the paths that one opened with it gave before any other commit.
data Reading { cursor: Int, undisturbed: List<Text>, found: List<Text> = [], is_done: Bool = false }

test "through any commits, a cursor gives the slow model's paths in an unchanged order" (
  seed: u64,
) {
  var rng = random.new(seed)
  rounds = model.random_rounds(edit rng, each(model.Style.all), model.churn)
  with_server(() => {
    var readings = List<Reading>()
    for round in rounds {
      writer = if rng.below(4) == 0 { "reader" } else { "writer" }
      expect commit(writer, round.lines).starts_with(round.reply)
      for query in round.queries {
        cursor = readings.size + 1
        expect send("reader", "MATCH {query.pattern}") == "OK {cursor}"
        undisturbed = paths_in_order(query.pattern)
        expect (query.pattern, undisturbed.sorted()) == (query.pattern, query.paths)
        readings.push(Reading { cursor, undisturbed })
      }

      for edit reading in readings {
        if reading.is_done or rng.below(2) == 0 { continue }
        reading.is_done =
          fetch_page(reading.cursor, 1 + rng.below(4), 1 + rng.below(8), edit reading.found)
      }
    }

    for edit reading in readings {
      while not reading.is_done {
        reading.is_done = fetch_page(reading.cursor, 100, 1_000, edit reading.found)
      }

      expect reading.found == reading.undisturbed
    }

    // A restart brings back nothing that was removed.
    power_loss()
    start([])
    for query in rounds[rounds.size - 1].queries { expect paths_of(query.pattern) == query.paths }
  })
}

test "sessions that race to link, replace and delete a node leave no edge without its ends" {
  with_partners(() => {
    transactions: List<List<Text>> = [
      ["EDGE (#acme)-[:OWNS]->(#mill)"],
      ["DELETE 2", "DELETE #mill"],
      ["DELETE #mill DETACH", "NODE (#mill:New)"],
    ]
    expect send("reader", "MATCH {projects}") == "OK 1"
    replies =
      simulate(only: [], () => tasks.map_index(3, i => commit("writer-{i}", transactions[i])))
    expect fetch_all("reader", "1").size == 2

    // Each order of the three has its own ending.
    codes = replies.map(reply => reply.words().list().first_items(2).join(" "))
    ending = (codes.join(", ")[..], exists("#mill"), exists("3"))
    expect [
      ("OK, ERR attached, OK", true, false),
      ("OK, ERR missing, OK", true, false),
      ("OK, ERR missing, OK", true, true),
      ("ERR missing, OK, ERR missing", false, false),
    ].has(ending)
    expect paths_of("()-[]->()").size == if ending.2 { 3 } else { 2 }
  })
}

test "a slow transaction and small ones that race with it are all saved" {
  set_time_limit(120s)
  with_server(() => {
    wide = "NODE (#wide \{{List.filled_by(2_001, i => "p{i}: 0").join(", ")}})"
    expect commit("writer", [wide]) == "OK"

    // Each of these lines is expected to remove all of the node's keys.
    slow = List.filled(100, Text("REPLACE (#wide)"))
    replies = simulate(only: [], () => tasks.map_index(3, i => {
      if i == 1 { commit("writer-1", slow) } else { commit("writer-{i}", ["NODE (#own-{i})"]) }
    }))

    expect replies == ["OK", "OK", "OK"] and exists("#own-0") and exists("#own-2")
    expect send("reader", "GET #wide") == `OK {"key":"wide","labels":[],"properties":{}}`
  })
}

test "whatever fails, a transaction that removes things is saved whole or not at all" {
  with_partners(() => {
    changes: List<Text> = ["DELETE #dam DETACH", "REPLACE (#acme)", `REPLACE 0 {}`]
    reply = simulate(() => commit("writer", changes))
    wait(1m)  // A save whose writer was cut off may still be under way.
    power_loss()
    start([])

    was_saved = not exists("#dam")
    expect exists("1") != was_saved and exists("2") != was_saved
    expect send("reader", "GET #acme").contains("Company") != was_saved
    expect send("reader", "GET 0").contains("since") != was_saved
    expect is_truthful(reply, was_saved)

    expect commit("after", ["EDGE (#acme)-[:OWNS]->(#mill)"]) == "OK"
    expect send("reader", "GET 3").contains("OWNS")
  })
}

test "once most of the graph has been deleted, a restart doesn't have to read it" {
  with_server(() => {
    add_star(1_000)
    expect count_files_containing("s999") > 0
    removals = List.filled_by(999, i => "DELETE #s{i + 1} DETACH")
    expect commit("writer", removals) == "OK"
    expect becomes_true(1s, () => count_files_containing("s999") == 0)

    power_loss()
    start([])
    expect commit("after", ["EDGE (#hub)-[:R]->(#s0)"]) == "OK"
    expect paths_of("()-[]->()") == [spoke(0), `PATH {"nodes":["hub","s0"],"edges":[1000]}`]
  })
}

test "whatever fails while the files are rewritten, a deletion is saved whole or not at all" {
  set_time_limit(120s)
  with_server(() => {
    edges = List.filled(1_100, Text("EDGE (#hub)-[:R]->(#s0)"))
    expect commit("writer", [Text("NODE (#hub)"), "NODE (#s0)"] + edges) == "OK"
    reply = simulate(() => commit("writer", ["DELETE #hub DETACH"]))
    wait(1m)  // A save whose writer was cut off may still be under way.
    power_loss()
    start([])

    was_saved = not exists("#hub")
    expect exists("#s0") and exists("0") != was_saved and exists("1099") != was_saved
    expect is_truthful(reply, was_saved)
    expect commit("after", ["EDGE (#s0)-[:R]->(#s0)"]) == "OK" and exists("1100")
  })
}

// ## Full paths

const acme = `{"key":"acme","labels":["Company"],"properties":{}}`
const bolt = `{"key":"bolt","labels":["Company"],"properties":{}}`
const dam = `{"key":"dam","labels":["Project"],"properties":{"name":"High Dam","budget":900}}`

const acme_to_bolt =
  `{"number":0,"from":"acme","to":"bolt","label":"PARTNER","properties":{"since":2019}}`

const bolt_to_dam = `{"number":1,"from":"bolt","to":"dam","label":"PARTNER","properties":{}}`

fn full_path(nodes: [Text], edges: [Text]) -> Text {
  "PATH \{\"nodes\":[{nodes.join(",")}],\"edges\":[{edges.join(",")}]}"
}

test "a full path shows a node as GET does" {
  with_partners(() => {
    expect send("reader", "MATCH (#dam)") == "OK 1"
    expect send("reader", "FETCH 1 FULL") == "{full_path([dam], [])}\nDONE 1 2"
    expect send("reader", "GET #dam") == "OK {dam}"
  })
}

test "an edge in a full path has its number and its own ends, even if it's followed backward" {
  with_partners(() => {
    expect send("reader", "MATCH (#bolt)<-[]-()") == "OK 1"
    expect send("reader", "fetch 1 10 full")
      == "{full_path([bolt, acme], [acme_to_bolt])}\nDONE 1 3"
  })
}

test "FULL applies to just one fetch" {
  with_partners(() => {
    expect send("reader", "MATCH {projects}") == "OK 1"
    expect send("reader", "FETCH 1 10 4 FULL")
      == "{full_path([acme, bolt, dam], [acme_to_bolt, bolt_to_dam])}\nMORE 1 4"
    expect send("reader", "FETCH 1") == "{path_to_mill}\nDONE 1 4"
  })
}

test "a node that comes twice in a full path is whole both times" {
  with_partners(() => {
    expect commit("writer", [
      `NODE (#kiln:Project:Closed {note: "a \"b\"\n", open: false})`,
      `EDGE (#kiln)-[:OWNS {share: -1}]->(#kiln)`,
    ]) == "OK"
    kiln =
      `{"key":"kiln","labels":["Project","Closed"],"properties":{"note":"a \"b\"\n","open":false}}`
    owns = `{"number":3,"from":"kiln","to":"kiln","label":"OWNS","properties":{"share":-1}}`
    expect send("reader", "MATCH (#kiln)-[]-()") == "OK 1"
    expect send("reader", "FETCH 1 FULL") == "{full_path([kiln, kiln], [owns])}\nDONE 1 3"
  })
}

test "a fetch with FULL in the wrong place is refused, and doesn't move the cursor" {
  with_partners(() => {
    expect send("reader", "MATCH (#dam)") == "OK 1"
    for rest in ["FULL", "1 FULL 10", "1 FULL FULL", "1 10 4 ALL", "1 0 FULL"] {
      expect send("reader", "FETCH {rest}").starts_with("ERR syntax")
    }

    expect send("reader", "FETCH 2 FULL").starts_with("ERR missing")
    expect send("reader", "FETCH 1") == "{lone("dam")}\nDONE 1 2"
  })
}

test "a full path shows what has since been replaced or deleted as it was at the MATCH" {
  with_partners(() => {
    expect send("reader", "MATCH {projects}") == "OK 1"
    expect commit(each("writer", "reader"), [
      `REPLACE (#dam:Closed {budget: 5})`,
      `REPLACE 0 {until: 2026}`,
      "DELETE #bolt DETACH",
      "NODE (#bolt:New)",
      "DELETE #acme",
    ]) == "OK"
    expect send("reader", "FETCH 1 10 4 FULL")
      == "{full_path([acme, bolt, dam], [acme_to_bolt, bolt_to_dam])}\nMORE 1 4"
  })
}

// Fetches a page of this cursor on two connections, one of which mostly asks for FULL. Returns
// whether it's the last.
fn compare_page(cursor: Int, query: model.Query, edit rng: random.Rng) -> Bool {
  most = [4, 40, 400][rng.below(3)]  // The larger limits take several slices.
  request = "FETCH {cursor} {1 + rng.below(most)} {1 + rng.below(2 * most)}"
  plain = send("plain", request)
  var lines = plain.lines()
  ending = lines.pop() else panic("the fetch got no reply")
  expect ending.starts_with("MORE") or ending.starts_with("DONE")
  if rng.below(4) == 0 {
    expect send("mixed", request) == plain
  } else {
    paths = lines.map(line => query.full_lines.get(line) else panic("the model has no {line}"))
    expect send("mixed", "{request} FULL") == (paths + [Text(ending)]).join("\n")
  }

  ending.starts_with("DONE")
}

test "through any commits, FULL gives the same pages, with the slow model's nodes and edges" (
  seed: u64,
) {
  var rng = random.new(seed)
  rounds = model.random_rounds(edit rng, each(model.Style.all), model.churn)
  with_server(() => {
    var queries = List<model.Query>(), unfinished = List<Int>()
    for round in rounds {
      expect commit("writer", round.lines).starts_with(round.reply)
      for query in round.queries {
        queries.push(query)
        unfinished.push(queries.size)
        for connection in ["plain", "mixed"] {
          expect send(connection, "MATCH {query.pattern}") == "OK {queries.size}"
        }
      }

      unfinished.retain(id => rng.below(2) == 0 or not compare_page(id, queries[id - 1], edit rng))
    }

    for id in unfinished {
      while not compare_page(id, queries[id - 1], edit rng) {}
    }
  })
}

fn long_text(i: Int) -> Text { "{i}".pad_end(60_000, '.') }

// Commits n0 to n100, each with a long string and an edge to the next. Returns the full path
// through them all, which is far more than a connection holds unread.
fn add_long_chain() -> Text {
  nodes = List.filled_by(101, i => "NODE (#n{i} \{text: \"{long_text(i)}\"})")
  edges = List.filled_by(100, i => "EDGE (#n{i})-[:R]->(#n{i + 1})")
  for batch in (nodes + edges).chunks(10) { expect commit("writer", batch) == "OK" }

  node_objects = List.filled_by(101, i => {
    "\{\"key\":\"n{i}\",\"labels\":[],\"properties\":\{\"text\":\"{long_text(i)}\"}}"
  })

  edge_objects = List.filled_by(100, i => {
    "\{\"number\":{i},\"from\":\"n{i}\",\"to\":\"n{i + 1}\",\"label\":\"R\",\"properties\":\{}}"
  })

  full_path(node_objects, edge_objects)
}

test "a full path is one line, however long" {
  with_server(() => {
    path = add_long_chain()
    expect send("reader", "MATCH (#n0)-[*100]->()") == "OK 1"
    expect send("reader", "FETCH 1 FULL") == "{path}\nDONE 1 102"
  })
}

test "a commit in the middle of one full path doesn't show in it" {
  with_server(() => {
    path = add_long_chain()
    expect send("reader", "MATCH (#n0)-[*100]->()") == "OK 1"

    replies = interrupt_fetch("FETCH 1 FULL", "GET 99", () => {
      changes: List<Text> = ["REPLACE (#n99)", `REPLACE 98 {x: 1}`, "DELETE #n100 DETACH"]
      expect commit("writer", changes) == "OK"
    })

    before = `OK {"from":"n99","to":"n100","label":"R","properties":{}}`
    expect replies == "{before}\n{path}\nDONE 1 102\nERR missing there is no edge 99\n"
  })
}

// ## Connections

test "a line that isn't a command closes the connection, and a mistake in a command doesn't" {
  with_server(() => {
    expect send("client", "NODE (#)") == "ERR syntax at column 8: expected a key"
    reply = write_bytes("client", "HELLO\nNODE (#acme)\n", 1s)
    expect reply.bytes() == "ERR unknown that isn't a command\n"
    expect reply.is_closed()
  })
}

test "a line that's too long closes the connection" {
  with_server(() => {
    reply = write_bytes("client", "NODE {" ".repeat(65_536)}\n", 1s)
    expect reply.bytes() == "ERR limit a line has at most 65536 bytes\n"
    expect reply.is_closed()
  })
}

test "a shutdown doesn't wait for an idle client" {
  with_server(() => {
    expect send("client", "BEGIN") == "OK"
    since = checkpoint()
    send_sigterm()
    expect since.exit_codes() == [0]
    elapsed_ms = checkpoint().at - since.at
    expect elapsed_ms < 1000
  })
}
