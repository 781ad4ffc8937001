// Sessions that commit at the same time.
import tasks
import server/scenarios { checkpoint, kill, start, write_bytes }
import ./client { commit, exists, fetch_all, paths_of, send, with_server }
import ./samples { add_star, projects, with_partners }

with scenarios

// Commits a node with many properties, and returns lines that clear it. They're quick to carry out,
// but count as large, since each is expected to remove all of the node's keys.
fn prepare_large_transaction() -> List<Text> {
  wide = "NODE (#wide \{{List.filled_by(2_001, i => "p{i}: 0").join(", ")}})"
  expect commit("writer", [wide]) == "OK"
  List.filled(100, Text("REPLACE (#wide)"))
}

test "when two sessions commit the same key at once, only one is saved" {
  with_server(() => {
    replies = simulate(only: [], () => tasks.map_index(2, i => {
      commit("writer-{i}", ["NODE (#own-{i})", "NODE (#shared)"])
    }))

    expect replies.sorted() == ["ERR exists there is already a node #shared", "OK"]
    for i, reply in replies { expect exists("#own-{i}") == (reply == "OK") }
  })
}

test "of two sessions that replace the same thing, the later commit wins" {
  with_partners(() => {
    for name in ["A", "B"] {
      expect send(name, "BEGIN\nREPLACE (#acme:{name})") == "OK\nOK"
    }

    (first, last) = each(("A", "B"), ("B", "A"))
    expect send(first, "COMMIT") == "OK" and send(last, "COMMIT") == "OK"
    expect send("reader", "GET #acme").contains("[\"{last}\"]")
  })
}

test "an edge and a DETACH of its end leave no edge there, whichever commits first" {
  with_partners(() => {
    expect send("linker", "BEGIN\nEDGE (#acme)-[:PARTNER]->(#mill)") == "OK\nOK"
    expect send("deleter", "BEGIN\nDELETE #mill DETACH") == "OK\nOK"
    if each(true, false) {
      expect send("deleter", "COMMIT") == "OK"
      expect send("linker", "COMMIT") == "ERR missing there is no node #mill"
    } else {
      expect send("linker", "COMMIT") == "OK" and send("deleter", "COMMIT") == "OK"
    }

    expect not exists("#mill") and not exists("2") and not exists("3")
  })
}

test "sessions that race to link, replace and delete a node leave no edge without its ends" {
  with_partners(() => {
    transactions: List<List<Text>> = [
      ["EDGE (#acme)-[:OWNS]->(#mill)"],
      ["DELETE 2", "DELETE #mill"],
      ["DELETE #mill DETACH", "NODE (#mill:New)"],
    ]
    expect send("reader", "MATCH {projects}") == "OK 1"
    replies =
      simulate(only: [], () => tasks.map_index(3, i => commit("writer-{i}", transactions[i])))
    expect fetch_all("reader", "1").size == 2

    // Each order of the three has its own ending.
    codes = replies.map(reply => reply.words().list().first_items(2).join(" "))
    ending = (codes.join(", ")[..], exists("#mill"), exists("3"))
    expect [
      ("OK, ERR attached, OK", true, false),
      ("OK, ERR missing, OK", true, false),
      ("OK, ERR missing, OK", true, true),
      ("ERR missing, OK, ERR missing", false, false),
    ].has(ending)
    expect paths_of("()-[]->()").size == if ending.2 { 3 } else { 2 }
  })
}

test "a large transaction and small ones that race with it are all saved" {
  set_time_limit(120s)
  with_server(() => {
    large = prepare_large_transaction()
    replies = simulate(only: [], () => tasks.map_index(3, i => {
      if i == 1 { commit("writer-1", large) } else { commit("writer-{i}", ["NODE (#own-{i})"]) }
    }))

    expect replies == ["OK", "OK", "OK"] and exists("#own-0") and exists("#own-2")
    expect send("reader", "GET #wide") == `OK {"key":"wide","labels":[],"properties":{}}`
  })
}

test "a large transaction waits out the server's first two seconds, and a small one doesn't" {
  with_server(() => {
    large = prepare_large_transaction()
    kill()
    start([])
    started = checkpoint().at
    expect send("large", "BEGIN\n{large.join("\n")}\nCOMMIT").lines().size == 1 + large.size
    expect commit("small", ["NODE (#own)"]) == "OK"
    expect checkpoint().at - started < 1_000

    expect write_bytes("large", "", 10s).bytes() == "OK\n"
    expect 2_000 <= checkpoint().at - started < 2_500
  })
}

test "readers that race with writers see whole transactions, each once" {
  with_server(() => {
    add_star(1)
    results = simulate(only: [], () => tasks.map_index(3, i => {
      edges: List<Text> = ["EDGE (#hub)-[:R]->(#s0)", "EDGE (#s0)-[:R]->(#hub)"]
      expect send("client-{i}", "BEGIN\n{edges.join("\n")}\nCOMMIT\nMATCH ()-[]->()")
        .ends_with("OK\nOK 1")
      expect commit("client-{i}", edges) == "OK"
      fetch_all("client-{i}", "2 5")
    }))

    // Each sees the star's edge and its own first pair, but not its own second pair.
    for paths in results {
      expect paths.size % 2 == 1 and 3 <= paths.size <= 11
      expect Set.of(paths).size == paths.size
    }
  })
}
