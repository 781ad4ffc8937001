// These tests run the real main on a simulated network, disk and clock.
import tasks
import server/scenarios {
  checkpoint, power_loss, close, send_sigterm, set_disk_fault, start, write_bytes,
}

with scenarios

fn with_server(scenario: fn()) { scenarios.run(main, settings: ["--port", "8090"], scenario) }

// Sends a request on the named connection, which stays open. Returns the reply, which is empty if
// there wasn't one.
fn send(connection: Str, request: Str) -> Text {
  write_bytes(connection, "{request}\n", 10s).bytes().utf8_lossy().trim_end()
}

// Sends a whole transaction without waiting for replies, and returns the reply to its COMMIT.
fn commit(connection: Str, additions: [Str]) -> Text {
  replies = send(connection, "BEGIN\n{additions.join("\n")}\nCOMMIT")
  replies.lines().get(additions.size + 1) else ""
}

fn exists(element: Str) -> Bool {
  reply = send("reader", "GET {element}")
  if not reply.starts_with("OK") and not reply.starts_with("ERR missing") { panic("no answer") }
  reply.starts_with("OK")
}

// ## Transactions

test "confirmed nodes and edges survive a power failure" {
  with_server(() => {
    expect commit("before", [
      `NODE (#acme:Company:Client {name: "Acme", staff: 40})`,
      "NODE (#bolt)",
      `EDGE (#acme)-[:PARTNER {active: true}]->(#bolt)`,
    ]) == "OK"
    power_loss()
    start([])
    expect send("after", "GET #acme")
      == `OK {"key":"acme","labels":["Company","Client"],"properties":{"name":"Acme","staff":40}}`
    expect send("after", "GET 0")
      == `OK {"from":"acme","to":"bolt","label":"PARTNER","properties":{"active":true}}`
    expect send("after", "GET #cog") == "ERR missing there is no node #cog"
    expect send("after", "GET 1") == "ERR missing there is no edge 1"
    expect commit("after", ["NODE (#acme)"]) == "ERR exists there is already a node #acme"
  })
}

test "a transaction shows nothing until it's committed, and nothing if it's dropped" {
  with_server(() => {
    for key in ["a", "b", "c"] { expect send(key, "BEGIN\nNODE (#{key})") == "OK\nOK" }
    expect not exists("#a")
    expect send("a", "COMMIT") == "OK"
    expect send("b", "ROLLBACK\nCOMMIT") == "OK\nERR state no transaction is open"
    close("c")
    expect send("c", "NODE (#c)") == "ERR state no transaction is open"
    expect exists("#a") and not exists("#b") and not exists("#c")
  })
}

test "one bad line keeps a whole transaction from being saved" {
  (bad_line, code) = each(
    ("NODE (#a)", "ERR exists"),
    ("EDGE (#a)-[:R]->(#nobody)", "ERR missing"),
    ("NODE oops", "ERR aborted"),
    ("EDGE oops", "ERR aborted"),
    ("BEGIN", "ERR aborted"),
  )
  with_server(() => {
    expect commit("writer", ["NODE (#a)", bad_line, "NODE (#b)"]).starts_with(code)
    expect not exists("#a") and not exists("#b")
    expect commit("writer", ["NODE (#a)", "GET #nobody"]) == "OK"
  })
}

test "a transaction that the disk has no room for leaves nothing" {
  with_server(() => {
    expect commit("writer", ["NODE (#a)"]) == "OK"
    set_disk_fault(:full)
    expect commit("writer", ["NODE (#b)"]).starts_with("ERR unavailable")
    expect not exists("#b")
    set_disk_fault(:ok)
    expect commit("writer", ["NODE (#b)"]) == "OK"
  })
}

test "when two sessions commit the same key at once, only one is saved" {
  with_server(() => {
    replies = simulate(only: [], () => tasks.map_index(2, i => {
      commit("writer-{i}", ["NODE (#own-{i})", "NODE (#shared)"])
    }))

    expect replies.sorted() == ["ERR exists there is already a node #shared", "OK"]
    for i, reply in replies { expect exists("#own-{i}") == (reply == "OK") }
  })
}

test "whatever fails, a transaction is saved whole or not at all, and a confirmed one is kept" {
  with_server(() => {
    reply = simulate(() => commit("writer", ["NODE (#a)", "NODE (#b)", "EDGE (#a)-[:R]->(#b)"]))
    was_saved = exists("#a")
    expect exists("#b") == was_saved and exists("0") == was_saved
    if reply == "OK" { expect was_saved }
    if reply.starts_with("ERR unavailable") { expect not was_saved }
  })
}

// ## Connections

test "a line that isn't a command closes the connection, and a mistake in a command doesn't" {
  with_server(() => {
    expect send("client", "NODE (#)") == "ERR syntax at column 8: expected a key"
    reply = write_bytes("client", "HELLO\nNODE (#acme)\n", 1s)
    expect reply.bytes() == "ERR unknown that isn't a command\n"
    expect reply.is_closed()
  })
}

test "a line that's too long closes the connection" {
  with_server(() => {
    reply = write_bytes("client", "NODE {" ".repeat(65_536)}\n", 1s)
    expect reply.bytes() == "ERR limit a line has at most 65536 bytes\n"
    expect reply.is_closed()
  })
}

test "a shutdown doesn't wait for an idle client" {
  with_server(() => {
    expect send("client", "BEGIN") == "OK"
    since = checkpoint()
    send_sigterm()
    expect since.exit_codes() == [0]
    elapsed_ms = checkpoint().at - since.at
    expect elapsed_ms < 1000
  })
}
