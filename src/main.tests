// These tests run the real main on a simulated network, disk and clock.
import tasks
import server/scenarios { checkpoint, power_loss, send_sigterm, start, write_bytes }

with scenarios

fn with_server(scenario: fn()) { scenarios.run(main, settings: ["--port", "8090"], scenario) }

// Sends a request on the named connection, which stays open. Returns the reply, which is empty if
// there wasn't one.
fn send(connection: Str, request: Str) -> Text {
  write_bytes(connection, "{request}\n", 10s).bytes().utf8_lossy().trim_end()
}

test "confirmed nodes and edges survive a power failure" {
  with_server(() => {
    expect send("before", `NODE (#acme:Company:Client {name: "Acme", staff: 40})`) == "OK"
    expect send("before", "NODE (#bolt)") == "OK"
    expect send("before", `EDGE (#acme)-[:PARTNER {active: true}]->(#bolt)`) == "OK"
    power_loss()
    start([])
    expect send("after", "GET #acme")
      == `OK {"key":"acme","labels":["Company","Client"],"properties":{"name":"Acme","staff":40}}`
    expect send("after", "GET 0")
      == `OK {"from":"acme","to":"bolt","label":"PARTNER","properties":{"active":true}}`
    expect send("after", "GET #cog") == "ERR missing there is no node #cog"
    expect send("after", "GET 1") == "ERR missing there is no edge 1"
    expect send("after", "NODE (#acme)") == "ERR exists there is already a node #acme"
  })
}

// ## Connections

test "a line that isn't a command closes the connection, and a mistake in a command doesn't" {
  with_server(() => {
    expect send("client", "NODE (#)") == "ERR syntax at column 8: expected a key"
    reply = write_bytes("client", "HELLO\nNODE (#acme)\n", 1s)
    expect reply.bytes() == "ERR unknown that isn't a command\n"
    expect reply.is_closed()
  })
}

test "a line that's too long closes the connection" {
  with_server(() => {
    reply = write_bytes("client", "NODE {" ".repeat(65_536)}\n", 1s)
    expect reply.bytes() == "ERR limit a line has at most 65536 bytes\n"
    expect reply.is_closed()
  })
}

test "a shutdown doesn't wait for an idle client" {
  with_server(() => {
    expect send("client", "NODE (#acme)") == "OK"
    since = checkpoint()
    send_sigterm()
    expect since.exit_codes() == [0]
    elapsed_ms = checkpoint().at - since.at
    expect elapsed_ms < 1000
  })
}
