// Stops the built server just after it has restarted and been sent a large transaction. The reply
// has to come, and to say whether the transaction was saved.
import tasks
import ./support/clients { ask, commit, commit_in_batches, read_line, with_client }
import ./support/servers { start_server, stop_server }

fn main() {
  first = start_server(megabytes: 256)
  with_client(client => {
    commit(edit client, [
      "NODE (#a)",
      "NODE (#b)",
      "NODE (#c)",
      "NODE (#d:End)",
      "EDGE (#a)-[:R]->(#b)",
      "EDGE (#a)-[:R]->(#b)",
      "EDGE (#b)-[:R]->(#c)",
      "EDGE (#b)-[:R]->(#d)",
    ])
    commit_in_batches(edit client, List.filled(50_000, Text("EDGE (#c)-[:R]->(#c)")), 10_000)
  })

  stop_server(first)

  second = start_server(megabytes: 256)
  var reply = ""
  with_client(client => {
    client.send("BEGIN\nDELETE #c DETACH\nCOMMIT\n")
    for _ in 0..2 {
      if read_line(edit client) != "OK" { panic("a line was refused") }
    }

    _ = tasks.sleep(100ms)
    stop_server(second)
    reply = read_line(edit client)
  })

  if reply != "OK" and not reply.starts_with("ERR unavailable") { panic("the COMMIT got {reply}") }

  third = start_server(megabytes: 256)
  expected = if reply == "OK" { "ERR missing" } else { "OK" }
  for element in ["#c", "2", "50003"] {
    if not ask("GET {element}").starts_with(expected) { panic("{element} belies {reply}") }
  }

  stop_server(third)
}
