// Detaches two million edges, which takes minutes, as soon as the server has restarted.
//
// Run it in an empty folder, with the built program's path in PROGRAM and a free port in PORT.
import ../test/support/clients { commit, expect_reply, with_client }
import ../test/support/servers { start_server, stop_server }

fn main() {
  first = start_server(megabytes: 8_192)
  with_client(client => {
    commit(edit client, [Text("NODE (#hub)")] + List.filled_by(1_000, i => "NODE (#n{i})"))
    for batch in 0..200 {
      edges = List.filled_by(10_000, i => "EDGE (#n{5 * batch + i / 2_000})-[:R]->(#hub)")
      commit(edit client, edges)
    }
  })

  stop_server(first)

  second = start_server(megabytes: 8_192)
  with_client(client => {
    commit(edit client, ["DELETE #hub DETACH"])
    expect_reply(edit client, "GET #hub", "ERR missing there is no node #hub")
    expect_reply(edit client, "GET 0", "ERR missing there is no edge 0")
    expect_reply(edit client, "GET #n0", `OK {"key":"n0","labels":[],"properties":{}}`)
  })

  stop_server(second)
}
