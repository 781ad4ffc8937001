// Detaches a million edges, which takes tens of seconds, while another session keeps committing.
//
// Run it in an empty folder, with the built program's path in PROGRAM and a free port in PORT.
import tasks
import ../test/support/clients { commit, expect_reply, with_client }
import ../test/support/servers { start_server, stop_server }

fn main() {
  server = start_server()
  with_client(client => {
    commit(edit client, ["NODE (#hub)", "NODE (#leaf)"])
    edges = List.filled(10_000, Text("EDGE (#hub)-[:R]->(#leaf)"))
    for _ in 0..100 { commit(edit client, edges) }
  })

  tasks.all(
    () => with_client(client => commit(edit client, ["DELETE #hub DETACH"])),
    () => with_client(client => {
      for i in 0..100 {
        commit(edit client, ["REPLACE (#leaf \{count: {i}})"])
        _ = tasks.sleep(50ms)
      }
    }),
  )

  with_client(client => {
    expect_reply(edit client, "MATCH ()-[]->()", "OK 1")
    expect_reply(edit client, "FETCH 1", "DONE 0 0")
  })

  stop_server(server)
}
