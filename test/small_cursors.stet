// Takes the built server's cursors through a great many paths and dead ends, and watches its
// memory.
import server/listener { Connection }
import ./support/clients { commit_in_batches, expect_reply, fetch_exactly, with_client }
import ./support/servers { memory_kb, on_empty_server }

const size = 20_000
const cursors = 8

fn main() {
  on_empty_server(server => with_client(client => {
    add_graph(edit client)
    before = memory_kb(server, "RssAnon")
    for cursor in 1..=cursors {
      // Each half has countless matches, and is the one that's matched first in every other cursor.
      pattern = if cursor % 2 == 0 {
        "(:Even)<-[*1..30]-(#n1)-[]->()"
      } else {
        "()<-[]-(#n1)-[*1..30]->(:Even)"
      }

      expect_reply(edit client, "MATCH {pattern}", "OK {cursor}")
      for _ in 0..4 { _ = fetch_exactly(edit client, cursor, 10_000) }
    }

    // Keeping their paths, or all of their dead ends, would take megabytes for each.
    growth = memory_kb(server, "RssAnon") - before
    if growth >= 500 * cursors { panic("the server grew by {growth} KB") }
  }))
}

// Each node leads on to three others, which are spread all over the graph.
fn add_graph(edit client: Connection) {
  var lines = List.filled_by(size, i => "NODE (#n{i}{if i % 2 == 0 { ":Even" } else { "" }})")
  for i in 0..3 * size { lines.push("EDGE (#n{i / 3})-[:R]->(#n{(i + 1) % size})") }
  commit_in_batches(edit client, lines, 100)
}
