// Runs the built server through large deletions and long runs of updates, and watches its memory.
import exec
import server/listener { Connection }
import ./support/clients {
  commit, commit_in_batches, expect_path_count, expect_reply, read_line, with_client,
}
import ./support/servers { memory_kb, on_empty_server }

fn main() {
  on_empty_server(_ => with_client(client => detach_a_hub(edit client)))
  on_empty_server(_ => with_client(client => detach_heavy_edges(edit client)))
  on_empty_server(server => with_client(client => update_all_day(edit client, server)))
}

fn detach_a_hub(edit client: Connection) {
  spokes = 100_000
  commit(edit client, ["NODE (#hub)"])
  commit_in_batches(edit client, List.filled_by(spokes, i => "NODE (#s{i})"), 10_000)
  commit_in_batches(edit client, List.filled_by(spokes, i => "EDGE (#hub)-[:R]->(#s{i})"), 10_000)

  expect_reply(edit client, "MATCH (#hub)-[]->()", "OK 1")
  commit(edit client, ["DELETE #hub DETACH"])
  expect_path_count(edit client, "10000 100000", spokes)

  commit(edit client, ["EDGE (#s1)-[:R]->(#s2)"])
  expect_reply(edit client, "MATCH ()-[]->()", "OK 2")
  expect_reply(edit client, "FETCH 2 10 10", `PATH {"nodes":["s1","s2"],"edges":[100000]}`)
  if not read_line(edit client).starts_with("DONE 1 ") { panic("deleted edges cost work") }
}

// Their index keys come to over 200 MB, which by default the store refuses in one change.
fn detach_heavy_edges(edit client: Connection) {
  text = "\u{10000}".repeat(256)
  properties = List.filled_by(50, i => "p{i}: \"{text}\"").join(", ")
  edge = "EDGE (#a)-[:R \{{properties}}]->(#hub)"
  commit(edit client, ["NODE (#a)", "NODE (#hub)"])
  commit_in_batches(edit client, List.filled(4_200, edge), 20)
  commit(edit client, ["DELETE #hub DETACH"])
  expect_reply(edit client, "MATCH ()-[]->()", "OK 1")
  expect_reply(edit client, "FETCH 1", "DONE 0 0")
}

// Each round has three cursors that are older than its commits, and each ends in its own way.
fn update_all_day(edit client: Connection, server: exec.Child) {
  commit_in_batches(edit client, node_lines("NODE", 0), 500)
  var early_memory = 0
  for round in 1..=100 {
    expect_reply(edit client, "MATCH ()", "OK {2 * round - 1}")
    expect_reply(edit client, "MATCH (#absent)", "OK {2 * round}")
    with_client(leaver => {
      expect_reply(edit leaver, "MATCH ()", "OK 1")
      commit_in_batches(edit client, node_lines("REPLACE", round), 500)
    })

    expect_reply(edit client, "CLOSE {2 * round - 1}", "OK")
    expect_reply(edit client, "FETCH {2 * round}", "DONE 0 0")
    if round == 10 { early_memory = memory_kb(server, "VmRSS") }
  }

  growth = memory_kb(server, "VmRSS") - early_memory
  if growth >= 40_000 { panic("the server grew by {growth} KB") }
}

fn node_lines(verb: Str, round: Int) -> List<Text> {
  List.filled_by(1_000, i => "{verb} (#n{i} \{text: \"{"{round}-{i}-".pad_end(1_000, 'x')}\"})")
}
