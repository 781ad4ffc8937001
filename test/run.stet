// Runs the built server with its largest transactions and pages, many readers, and a kill.
import exec
import tasks
import ./support/clients { commit, expect_paths, expect_reply, read_line, with_client }
import ./support/servers { start_server, stop_server }

const ring_size = 10_000  // as many lines as a transaction can have

fn main() {
  first_server = start_server()
  with_client(client => {
    commit(edit client, List.filled_by(ring_size, i => "NODE (#n{i}:Stop \{rank: {i}})"))
    commit(edit client, ring_edges(1))
  })

  with_client(reader => {
    expect_reply(edit reader, "MATCH ()-[:NEXT*100]->()", "OK 1")
    with_client(writer => commit(edit writer, ring_edges(2)))
    expect_paths(edit reader, "10000 100000", ring_size)
  })

  // This fetch takes seconds and finds nothing, so only its pauses between slices can let a commit
  // in. The two GETs show that one came after it began, and before it ended.
  with_client(reader => {
    hops = `()-[*0..1 {absent: 1}]-`.repeat(99)
    expect_reply(
      edit reader,
      "MATCH (\{rank < 5000})-[*0..1 \{absent: 1}]-{hops}(\{rank >= 5000})",
      "OK 1",
    )
    requests = "GET #late\nFETCH 1 1 20000\nGET #late"
    expect_reply(edit reader, requests, "ERR missing there is no node #late")
    with_client(writer => commit(edit writer, ["NODE (#late)"]))
    if read_line(edit reader) != "MORE 0 20000" { panic("the fetch didn't use its allowance") }
    if not read_line(edit reader).starts_with("OK ") { panic("the fetch held up a commit") }
  })

  _ = exec.stop(first_server, :kill, 10s)
  second_server = start_server()

  // Each node now has two ways forward, so there are 4 + 8 + 16 paths.
  _ = tasks.map_index(20, i => with_client(client => {
    expect_reply(edit client, "MATCH (:Stop)-[:NEXT*2..4]->(\{rank: {i}})", "OK 1")
    expect_paths(edit client, "{1 + i % 7} {1 + i}", 28)
  }))

  with_client(client => {
    expect_reply(edit client, "MATCH (#n0)-[*100]->()", "OK 1")
    client.send("FETCH 1 10000 100000\n")
    for _ in 0..10_000 { _ = read_line(edit client) }
    if not read_line(edit client).starts_with("MORE 10000 ") { panic("the page wasn't full") }
  })

  stop_server(second_server, time_limit: 10s)
}

fn ring_edges(stride: Int) -> List<Text> {
  List.filled_by(ring_size, i => "EDGE (#n{i})-[:NEXT]->(#n{(i + stride) % ring_size})")
}
