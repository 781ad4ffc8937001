// Runs the built server with its largest transactions and pages, many readers, and a kill.
import exec
import tasks
import ./support/clients {
  commit, expect_path_count, expect_reply, fetch_exactly, read_line, with_client,
}
import ./support/servers { start_server, stop_server }

const ring_size = 10_000  // as many lines as a transaction can have

fn main() {
  first = start_server()
  add_ring()
  double_the_ring_under_a_cursor()
  commit_during_a_long_fetch()
  _ = exec.stop(first, :kill, 10s)

  second = start_server()
  read_side_by_side()
  fetch_the_largest_page()
  stop_server(second, time_limit: 10s)
}

fn ring_edges(stride: Int) -> List<Text> {
  List.filled_by(ring_size, i => "EDGE (#n{i})-[:NEXT]->(#n{(i + stride) % ring_size})")
}

fn add_ring() {
  with_client(client => {
    commit(edit client, List.filled_by(ring_size, i => "NODE (#n{i}:Stop \{rank: {i}})"))
    commit(edit client, ring_edges(1))
  })
}

// The cursor has to give just one path from each node, as it would have before the commit.
fn double_the_ring_under_a_cursor() {
  with_client(reader => {
    expect_reply(edit reader, "MATCH ()-[:NEXT*100]->()", "OK 1")
    with_client(writer => commit(edit writer, ring_edges(2)))
    expect_path_count(edit reader, "10000 100000", ring_size)
  })
}

// This fetch takes seconds and finds nothing, so only its pauses between slices can let a commit
// in. The two GETs show that one came after it began, and before it ended.
fn commit_during_a_long_fetch() {
  hops = `()-[*0..1 {absent: 1}]-`.repeat(99)
  pattern = "(\{rank < 5000})-[*0..1 \{absent: 1}]-{hops}(\{rank >= 5000})"
  with_client(reader => {
    expect_reply(edit reader, "MATCH {pattern}", "OK 1")
    requests = "GET #late\nFETCH 1 1 20000\nGET #late"
    expect_reply(edit reader, requests, "ERR missing there is no node #late")
    with_client(writer => commit(edit writer, ["NODE (#late)"]))
    if read_line(edit reader) != "MORE 0 20000" { panic("the fetch didn't use its allowance") }
    if not read_line(edit reader).starts_with("OK ") { panic("the fetch held up a commit") }
  })
}

// Each node of the doubled ring has two ways forward, so there are 4 + 8 + 16 paths.
fn read_side_by_side() {
  _ = tasks.map_index(20, i => with_client(client => {
    expect_reply(edit client, "MATCH (:Stop)-[:NEXT*2..4]->(\{rank: {i}})", "OK 1")
    expect_path_count(edit client, "{1 + i % 7} {1 + i}", 28)
  }))
}

fn fetch_the_largest_page() {
  with_client(client => {
    expect_reply(edit client, "MATCH (#n0)-[*100]->()", "OK 1")
    _ = fetch_exactly(edit client, 1, 10_000)
  })
}
