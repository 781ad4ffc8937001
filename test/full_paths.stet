// Runs the built server with the longest lines that FULL can give, and watches its memory.
import tasks
import server/listener { Connection }
import ./support/clients { commit_in_batches, expect_reply, read_line, with_client }
import ./support/servers { memory_kb, on_empty_server }

const last_edges = 20  // These are parallel, so that one slice finds a path with each unit of work.

fn main() {
  on_empty_server(server => {
    with_client(writer => add_heavy_chain(edit writer))
    before = memory_kb(server, "VmHWM")
    _ = tasks.map_index(4, _ => with_client(reader => read_every_path(edit reader)))

    // That's less than one line.
    growth = memory_kb(server, "VmHWM") - before
    if growth >= 12_000 { panic("the server grew by {growth} KB") }
  })
}

// Each fills nearly all of a client's line.
fn filler(name: Str) -> Text { name.pad_end(65_400, '.') }

// Edges 0 to 98 lead from n0 to n99, and all the others from there to n100.
fn start_of(edge: Int) -> Int { min(edge, 99) }

fn add_heavy_chain(edit writer: Connection) {
  nodes = List.filled_by(101, i => "NODE (#n{i} \{text: \"{filler("node {i}")}\"})")
  edges = List.filled_by(99 + last_edges, i => {
    "EDGE (#n{start_of(i)})-[:R \{text: \"{filler("edge {i}")}\"}]->(#n{start_of(i) + 1})"
  })

  commit_in_batches(edit writer, nodes + edges, 10)
}

fn node_object(i: Int) -> Text {
  "\{\"key\":\"n{i}\",\"labels\":[],\"properties\":\{\"text\":\"{filler("node {i}")}\"}}"
}

fn edge_object(i: Int) -> Text {
  ends = "\"from\":\"n{start_of(i)}\",\"to\":\"n{start_of(i) + 1}\""
  "\{\"number\":{i},{ends},\"label\":\"R\",\"properties\":\{\"text\":\"{filler("edge {i}")}\"}}"
}

fn read_every_path(edit reader: Connection) {
  nodes = List.filled_by(101, node_object).join(",")
  shared_edges = List.filled_by(99, edge_object).join(",")
  expect_reply(edit reader, "MATCH (#n0)-[*100]->()", "OK 1")
  reader.send("FETCH 1 FULL\n")
  for last in 99..99 + last_edges {
    expected = "PATH \{\"nodes\":[{nodes}],\"edges\":[{shared_edges},{edge_object(last)}]}"
    if reader.read_line(16 << 20) != expected.bytes { panic("the path by edge {last} is wrong") }
  }

  if not read_line(edit reader).starts_with("DONE {last_edges} ") { panic("the page didn't end") }
}
