// What a FETCH gives with FULL.
import server/scenarios
import ./client { commit, interrupt_fetch, send, with_server }
import ./samples { lone, path_to_mill, projects, with_partners }

with scenarios

const acme = `{"key":"acme","labels":["Company"],"properties":{}}`
const bolt = `{"key":"bolt","labels":["Company"],"properties":{}}`
const dam = `{"key":"dam","labels":["Project"],"properties":{"name":"High Dam","budget":900}}`

const acme_to_bolt =
  `{"number":0,"from":"acme","to":"bolt","label":"PARTNER","properties":{"since":2019}}`

const bolt_to_dam = `{"number":1,"from":"bolt","to":"dam","label":"PARTNER","properties":{}}`

fn full_path(nodes: [Text], edges: [Text]) -> Text {
  "PATH \{\"nodes\":[{nodes.join(",")}],\"edges\":[{edges.join(",")}]}"
}

fn long_text(i: Int) -> Text { "{i}".pad_end(60_000, '.') }

// Commits n0 to n100, each with a long string and an edge to the next. Returns the full path
// through them all, which is far more than a connection holds unread.
fn add_long_chain() -> Text {
  nodes = List.filled_by(101, i => "NODE (#n{i} \{text: \"{long_text(i)}\"})")
  edges = List.filled_by(100, i => "EDGE (#n{i})-[:R]->(#n{i + 1})")
  for batch in (nodes + edges).chunks(10) { expect commit("writer", batch) == "OK" }

  node_objects = List.filled_by(101, i => {
    "\{\"key\":\"n{i}\",\"labels\":[],\"properties\":\{\"text\":\"{long_text(i)}\"}}"
  })

  edge_objects = List.filled_by(100, i => {
    "\{\"number\":{i},\"from\":\"n{i}\",\"to\":\"n{i + 1}\",\"label\":\"R\",\"properties\":\{}}"
  })

  full_path(node_objects, edge_objects)
}

// ## Short paths

test "a full path shows a node as GET does" {
  with_partners(() => {
    expect send("reader", "MATCH (#dam)") == "OK 1"
    expect send("reader", "FETCH 1 FULL") == "{full_path([dam], [])}\nDONE 1 2"
    expect send("reader", "GET #dam") == "OK {dam}"
  })
}

test "an edge in a full path has its number and its own ends, even if it's followed backward" {
  with_partners(() => {
    expect send("reader", "MATCH (#bolt)<-[]-()") == "OK 1"
    expect send("reader", "fetch 1 10 full")
      == "{full_path([bolt, acme], [acme_to_bolt])}\nDONE 1 3"
  })
}

test "FULL applies to just one fetch" {
  with_partners(() => {
    expect send("reader", "MATCH {projects}") == "OK 1"
    expect send("reader", "FETCH 1 10 4 FULL")
      == "{full_path([acme, bolt, dam], [acme_to_bolt, bolt_to_dam])}\nMORE 1 4"
    expect send("reader", "FETCH 1") == "{path_to_mill}\nDONE 1 4"
  })
}

test "a node that comes twice in a full path is whole both times" {
  with_partners(() => {
    expect commit("writer", [
      `NODE (#kiln:Project:Closed {note: "a \"b\"\n", open: false})`,
      `EDGE (#kiln)-[:OWNS {share: -1}]->(#kiln)`,
    ]) == "OK"
    kiln =
      `{"key":"kiln","labels":["Project","Closed"],"properties":{"note":"a \"b\"\n","open":false}}`
    owns = `{"number":3,"from":"kiln","to":"kiln","label":"OWNS","properties":{"share":-1}}`
    expect send("reader", "MATCH (#kiln)-[]-()") == "OK 1"
    expect send("reader", "FETCH 1 FULL") == "{full_path([kiln, kiln], [owns])}\nDONE 1 3"
  })
}

test "a fetch with FULL in the wrong place is refused, and doesn't move the cursor" {
  with_partners(() => {
    expect send("reader", "MATCH (#dam)") == "OK 1"
    for rest in ["FULL", "1 FULL 10", "1 FULL FULL", "1 10 4 ALL", "1 0 FULL"] {
      expect send("reader", "FETCH {rest}").starts_with("ERR syntax")
    }

    expect send("reader", "FETCH 2 FULL").starts_with("ERR missing")
    expect send("reader", "FETCH 1") == "{lone("dam")}\nDONE 1 2"
  })
}

test "a full path shows what has since been replaced or deleted as it was at the MATCH" {
  with_partners(() => {
    expect send("reader", "MATCH {projects}") == "OK 1"
    expect commit(each("writer", "reader"), [
      `REPLACE (#dam:Closed {budget: 5})`,
      `REPLACE 0 {until: 2026}`,
      "DELETE #bolt DETACH",
      "NODE (#bolt:New)",
      "DELETE #acme",
    ]) == "OK"
    expect send("reader", "FETCH 1 10 4 FULL")
      == "{full_path([acme, bolt, dam], [acme_to_bolt, bolt_to_dam])}\nMORE 1 4"
  })
}

// ## Paths that are sent in parts

test "a full path is one line, however long" {
  with_server(() => {
    path = add_long_chain()
    expect send("reader", "MATCH (#n0)-[*100]->()") == "OK 1"
    expect send("reader", "FETCH 1 FULL") == "{path}\nDONE 1 102"
  })
}

test "a commit in the middle of one full path doesn't show in it" {
  with_server(() => {
    path = add_long_chain()
    expect send("reader", "MATCH (#n0)-[*100]->()") == "OK 1"

    replies = interrupt_fetch("FETCH 1 FULL", "GET 99", () => {
      changes: List<Text> = ["REPLACE (#n99)", `REPLACE 98 {x: 1}`, "DELETE #n100 DETACH"]
      expect commit("writer", changes) == "OK"
    })

    before = `OK {"from":"n99","to":"n100","label":"R","properties":{}}`
    expect replies == "{before}\n{path}\nDONE 1 102\nERR missing there is no edge 99\n"
  })
}
