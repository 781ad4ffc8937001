// How a cursor gives its pages, and which version of the graph it sees.
import server/scenarios
import ./client { commit, fetch_all, fetch_page, interrupt_fetch, paths_of, send, with_server }
import ./samples { add_star, lone, path_to_mill, projects, spoke, with_fork, with_partners }

with scenarios

fn long_key(i: Int) -> Text { "{"x".repeat(120)}{i}" }

// Their keys make a page of them several times what a connection holds unread. Ranks repeat, so
// later spokes fall all through an index of the earlier ones.
fn add_long_spokes(first: Int, end: Int) {
  var lines = List<Text>()
  for i in first..end {
    key = long_key(i)
    rank = "\{rank: {i % 100}}"
    lines += ["NODE (#{key} {rank})", "EDGE (#hub)-[:R {rank}]->(#{key})"]
  }

  if commit("writer", lines) != "OK" { panic("the spokes weren't saved") }
}

// ## Pages

test "each fetch carries on where the last one stopped" {
  with_server(() => {
    add_star(3)
    expect send("reader", "MATCH (#hub)-[:R]->()") == "OK 1"
    expect send("reader", "FETCH 1 2") == "{spoke(0)}\n{spoke(1)}\nMORE 2 3"
    expect send("reader", "FETCH 1 2") == "{spoke(2)}\nDONE 1 2"
    expect send("reader", "FETCH 1") == "ERR missing this session has no open cursor 1"
  })
}

test "a fetch that uses up its allowance returns what it has, even if that's nothing" {
  with_server(() => {
    add_star(5)
    expect send("reader", `MATCH (#hub)-[:R]->({rank >= 3})`) == "OK 1"
    expect send("reader", "FETCH 1 10 3") == "MORE 0 3"
    expect send("reader", "FETCH 1 10 2") == "{spoke(3)}\nMORE 1 2"
    expect send("reader", "FETCH 1 10 9") == "{spoke(4)}\nDONE 1 2"
  })
}

test "a long page keeps exactly to its size and its allowance" {
  with_server(() => {
    add_star(1_000)
    expect send("reader", "MATCH (#hub)-[:R]->()") == "OK 1"
    all = List.filled_by(1_000, spoke)
    expect send("reader", "FETCH 1 870") == "{all[..870].join("\n")}\nMORE 870 871"
    expect send("reader", "FETCH 1 870 65") == "{all[870..935].join("\n")}\nMORE 65 65"
    expect fetch_all("reader", "64 64") == all[935..]
  })
}

test "a dead end is charged just once, whatever the allowance" {
  pattern = "(#a)-[]->()-[]->(:End)"
  first = `PATH {"nodes":["a","b","d"],"edges":[0,3]}`
  second = `PATH {"nodes":["a","b","d"],"edges":[1,3]}`
  with_fork(() => {
    expect send("reader", "MATCH {pattern}") == "OK 1"
    expect send("reader", "FETCH 1") == "{first}\n{second}\nDONE 2 7"

    expect send("reader", "MATCH {pattern}") == "OK 2"
    expect send("reader", "FETCH 2 10 3") == "MORE 0 3"
    expect send("reader", "FETCH 2 10 3") == "{first}\n{second}\nMORE 2 3"
    expect send("reader", "FETCH 2 10 3") == "DONE 0 1"
  })
}

test "a session's cursors are its own, and it can have only so many" {
  with_server(() => {
    for id in 1..=32 { expect send("owner", "MATCH ()") == "OK {id}" }
    expect send("owner", "MATCH ()") == "ERR limit a session has at most 32 open cursors"
    expect send("other", each("FETCH 1", "CLOSE 1")).starts_with("ERR missing")
    expect send("owner", "CLOSE 1\nMATCH ()\nFETCH 2\nMATCH ()") == "OK\nOK 33\nDONE 0 0\nOK 34"
  })
}

// ## Snapshots

test "a cursor doesn't see what's committed after MATCH, and a later cursor does" {
  with_server(() => {
    add_star(2)
    expect send("writer", "BEGIN\nNODE (#s2)\nEDGE (#hub)-[:R]->(#s2)") == "OK\nOK\nOK"
    expect send("early", "MATCH ()-[:R]->()") == "OK 1"
    expect send("writer", "COMMIT") == "OK"
    expect send("late", "MATCH ()-[:R]->()") == "OK 1"
    expect send("early", "FETCH 1 1") == "{spoke(0)}\nMORE 1 2"
    expect commit("writer", ["EDGE (#hub)-[:R]->(#s1)", "EDGE (#s1)-[:R]->(#s0)"]) == "OK"
    expect fetch_all("early", "1") == [spoke(1)]
    expect fetch_all("late", "1") == [spoke(0), spoke(1), spoke(2)]
  })
}

test "a session's reads don't see its open transaction, and its cursors outlast it" {
  with_fork(() => {
    expect send("client", "BEGIN\nDELETE #d DETACH\nMATCH (#d)<-[]-()") == "OK\nOK\nOK 1"
    expect send("client", "GET #d") == `OK {"key":"d","labels":["End"],"properties":{}}`
    expect send("client", "ROLLBACK") == "OK"
    path = `PATH {"nodes":["d","b"],"edges":[3]}`
    expect send("client", "FETCH 1") == "{path}\nDONE 1 3"
  })
}

test "an open cursor judges by the old values, and goes through what has been deleted" {
  with_partners(() => {
    funded = `(:Project {budget >= 100})`
    expect send("reader", "MATCH {projects}\nMATCH {funded}") == "OK 1\nOK 2"
    expect send("reader", "FETCH 1 1").lines()[0]
      == `PATH {"nodes":["acme","bolt","dam"],"edges":[0,1]}`
    expect commit(each("writer", "reader"), [
      "DELETE #bolt DETACH",
      `REPLACE (#mill:Project {budget: 5})`,
      `REPLACE (#dam:Project {budget: 1000})`,
      `REPLACE (#acme:Project {budget: 100})`,
    ]) == "OK"

    var first = List<Text>(), second = List<Text>()
    while not fetch_page(1, 100, 1, edit first) {}
    while not fetch_page(2, 100, 1, edit second) {}
    expect first == [path_to_mill]
    expect second.sorted() == [lone("dam"), lone("mill")]
    expect paths_of(funded) == [lone("acme"), lone("dam")]
    expect paths_of(projects).is_empty()
  })
}

test "a commit in the middle of one long fetch doesn't show in it" {
  // These start from a key, every node, a range of nodes, every edge and a range of edges.
  pattern = each(
    "(#hub)-[]->()",
    "()-[*0..1]->()",
    `()-[]->({rank >= 0})`,
    "()-[]->()",
    `()-[{rank >= 0}]->()`,
  )

  // These delete some spokes, and move others to the far end of their index or out of it.
  removes = each(false, true)
  removals = List.filled_by(2_000, i => match i % 4 {
    0 => "DELETE #{long_key(i)} DETACH"
    1 => "DELETE {i + 1}"
    2 => "REPLACE (#{long_key(i)} \{rank: {50 - i % 100}})"
    else => "REPLACE {i + 1} \{rank: {50 - i % 100}}"
  })

  with_server(() => {
    expect commit("writer", ["NODE (#hub)", "EDGE (#hub)-[:R]->(#hub)"]) == "OK"
    add_long_spokes(0, 2_000)
    expect send("reader", "MATCH {pattern}\nMATCH {pattern}") == "OK 1\nOK 2"
    undisturbed = send("reader", "FETCH 1 10000 100000")
    expect undisturbed.size > 250_000 and undisturbed.contains("DONE")

    replies = interrupt_fetch("FETCH 2 10000 100000", "GET 2100", () => {
      add_long_spokes(2_000, 2_100)
      if removes { expect commit("writer", removals) == "OK" }
    })

    (rest, last_line) = replies.trim_end().cut_last('\n')
    expect rest == "ERR missing there is no edge 2100\n{undisturbed}"
    expect last_line is some(line) and line.starts_with("OK \{")
  })
}
