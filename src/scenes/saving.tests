// What a COMMIT leaves on the disk, whatever fails.
import runtime
import server/scenarios {
  becomes_true, count_files_containing, power_loss, set_disk_fault, start, wait,
}
import ./client { commit, exists, fetch_all, paths_of, send, with_server }
import ./samples { add_star, spoke, with_partners }

with scenarios

// Whether a COMMIT's reply agrees with what happened. Only these two replies promise anything.
fn is_truthful(reply: Str, was_saved: Bool) -> Bool {
  if was_saved { not reply.starts_with("ERR unavailable") } else { reply != "OK" }
}

test "confirmed nodes and edges survive a power failure" {
  with_server(() => {
    expect commit("before", [
      `NODE (#acme:Company:Client {name: "Acme", staff: 40})`,
      "NODE (#bolt)",
      `EDGE (#acme)-[:PARTNER {active: true}]->(#bolt)`,
    ]) == "OK"
    power_loss()
    start([])
    expect send("after", "GET #acme")
      == `OK {"key":"acme","labels":["Company","Client"],"properties":{"name":"Acme","staff":40}}`
    expect send("after", "GET 0")
      == `OK {"from":"acme","to":"bolt","label":"PARTNER","properties":{"active":true}}`
    expect send("after", "GET #cog") == "ERR missing there is no node #cog"
    expect send("after", "GET 1") == "ERR missing there is no edge 1"
    expect commit("after", ["NODE (#acme)"]) == "ERR exists there is already a node #acme"
  })
}

test "a transaction that the disk has no room for leaves nothing" {
  with_server(() => {
    expect commit("writer", ["NODE (#a)"]) == "OK"
    set_disk_fault(:full)
    expect commit("writer", ["NODE (#b)"]).starts_with("ERR unavailable")
    expect not exists("#b")
    set_disk_fault(:ok)
    expect commit("writer", ["NODE (#b)"]) == "OK"
  })
}

test "when memory is full, a transaction is saved only if it does nothing but delete" {
  with_server(() => {
    expect commit("writer", [`NODE (#a {x: 1})`, "NODE (#b)", "EDGE (#a)-[:R]->(#a)"]) == "OK"
    runtime.simulate_memory_shortage(true)
    for line in [`REPLACE (#a {x: 2})`, `REPLACE 0 {}`, "NODE (#c)", "EDGE (#a)-[:R]->(#a)"] {
      expect commit("writer", ["DELETE #b", line]).starts_with("ERR unavailable")
    }

    expect commit("writer", ["DELETE #b", "DELETE 0"]) == "OK"
    runtime.simulate_memory_shortage(false)
    expect commit("writer", [`REPLACE (#a {x: 2})`]) == "OK"
  })
}

test "once most of the graph has been deleted, a restart doesn't have to read it" {
  with_server(() => {
    add_star(1_000)
    expect count_files_containing("s999") > 0
    removals = List.filled_by(999, i => "DELETE #s{i + 1} DETACH")
    expect commit("writer", removals) == "OK"
    expect becomes_true(1s, () => count_files_containing("s999") == 0)

    power_loss()
    start([])
    expect commit("after", ["EDGE (#hub)-[:R]->(#s0)"]) == "OK"
    expect paths_of("()-[]->()") == [spoke(0), `PATH {"nodes":["hub","s0"],"edges":[1000]}`]
  })
}

// ## Under every fault

test "whatever fails, a transaction is saved whole or not at all, and a confirmed one is kept" {
  with_server(() => {
    reply = simulate(() => commit("writer", ["NODE (#a)", "NODE (#b)", "EDGE (#a)-[:R]->(#b)"]))

    // If the writer was cut off, its save may still be under way, and could land between two GETs.
    // So look through one snapshot now, and make the separate reads once it has had time to end.
    expect send("reader", "MATCH ()-[*0..1]->()") == "OK 1"
    expect fetch_all("reader", "9").size is 0 | 3
    wait(1m)

    was_saved = exists("#a")
    expect exists("#b") == was_saved and exists("0") == was_saved
    expect is_truthful(reply, was_saved)
  })
}

test "whatever fails, a transaction that removes things is saved whole or not at all" {
  with_partners(() => {
    changes: List<Text> = ["DELETE #dam DETACH", "REPLACE (#acme)", `REPLACE 0 {}`]
    reply = simulate(() => commit("writer", changes))
    wait(1m)  // A save whose writer was cut off may still be under way.
    power_loss()
    start([])

    was_saved = not exists("#dam")
    expect exists("1") != was_saved and exists("2") != was_saved
    expect send("reader", "GET #acme").contains("Company") != was_saved
    expect send("reader", "GET 0").contains("since") != was_saved
    expect is_truthful(reply, was_saved)

    expect commit("after", ["EDGE (#acme)-[:OWNS]->(#mill)"]) == "OK"
    expect send("reader", "GET 3").contains("OWNS")
  })
}

test "whatever fails while the files are rewritten, a deletion is saved whole or not at all" {
  set_time_limit(120s)
  with_server(() => {
    edges = List.filled(1_100, Text("EDGE (#hub)-[:R]->(#s0)"))
    expect commit("writer", [Text("NODE (#hub)"), "NODE (#s0)"] + edges) == "OK"
    reply = simulate(() => commit("writer", ["DELETE #hub DETACH"]))
    wait(1m)  // A save whose writer was cut off may still be under way.
    power_loss()
    start([])

    was_saved = not exists("#hub")
    expect exists("#s0") and exists("0") != was_saved and exists("1099") != was_saved
    expect is_truthful(reply, was_saved)
    expect commit("after", ["EDGE (#s0)-[:R]->(#s0)"]) == "OK" and exists("1100")
  })
}
