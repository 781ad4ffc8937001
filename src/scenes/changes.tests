// What REPLACE and DELETE do to the graph.
import server/scenarios { kill, power_loss, start }
import ./client { commit, exists, paths_of, send, with_server }
import ./samples { path_to_mill, projects, with_partners }

with scenarios

test "REPLACE leaves just the new labels and properties, and they survive a power failure" {
  with_partners(() => {
    changes: List<Text> = [`REPLACE (#dam:Project:Closed {budget: 50})`, `REPLACE 0 {until: 2026}`]
    expect commit("writer", changes) == "OK"
    if each(false, true) {
      power_loss()
      start([])
    }

    expect send("reader", "GET #dam")
      == `OK {"key":"dam","labels":["Project","Closed"],"properties":{"budget":50}}`
    expect send("reader", "GET 0")
      == `OK {"from":"acme","to":"bolt","label":"PARTNER","properties":{"until":2026}}`
    expect paths_of(projects) == [path_to_mill]
    expect paths_of(`()-[{since: 2019}]->()`).is_empty()
  })
}

test "a REPLACE that only reorders labels and properties is saved too" {
  with_server(() => {
    expect commit("writer", [`NODE (#a:A:B {x: 1, y: 2})`]) == "OK"
    expect commit("writer", [`REPLACE (#a:B:A {y: 2, x: 1})`]) == "OK"
    power_loss()
    start([])
    expect send("reader", "GET #a")
      == `OK {"key":"a","labels":["B","A"],"properties":{"y":2,"x":1}}`
  })
}

test "an edge's number is used up, even if the edge is deleted at once and the server restarts" {
  with_partners(() => {
    edge = "EDGE (#acme)-[:OWNS]->(#mill)"
    expect commit("writer", ["DELETE 2"]) == "OK"
    expect commit("writer", [edge, `REPLACE 3 {x: 1}`, "DELETE 3"]) == "OK"
    expect commit("writer", [edge, "DELETE 2"]) == "ERR missing there is no edge 2"
    power_loss()
    start([])
    expect commit("after", [edge]) == "OK"
    expect ["0", "1", "2", "3", "4", "5"].filter(id => exists(id)) == ["0", "1", "4"]
    expect paths_of("()-[]->(#mill)") == [`PATH {"nodes":["acme","mill"],"edges":[4]}`]
    expect paths_of("()-[]->()").size == 3
  })
}

test "the first line to fail gives the reply, and a node with an edge isn't deleted" {
  with_partners(() => {
    expect send("writer", "BEGIN\nREPLACE (#acme)\nDELETE #mill\nDELETE 9\nCOMMIT")
      == "OK\nOK\nOK\nOK\nERR attached node #mill still has an edge"
    expect send("reader", "GET #acme").contains("Company")
    expect commit("writer", ["DELETE #dam"]).starts_with("ERR attached")  // Its edges lead in.

    expect commit("writer", ["DELETE 2", "DELETE #mill"]) == "OK"
    expect not exists("#mill")
    for line in ["DELETE 2", "REPLACE (#mill)", "DELETE #mill"] {
      expect commit("writer", [line]).starts_with("ERR missing")
    }
  })
}

test "DETACH takes every edge at a node, and a new node with its key has nothing of the old one" {
  with_partners(() => {
    changes: List<Text> = [
      "EDGE (#dam)-[:OWNS]->(#dam)",
      "DELETE #dam DETACH",
      "NODE (#dam:Project)",
    ]
    expect commit("writer", changes) == "OK"
    kill()
    start([])
    expect commit("after", ["EDGE (#acme)-[:PARTNER]->(#dam)"]) == "OK"
    expect not exists("1") and not exists("2") and not exists("3")
    expect send("reader", "GET #dam") == `OK {"key":"dam","labels":["Project"],"properties":{}}`
    expect paths_of("()-[]->()")
      == [`PATH {"nodes":["acme","bolt"],"edges":[0]}`, `PATH {"nodes":["acme","dam"],"edges":[4]}`]
  })
}
