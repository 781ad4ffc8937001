// Small graphs that several scenes start from, and some of their paths.
import ./client { commit, with_server }

pub fn lone(key: Str) -> Text { "PATH \{\"nodes\":[\"{key}\"],\"edges\":[]}" }

// ## A star

// Commits a hub with this many spokes. Spoke i is reached by edge i.
pub fn add_star(spokes: Size) {
  var lines: List<Text> = ["NODE (#hub)"]
  for i in 0..spokes {
    lines += ["NODE (#s{i} \{rank: {i}})", "EDGE (#hub)-[:R]->(#s{i})"]
  }

  if commit("writer", lines) != "OK" { panic("the star wasn't saved") }
}

pub fn spoke(i: Int) -> Text { "PATH \{\"nodes\":[\"hub\",\"s{i}\"],\"edges\":[{i}]}" }

// ## Four partners

pub fn with_partners(scenario: fn()) {
  with_server(() => {
    expect commit("writer", [
      "NODE (#acme:Company)",
      "NODE (#bolt:Company)",
      `NODE (#dam:Project {name: "High Dam", budget: 900})`,
      `NODE (#mill:Project {budget: 200})`,
      `EDGE (#acme)-[:PARTNER {since: 2019}]->(#bolt)`,
      "EDGE (#bolt)-[:PARTNER]->(#dam)",
      "EDGE (#mill)-[:PARTNER]->(#dam)",
    ]) == "OK"
    scenario()
  })
}

pub const projects = `(#acme)-[:PARTNER*2..4]-(:Project {budget >= 100})`

pub const path_to_mill = `PATH {"nodes":["acme","bolt","dam","mill"],"edges":[0,1,2]}`

// ## A fork

// Two edges lead from a to b. From there, edge 2 leads to c, and edge 3 to the only End.
pub fn with_fork(scenario: fn()) {
  with_server(() => {
    expect commit("writer", [
      "NODE (#a)",
      "NODE (#b)",
      "NODE (#c)",
      "NODE (#d:End)",
      "EDGE (#a)-[:R]->(#b)",
      "EDGE (#a)-[:R]->(#b)",
      "EDGE (#b)-[:R]->(#c)",
      "EDGE (#b)-[:R]->(#d)",
    ]) == "OK"
    scenario()
  })
}
