// What a transaction takes, and when it shows.
import server/scenarios { close }
import ./client { commit, exists, fetch_all, send, with_server }
import ./samples { with_partners }

with scenarios

test "a transaction shows nothing until it's committed, and nothing if it's dropped" {
  with_server(() => {
    for key in ["a", "b", "c"] { expect send(key, "BEGIN\nNODE (#{key})") == "OK\nOK" }
    expect not exists("#a")
    expect send("a", "COMMIT") == "OK"
    expect send("b", "ROLLBACK\nCOMMIT") == "OK\nERR state no transaction is open"
    close("c")
    expect send("c", "NODE (#c)") == "ERR state no transaction is open"
    expect exists("#a") and not exists("#b") and not exists("#c")
  })
}

test "the longest names and strings are saved, and can be searched for" {
  name = "n".repeat(128)
  filler = each(`\u0000`.repeat(10_000), "\u{10ffff}".repeat(16_000), "/".repeat(65_000))
  property = "\{{name}: \"{filler}\"}"
  with_server(() => {
    edge = "EDGE (#a)-[:{name} {property}]->(#{name})"
    expect commit("client", ["NODE (#a)", "NODE (#{name}:{name} {property})", edge]) == "OK"
    expect send("client", "MATCH ({property})") == "OK 1"
    expect fetch_all("client", "9").size == 1
  })
}

test "one bad line keeps a whole transaction from being saved" {
  (bad_line, code) = each(
    ("NODE (#a)", "ERR exists"),
    ("EDGE (#a)-[:R]->(#nobody)", "ERR missing"),
    ("REPLACE (#nobody)", "ERR missing"),
    (`REPLACE 0 {}`, "ERR missing"),
    ("DELETE 0", "ERR missing"),
    ("DELETE #b", "ERR missing"),
    ("DELETE #b DETACH", "ERR missing"),
    ("DELETE oops", "ERR aborted"),
    ("REPLACE oops", "ERR aborted"),
    ("NODE oops", "ERR aborted"),
    ("EDGE oops", "ERR aborted"),
    ("BEGIN", "ERR aborted"),
  )
  with_server(() => {
    expect commit("writer", ["NODE (#a)", bad_line, "NODE (#b)"]).starts_with(code)
    expect not exists("#a") and not exists("#b")
    expect commit("writer", ["NODE (#a)", "GET #nobody"]) == "OK"
  })
}

test "REPLACE and DELETE need a transaction, and spoil it if they're refused" {
  with_partners(() => {
    expect send("writer", each("DELETE 0", `REPLACE 0 {}`)).starts_with("ERR state")
    expect send("writer", "BEGIN\nDELETE 0") == "OK\nOK"
    expect send("writer", each("REPLACE 1", "DELETE 1 DETACH")).starts_with("ERR syntax")
    expect send("writer", "COMMIT").starts_with("ERR aborted")
    expect exists("0")
  })
}

test "a line over a transaction's limit spoils it" {
  with_server(() => {
    lines = List.filled_by(10_000, i => "NODE (#x{i})")
    expect send("writer", "BEGIN\n{lines.join("\n")}").lines() == List.filled(10_001, "OK"[..])
    expect send("writer", "NODE (#x10000)").starts_with("ERR limit")
    expect send("writer", "COMMIT").starts_with("ERR aborted")
    expect not exists("#x0")
  })
}

test "a COMMIT ends its transaction even if it's refused, unless it's mistyped" {
  with_server(() => {
    expect send("writer", "BEGIN\nNODE (#a)") == "OK\nOK"
    expect send("writer", each("COMMIT;", "ROLLBACK;")).starts_with("ERR syntax")
    expect not exists("#a")
    expect send("writer", "COMMIT") == "OK"
    expect exists("#a")

    expect commit("writer", ["NODE (#a)"]).starts_with("ERR exists")
    expect send("writer", "COMMIT") == "ERR state no transaction is open"
  })
}
