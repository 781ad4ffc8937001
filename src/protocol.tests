import json
import ./elements { Node, Value }

fn problem_with(line: [u8]) -> Text {
  _ = parse(line) catch refusal { return refusal.reply() }
  "none"
}

fn value_of(spelling: Str) -> Value? {
  :change(:add_node(node)) = parse("NODE (#a \{x: {spelling}})") else return none
  node.properties.get("x")
}

test "any value reads back from the JSON that GET shows" (value: Value) {
  expect value_of(json.encode(value)) == value
}

test "a value that can't be kept exactly is refused" {
  spelling = each("1.5", "9223372036854775808", "null", "", `"open`, `"\ud800"`, `"a\`)
  expect value_of(spelling) fails :syntax(_, _)
}

test "names are accepted up to their limit" {
  expect problem_with("GET #{"k".repeat(128)}") == "none"
  expect problem_with("GET #{"k".repeat(129)}").ends_with("a key has at most 128 bytes")
}

test "a verb can be in either case, and spaces between parts don't matter" {
  expect parse(`edge ( #a ) -[ :R { x : -1 , y : "é" } ]-> ( #b ) `)
    == parse(`EDGE(#a)-[:R{x:-1,y:"\u00e9"}]->(#b)`)
}

expect problem_with(`NODE (#a {x: 1, x: 2})`) == "ERR syntax at column 18: x is given twice"
expect parse("EDGE (#a)-[]->(#b)") fails :syntax(12, _)
expect parse("NODE (#a) (#b)") fails :syntax(11, _)
expect problem_with(concat(["NODE ", [0xff]])) == "ERR syntax at column 1: the line isn't UTF-8"
expect parse("") fails :unknown_command

test "REPLACE takes a node, or an edge's number and braces" {
  expect parse("replace(#a)") == :change(:replace_node(Node { key: "a" }))
  expect parse(`REPLACE 7{ }`) == :change(:replace_edge(7, Map()))
  rest = each("", "7", "#a", `7 :R {}`, `-1 {}`, `7 {x: 1, x: 1}`, `7 {} {}`, "(#a)-[:R]->(#b)")
  expect parse("REPLACE {rest}") fails :syntax(_, _)
}

test "DELETE takes an edge's number, or a key and perhaps DETACH in either case" {
  expect parse("delete 7") == :change(:delete_edge(7))
  expect parse("DELETE #detach ") == :change(:delete_node("detach", detach: false))
  expect parse("DELETE #a {each("DETACH", "detach ", "Detach")}")
    == :change(:delete_node("a", detach: true))
}

test "a DELETE with anything else is refused" {
  rest = each("", "a", "(#a)", "-1", "7 DETACH", "#a DETACHED", "#a DETACH DETACH", "#a;", "#a #b")
  expect parse("DELETE {rest}") fails :syntax(_, _)
}

expect parse("FETCH 7") == :fetch(Fetch { cursor: 7, page_size: 100, allowance: 10_000 })

expect parse("FETCH 7 10000 100000")
  == :fetch(Fetch { cursor: 7, page_size: 10_000, allowance: 100_000 })

test "a fetch that could make no progress, or is over a limit, is refused" {
  expect parse("FETCH 1 {each("0", "1 0", "-1", "10001", "1 100001", "1 1 1")}") fails :syntax(_, _)
}

test "a FETCH may end with FULL in either case, after any of its numbers" {
  (numbers, page_size, allowance) = each(("7", 100, 10_000), ("7 5", 5, 10_000), ("7 5 9", 5, 9))
  expect parse("FETCH {numbers}{each(" FULL", " full ", "\t Full")}")
    == :fetch(Fetch { cursor: 7, page_size, allowance, is_full: true })
}

test "FULL is refused anywhere else, twice, or as part of another word" {
  rest = each(
    "FULL 1",
    "1 FULL 1",
    "1 1 FULL 1",
    "1 1 1 1 FULL",
    "1 FULL full",
    "1 FULLY",
    "1 FULL;",
    "1FULL",
    "1 1 1FULL",
  )
  expect parse("FETCH {rest}") fails :syntax(_, _)
}

expect parse("CLOSE 1 FULL") fails :syntax(_, _)
expect problem_with("FETCH 1 ALL") == "ERR syntax at column 9: expected a page size from 1 to 10000"
