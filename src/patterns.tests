import ./fixtures { pattern_of }

fn fits(node_test: Str) -> Bool {
  properties: Properties = Map.of_pairs([
    ("staff", Value.integer(40)),
    ("name", Value.text("Acme")),
    ("listed", Value.flag(false)),
  ])
  pattern_of(node_test).start.accepts(Node { key: "acme", labels: Set.of(["A", "B"]), properties })
}

test "a node that meets every condition fits" {
  expect fits(each("()", "(#acme:B:A)", `({staff = 40, listed: false})`))
  expect fits(`({staff > 39, staff >= 40, staff <= 40, staff < 100, staff != 41})`)
  expect fits(`({name > "A", name < "a", listed < true, staff != "40"})`)
}

test "a node that misses one condition doesn't fit" {
  expect not fits(each("(#bolt)", "(:A:C)", `({staff: 40, listed: true})`))
  expect not fits(each(`({staff < 40})`, `({staff > 40})`, `({staff != 40})`))
  expect not fits(each(`({staff <= 39})`, `({staff >= 41})`, `({age != 1})`))
  expect not fits(each(`({staff: "40"})`, `({staff <= "z"})`, `({name >= 0})`))
}
