import ./elements { Node }

test "a transaction takes additions up to its limits" {
  (count, line_size) = each((10_000, 10), (16, 65_536))
  addition = Addition.node(Node { key: "a" })
  var transaction = Transaction()
  for _ in 0..count { transaction.add(addition, line_size) }
  expect transaction.add(addition, 1) fails :limit(_)
}
