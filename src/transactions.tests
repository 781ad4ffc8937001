import ./elements { Node }

test "a transaction takes changes up to its limits" {
  (count, line_size) = each((10_000, 10), (16, 65_536))
  change = Change.add_node(Node { key: "a" })
  var transaction = Transaction()
  for _ in 0..count { transaction.add(change, line_size) }
  expect transaction.add(change, 1) fails :limit(_)
}
