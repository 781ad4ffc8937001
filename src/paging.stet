// Why page sizes and allowances can't change what a traversal returns. Each fetch claims to equal a
// run of single steps, and two such runs in a row equal one longer run.
part of traversals

// The traversal after one unit of work, and what that found. To a proof, it's none if the step
// doesn't return.
fn stepped(traversal: Traversal) -> (Traversal, Trail?)? {
  var next = copy traversal
  found = next.step()
  (next, found)
}

// Where a traversal has got to after this much work with no pause.
spec fn after_work(start: Traversal, work: Int) -> Traversal {
  if work <= 0 { return start }
  before = after_work(start, work - 1)
  if stepped(before) is some((next, _)) { next } else { before }
}

// What it has found by then, in order.
spec fn found_by_work(start: Traversal, work: Int) -> [Trail] {
  if work <= 0 { return [] }
  earlier = found_by_work(start, work - 1)
  last_step = stepped(after_work(start, work - 1))
  if last_step is some((_, some(trail))) { earlier + [trail] } else { earlier }
}

// **A pause loses no path and repeats none,** wherever it comes.
pub proof fn pausing_changes_nothing(start: Traversal, first: Size, second: Size) {
  spec paused = after_work(start, first)

  claim identical(after_work(paused, second), after_work(start, first + second))
  claim found_by_work(start, first) + found_by_work(paused, second)
    == found_by_work(start, first + second)

  if second > 0 { pausing_changes_nothing(start, first, second - 1) }
}
