// Why page sizes and allowances can't change what a traversal returns. Each fetch claims to equal a
// run of single steps, and two such runs in a row equal one longer run.
part of traversals

// The traversal after one unit of work, and what that found. To a proof, it's none if the step
// doesn't return.
fn stepped(traversal: Traversal) -> (Traversal, Trail?)? {
  var next = copy traversal
  found = next.step()
  (next, found)
}

// Where a traversal has got to after this much work with no pause.
spec fn after_work(start: Traversal, work: Int) -> Traversal {
  if work <= 0 { return start }
  before = after_work(start, work - 1)
  if stepped(before) is some((next, _)) { next } else { before }
}

// What it has found by then, in order.
spec fn found_by_work(start: Traversal, work: Int) -> [Trail] {
  if work <= 0 { return [] }
  earlier = found_by_work(start, work - 1)
  last_step = stepped(after_work(start, work - 1))
  if last_step is some((_, some(trail))) { earlier + [trail] } else { earlier }
}

// **A pause loses no path and repeats none,** wherever it comes.
pub proof fn pausing_changes_nothing(start: Traversal, first: Size, second: Size) {
  spec paused = after_work(start, first)

  claim identical(after_work(paused, second), after_work(start, first + second))
  claim found_by_work(start, first) + found_by_work(paused, second)
    == found_by_work(start, first + second)

  if second > 0 { pausing_changes_nothing(start, first, second - 1) }
}

// After this much work, the page isn't full and the traversal hasn't finished.
spec fn goes_on_after(start: Traversal, page_size: Int, work: Int) -> Bool {
  found_by_work(start, work).size < page_size and not after_work(start, work).is_finished()
}

// This much work from `start` leads here and finds these trails, with no reason to stop on the way.
pub spec fn Traversal.has_run_from(
  self,
  start: Traversal,
  page_size: Int,
  work: Int,
  trails: [Trail],
) -> Bool {
  work >= 0
    and identical(self, after_work(start, work))
    and trails == found_by_work(start, work)
    and every earlier in 0..work { goes_on_after(start, page_size, earlier) }
}

pub proof fn runs_join(
  start: Traversal,
  paused: Traversal,
  end: Traversal,
  page_size: Int,
  first: Size,
  second: Size,
  found: [Trail],
  more: [Trail],
) {
  require paused.has_run_from(start, page_size, first, found)
  require end.has_run_from(paused, page_size - found.size, second, more)
  claim end.has_run_from(start, page_size, first + second, found + more)

  pausing_changes_nothing(start, first, second)
  prove every work in first..first + second { goes_on_after(start, page_size, work) } by {
    pausing_changes_nothing(start, first, work - first)
  }
}
