// From how often the search finds a trail at each origin, to how often a path is returned. Of the
// origins that a match can be found from, just the last one counts.
part of traversals

import ../paths

spec fn Traversal.has_later_anchor(self, trail: Trail) -> Bool {
  trail.path_in(@search.began)
    .has_anchor_after(@search.plan.whole, @search.plan.anchor(), trail.origin)
}

spec fn Traversal.has_counted(self, trail: Trail) -> Bool {
  found = @search.times_found(trail)
  found >= 0 and @returned.count_of(trail) == if @has_later_anchor(trail) { 0 } else { found }
}

spec fn Traversal.has_anchor_at_origin(self, trail: Trail) -> Bool {
  trail.exists_in(@search.began)
    and trail.path_in(@search.began)
      .has_anchor_at(@search.plan.whole, @search.plan.anchor(), trail.origin)
}

proof fn returned_at_last_anchor(traversal: Traversal, trail: Trail) {
  spec search = traversal.search

  require search.has_only_grown(), traversal.returned.has(trail)

  claim traversal.has_anchor_at_origin(trail) and not traversal.has_later_anchor(trail)
  claim traversal.returned.count_of(trail) <= search.starts.given.count_of(search.start_of(trail))

  searches.found_only_when_due(search, trail)
}

proof fn returns_only_matches(traversal: Traversal, trail: Trail) {
  spec path = trail.path_in(traversal.search.began)
  spec plan = traversal.search.plan

  require traversal.search.has_only_grown(), traversal.returned.has(trail)

  claim path.exists() and path.matches(plan.whole)

  returned_at_last_anchor(traversal, trail)
  paths.spans_join(
    path,
    plan.whole,
    0,
    plan.anchor(),
    plan.whole.hops.size,
    0,
    trail.origin,
    trail.edges.size,
  )
}

proof fn returns_no_path_twice(traversal: Traversal, i: Int, j: Int) {
  spec search = traversal.search
  spec returned = traversal.returned

  require search.has_only_grown(), search.has_tried_no_start_twice(), 0 <= i < j < returned.size

  claim not returned[i].is_same_path(returned[j])

  returned_at_last_anchor(traversal, returned[i])
  returned_at_last_anchor(traversal, returned[j])
}

proof fn misses_no_match(traversal: Traversal, trail: Trail) {
  spec search = traversal.search
  spec path = trail.path_in(search.began)

  require traversal.has_tried_everything(), path.exists(), path.matches(search.plan.whole)

  claim traversal.has_returned(trail)

  paths.matches_at_some_place(path, search.plan.whole, search.plan.anchor())
  misses_no_later_anchor(traversal, trail, -1)
}

proof fn misses_no_later_anchor(traversal: Traversal, trail: Trail, place: Int) {
  spec search = traversal.search
  spec path = trail.path_in(search.began)
  spec whole = search.plan.whole
  spec anchor = search.plan.anchor()

  require traversal.has_tried_everything(), path.exists(), -1 <= place <= trail.edges.size
  require path.has_anchor_after(whole, anchor, place)
  decreases trail.edges.size - place

  claim traversal.has_returned(trail)

  prove every at in place + 1..=trail.edges.size {
    if path.has_anchor_at(whole, anchor, at) { traversal.has_returned(trail) }
  } by {
    if path.has_anchor_after(whole, anchor, at) {
      misses_no_later_anchor(traversal, trail, at)
    } else {
      spec moved = trail.with_origin(at)
      searches.found_when_finished(search, moved)
    }
  }
}

spec fn Traversal.has_tried_everything(self) -> Bool {
  @search.has_only_grown() and @is_finished() and @search.has_tried_every_start()
}
