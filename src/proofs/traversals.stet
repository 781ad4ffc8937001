// From how often the search finds a trail at each origin, to how often a path is returned. Of the
// origins that a match can be found from, just the one with the first turn counts.
part of traversals

import ../paths
import ../plans

spec fn Traversal.has_earlier_find(self, trail: Trail) -> Bool {
  @search.plan.has_earlier_find(@search.graph, trail)
}

spec fn Traversal.has_counted(self, trail: Trail) -> Bool {
  found = @search.times_found(trail)
  found >= 0 and @returned.count_of(trail) == if @has_earlier_find(trail) { 0 } else { found }
}

spec fn Traversal.has_anchor_at_origin(self, trail: Trail) -> Bool {
  trail.exists_in(@search.graph)
    and trail.path_in(@search.graph)
      .has_anchor_at(@search.plan.whole, @search.plan.anchor(), trail.origin)
}

proof fn returned_at_first_find(traversal: Traversal, trail: Trail) {
  spec search = traversal.search

  require search.graph.is_searchable(), traversal.returned.has(trail)

  claim traversal.has_anchor_at_origin(trail) and not traversal.has_earlier_find(trail)
  claim traversal.returned.count_of(trail) <= search.starts.given.count_of(search.start_of(trail))

  searches.found_only_when_due(search, trail)
}

proof fn returns_only_matches(traversal: Traversal, trail: Trail) {
  spec path = trail.path_in(traversal.search.graph)
  spec plan = traversal.search.plan

  require traversal.search.graph.is_searchable(), traversal.returned.has(trail)

  claim path.exists() and path.matches(plan.whole)

  returned_at_first_find(traversal, trail)
  paths.spans_join(
    path,
    plan.whole,
    0,
    plan.anchor(),
    plan.whole.hops.size,
    0,
    trail.origin,
    trail.edges.size,
  )
}

proof fn returns_no_path_twice(traversal: Traversal, i: Int, j: Int) {
  spec search = traversal.search
  spec returned = traversal.returned

  require search.graph.is_searchable(),
    search.has_tried_no_start_twice(),
    0 <= i < j < returned.size

  claim not returned[i].is_same_path(returned[j])

  returned_at_first_find(traversal, returned[i])
  returned_at_first_find(traversal, returned[j])
  if returned[i].is_same_path(returned[j]) {
    plans.one_find_is_first(search.plan, search.graph, returned[i], returned[j])
  }
}

proof fn misses_no_match(traversal: Traversal, trail: Trail) {
  spec search = traversal.search
  spec plan = search.plan
  spec path = trail.path_in(search.graph)

  require traversal.has_tried_everything(), path.exists(), path.matches(plan.whole)

  claim traversal.has_returned(trail)

  paths.spans_split(path, plan.whole, 0, plan.anchor(), plan.whole.hops.size, 0, trail.edges.size)
  spec first =
    trail.with_origin(plans.first_find(plan, search.graph, trail, trail.nodes.size) else 0)
  plans.first_find_counts(plan, search.graph, trail)
  searches.found_when_finished(search, first)
}

spec fn Traversal.has_tried_everything(self) -> Bool {
  @search.graph.is_searchable() and @is_finished() and @search.has_tried_every_start()
}
