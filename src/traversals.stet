// A search that gives its matches a page at a time, and leaves out those that it finds again.
part paging, proofs/traversals

import ./graphs { Graph }
import ./patterns { Pattern }
import ./searches { Search }
import ./trails { Trail }

pub type Traversal {
  pub readonly search: Search,
  pub readonly returned: ProofOnly<List<Trail>> = proof_only([]),  // by all of its fetches so far
}
  claim @search.is_between_steps()
  // It has returned each trail as often as the search has found it, unless that's a repeat.
  claim if @search.graph.is_searchable() {
    every trail: Trail { @has_counted(trail) }
  }

// **Every matching path is returned exactly once,** whatever the page sizes and allowances, and
// whatever is committed between or during the fetches. This is true of every Traversal.
// - The matches are those in the graph that it began on, which no fetch changes.
// - That the scan gives each starting point once is only tested. So is that a traversal finishes.
pub proof fn every_match_is_returned_once(traversal: Traversal) {
  spec search = traversal.search
  spec returned = traversal.returned

  require search.graph.is_searchable()

  // Each path is in that graph, and fits the pattern.
  claim every trail in returned {
    trail.path_in(search.graph).exists() and trail.path_in(search.graph).matches(search.plan.whole)
  } by {
    returns_only_matches(traversal, trail)
  }

  // None comes twice.
  claim every j in 0..returned.size {
    every i in 0..j {
      if search.has_tried_no_start_twice() { not returned[i].is_same_path(returned[j]) }
    }
  } by {
    returns_no_path_twice(traversal, i, j)
  }

  // None is missed.
  claim every trail: Trail {
    spec path = trail.path_in(search.graph)
    if traversal.is_finished()
        and search.has_tried_every_start()
        and path.exists()
        and path.matches(search.plan.whole) {
      traversal.has_returned(trail)
    }
  } by {
    misses_no_match(traversal, trail)
  }
}

spec fn Traversal.has_returned(self, path: Trail) -> Bool {
  any trail in @returned { trail.is_same_path(path) }
}

// It's the same traversal, and has returned just these since.
pub spec fn Traversal.has_gone_on_from(self, earlier: Traversal, trails: [Trail]) -> Bool {
  identical(@search.graph, earlier.search.graph)
    and identical(@search.plan, earlier.search.plan)
    and @returned == earlier.returned + trails
}

pub data Page { trails: List<Trail>, work: Size }

pub fn Traversal.new(take graph: Frozen<Graph>, pattern: Pattern) -> Traversal {
  claim identical(result.search.graph, graph) and identical(result.search.plan.whole, pattern)
  claim result.returned.is_empty()

  Traversal { search: Search(graph, pattern) }
}

pub fn Traversal.is_finished(self) -> Bool { @search.is_finished() }

pub fn Traversal.fetch(edit self, page_size: Size, allowance: Size) -> Page {
  claim @has_gone_on_from(old self, result.trails)

  // **A traversal never sees a later commit.** Each path was in the graph when it began, with its
  // edges between its nodes.
  claim identical(@search.graph, old @search.graph)
  claim if @search.graph.is_searchable() {
    every trail in result.trails { trail.exists_in(@search.graph) }
  }

  // **A fetch keeps to its page size and its allowance,** and stops sooner only if it has finished.
  claim result.trails.size <= page_size and result.work <= allowance
  claim result.trails.size == page_size or result.work == allowance or @is_finished()
  claim result.work == Traversal.step.calls.size

  // Its result depends only on how much work it did, and not on which limit stopped it.
  claim identical(self, after_work(old self, result.work))
  claim result.trails == found_by_work(old self, result.work)
  claim @has_run_from(old self, page_size, result.work, result.trails)

  var trails = List<Trail>(), work: Size = 0
  while trails.size < page_size and work < allowance and not @is_finished() {
    // So far it has done just what this many single steps would, which paging.stet builds on.
    invariant identical(self, after_work(old self, work))
      and trails == found_by_work(old self, work)

    if @step() is some(trail) { trails.push(trail) }
    work += 1
  }

  Page { trails, work }
}

// Does one unit of work, which is to try one edge or one starting point. Returns the match that
// this completes, if any.
fn Traversal.step(edit self) -> Trail? {
  claim @returned == if result is some(found) { old @returned + [found] } else { old @returned }
  claim if @search.graph.is_searchable() and result is some(found) {
    found.exists_in(@search.graph)
  }

  trail = try @search.try_next()
  prove if @search.graph.is_searchable() { trail.path_in(@search.graph).is_seen_in(@search.graph) }
  if @search.plan.is_repeat(@search.graph, trail) { return none }
  @returned = proof_only(@returned + [trail])
  trail
}
