// Why a search loses no match by passing over its dead ends.
//
// An edge is dead at a spot if no path at all can match the spot's half by it, even one that uses
// an edge twice. So it's dead for every trail that comes there.
part of searches

import ../paths
import ../patterns { Hop }

spec fn half_at(spot: Spot, plan: Plan) -> Pattern {
  if spot.end is :last { plan.forward } else { plan.backward }
}

// The goal's path is at this spot at the place `at`, and goes on from there to match the half.
spec fn matches_from(spot: Spot, goal: Goal, at: Int, plan: Plan, graph: Graph) -> Bool {
  pattern = half_at(spot, plan)
  goal.last == pattern.hops.size
    and goal.visits(graph, pattern, at, spot.node)
    and spot.progress.can_reach(pattern, goal, at)
}

spec fn can_match_by(spot: Spot, edge: EdgeId, plan: Plan, graph: Graph) -> Bool {
  opaque
  any goal: Goal {
    any at in 0..goal.to {
      matches_from(spot, goal, at, plan, graph) and goal.path.edges[at] == edge
    }
  }
}

spec fn can_match(spot: Spot, plan: Plan, graph: Graph) -> Bool {
  opaque
  spot.progress.has_matched(half_at(spot, plan)) or any edge: EdgeId {
    graph.edge_ids().has(edge) and can_match_by(spot, edge, plan, graph)
  }
}

spec fn is_dead(branch: Branch, plan: Plan, graph: Graph) -> Bool {
  every edge: EdgeId {
    if branch.edges.has(edge) { not can_match_by(branch.spot, edge, plan, graph) }
  }
}

spec fn are_dead(dead_ends: DeadEnds, plan: Plan, graph: Graph) -> Bool {
  every spot: Spot {
    every edge: EdgeId {
      if dead_ends.has(spot, edge) { not can_match_by(spot, edge, plan, graph) }
    }
  }
}

// The frame's untried edges are dead, up to this id.
spec fn Search.is_dead_before(self, frame: Frame, end: Int) -> Bool {
  not @graph.is_searchable() or every edge: EdgeId {
    if frame.untried.start <= edge < end { not can_match_by(frame.spot(), edge, @plan, @graph) }
  }
}

// If the half can't match from this frame, its parent's branch is dead.
spec fn Frame.decides_parent_branch(self, plan: Plan, graph: Graph) -> Bool {
  branch = @parent_branch else return true
  @untried.end == graph.edge_ids().end
    and (can_match(@spot(), plan, graph) or is_dead(branch, plan, graph))
}

proof fn passes_over_dead_ends(search: Search, frame: Frame, ids: IdRange, candidate: EdgeId?) {
  spec pattern = frame.phase.pattern_in(search.plan)

  require ids.end == frame.untried.end, search.is_dead_before(frame, ids.start)
  require if candidate is some(id) { ids.has(id) }
  require every goal: Goal {
    every at in 0..goal.to {
      if goal.visits(search.graph, pattern, at, frame.trail.node_at(frame.phase.end))
          and frame.progress.can_reach(pattern, goal, at)
          and ids.has(goal.path.edges[at]) {
        candidate is some(id) and id <= goal.path.edges[at]
      }
    }
  }

  claim search.is_dead_before(frame, candidate else frame.untried.end)
}

proof fn next_edge_can_match(search: Search, frame: Frame, target: Trail) {
  require search.graph.is_searchable(), frame.can_become(search.plan, search.graph, target)
  claim if frame.next_edge_of(target) is some(edge) {
    can_match_by(frame.spot(), edge, search.plan, search.graph)
  }

  frame_is_at_goal(search, frame, target)
}

proof fn goal_can_match(spot: Spot, goal: Goal, at: Int, plan: Plan, graph: Graph) {
  require graph.is_searchable(), matches_from(spot, goal, at, plan, graph)
  claim can_match(spot, plan, graph)

  if at < goal.to {
    paths.sees_edge(graph, goal.path, at, Hop { direction: :either })
  }
}

proof fn step_shows_dead_end(
  search: Search,
  frame: Frame,
  edge: EdgeId,
  far: NodeId,
  after: Progress?,
) {
  spec plan = search.plan
  spec graph = search.graph
  spec spot = frame.spot()
  spec goes_on =
    after is some(progress) and can_match(Spot { end: spot.end, node: far, progress }, plan, graph)

  require search.steps_to(frame, edge, far, after)

  claim if graph.is_searchable() and can_match_by(spot, edge, plan, graph) { goes_on } by {
    prove every goal: Goal {
      every at in 0..goal.to {
        if matches_from(spot, goal, at, plan, graph) and goal.path.edges[at] == edge { goes_on }
      }
    } by {
      if matches_from(spot, goal, at, plan, graph) and goal.path.edges[at] == edge {
        if after is some(progress) {
          goal_can_match(Spot { end: spot.end, node: far, progress }, goal, at + 1, plan, graph)
        }
      }
    }
  }

  claim if graph.is_searchable() and after is none { search.takes_over(frame, edge, none) } by {
    prove every target: Trail {
      not (frame.can_become(plan, graph, target) and frame.next_edge_of(target) == edge)
    } by {
      if frame.can_become(plan, graph, target) { next_edge_can_match(search, frame, target) }
    }
  }
}

proof fn parent_branch_is_dead(search: Search, frame: Frame, branch: Branch) {
  spec plan = search.plan
  spec graph = search.graph

  require frame.parent_branch == branch,
    not frame.progress.has_matched(frame.phase.pattern_in(plan))
  require search.is_dead_before(frame, frame.untried.end)
  require every edge: EdgeId {
    if edge < frame.untried.start { search.dead_ends.has(frame.spot(), edge) }
  }

  claim if graph.is_searchable() and frame.decides_parent_branch(plan, graph) {
    is_dead(branch, plan, graph)
  }
}
