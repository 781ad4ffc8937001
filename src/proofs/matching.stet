// Why a Progress is right. Its claims are about a goal: that the pattern, up to one of its nodes,
// fits some path up to one of its places. Following an edge of that path doesn't change whether the
// goal can be reached.
part of matching

spec fn has_arrived(pattern: Pattern, goal: Goal, at: Int, hop: Int, taken: Int) -> Bool {
  at == goal.to and hop == goal.last and (taken == 0 or hop == pattern.hops.size)
}

// Whether the rest of the goal fits, from the place `at`, if a hop has taken this many edges.
spec fn completes(pattern: Pattern, goal: Goal, at: Int, hop: Int, taken: Int) -> Bool {
  opaque
  if not 0 <= hop < goal.last <= pattern.hops.size {
    return has_arrived(pattern, goal, at, hop, taken)
  }

  any end in at..=goal.to {
    goal.path.spans(pattern, hop + 1, goal.last, end, goal.to)
      and can_end_at(goal.path, pattern.hops[hop], at, taken, end)
  }
}

// Whether a hop that has taken this many edges by the place `at` can take the rest up to `end`.
spec fn can_end_at(path: Path, hop: Hop, at: Int, taken: Int, end: Int) -> Bool {
  path.edges_pass(hop, at, end)
    and hop.min <= taken + end - at
    and (end == at or taken + end - at <= hop.max)
}

spec fn any_completes(positions: [Position], pattern: Pattern, goal: Goal, at: Int) -> Bool {
  opaque
  any position in positions { completes(pattern, goal, at, position.hop, position.taken) }
}

// The same, but without ending the hop at this place.
spec fn Position.leads_to(self, pattern: Pattern, goal: Goal, at: Int) -> Bool {
  opaque
  if at >= goal.to { return has_arrived(pattern, goal, at, @hop, @taken) }
  @hop < goal.last <= pattern.hops.size
    and @taken < pattern.hops[@hop].max
    and goal.path.edge_passes(at, pattern.hops[@hop])
    and completes(pattern, goal, at + 1, @hop, @taken + 1)
}

spec fn Position.ends_hop(self, pattern: Pattern, goal: Goal, at: Int) -> Bool {
  @hop < goal.last <= pattern.hops.size
    and @taken >= pattern.hops[@hop].min
    and goal.path.spans(pattern, @hop + 1, goal.last, at, goal.to)
}

proof fn hop_begins(pattern: Pattern, goal: Goal, at: Int, hop: Int) {
  require 0 <= hop, 0 <= goal.last <= pattern.hops.size
  claim goal.path.spans(pattern, hop, goal.last, at, goal.to)
    == (goal.path.node_passes(at, pattern.test_at(hop)) and completes(pattern, goal, at, hop, 0))
}

proof fn hop_goes_on_or_ends(pattern: Pattern, goal: Goal, at: Int, position: Position) {
  require at <= goal.to, 0 <= goal.last <= pattern.hops.size
  claim completes(pattern, goal, at, position.hop, position.taken)
    == (position.leads_to(pattern, goal, at) or position.ends_hop(pattern, goal, at))
}

// ## Following an edge

// `next` has just the positions, in the first `hops` hops, that follow this edge.
spec fn Progress.steps_to(
  self,
  next: [Position],
  graph: Graph,
  pattern: Pattern,
  near: NodeId,
  edge: EdgeId,
  hops: Int,
) -> Bool {
  every position: Position {
    next.has(position)
      == (position.hop < hops <= pattern.hops.size
        and 0 < position.taken <= pattern.hops[position.hop].max
        and @positions.has(Position { hop: position.hop, taken: position.taken - 1 })
        and graph.edge_passes(edge, pattern.hops[position.hop], near))
  }
}

proof fn step_is_right(
  graph: Graph,
  pattern: Pattern,
  progress: Progress,
  next: [Position],
  near: NodeId,
  edge: EdgeId,
) {
  require if graph.touches(edge, near) {
    progress.steps_to(next, graph, pattern, near, edge, pattern.hops.size)
  }

  claim every goal: Goal {
    every at in 0..goal.to {
      if goal.visits(graph, pattern, at, near) and goal.path.edges[at] == edge {
        progress.can_reach(pattern, goal, at) == any_completes(next, pattern, goal, at + 1)
      }
    }
  } by {
    step_keeps_goal(graph, pattern, progress, next, goal, at)
  }
}

proof fn step_keeps_goal(
  graph: Graph,
  pattern: Pattern,
  progress: Progress,
  next: [Position],
  goal: Goal,
  at: Int,
) {
  require goal.path.is_seen_in(graph),
    0 <= at < goal.to <= goal.path.edges.size,
    0 <= goal.last <= pattern.hops.size
  require progress.steps_to(
    next,
    graph,
    pattern,
    goal.path.nodes[at],
    goal.path.edges[at],
    pattern.hops.size,
  )
  claim progress.can_reach(pattern, goal, at) == any_completes(next, pattern, goal, at + 1)

  prove every position in progress.positions {
    if position.leads_to(pattern, goal, at) { any_completes(next, pattern, goal, at + 1) }
  } by {
    prove next.has(Position { hop: position.hop, taken: position.taken + 1 })
  }
}

// Whether one of the first `hops` hops could follow this edge next.
spec fn Progress.can_follow(
  self,
  graph: Graph,
  pattern: Pattern,
  node: NodeId,
  edge: EdgeId,
  hops: Int,
) -> Bool {
  any position in @positions {
    position.hop < hops <= pattern.hops.size
      and position.taken < pattern.hops[position.hop].max
      and graph.edge_passes(edge, pattern.hops[position.hop], node)
  }
}

proof fn next_edge_passes(graph: Graph, pattern: Pattern, progress: Progress, node: NodeId) {
  claim every goal: Goal {
    every at in 0..goal.to {
      if goal.visits(graph, pattern, at, node) and progress.can_reach(pattern, goal, at) {
        graph.is_indexed()
          and progress.can_follow(graph, pattern, node, goal.path.edges[at], pattern.hops.size)
      }
    }
  }
}

// ## Arriving at a node

// `all` is `given`, and the start of the next hop wherever one of the first `hops` can end here.
spec fn ends_hops(
  given: [Position],
  all: [Position],
  graph: Graph,
  pattern: Pattern,
  node: NodeId,
  hops: Int,
) -> Bool {
  every position: Position {
    all.has(position)
      == (given.has(position)
        or (position.taken == 0
          and 0 < position.hop <= hops <= pattern.hops.size
          and graph.node_passes(node, pattern.hops[position.hop - 1].end)
          and any other in all {
            other.hop == position.hop - 1 and other.taken >= pattern.hops[position.hop - 1].min
          }))
  }
}

proof fn arrival_is_right(
  graph: Graph,
  pattern: Pattern,
  given: [Position],
  all: List<Position>,
  node: NodeId,
) {
  require ends_hops(given, all, graph, pattern, node, pattern.hops.size)
  claim every goal: Goal {
    every at in 0..=goal.to {
      if goal.visits(graph, pattern, at, node) {
        Progress { positions: all }.can_reach(pattern, goal, at)
          == any_completes(given, pattern, goal, at)
      }
    }
  } by {
    prove every position in given {
      if completes(pattern, goal, at, position.hop, position.taken) {
        any other in all { other.leads_to(pattern, goal, at) }
      }
    } by {
      loses_no_goal(graph, pattern, given, all, node, goal, at, position)
    }

    prove every position in all {
      if position.leads_to(pattern, goal, at) { any_completes(given, pattern, goal, at) }
    } by {
      hop_goes_on_or_ends(pattern, goal, at, position)
      adds_no_goal(graph, pattern, given, all, node, goal, at, position)
    }
  }
}

proof fn loses_no_goal(
  graph: Graph,
  pattern: Pattern,
  given: [Position],
  all: [Position],
  node: NodeId,
  goal: Goal,
  at: Int,
  position: Position,
) {
  require ends_hops(given, all, graph, pattern, node, pattern.hops.size),
    goal.visits(graph, pattern, at, node)
  require all.has(position), completes(pattern, goal, at, position.hop, position.taken)
  decreases pattern.hops.size - position.hop
  claim any other in all { other.leads_to(pattern, goal, at) }

  if position.ends_hop(pattern, goal, at) {
    loses_no_goal(graph, pattern, given, all, node, goal, at, Position {
      hop: position.hop + 1,
      taken: 0,
    })
  }
}

proof fn adds_no_goal(
  graph: Graph,
  pattern: Pattern,
  given: [Position],
  all: [Position],
  node: NodeId,
  goal: Goal,
  at: Int,
  position: Position,
) {
  require ends_hops(given, all, graph, pattern, node, pattern.hops.size),
    goal.visits(graph, pattern, at, node)
  require all.has(position), completes(pattern, goal, at, position.hop, position.taken)
  decreases position.hop
  claim any_completes(given, pattern, goal, at)

  if not given.has(position) {
    spec hop = pattern.hops[position.hop - 1]
    hop_begins(pattern, goal, at, position.hop)
    if all.first_where(other => other.hop == position.hop - 1 and other.taken >= hop.min)
        is some(other) {
      adds_no_goal(graph, pattern, given, all, node, goal, at, other)
    }
  }
}

// ## Several starts

// Whether the goal is met with the pattern's node `first` at one of the starts before `end`.
spec fn is_reached(goal: Goal, pattern: Pattern, first: Int, starts: [Size], end: Int) -> Bool {
  any from in starts {
    from < end and goal.path.spans(pattern, first, goal.last, from, goal.to)
  }
}

proof fn start_adds_its_goals(
  graph: Graph,
  pattern: Pattern,
  first: Size,
  starts: [Size],
  carried: [Position],
  all: [Position],
  at: Size,
  node: NodeId,
) {
  require all
    == if starts.has(at) and graph.node_passes(node, pattern.test_at(first)) {
      carried + [Position { hop: first, taken: 0 }]
    } else {
      carried
    }

  claim every goal: Goal {
    if goal.visits(graph, pattern, at, node)
        and any_completes(carried, pattern, goal, at)
          == is_reached(goal, pattern, first, starts, at) {
      any_completes(all, pattern, goal, at) == is_reached(goal, pattern, first, starts, at + 1)
    }
  }
}
