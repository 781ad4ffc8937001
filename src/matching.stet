// Follows a pattern along a path, an edge at a time.
//
// With hops of variable length, one path can fit a pattern in several ways. A Progress holds all of
// them together, so that a search walks each path once, and not once for each way.
part proofs/matching

import ./elements { EdgeId, NodeId }
import ./graphs { Graph, IdRange }
import ./paths { Path }
import ./patterns { Hop, Pattern }
import ./trails { Trail }

// One way in which the path fits so far: its last `taken` edges belong to this hop. The hop after
// the last one stands for a whole match.
data Position { hop: Size, taken: Size }

pub type Progress { positions: List<Position> }

// That the pattern, up to its node `last`, fits the path up to the place `to`.
pub spec data Goal { path: Path, last: Int, to: Int }

pub spec fn goal_of(path: Path, pattern: Pattern) -> Goal {
  Goal { path, last: pattern.hops.size, to: path.edges.size }
}

pub spec fn Goal.is_met(self, pattern: Pattern) -> Bool { @path.spans(pattern, 0, @last, 0, @to) }

// Whether the goal's path has this node at the place `at`, which isn't past the goal.
pub spec fn Goal.visits(self, graph: Graph, pattern: Pattern, at: Int, node: NodeId) -> Bool {
  @path.is_seen_in(graph)
    and 0 <= @last <= pattern.hops.size
    and 0 <= at <= @to <= @path.edges.size
    and @path.nodes[at] == node
}

// Whether some way of fitting the path so far, up to the place `at`, goes on to meet the goal.
pub spec fn Progress.can_reach(self, pattern: Pattern, goal: Goal, at: Int) -> Bool {
  opaque
  any position in @positions { position.leads_to(pattern, goal, at) }
}

// The progress of a path that has only this node, or none if the pattern can't start there.
pub fn start(graph: Graph, pattern: Pattern, node: NodeId) -> Progress? {
  claim every goal: Goal {
    if goal.visits(graph, pattern, 0, node) {
      goal.is_met(pattern) == (result is some(progress) and progress.can_reach(pattern, goal, 0))
    }
  }

  claim if result is some(progress) and pattern.needs_an_edge() {
    not progress.has_matched(pattern)
  }

  if not graph.node_fits(node, pattern.start) { return none }
  arrive(graph, pattern, [Position { hop: 0, taken: 0 }], node)
}

// The progress after following an edge from `near` to `far`, or none if that fits in no way, or
// only in ways that can neither end there nor go on.
pub fn Progress.after(
  self,
  graph: Graph,
  pattern: Pattern,
  near: NodeId,
  edge: EdgeId,
  far: NodeId,
) -> Progress? {
  claim every goal: Goal {
    every at in 0..goal.to {
      if goal.visits(graph, pattern, at, near)
          and goal.path.edges[at] == edge
          and goal.path.nodes[at + 1] == far {
        @can_reach(pattern, goal, at)
          == (result is some(next) and next.can_reach(pattern, goal, at + 1))
      }
    }
  }

  positions = @positions_after(graph, pattern, near, edge)
  proof step_is_right(graph, pattern, self, positions, near, edge)
  if positions.is_empty() { return none }
  arrived = arrive(graph, pattern, positions, far)
  if arrived.is_stuck(pattern) { none } else { arrived }
}

fn Progress.positions_after(
  self,
  graph: Graph,
  pattern: Pattern,
  near: NodeId,
  edge: EdgeId,
) -> List<Position> {
  claim if graph.touches(edge, near) {
    @steps_to(result, graph, pattern, near, edge, pattern.hops.size)
  }

  var positions = List<Position>()
  for index, hop in pattern.hops {
    if not @can_extend(pattern, index) or not graph.edge_fits(edge, hop, near) { continue }
    spec earlier = positions
    for done, position in @positions {
      invariant every next: Position {
        positions.has(next)
          == (earlier.has(next)
            or (next.hop == index
              and 0 < next.taken <= hop.max
              and @positions[..done].has(Position { hop: index, taken: next.taken - 1 })))
      }

      if position.hop == index and position.taken < hop.max {
        positions.push(Position { hop: index, taken: position.taken + 1 })
      }
    }
  }

  positions
}

// Begins the next hop wherever one can end at this node. Going in order lets a run of hops that
// need no edges be skipped.
fn arrive(
  graph: Graph,
  pattern: Pattern,
  take positions: List<Position>,
  node: NodeId,
) -> Progress {
  claim every goal: Goal {
    every at in 0..=goal.to {
      if goal.visits(graph, pattern, at, node) {
        result.can_reach(pattern, goal, at) == any_completes(positions, pattern, goal, at)
      }
    }
  }

  claim if pattern.hops.size > 0 and result.has_matched(pattern) {
    any position in positions { position.hop > 0 or position.taken >= pattern.hops[0].min }
  }

  spec given = positions
  for index, hop in pattern.hops {
    // Each earlier hop that can end here has begun the next one, and nothing else has been added.
    invariant ends_hops(given, positions, graph, pattern, node, index)
    invariant if pattern.hops.size > 0
        and (every position in given {
          position.hop == 0 and position.taken < pattern.hops[0].min
        }) {
      positions == given
    }

    can_end = positions.any(position => position.hop == index and position.taken >= hop.min)
    if can_end and graph.node_fits(node, hop.end) {
      positions.push(Position { hop: index + 1, taken: 0 })
    }
  }

  proof arrival_is_right(graph, pattern, given, positions, node)
  Progress { positions }
}

fn Progress.can_extend(self, pattern: Pattern, hop: Size) -> Bool {
  @positions.any(position => position.hop == hop and position.taken < pattern.hops[hop].max)
}

fn Progress.is_stuck(self, pattern: Pattern) -> Bool {
  @positions.all(position => {
    pattern.hops.get(position.hop) is some(hop) and position.taken >= max(hop.max, 1)
  })
}

// In how many ways the path fits.
pub fn Progress.size(self) -> Size { @positions.size }

fn Progress.is_at_node(self, pattern: Pattern, node: Size) -> Bool {
  @positions.any(
    position => position.hop == node and (position.taken == 0 or node == pattern.hops.size)
  )
}

pub fn Progress.is_match(self, pattern: Pattern) -> Bool {
  claim result == @has_matched(pattern)

  @positions.any(position => position.hop == pattern.hops.size)
}

pub spec fn Progress.has_matched(self, pattern: Pattern) -> Bool {
  any position in @positions { position.hop == pattern.hops.size }
}

// The places along the trail where the pattern's node `last` can be, if its node `first` is at one
// of the places `starts`.
pub fn places_reached(
  graph: Graph,
  trail: Trail,
  pattern: Pattern,
  first: Size,
  last: Size,
  starts: [Size],
) -> List<Size> {
  proved require first <= last <= pattern.hops.size
  claim every path: Path {
    if path.is_seen_as(graph, trail) {
      every to: Size {
        result.has(to)
          == (to < trail.nodes.size
            and any from in starts { path.spans(pattern, first, last, from, to) })
      }
    }
  }

  var reached = List<Size>(), progress = Progress { positions: [] }
  for at, node in trail.nodes {
    invariant every path: Path {
      if path.is_seen_as(graph, trail) {
        every to: Size {
          reached.has(to)
            == (to < at and is_reached(Goal { path, last, to }, pattern, first, starts, to + 1))
        }
      }
    }

    // It can go on to any place that the starts so far lead to.
    invariant every path: Path {
      if path.is_seen_as(graph, trail) and at > 0 {
        every to in at..trail.nodes.size {
          progress.can_reach(pattern, Goal { path, last, to }, at - 1)
            == is_reached(Goal { path, last, to }, pattern, first, starts, at)
        }
      }
    }

    var positions = List<Position>()
    if at > 0 {
      positions = progress.positions_after(graph, pattern, trail.nodes[at - 1], trail.edges[at - 1])
      proof step_is_right(
        graph,
        pattern,
        progress,
        positions,
        trail.nodes[at - 1],
        trail.edges[at - 1],
      )
    }

    spec carried = positions
    if starts.has(at) and graph.node_fits(node, pattern.node(first)) {
      positions.push(Position { hop: first, taken: 0 })
    }

    proof start_adds_its_goals(graph, pattern, first, starts, carried, positions, at, node)
    progress = arrive(graph, pattern, positions, node)

    if progress.is_at_node(pattern, last) { reached.push(at) }
  }

  reached
}

// The first of a node's edges in `ids` that has a label and a direction that could come next. Its
// other edges cost nothing, however many it has.
pub fn Progress.first_candidate(
  self,
  graph: Graph,
  pattern: Pattern,
  node: NodeId,
  ids: IdRange,
) -> EdgeId? {
  claim if result is some(id) { ids.has(id) and graph.touches(id, node) }

  // It passes over no edge that leads to a goal.
  claim every goal: Goal {
    every at in 0..goal.to {
      if goal.visits(graph, pattern, at, node)
          and @can_reach(pattern, goal, at)
          and ids.has(goal.path.edges[at]) {
        result is some(id) and id <= goal.path.edges[at]
      }
    }
  }

  proof next_edge_passes(graph, pattern, self, node)
  var first = ids.end
  for index, hop in pattern.hops {
    invariant every id: EdgeId {
      if graph.is_indexed() and ids.has(id) and @can_follow(graph, pattern, node, id, index) {
        first <= id
      }
    }

    if not @can_extend(pattern, index) { continue }
    if graph.first_edge_at(node, hop, IdRange { start: ids.start, end: first }) is some(id) {
      first = id
    }
  }

  if first < ids.end { first } else { none }
}
