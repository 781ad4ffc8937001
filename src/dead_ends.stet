// Remembers which of a node's edges led to no match, so that a search which comes back to that node
// can pass over them. It never holds a path, so it doesn't grow with the number of those.
import ./elements { EdgeId, NodeId }
import ./graphs { IdRange }
import ./matching { Progress }
import ./trails { End }

// After this many more bytes, it's time to forget the spots that the search has left.
const bytes_between_sweeps = 128 << 10

// About what each thing takes in memory.
const bytes_per_spot = 200
const bytes_per_item = 16

// A node that one end of a trail has reached, and how that half of the pattern fits so far. Which
// edges can lead on to a match of the half doesn't depend on the way there.
pub data Spot { end: End, node: NodeId, progress: Progress }

// Some of the edges at a spot.
pub data Branch { spot: Spot, edges: IdRange }

// Each spot's runs are in order, with gaps between them.
pub type DeadEnds { runs: Map<Spot, List<IdRange>> = Map(), new_bytes: Int = 0 }

pub fn DeadEnds.new() -> DeadEnds { DeadEnds {} }

pub spec fn DeadEnds.has(self, spot: Spot, edge: EdgeId) -> Bool {
  @runs.get(spot) is some(runs) and any run in runs { run.has(edge) }
}

// The first id from `from` on that isn't known to be a dead end.
pub fn DeadEnds.skip(self, spot: Spot, from: Int) -> Int {
  claim from <= result and every edge: EdgeId {
    if from <= edge < result { @has(spot, edge) }
  }

  runs = @runs.get(spot) else return from
  run = runs.get(runs.partition_point(run => run.end <= from)) else return from
  if run.start <= from < run.end { run.end } else { from }
}

// A search tries a spot's edges in order, so this only adds to the end of what's known.
pub fn DeadEnds.add(edit self, branch: Branch) {
  claim every spot: Spot {
    every edge: EdgeId {
      if @has(spot, edge) {
        (old self).has(spot, edge) or (spot == branch.spot and branch.edges.has(edge))
      }
    }
  }

  edges = branch.edges
  edit runs = @runs.get_or_insert(branch.spot, [])
  if runs.is_empty() {
    @new_bytes += bytes_per_spot + bytes_per_item * branch.spot.progress.size()
  }

  if edit runs.last() is some(last) and edges.start <= last.end {
    last.end = max(last.end, edges.end)
    return
  }

  runs.push(edges)
  @new_bytes += bytes_per_item
}

pub fn DeadEnds.needs_sweep(self) -> Bool { @new_bytes >= bytes_between_sweeps }

// Forgets all but these spots.
pub fn DeadEnds.sweep(edit self, kept: [Spot]) {
  claim every spot: Spot {
    every edge: EdgeId {
      if @has(spot, edge) { (old self).has(spot, edge) }
    }
  }

  @runs.retain((spot, _) => kept.has(spot))
  @new_bytes = 0
}
