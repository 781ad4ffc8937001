// A match can be cut in two at one of the pattern's nodes, and each half read outward from there.
part of paths

pub proof fn spans_join(
  path: Path,
  pattern: Pattern,
  first: Int,
  anchor: Int,
  last: Int,
  from: Int,
  at: Int,
  to: Int,
) {
  require path.spans(pattern, first, anchor, from, at), path.spans(pattern, anchor, last, at, to)
  decreases anchor - first
  claim path.spans(pattern, first, last, from, to)

  if first < anchor {
    prove every middle in from..=at {
      if path.spans(pattern, first + 1, anchor, middle, at) {
        path.spans(pattern, first + 1, last, middle, to)
      }
    } by {
      spans_join(path, pattern, first + 1, anchor, last, middle, at, to)
    }
  }
}

pub proof fn spans_split(
  path: Path,
  pattern: Pattern,
  first: Int,
  anchor: Int,
  last: Int,
  from: Int,
  to: Int,
) {
  require path.spans(pattern, first, last, from, to), first <= anchor <= last
  decreases anchor - first
  claim any at in from..=to {
    path.spans(pattern, first, anchor, from, at) and path.spans(pattern, anchor, last, at, to)
  }

  if first < anchor {
    prove every middle in from..=to {
      if path.fits_hop(pattern.hops[first], from, middle)
          and path.spans(pattern, first + 1, last, middle, to) {
        any at in from..=to {
          path.spans(pattern, first, anchor, from, at) and path.spans(pattern, anchor, last, at, to)
        }
      }
    } by {
      spans_split(path, pattern, first + 1, anchor, last, middle, to)
    }
  }
}

pub proof fn length_is_bounded(path: Path, pattern: Pattern, first: Int, from: Int, to: Int) {
  require path.spans(pattern, first, pattern.hops.size, from, to)
  decreases pattern.hops.size - first
  claim pattern.hops[first..].sum(hop => hop.min)
    <= to - from
    <= pattern.hops[first..].sum(hop => hop.max)

  if first < pattern.hops.size {
    prove every middle in from..=to {
      if path.spans(pattern, first + 1, pattern.hops.size, middle, to) {
        pattern.hops[first + 1..].sum(hop => hop.min)
          <= to - middle
          <= pattern.hops[first + 1..].sum(hop => hop.max)
      }
    } by {
      length_is_bounded(path, pattern, first + 1, middle, to)
    }
  }
}

pub proof fn onward_spans(
  path: Path,
  origin: Int,
  whole: Pattern,
  anchor: Int,
  half: Pattern,
  first: Int,
  from: Int,
) {
  require path.nodes.size == path.edges.size + 1,
    0 <= origin <= path.edges.size,
    half.is_tail_of(whole, anchor)
  require 0 <= first <= half.hops.size, 0 <= from
  decreases half.hops.size - first
  claim path.onward(origin).spans(half, first, half.hops.size, from, path.edges.size - origin)
    == path.spans(whole, anchor + first, whole.hops.size, origin + from, path.edges.size)

  spec rest = path.onward(origin)
  spec size = path.edges.size
  unfold rest.spans(half, first, half.hops.size, from, size - origin)
  if first < half.hops.size {
    spec hop = whole.hops[anchor + first]
    prove every middle in from..=size - origin {
      if rest.fits_hop(hop, from, middle)
          and rest.spans(half, first + 1, half.hops.size, middle, size - origin) {
        path.fits_hop(hop, origin + from, origin + middle)
          and path.spans(whole, anchor + first + 1, whole.hops.size, origin + middle, size)
      }
    } by {
      onward_spans(path, origin, whole, anchor, half, first + 1, middle)
    }

    prove every middle in origin + from..=size {
      if path.fits_hop(hop, origin + from, middle)
          and path.spans(whole, anchor + first + 1, whole.hops.size, middle, size) {
        rest.fits_hop(hop, from, middle - origin)
          and rest.spans(half, first + 1, half.hops.size, middle - origin, size - origin)
      }
    } by {
      onward_spans(path, origin, whole, anchor, half, first + 1, middle - origin)
    }
  }
}

pub proof fn back_spans(
  path: Path,
  origin: Int,
  whole: Pattern,
  half: Pattern,
  first: Int,
  from: Int,
) {
  spec anchor = half.hops.size

  require path.exists(), 0 <= origin <= path.edges.size, half.is_mirror_of(whole)
  require 0 <= first <= anchor, 0 <= from <= origin
  decreases anchor - first

  claim path.back(origin).spans(half, first, anchor, from, origin)
    == path.spans(whole, 0, anchor - first, 0, origin - from)

  spec rest = path.back(origin)
  spec last = anchor - first
  spec to = origin - from
  if first < anchor {
    spec hop = whole.hops[last - 1]
    ends_with_hop(path, whole, last, to)
    prove every middle in from..=origin {
      if rest.fits_hop(half.hops[first], from, middle)
          and rest.spans(half, first + 1, anchor, middle, origin) {
        path.fits_hop(hop, origin - middle, to)
          and path.spans(whole, 0, last - 1, 0, origin - middle)
      }
    } by {
      back_edges_pass(path, origin, hop, half.hops[first], from, middle)
      back_spans(path, origin, whole, half, first + 1, middle)
    }

    prove every middle in 0..=to {
      if path.fits_hop(hop, middle, to) and path.spans(whole, 0, last - 1, 0, middle) {
        rest.fits_hop(half.hops[first], from, origin - middle)
          and rest.spans(half, first + 1, anchor, origin - middle, origin)
      }
    } by {
      back_edges_pass(path, origin, hop, half.hops[first], from, origin - middle)
      back_spans(path, origin, whole, half, first + 1, origin - middle)
    }
  }
}

// `spans` takes off the first hop, and this takes off the last.
proof fn ends_with_hop(path: Path, pattern: Pattern, last: Int, to: Int) {
  require 0 < last <= pattern.hops.size
  claim path.spans(pattern, 0, last, 0, to)
    == (path.node_passes(to, pattern.test_at(last)) and any middle in 0..=to {
      path.spans(pattern, 0, last - 1, 0, middle)
        and path.fits_hop(pattern.hops[last - 1], middle, to)
    })

  if path.spans(pattern, 0, last, 0, to) { spans_split(path, pattern, 0, last - 1, last, 0, to) }

  prove every middle in 0..=to {
    if path.spans(pattern, 0, last - 1, 0, middle)
        and path.fits_hop(pattern.hops[last - 1], middle, to)
        and path.node_passes(to, pattern.test_at(last)) {
      path.spans(pattern, 0, last, 0, to)
    }
  } by {
    spans_split(path, pattern, 0, last - 1, last - 1, 0, middle)
    spans_join(path, pattern, 0, last - 1, last, 0, middle, to)
  }
}

proof fn back_edges_pass(path: Path, origin: Int, hop: Hop, mirror: Hop, from: Int, to: Int) {
  require path.exists(), 0 <= from <= to <= origin <= path.edges.size, mirror.is_mirror_of(hop)
  claim path.back(origin).edges_pass(mirror, from, to)
    == path.edges_pass(hop, origin - to, origin - from)

  spec rest = path.back(origin)
  prove every at in from..to {
    rest.edge_passes(at, mirror) == path.edge_passes(origin - 1 - at, hop)
  }
}
