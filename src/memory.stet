// Keeps the graph far enough below the memory limit that a restart can serve it.
//
// The store refuses to add data from 75% of the limit, and from 15/16 the runtime stops every
// session as soon as it begins. The two shares here lie between those.
import runtime

// The store goes by the size of its rows. But a row that's no larger can still take more memory, as
// when its index keys have less in common with their neighbors.
const percent_for_writing = 78

// A restart may take a few percent more than the same graph did before it.
const percent_for_starting = 90

// What a server needs beside its graph, however small its limit is.
const bytes_to_serve = 2 << 20

// Whether a transaction of this size may do more than delete.
pub fn has_room_to_write(bytes: Size) -> Bool { fits_within(percent_for_writing, bytes) }

// Whether the graph that has just been loaded leaves room for sessions.
pub fn has_room_to_serve() -> Bool { fits_within(percent_for_starting, bytes_to_serve) }

// The least limit that would leave that room.
pub fn megabytes_to_serve() -> Int {
  ((in_use() + bytes_to_serve) * 100 / percent_for_starting).ceil_div(1 << 20)
}

fn fits_within(percent: Int, more_bytes: Size) -> Bool {
  limit = runtime.read(:memory_limit) else return true
  in_use() + more_bytes <= limit / 100 * percent
}

// This leaves out what sessions hold, which a restart gives back.
fn in_use() -> Int { runtime.read(:memory_long_lived) else 0 }
