// How latencies are divided into buckets.
//
// At scale s, each doubling of latency has 2^s buckets, so bucket i runs from 2^(i / 2^s) to
// 2^((i + 1) / 2^s) nanoseconds. Every bucket is exactly two buckets of the next finer scale, so
// neighbors can be combined with no guessing.
import big { Nat }

pub const coarsest = -2
pub const finest = 8

// The slowest latency is 2^48 nanoseconds, which is about 78 hours.
const doublings = 48
const positions_per_doubling = 1 << finest
pub const position_count = doublings * positions_per_doubling

pub type Scale = Int where coarsest <= it <= finest

// The number of a bucket at the finest scale. Buckets of all scales are measured in positions.
pub type Position = Int where 0 <= it < position_count

// Returns how many positions one bucket covers.
pub table width(scale: Scale) -> Int {
  -2   => 1024
  -1   => 512
  0    => 256
  1    => 128
  2    => 64
  3    => 32
  4    => 16
  5    => 8
  6    => 4
  7    => 2
  else => 1
}

// An edge is where one bucket ends and the next starts.
pub spec fn is_edge(position: Int, scale: Scale) -> Bool {
  0 <= position <= position_count and position % width(scale) == 0
}

// Returns where the bucket that covers `position` starts.
pub fn bucket_start(position: Position, scale: Scale) -> Position {
  claim is_edge(result, scale) and result <= position < result + width(scale)
  claim every edge: Int {
    if is_edge(edge, scale) { (result < edge) == (position < edge) }
  }

  position - position % width(scale)
}

pub proof fn coarse_edges_are_fine_edges(coarse: Scale, fine: Scale) {
  require coarse <= fine

  claim every edge: Int {
    if is_edge(edge, coarse) { is_edge(edge, fine) }
  }
}

// The latencies that a bucket can hold, in nanoseconds. Both ends are included.
pub data Bounds { low: Int, high: Int }

// Most edges are irrational. They're rounded outward, so the bounds are never too narrow.
pub fn bounds(start: Position, scale: Scale) -> Bounds {
  end = start + width(scale)
  is_end_whole = end % positions_per_doubling == 0
  Bounds {
    low: if start == 0 { 0 } else { edge_rounded_down(start) },
    high: if is_end_whole { edge_rounded_down(end) } else { edge_rounded_down(end) + 1 },
  }
}

// Returns 2^(position / 256), rounded down.
fn edge_rounded_down(position: Int) -> Int {
  require 0 <= position <= position_count

  top_edges[position % positions_per_doubling] >> (doublings - position / positions_per_doubling)
}

// The edges of the doubling that starts at 2^48, rounded down. Halving them gives all the others.
const top_edges: List<Int> = List.filled_by(positions_per_doubling, step => top_edge(step))

// Takes a 256th root by eight square roots. A float could be off by one, in either direction.
fn top_edge(step: Size) -> Int {
  var edge = Nat.from_u64(1).shl(position_count + step)
  for _ in 0..finest { edge = edge.sqrt() }
  Int(edge.to_u64() else panic("an edge is under 2^49"))
}
