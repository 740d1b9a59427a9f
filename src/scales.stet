// How latencies are divided into buckets.
//
// At scale s, each doubling of latency has 2^s buckets, so bucket i runs from 2^(i / 2^s) to
// 2^((i + 1) / 2^s) nanoseconds. Every bucket is exactly two buckets of the next finer scale, so
// neighbors can be combined with no guessing.
part proofs/scales

import big { Nat, power }

pub const coarsest = -2
pub const finest = 8

// The slowest latency is 2^48 nanoseconds, which is about 78 hours.
const doublings = 48
const positions_per_doubling = 1 << finest
pub const position_count = doublings * positions_per_doubling

pub type Scale = Int where coarsest <= it <= finest

// The number of a bucket at the finest scale. Buckets of all scales are measured in positions.
pub type Position = Int where 0 <= it < position_count

// Returns how many positions one bucket covers.
pub table width(scale: Scale) -> Int {
  -2   => 1024
  -1   => 512
  0    => 256
  1    => 128
  2    => 64
  3    => 32
  4    => 16
  5    => 8
  6    => 4
  7    => 2
  else => 1
}

claim every scale: Scale { width(scale) == 1 << (finest - scale) }

// An edge is where one bucket ends and the next starts.
pub spec fn is_edge(position: Int, scale: Scale) -> Bool {
  0 <= position <= position_count and position % width(scale) == 0
}

// Returns where the bucket that covers `position` starts.
pub fn bucket_start(position: Position, scale: Scale) -> Position {
  claim is_edge(result, scale) and result <= position < result + width(scale)
  claim every edge: Int {
    if is_edge(edge, scale) { (result < edge) == (position < edge) }
  }

  position - position % width(scale)
}

pub proof fn coarse_edges_are_fine_edges(coarse: Scale, fine: Scale) {
  require coarse <= fine

  claim every edge: Int {
    if is_edge(edge, coarse) { is_edge(edge, fine) }
  }
}

// Whether `nanoseconds` is less than 2^(position / 256). Raising both to the power of 256 leaves
// only whole numbers.
pub spec fn is_under(nanoseconds: Int, position: Int) -> Bool {
  power(nanoseconds, 256) < power(2, position)
}

// Whether a host counts this latency in one of the positions from `start` up to `end`.
pub spec fn is_between(latency: Int, start: Int, end: Int) -> Bool {
  latency >= 0 and (start == 0 or not is_under(latency, start)) and is_under(latency, end)
}

// The latencies that a bucket can hold, in nanoseconds. Both ends are included.
pub data Bounds { low: Int, high: Int }

// Most edges are irrational. They're rounded outward, so the bounds are never too narrow.
pub fn bounds(start: Position, scale: Scale) -> Bounds {
  require start % width(scale) == 0

  // Every latency that the bucket can hold is within the bounds.
  claim every latency: Int {
    if is_between(latency, start, start + width(scale)) { result.low <= latency <= result.high }
  }

  // Neither bound is more than a nanosecond outside the bucket.
  claim result.low >= 0 and not is_under(result.low + 1, start)
  claim result.high >= 1 and power(result.high - 1, 256) <= power(2, start + width(scale))

  end = start + width(scale)
  proof {
    rounding_keeps_order(edge_rounded_down(start), start)
    rounding_keeps_order(edge_rounded_down(end), end)
  }

  is_end_whole = end % positions_per_doubling == 0
  Bounds {
    low: if start == 0 { 0 } else { edge_rounded_down(start) },
    high: if is_end_whole { edge_rounded_down(end) } else { edge_rounded_down(end) + 1 },
  }
}

// Whether `edge` is 2^(position / 256), rounded down.
spec fn is_rounded_edge(edge: Int, position: Int) -> Bool {
  opaque  // or the prover spends minutes working this out for each of `top_edges`

  edge >= 1 and power(edge, 256) <= power(2, position) and power(2, position) < power(edge + 1, 256)
}

fn edge_rounded_down(position: Int) -> Int {
  require 0 <= position <= position_count

  claim is_rounded_edge(result, position)

  step = position % positions_per_doubling
  halvings = doublings - position / positions_per_doubling
  proof halving_an_edge(top_edges.by_step[step], position_count + step, halvings)
  top_edges.by_step[step] >> halvings
}

// The edges of the doubling that starts at 2^48, rounded down. Halving them gives all the others.
type TopEdges { by_step: List<Int> }
  claim @by_step.size == positions_per_doubling
  claim every step, edge in @by_step { is_rounded_edge(edge, position_count + step) }

fn TopEdges.new() -> TopEdges {
  var by_step = List<Int>()
  for step in 0..positions_per_doubling { by_step.push(top_edge(step)) }

  TopEdges { by_step }
}

const top_edges = TopEdges.new()

// Takes a 256th root by eight square roots. A float could be off by one, in either direction.
fn top_edge(step: Size) -> Int {
  claim is_rounded_edge(result, position_count + step)

  exact_power = Nat.from_u64(1).shl(position_count + step)
  var root = exact_power
  for _ in 0..finest { root = root.sqrt() }
  edge = root.to_u64() else panic("an edge is under 2^49")

  // The square roots aren't proved, so a wrong one stops the build here.
  is_exact = Nat.from_u64(edge).pow(256).compare(exact_power) <= 0
    and Nat.from_u64(edge + 1).pow(256).compare(exact_power) > 0
  if not is_exact { panic("an edge is its exact value, rounded down") }
  Int(edge)
}
