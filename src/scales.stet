// How latencies are divided into buckets.
//
// At scale s, each doubling of latency has 2^s buckets, so bucket i runs from 2^(i / 2^s) to
// 2^((i + 1) / 2^s) nanoseconds. Every bucket is exactly two buckets of the next finer scale, so
// neighbors can be combined with no guessing.

pub const coarsest = -2
pub const finest = 8

// The slowest latency is 2^48 nanoseconds, which is about 78 hours.
const doublings = 48
pub const position_count = doublings << finest

pub type Scale = Int where coarsest <= it <= finest

// The number of a bucket at the finest scale. Buckets of all scales are measured in positions.
pub type Position = Int where 0 <= it < position_count

// Returns how many positions one bucket covers.
pub table width(scale: Scale) -> Int {
  -2   => 1024
  -1   => 512
  0    => 256
  1    => 128
  2    => 64
  3    => 32
  4    => 16
  5    => 8
  6    => 4
  7    => 2
  else => 1
}

// Returns where the bucket that covers `position` starts.
pub fn bucket_start(position: Position, scale: Scale) -> Position {
  position - position % width(scale)
}
