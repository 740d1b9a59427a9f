// A histogram of latencies, and how two are merged. Only this module can change one.
import server/store
import ./scales { Position, Scale, bucket_start }

// Any histogram can be shrunk to this, since the coarsest scale has only 12 buckets.
pub const min_bucket_limit = 16

pub type BucketLimit = Int where it >= min_bucket_limit
pub type Count = Int where it >= 1
pub data Bucket { start: Position, count: Count }

// Only the buckets that have observations are kept, with the fastest first.
pub type Histogram {
  pub readonly scale: Scale,
  pub readonly buckets: List<Bucket>,
  pub readonly total: Int,
}

pub Histogram is store.Row

pub fn Histogram.new(scale: Scale) -> Histogram { Histogram { scale, buckets: [], total: 0 } }

// Returns the number of observations in the buckets that start at `position` or later.
pub fn Histogram.count_from(self, position: Int) -> Int {
  @buckets.sum(bucket => if bucket.start >= position { bucket.count } else { 0 })
}

// Counts observations in the bucket that covers `position`.
pub fn Histogram.add(edit self, position: Position, count: Count) {
  start = bucket_start(position, @scale)
  at = @buckets.partition_point(bucket => bucket.start < start)
  if at < @buckets.size and @buckets[at].start == start {
    @buckets[at].count += count
  } else {
    @buckets.insert(at, Bucket { start, count })
  }

  @total += count
}

// A bucket can't be split, since nobody knows where its observations were. So `other` has to be at
// least as fine.
fn Histogram.add_all(edit self, other: Histogram) {
  require @scale <= other.scale

  for bucket in other.buckets { @add(bucket.start, bucket.count) }
}

// Returns the same observations, with neighboring buckets combined.
fn Histogram.coarsened(self, scale: Scale) -> Histogram {
  require scale <= @scale

  var coarse = Histogram(scale)
  coarse.add_all(self)
  coarse
}

// Adds the observations of `other`, and ends at the coarser of the two scales.
pub fn Histogram.merge(edit self, other: Histogram) {
  if other.scale < @scale { self = @coarsened(other.scale) }
  @add_all(other)
}

// Combines neighbors, no more than it has to, until there are at most `limit` buckets.
pub fn Histogram.shrink(edit self, limit: BucketLimit) {
  while @buckets.size > limit { self = @coarsened(@scale - 1) }
}
