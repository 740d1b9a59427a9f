// A histogram of latencies, and how two are merged. Only this module can change one.
part proofs/histograms

import server/store
import ./scales { Position, Scale, bucket_start, is_edge }

// Any histogram can be shrunk to this, since the coarsest scale has only 12 buckets.
pub const min_bucket_limit = 16

pub type BucketLimit = Int where it >= min_bucket_limit
pub type Count = Int where it >= 1
pub data Bucket { start: Position, count: Count }

// Only the buckets that have observations are kept, with the fastest first.
pub type Histogram {
  pub readonly scale: Scale,
  pub readonly buckets: List<Bucket>,
  pub readonly total: Int,
}
  claim @total == @buckets.sum(bucket => bucket.count)
  claim every bucket in @buckets { is_edge(bucket.start, @scale) }
  claim every i in 1..@buckets.size { @buckets[i - 1].start < @buckets[i].start }

// The number of observations before an edge. Claims say where observations are in these terms,
// since they mean the same at every scale that has the edge.
pub spec fn count_before(buckets: [Bucket], edge: Int) -> Int {
  buckets.sum(bucket => if bucket.start < edge { bucket.count } else { 0 })
}

// Whether this has just the observations of `a` and `b`, each in the bucket that covers it.
pub spec fn Histogram.is_sum_of(self, a: Histogram, b: Histogram) -> Bool {
  @total == a.total + b.total and @scale <= min(a.scale, b.scale) and every edge: Int {
    if is_edge(edge, @scale) {
      count_before(@buckets, edge) == count_before(a.buckets, edge) + count_before(b.buckets, edge)
    }
  }
}

// Whether this has just the observations of `parts`, each in the bucket that covers it, at the
// coarsest of their scales.
pub spec fn Histogram.is_merge_of(self, parts: [Histogram]) -> Bool {
  @total == parts.sum(part => part.total)
    and (every part in parts { @scale <= part.scale })
    and (@scale == scales.finest or any part in parts { @scale == part.scale })
    and every edge: Int {
      if is_edge(edge, @scale) {
        count_before(@buckets, edge) == parts.sum(part => count_before(part.buckets, edge))
      }
    }
}

// Whether this has just the observations of `fine`, each in the bucket that covers it.
pub spec fn Histogram.is_coarsening_of(self, fine: Histogram) -> Bool {
  @total == fine.total and @scale <= fine.scale and every edge: Int {
    if is_edge(edge, @scale) {
      count_before(@buckets, edge) == count_before(fine.buckets, edge)
    }
  }
}

// Whether this is no finer than `part`, and each of its buckets has all that `part` has there.
pub spec fn Histogram.covers(self, part: Histogram) -> Bool {
  @scale <= part.scale and every start: Position {
    if is_edge(start, @scale) {
      end = start + scales.width(@scale)
      count_before(@buckets, end) - count_before(@buckets, start)
        >= count_before(part.buckets, end) - count_before(part.buckets, start)
    }
  }
}

// Whether this is a true histogram of some observations, which the collector never sees.
pub spec fn Histogram.describes(self, observations: [Position]) -> Bool {
  @total == observations.size and every edge: Int {
    if is_edge(edge, @scale) {
      count_before(@buckets, edge) == observations.count(position => position < edge)
    }
  }
}

// The buckets that these observations need at a scale.
pub spec fn occupied_starts(observations: [Position], scale: Scale) -> [Position] {
  claim result.all_distinct(start => start)
  claim every position in observations { result.has(bucket_start(position, scale)) }
  claim every start in result {
    any position in observations { bucket_start(position, scale) == start }
  }

  last = observations.last() else return []
  earlier = occupied_starts(observations[..observations.size - 1], scale)
  if earlier.has(bucket_start(last, scale)) {
    earlier
  } else {
    earlier + [bucket_start(last, scale)]
  }
}

// Whether this has been coarsened only as far as it had to be: to `ceiling`, which is the coarsest
// scale that its observations arrived at, or else because the next finer one is over the limit.
pub spec fn Histogram.is_as_fine_as_fits(
  self,
  observations: [Position],
  ceiling: Scale,
  limit: Int,
) -> Bool {
  @describes(observations)
    and @scale <= ceiling
    and (@scale == ceiling or occupied_starts(observations, @scale + 1).size > limit)
}

pub Histogram is store.Row

pub fn Histogram.new(scale: Scale) -> Histogram {
  claim result.scale == scale and result.describes([])

  Histogram { scale, buckets: [], total: 0 }
}

// Returns the number of observations in the buckets that start at `position` or later.
pub fn Histogram.count_from(self, position: Int) -> Int {
  claim result == @total - count_before(@buckets, position)

  @buckets.sum(bucket => if bucket.start >= position { bucket.count } else { 0 })
}

// Counts observations in the bucket that covers `position`.
pub fn Histogram.add(edit self, position: Position, count: Count) {
  claim @scale == old @scale and @total == old @total + count
  claim every edge: Int {
    if is_edge(edge, @scale) {
      count_before(@buckets, edge)
        == count_before(old @buckets, edge) + if position < edge { count } else { 0 }
    }
  }

  claim every observations: List<Position> {
    if (old self).describes(observations) and count == 1 { @describes(observations + [position]) }
  }

  start = bucket_start(position, @scale)
  at = @buckets.partition_point(bucket => bucket.start < start)
  if at < @buckets.size and @buckets[at].start == start {
    @buckets[at].count += count
  } else {
    @buckets.insert(at, Bucket { start, count })
  }

  @total += count
}

// A bucket can't be split, since nobody knows where its observations were. So `other` has to be at
// least as fine.
fn Histogram.add_all(edit self, other: Histogram) {
  require @scale <= other.scale

  claim @scale == old @scale and @total == old @total + other.total
  claim every edge: Int {
    if is_edge(edge, @scale) {
      count_before(@buckets, edge)
        == count_before(old @buckets, edge) + count_before(other.buckets, edge)
    }
  }

  for at, bucket in other.buckets {
    invariant @total == old @total + other.buckets[..at].sum(each => each.count)

    @add(bucket.start, bucket.count)
  }
}

// Returns the same observations, with neighboring buckets combined.
fn Histogram.coarsened(self, scale: Scale) -> Histogram {
  require scale <= @scale

  claim result.scale == scale and result.total == @total
  claim every edge: Int {
    if is_edge(edge, scale) {
      count_before(result.buckets, edge) == count_before(@buckets, edge)
    }
  }

  var coarse = Histogram(scale)
  coarse.add_all(self)
  coarse
}

fn Histogram.count_in_bucket(self, start: Position) -> Int {
  claim result == count_at(@buckets, start)

  at = @buckets.partition_point(bucket => bucket.start < start)
  if @buckets.get(at) is some(bucket) and bucket.start == start {
    proof own_count(self, bucket)
    return bucket.count
  }

  0
}

// Returns whether this could be `part` after more merging and shrinking.
pub fn Histogram.includes(self, part: Histogram) -> Bool {
  claim result == @covers(part)

  if part.scale < @scale { return false }
  coarse = part.coarsened(@scale)
  proof covers_by_bucket(self, part, coarse)
  coarse.buckets.all(bucket => @count_in_bucket(bucket.start) >= bucket.count)
}

// Adds the observations of `other`, and ends at the coarser of the two scales.
pub fn Histogram.merge(edit self, other: Histogram) {
  claim @scale == min(old @scale, other.scale) and @total == old @total + other.total
  claim every edge: Int {
    if is_edge(edge, @scale) {
      count_before(@buckets, edge)
        == count_before(old @buckets, edge) + count_before(other.buckets, edge)
    }
  }

  claim every mine: List<Position> {
    every theirs: List<Position> {
      if (old self).describes(mine) and other.describes(theirs) { @describes(mine + theirs) }
    }
  }

  claim every mine: List<Position> {
    every theirs: List<Position> {
      every ceiling: Scale {
        every limit: Int {
          if (old self).is_as_fine_as_fits(mine, ceiling, limit) and other.describes(theirs) {
            @is_as_fine_as_fits(mine + theirs, min(ceiling, other.scale), limit)
          }
        }
      }
    }
  }

  if other.scale < @scale { self = @coarsened(other.scale) }
  @add_all(other)
}

// Combines neighbors, no more than it has to, until there are at most `limit` buckets.
pub fn Histogram.shrink(edit self, limit: BucketLimit) {
  claim @buckets.size <= limit and @scale <= old @scale and @total == old @total
  claim old @buckets.size > limit or @scale == old @scale
  claim every edge: Int {
    if is_edge(edge, @scale) {
      count_before(@buckets, edge) == count_before(old @buckets, edge)
    }
  }

  claim every observations: List<Position> {
    if (old self).describes(observations) { @describes(observations) }
  }

  claim every observations: List<Position> {
    every ceiling: Scale {
      if (old self).is_as_fine_as_fits(observations, ceiling, limit) {
        @is_as_fine_as_fits(observations, ceiling, limit)
      }
    }
  }

  while @buckets.size > limit {
    // Each step was needed, because the scale before it was over the limit.
    invariant every observations: List<Position> {
      if (old self).describes(observations) and @scale < old @scale {
        occupied_starts(observations, @scale + 1).size > limit
      }
    }

    prove every observations: List<Position> {
      if @describes(observations) { occupied_starts(observations, @scale).size > limit }
    } by {
      size_is_as_needed(self, observations)
    }

    self = @coarsened(@scale - 1)
  }
}

// A histogram that was shrunk for a larger share has lost nothing that a smaller one has room for.
pub proof fn lower_limit_leaves_it_as_fine_as_fits(
  histogram: Histogram,
  observations: [Position],
  ceiling: Scale,
  limit: Int,
  lower_limit: Int,
) {
  require histogram.is_as_fine_as_fits(observations, ceiling, limit), lower_limit <= limit

  claim histogram.is_as_fine_as_fits(observations, ceiling, lower_limit)
}

// `merge` and `shrink` both keep a histogram as fine as fits, and a lower limit leaves it so. This
// shows that there's only one such histogram within the limit, in whatever order they were called.
pub proof fn order_does_not_matter(
  a: Histogram,
  b: Histogram,
  first_order: [Position],
  second_order: [Position],
  ceiling: Scale,
  limit: Int,
) {
  require is_permutation(first_order, second_order)
  require a.is_as_fine_as_fits(first_order, ceiling, limit), a.buckets.size <= limit
  require b.is_as_fine_as_fits(second_order, ceiling, limit), b.buckets.size <= limit

  claim a == b

  no_finer_one_fits(a, b, first_order, ceiling, limit)
  no_finer_one_fits(b, a, second_order, ceiling, limit)
  one_histogram_for_each_scale(a, b, first_order)
}
