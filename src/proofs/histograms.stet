// The lemmas behind `order_does_not_matter` and `includes`.
part of histograms

// A bucket is there exactly when an observation falls in it.
proof fn buckets_are_the_occupied_ones(
  histogram: Histogram,
  observations: [Position],
  start: Position,
) {
  require histogram.describes(observations), is_edge(start, histogram.scale)

  claim (any bucket in histogram.buckets { bucket.start == start })
    == (any position in observations { bucket_start(position, histogram.scale) == start })

  spec end = start + scales.width(histogram.scale)
  count_at_start(histogram, start)
  prove observations.count(position => position < end)
      - observations.count(position => position < start)
    == observations.count(position => bucket_start(position, histogram.scale) == start)
}

spec fn count_at(buckets: [Bucket], start: Int) -> Int {
  claim result >= 0
  claim (result > 0) == (any bucket in buckets { bucket.start == start })

  buckets.sum(bucket => if bucket.start == start { bucket.count } else { 0 })
}

proof fn count_at_start(histogram: Histogram, start: Position) {
  require is_edge(start, histogram.scale)

  claim is_edge(start + scales.width(histogram.scale), histogram.scale)
  claim count_at(histogram.buckets, start)
    == count_before(histogram.buckets, start + scales.width(histogram.scale))
      - count_before(histogram.buckets, start)
}

proof fn size_is_as_needed(histogram: Histogram, observations: [Position]) {
  require histogram.describes(observations)

  claim histogram.buckets.size == occupied_starts(observations, histogram.scale).size

  spec occupied = occupied_starts(observations, histogram.scale)
  spec starts = histogram.buckets.map(bucket => bucket.start)
  prove every bucket in histogram.buckets { occupied.has(bucket.start) } by {
    buckets_are_the_occupied_ones(histogram, observations, bucket.start)
  }

  prove every start in occupied { starts.has(start) } by {
    buckets_are_the_occupied_ones(histogram, observations, start)
  }

  pigeonhole(histogram.buckets, bucket => bucket.start, occupied)
  pigeonhole(occupied, start => start, starts)
}

proof fn more_observations_need_more(some_of: [Position], others: [Position], scale: Scale) {
  about occupied_starts(some_of + others, scale)
  claim occupied_starts(some_of, scale).size <= occupied_starts(some_of + others, scale).size
}

proof fn same_fine_bucket(a: Position, b: Position, coarse: Scale, fine: Scale) {
  require coarse <= fine

  claim if bucket_start(a, fine) == bucket_start(b, fine) {
    bucket_start(a, coarse) == bucket_start(b, coarse)
  }
}

proof fn finer_scales_need_more(observations: [Position], coarse: Scale, fine: Scale) {
  require coarse <= fine

  claim occupied_starts(observations, coarse).size <= occupied_starts(observations, fine).size

  if observations.last() is some(last) {
    spec rest = observations[..observations.size - 1]
    finer_scales_need_more(rest, coarse, fine)
    prove every other in rest {
      if bucket_start(other, fine) == bucket_start(last, fine) {
        bucket_start(other, coarse) == bucket_start(last, coarse)
      }
    } by {
      same_fine_bucket(other, last, coarse, fine)
    }
  }
}

proof fn no_finer_one_fits(
  a: Histogram,
  b: Histogram,
  observations: [Position],
  ceiling: Scale,
  limit: Int,
) {
  require a.is_as_fine_as_fits(observations, ceiling, limit)
  require b.describes(observations), b.scale <= ceiling, b.buckets.size <= limit

  claim b.scale <= a.scale

  if a.scale < b.scale {
    size_is_as_needed(b, observations)
    finer_scales_need_more(observations, a.scale + 1, b.scale)
  }
}

proof fn own_count(histogram: Histogram, bucket: Bucket) {
  require histogram.buckets.has(bucket)

  claim count_at(histogram.buckets, bucket.start) == bucket.count
}

proof fn has_each_bucket(a: Histogram, b: Histogram, observations: [Position], bucket: Bucket) {
  require a.describes(observations), b.describes(observations), a.scale == b.scale
  require a.buckets.has(bucket)

  claim b.buckets.has(bucket)

  count_at_start(a, bucket.start)
  count_at_start(b, bucket.start)
  own_count(a, bucket)
  if b.buckets.first_where(other => other.start == bucket.start) is some(other) {
    own_count(b, other)
  }
}

proof fn one_histogram_for_each_scale(a: Histogram, b: Histogram, observations: [Position]) {
  require a.describes(observations), b.describes(observations), a.scale == b.scale

  claim a.buckets == b.buckets

  prove every bucket in a.buckets { b.buckets.has(bucket) } by {
    has_each_bucket(a, b, observations, bucket)
  }

  // The other direction is the same argument.
  prove every bucket in b.buckets { a.buckets.has(bucket) } by {
    has_each_bucket(b, a, observations, bucket)
  }

  same_members_sorted(a.buckets, b.buckets, (x, y) => x.start < y.start)
}

// `coarse` is `part` at the scale of `whole`.
proof fn covers_by_bucket(whole: Histogram, part: Histogram, coarse: Histogram) {
  require coarse.scale == whole.scale, whole.scale <= part.scale
  require every edge: Int {
    if is_edge(edge, whole.scale) {
      count_before(coarse.buckets, edge) == count_before(part.buckets, edge)
    }
  }

  claim whole.covers(part)
    == every bucket in coarse.buckets { count_at(whole.buckets, bucket.start) >= bucket.count }

  if whole.covers(part) {
    prove every bucket in coarse.buckets {
      count_at(whole.buckets, bucket.start) >= bucket.count
    } by {
      count_at_start(whole, bucket.start)
      count_at_start(coarse, bucket.start)
    }
  } else if every bucket in coarse.buckets {
    count_at(whole.buckets, bucket.start) >= bucket.count
  } {
    prove every start: Position {
      if is_edge(start, whole.scale) {
        end = start + scales.width(whole.scale)
        count_before(whole.buckets, end) - count_before(whole.buckets, start)
          >= count_before(part.buckets, end) - count_before(part.buckets, start)
      }
    } by {
      count_at_start(whole, start)
      count_at_start(coarse, start)
      if coarse.buckets.first_where(bucket => bucket.start == start) is some(bucket) {
        own_count(coarse, bucket)
      }
    }
  }
}

pub proof fn sum_covers_its_part(sum: Histogram, a: Histogram, b: Histogram) {
  require sum.is_sum_of(a, b)

  claim sum.covers(a)
}

pub proof fn coarsening_covers_it(coarse: Histogram, fine: Histogram) {
  about coarse.is_coarsening_of(fine)
  claim if coarse.is_coarsening_of(fine) { coarse.covers(fine) }
}

pub proof fn merging_one_more(
  later: Histogram,
  earlier: Histogram,
  parts: [Histogram],
  part: Histogram,
) {
  require earlier.is_merge_of(parts), later.is_sum_of(earlier, part)
  require later.scale == min(earlier.scale, part.scale)

  claim later.is_merge_of(parts + [part])
}

pub proof fn merge_covers_its_parts(whole: Histogram, parts: [Histogram]) {
  require whole.is_merge_of(parts)

  claim every part in parts { whole.covers(part) } by {
    prove every start: Position {
      if is_edge(start, whole.scale) {
        end = start + scales.width(whole.scale)
        count_before(whole.buckets, end) - count_before(whole.buckets, start)
          >= count_before(part.buckets, end) - count_before(part.buckets, start)
      }
    } by {
      no_part_has_more_than_all(parts, part, start, start + scales.width(whole.scale))
    }
  }
}

proof fn no_part_has_more_than_all(parts: [Histogram], one: Histogram, start: Int, end: Int) {
  require start <= end

  spec between = parts.sum(part => count_before(part.buckets, end))
    - parts.sum(part => count_before(part.buckets, start))
  claim between >= 0
  claim if parts.has(one) {
    between >= count_before(one.buckets, end) - count_before(one.buckets, start)
  }

  if parts.last() is some(last) {
    no_part_has_more_than_all(parts[..parts.size - 1], one, start, end)
  }
}
