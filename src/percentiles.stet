// Finds a percentile in a histogram.
import ./histograms { Histogram, count_before }
import ./scales { Position, is_edge, width }

// A percentage has 15 decimal places, and is kept as a whole number of those.
type Percentage = Decimal(15)
const hundred_percent = 100_000_000_000_000_000
pub type Percentile = Int where 0 <= it <= hundred_percent

pub fn parse(text: Str) -> Percentile? { Percentile.of((try Percentage.read(text)).units) }

// Returns the percentile's place among `total` observations, where the fastest is 1.
pub fn nearest_rank(percentile: Percentile, total: Int) -> Int {
  require total >= 1

  // It's the first rank that covers that much of the total.
  claim 1 <= result <= total and result * hundred_percent >= percentile * total
  claim result == 1 or (result - 1) * hundred_percent < percentile * total

  rank = (i128(total) * percentile + hundred_percent - 1) / hundred_percent
  max(Int(rank), 1)
}

// Returns the start of the bucket that holds the observation with this rank.
pub fn find_bucket(histogram: Histogram, rank: Int) -> Position {
  require 1 <= rank <= histogram.total

  claim never panics
  claim is_edge(result, histogram.scale)
  claim count_before(histogram.buckets, result) < rank
  claim rank <= count_before(histogram.buckets, result + width(histogram.scale))

  var seen = 0
  for at, bucket in histogram.buckets {
    invariant seen == histogram.buckets[..at].sum(each => each.count) and seen < rank

    seen += bucket.count
    if seen >= rank { return bucket.start }
  }

  panic("a histogram's counts add up to its total")
}
