// Finds a percentile in a histogram.
import ./histograms { Histogram }
import ./scales { Position }

// A percentage has 15 decimal places, and is kept as a whole number of those.
type Percentage = Decimal(15)
const hundred_percent = 100_000_000_000_000_000
pub type Percentile = Int where 0 <= it <= hundred_percent

pub fn parse(text: Str) -> Percentile? { Percentile.of((try Percentage.read(text)).units) }

// Returns the percentile's place among `total` observations, where the fastest is 1.
pub fn nearest_rank(percentile: Percentile, total: Int) -> Int {
  require total >= 1

  rank = (i128(total) * percentile + hundred_percent - 1) / hundred_percent
  max(Int(rank), 1)
}

// Returns the start of the bucket that holds the observation with this rank.
pub fn find_bucket(histogram: Histogram, rank: Int) -> Position {
  require 1 <= rank <= histogram.total

  var seen = 0
  for bucket in histogram.buckets {
    seen += bucket.count
    if seen >= rank { return bucket.start }
  }

  panic("a histogram's counts add up to its total")
}
