// Works out the answers to readers' questions, from one snapshot of the state.
import ./histograms { Histogram }
import ./percentiles { Percentile }
import ./reports { Name }
import ./scales { Position, Scale }
import ./state { View }

// The merged histogram of a selection, and how many hosts it came from.
pub data Summary { histogram: Histogram, host_count: Size }

// Returns none if the selection has no observations.
pub fn summarize(view: View) -> Summary? {
  var merged = Histogram(scales.finest), hosts = Set<Name>()
  view.each_histogram((host, histogram) => {
    merged.merge(histogram)
    hosts.add(host)
  })

  if merged.total == 0 { none } else { Summary { histogram: merged, host_count: hosts.size } }
}

// Where a percentile is: its rank, and the bucket that holds the observation with that rank.
pub data Estimate { rank: Int, start: Position, scale: Scale }
  where start % scales.width(scale) == 0

// Whether `position` would have this rank, if the observations were sorted.
spec fn has_rank(observations: [Position], position: Position, rank: Int) -> Bool {
  observations.count(each => each < position) < rank <= observations.count(each => each <= position)
}

pub spec fn Estimate.covers(self, position: Position) -> Bool {
  @start <= position < @start + scales.width(@scale)
}

pub fn estimate(histogram: Histogram, percentile: Percentile) -> Estimate {
  require histogram.total >= 1

  claim result.rank == percentiles.nearest_rank(percentile, histogram.total)
  claim result.scale == histogram.scale

  // The true percentile is in that bucket, whichever observations the histogram came from.
  claim every observations: List<Position> {
    every truth: Position {
      if histogram.describes(observations) and has_rank(observations, truth, result.rank) {
        result.covers(truth)
      }
    }
  }

  rank = percentiles.nearest_rank(percentile, histogram.total)
  Estimate { rank, start: percentiles.find_bucket(histogram, rank), scale: histogram.scale }
}
