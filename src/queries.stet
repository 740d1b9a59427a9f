// Works out the answers to readers' questions, from one snapshot of the state.
import ./histograms { Histogram, count_before }
import ./percentiles { Percentile }
import ./reports { Name }
import ./scales { Bounds, Position, Scale, is_edge }
import ./state { SeenRow, Tally, View }

// The merged histogram of a selection, and how many hosts it came from.
pub type Summary {
  pub readonly histogram: Histogram,
  pub readonly host_count: Size,
  hosts: ProofOnly<Set<Name>>,
}
  claim @host_count == @hosts.size

type Merger { merged: Histogram, hosts: Set<Name>, rows: ProofOnly<List<SeenRow>> }
  claim @merged.total == @rows.sum(row => row.histogram.total)
  claim every row in @rows { @merged.scale <= row.histogram.scale }
  claim @merged.scale == scales.finest or any row in @rows { @merged.scale == row.histogram.scale }
  claim every host: Name {
    @hosts.has(host) == any row in @rows { row.key.2 == host }
  }
  claim every edge: Int {
    if is_edge(edge, @merged.scale) {
      count_before(@merged.buckets, edge)
        == @rows.sum(row => count_before(row.histogram.buckets, edge))
    }
  }

Merger is Tally {
  spec fn rows(self) -> [SeenRow] { @rows }

  fn add(edit self, row: SeenRow) {
    @merged.merge(row.histogram)
    @hosts.add(row.key.2)
    @rows = proof_only(@rows + [row])
  }
}

// Returns none if the selection has no observations.
pub fn summarize(view: View) -> Summary? {
  // It has the observations of every selected row once, each in the bucket that covers it.
  claim (result?.histogram.total else 0) == view.keys().sum(key => view.saved(key).total)
  claim if result is some(summary) {
    every edge: Int {
      if is_edge(edge, summary.histogram.scale) {
        count_before(summary.histogram.buckets, edge)
          == view.keys().sum(key => count_before(view.saved(key).buckets, edge))
      }
    }
  }

  // It's no finer than any of them.
  claim if result is some(summary) {
    every key in view.keys() { summary.histogram.scale <= view.saved(key).scale }
  }

  // It's no coarser than one of them has to be.
  claim if result is some(summary) and summary.histogram.scale < scales.finest {
    any row: SeenRow {
      view.selects(row.key)
        and view.is_fitted(row)
        and row.histogram.scale == summary.histogram.scale
    }
  }

  claim if result is some(summary) {
    every host: Name {
      summary.hosts.has(host) == any key in view.keys() { key.2 == host }
    }
  }

  var merger = Merger { merged: Histogram(scales.finest), hosts: Set(), rows: proof_only([]) }
  view.add_rows_to(edit merger)
  proof view.totals_agree(merger.rows)
  prove every edge: Int {
    if is_edge(edge, merger.merged.scale) {
      merger.rows.sum(row => count_before(row.histogram.buckets, edge))
        == view.keys().sum(key => count_before(view.saved(key).buckets, edge))
    }
  } by {
    view.counts_agree(merger.rows, edge)
  }

  if merger.merged.total == 0 { return none }
  Summary {
    histogram: merger.merged,
    host_count: merger.hosts.size,
    hosts: proof_only(merger.hosts),
  }
}

// Where a percentile is: its rank, and the bucket that holds the observation with that rank. Of
// that bucket's `count` observations, `tail_count` have this rank or a later one.
pub data Estimate { rank: Int, start: Position, scale: Scale, count: Int, tail_count: Int }
  where start % scales.width(scale) == 0 and 1 <= tail_count <= count

// Whether `position` would have this rank, if the observations were sorted.
spec fn has_rank(observations: [Position], position: Position, rank: Int) -> Bool {
  observations.count(each => each < position) < rank <= observations.count(each => each <= position)
}

pub spec fn Estimate.covers(self, position: Position) -> Bool {
  @start <= position < @start + scales.width(@scale)
}

pub fn Estimate.end(self) -> Int { @start + scales.width(@scale) }

pub fn Estimate.bounds(self) -> Bounds { scales.bounds(@start, @scale) }

pub fn estimate(histogram: Histogram, percentile: Percentile) -> Estimate {
  require histogram.total >= 1

  claim never panics
  claim result.rank == percentiles.nearest_rank(percentile, histogram.total)
  claim result.scale == histogram.scale

  spec before_end = count_before(histogram.buckets, result.end())
  claim result.count == before_end - count_before(histogram.buckets, result.start)
  claim result.tail_count == before_end - result.rank + 1

  // The true percentile is in that bucket, whichever observations the histogram came from.
  claim every observations: List<Position> {
    every truth: Position {
      if histogram.describes(observations) and has_rank(observations, truth, result.rank) {
        result.covers(truth)
      }
    }
  }

  rank = percentiles.nearest_rank(percentile, histogram.total)
  start = percentiles.find_bucket(histogram, rank)
  slower = histogram.count_from(start + scales.width(histogram.scale))
  Estimate {
    rank,
    start,
    scale: histogram.scale,
    count: histogram.count_from(start) - slower,
    tail_count: histogram.total - slower - rank + 1,
  }
}

// A latency in nanoseconds, and where its host counted it.
pub data Measurement { latency: Int, position: Position }

// The percentile's true latency is within the nanoseconds that the reader is told.
pub proof fn true_latency_is_within_bounds(
  histogram: Histogram,
  percentile: Percentile,
  measured: [Measurement],
  truth: Measurement,
) {
  require every each in measured {
    scales.is_between(each.latency, each.position, each.position + 1)
  }

  require histogram.describes(measured.map(each => each.position)), measured.has(truth)
  require measured.count(each => each.latency < truth.latency)
    < percentiles.nearest_rank(percentile, histogram.total)
    <= measured.count(each => each.latency <= truth.latency)

  spec found = estimate(histogram, percentile)
  claim found.bounds().low <= truth.latency <= found.bounds().high

  prove every each in measured {
    (each.position >= truth.position or each.latency < truth.latency)
      and (each.position <= truth.position or each.latency > truth.latency)
  } by {
    if each.position < truth.position {
      scales.later_positions_are_slower(each.latency, each.position, truth.latency, truth.position)
    } else if each.position > truth.position {
      scales.later_positions_are_slower(truth.latency, truth.position, each.latency, each.position)
    }
  }

  covers_the_truth(histogram, percentile, measured.map(each => each.position), truth.position)
  scales.later_edges_are_slower(found.start, truth.position)
  scales.later_edges_are_slower(truth.position + 1, found.start + scales.width(found.scale))
  prove scales.is_between(truth.latency, found.start, found.start + scales.width(found.scale))
}

proof fn covers_the_truth(
  histogram: Histogram,
  percentile: Percentile,
  observations: [Position],
  truth: Position,
) {
  require histogram.describes(observations), histogram.total >= 1
  require has_rank(observations, truth, percentiles.nearest_rank(percentile, histogram.total))

  claim estimate(histogram, percentile).covers(truth)
}
