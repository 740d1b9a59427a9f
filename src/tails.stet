// Finds the hosts that supply the slow tail, which is the observations that are at least as slow as
// a percentile.
import ./histograms { Histogram }
import ./queries { Estimate }
import ./reports { Name }
import ./state { SeenRow, Tally, View }
import ./scales { Position }

// Of `total` observations, from `at_least` to `at_most` are in the tail. The difference is those in
// the percentile's own bucket, which could be on either side of it.
pub data TailShare { at_least: Int = 0, at_most: Int = 0, total: Int = 0 }

pub data HostTail { host: Name, share: TailShare }

// Each of the histogram's buckets has to lie inside one of the estimate's.
pub fn tail_share(histogram: Histogram, estimate: Estimate) -> TailShare {
  require estimate.scale <= histogram.scale

  // Wherever in its bucket the percentile is, the host's true tail is within the bounds.
  claim every observations: List<Position> {
    every truth: Position {
      if histogram.describes(observations) and estimate.covers(truth) {
        observations.count(each => each > truth) >= result.at_least
          and observations.count(each => each >= truth) <= result.at_most
      }
    }
  }

  // The bounds differ only by the observations in the percentile's own bucket.
  claim every observations: List<Position> {
    if histogram.describes(observations) {
      result.total == observations.size
        and result.at_most == observations.count(each => each >= estimate.start)
        and result.at_most - result.at_least == observations.count(each => estimate.covers(each))
    }
  }

  end = estimate.start + scales.width(estimate.scale)
  TailShare {
    at_least: histogram.count_from(end),
    at_most: histogram.count_from(estimate.start),
    total: histogram.total,
  }
}

fn TailShare.add(edit self, other: TailShare) {
  @at_least += other.at_least
  @at_most += other.at_most
  @total += other.total
}

type HostShares { estimate: Estimate, shares: Map<Name, TailShare>, rows: ProofOnly<List<SeenRow>> }

HostShares is Tally {
  spec fn rows(self) -> [SeenRow] { @rows }

  fn add(edit self, row: SeenRow) {
    @shares.get_or_insert(row.key.2, TailShare {}).add(tail_share(row.histogram, @estimate))
    @rows = proof_only(@rows + [row])
  }
}

// Returns the hosts that may have an observation in the tail, with the largest suppliers first. The
// estimate has to come from the same view.
pub fn suppliers(view: View, estimate: Estimate) -> List<HostTail> {
  var tally = HostShares { estimate, shares: Map(), rows: proof_only([]) }
  view.add_rows_to(edit tally)

  var tails = List<HostTail>()
  for host, share in tally.shares {
    if share.at_most > 0 { tails.push(HostTail { host, share }) }
  }

  tails.sort_by(tail => (-tail.share.at_least, -tail.share.at_most, tail.host[..]))
  tails
}
