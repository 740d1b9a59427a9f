// Finds the hosts that supply the slow tail, which is the observations that are at least as slow as
// a percentile.
import ./histograms { Histogram }
import ./queries { Estimate }
import ./reports { Name }
import ./state { SeenRow, Tally, View, seen_count_from }
import ./scales { Position, is_edge }

// Of `total` observations, from `at_least` to `at_most` are in the tail. The difference is those in
// the percentile's own bucket, which could be on either side of it.
pub data TailShare { at_least: Int = 0, at_most: Int = 0, total: Int = 0 }

pub data HostTail { host: Name, share: TailShare }

// Each of the histogram's buckets has to lie inside one of the estimate's.
pub fn tail_share(histogram: Histogram, estimate: Estimate) -> TailShare {
  require estimate.scale <= histogram.scale

  claim result.at_least <= result.at_most

  // Wherever in its bucket the percentile is, the host's true tail is within the bounds.
  claim every observations: List<Position> {
    every truth: Position {
      if histogram.describes(observations) and estimate.covers(truth) {
        observations.count(each => each > truth) >= result.at_least
          and observations.count(each => each >= truth) <= result.at_most
      }
    }
  }

  // The bounds differ only by the observations in the percentile's own bucket.
  claim every observations: List<Position> {
    if histogram.describes(observations) {
      result.total == observations.size
        and result.at_most == observations.count(each => each >= estimate.start)
        and result.at_most - result.at_least == observations.count(each => estimate.covers(each))
    }
  }

  TailShare {
    at_least: histogram.count_from(estimate.end()),
    at_most: histogram.count_from(estimate.start),
    total: histogram.total,
  }
}

fn TailShare.add(edit self, other: TailShare) {
  @at_least += other.at_least
  @at_most += other.at_most
  @total += other.total
}

// The likely number in the tail, times `estimate.count` to keep it whole. Each observation in the
// percentile's own bucket is taken to have the same chance of being in the tail.
fn TailShare.weight(self, estimate: Estimate) -> i128 {
  i128(@at_least) * estimate.count + i128(@at_most - @at_least) * estimate.tail_count
}

// The fewest that a host can have in the tail, since the others have only so many in that bucket.
spec fn TailShare.fewest(self, estimate: Estimate) -> Int {
  from_others = max(estimate.count - (@at_most - @at_least), 0)
  @at_least + max(estimate.tail_count - from_others, 0)
}

type HostShares { estimate: Estimate, shares: Map<Name, TailShare>, rows: ProofOnly<List<SeenRow>> }
  claim every row in @rows { @estimate.scale <= row.histogram.scale }
  claim every host: Name {
    share = @shares.get(host) else TailShare {}
    share.total == seen_count_from(@rows, host, 0)
      and share.at_most == seen_count_from(@rows, host, @estimate.start)
      and share.at_least == seen_count_from(@rows, host, @estimate.end())
      and share.at_least <= share.at_most
  }

HostShares is Tally {
  spec fn rows(self) -> [SeenRow] { @rows }

  fn add(edit self, row: SeenRow) {
    @shares.get_or_insert(row.key.2, TailShare {}).add(tail_share(row.histogram, @estimate))
    @rows = proof_only(@rows + [row])
  }
}

// Returns the hosts that may have an observation in the tail, with the largest suppliers first. The
// estimate has to come from the same view.
pub fn suppliers(view: View, estimate: Estimate) -> List<HostTail> {
  // A host's numbers are those of all its selected rows: in total, from the percentile's bucket on,
  // and after that bucket.
  claim every tail in result {
    tail.share.total == view.host_count_from(tail.host, 0)
      and tail.share.at_most == view.host_count_from(tail.host, estimate.start)
      and tail.share.at_least == view.host_count_from(tail.host, estimate.end())
  }

  // Each host that may be in the tail is listed once, and no other is.
  claim result.all_distinct(tail => tail.host)
  claim every host: Name {
    (any tail in result { tail.host == host }) == (view.host_count_from(host, estimate.start) > 0)
  }

  // No host comes after one that must have less of the tail.
  claim every later in 0..result.size {
    every earlier in 0..later {
      result[earlier].share.at_most >= result[later].share.fewest(estimate)
    }
  }

  var tally = HostShares { estimate, shares: Map(), rows: proof_only([]) }
  view.add_rows_to(edit tally)
  proof ends_are_edges(estimate, tally.rows)
  prove every host: Name {
    share = tally.shares.get(host) else TailShare {}
    share.total == view.host_count_from(host, 0)
      and share.at_most == view.host_count_from(host, estimate.start)
      and share.at_least == view.host_count_from(host, estimate.end())
  } by {
    // Shrinking a row changes none of these three counts, since each starts at one of its edges.
    view.host_counts_agree(tally.rows, host, 0)
    view.host_counts_agree(tally.rows, host, estimate.start)
    view.host_counts_agree(tally.rows, host, estimate.end())
  }

  tails = largest_first(tally.shares, estimate)
  prove every later in 0..tails.size {
    every earlier in 0..later {
      tails[earlier].share.at_most >= tails[later].share.fewest(estimate)
    }
  } by {
    heavier_may_have_more(tails[earlier].share, tails[later].share, estimate)
  }

  tails
}

fn largest_first(shares: Map<Name, TailShare>, estimate: Estimate) -> List<HostTail> {
  claim every tail in result {
    shares.get(tail.host) == tail.share and tail.share.at_most > 0
  }

  claim every host, share in shares { share.at_most <= 0 or result.has(HostTail { host, share }) }
  claim result.all_distinct(tail => tail.host)
  claim every later in 0..result.size {
    every earlier in 0..later {
      result[earlier].share.weight(estimate) >= result[later].share.weight(estimate)
    }
  }

  var tails = List<HostTail>()
  for host, share in shares {
    invariant every tail in tails {
      shares.get(tail.host) == tail.share and tail.share.at_most > 0 and not _rest.has(tail.host)
    }

    invariant tails.all_distinct(tail => tail.host)

    if share.at_most > 0 { tails.push(HostTail { host, share }) }
  }

  tails.sort_by(tail => (-tail.share.weight(estimate), -tail.share.at_least, tail.host[..]))
  tails
}

proof fn ends_are_edges(estimate: Estimate, rows: [SeenRow]) {
  require every row in rows { estimate.scale <= row.histogram.scale }

  claim every row in rows {
    is_edge(estimate.start, row.histogram.scale) and is_edge(estimate.end(), row.histogram.scale)
  } by {
    scales.coarse_edges_are_fine_edges(estimate.scale, row.histogram.scale)
  }
}

proof fn heavier_may_have_more(heavier: TailShare, lighter: TailShare, estimate: Estimate) {
  require heavier.at_least <= heavier.at_most, lighter.at_least <= lighter.at_most
  require heavier.weight(estimate) >= lighter.weight(estimate)

  claim heavier.at_most >= lighter.fewest(estimate)

  // A host's likely number is between the fewest and the most that it can have.
  prove heavier.weight(estimate) <= heavier.at_most * estimate.count
  prove lighter.weight(estimate) >= lighter.fewest(estimate) * estimate.count
}
