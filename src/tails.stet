// Finds the hosts that supply the slow tail, which is the observations that are at least as slow as
// a percentile.
//
// A host's bounds are at the merged scale, but its place in the order isn't. One coarse host would
// then hide what the others' own buckets show.
part spreads, proofs/tails

import ./histograms { Histogram }
import ./queries { Estimate }
import ./reports { Name }
import ./state { SeenRow, Tally, View, seen_count_from }
import ./scales { Position, Scale, bucket_start, is_edge, width }

// Of `total` observations, from `at_least` to `at_most` are in the tail. The difference is those in
// the percentile's own bucket, which could be on either side of it. `scale` is the coarsest among
// their histograms.
pub data TailShare {
  at_least: Int = 0,
  at_most: Int = 0,
  total: Int = 0,
  scale: Scale = scales.finest,
}

// The reader is told `share`. The order goes by `narrowed`, which is the part of that range that's
// likely, given the hosts' own buckets.
pub data HostTail { host: Name, share: TailShare, narrowed: TailShare }

// The percentile is in the bucket with this start and scale. Each of the histogram's buckets has to
// lie inside one of that scale's.
pub fn tail_share(histogram: Histogram, start: Position, scale: Scale) -> TailShare {
  require scale <= histogram.scale, start % width(scale) == 0

  spec end = start + width(scale)
  claim result.at_least <= result.at_most

  // Wherever in its bucket the percentile is, the host's true tail is within the bounds.
  claim every observations: List<Position> {
    every truth: Position {
      if histogram.describes(observations) and start <= truth < end {
        observations.count(each => each > truth) >= result.at_least
          and observations.count(each => each >= truth) <= result.at_most
      }
    }
  }

  // The bounds differ only by the observations in the percentile's own bucket.
  claim every observations: List<Position> {
    if histogram.describes(observations) {
      result.total == observations.size
        and result.at_most == observations.count(each => each >= start)
        and result.at_most - result.at_least == observations.count(each => start <= each < end)
    }
  }

  TailShare {
    at_least: histogram.count_from(start + width(scale)),
    at_most: histogram.count_from(start),
    total: histogram.total,
    scale: histogram.scale,
  }
}

fn TailShare.add(edit self, other: TailShare) {
  @at_least += other.at_least
  @at_most += other.at_most
  @total += other.total
  @scale = min(@scale, other.scale)
}

// Of the `count` observations that could be on either side of the percentile, `tail_count` are in
// the tail.
data Undecided { count: Int, tail_count: Int } where 1 <= tail_count <= count

// The likely number in the tail, times `undecided.count` to keep it whole. Each undecided
// observation is taken to have the same chance of being in the tail.
fn TailShare.weight(self, undecided: Undecided) -> i128 {
  i128(@at_least) * undecided.count + i128(@at_most - @at_least) * undecided.tail_count
}

// The fewest that a host can have in the tail, since the others have only so many in that bucket.
spec fn TailShare.fewest(self, estimate: Estimate) -> Int {
  from_others = max(estimate.count - (@at_most - @at_least), 0)
  @at_least + max(estimate.tail_count - from_others, 0)
}

// Each host is judged by the bucket that covers `position`, at its scale in `known` or else at
// `scale`.
data Cut { position: Position, scale: Scale, known: read Map<Name, TailShare> }

fn Cut.scale_for(self, host: Name) -> Scale { @known.get(host)?.scale else @scale }

fn Cut.start_for(self, host: Name) -> Position { bucket_start(@position, @scale_for(host)) }

spec fn Cut.end_for(self, host: Name) -> Int { @start_for(host) + width(@scale_for(host)) }

type HostShares { cut: Cut, shares: Map<Name, TailShare>, rows: ProofOnly<List<SeenRow>> }
  claim every row in @rows { @cut.scale_for(row.key.2) <= row.histogram.scale }
  claim every host: Name {
    share = @shares.get(host) else TailShare {}
    share.total == seen_count_from(@rows, host, 0)
      and share.at_most == seen_count_from(@rows, host, @cut.start_for(host))
      and share.at_least == seen_count_from(@rows, host, @cut.end_for(host))
      and share.at_least <= share.at_most
  }
  claim every host, share in @shares { @cut.scale_for(host) <= share.scale }
  claim every host, share in @shares {
    share.scale == scales.finest
      or any row in @rows { row.key.2 == host and row.histogram.scale == share.scale }
  }

HostShares is Tally {
  spec fn rows(self) -> [SeenRow] { @rows }

  fn add(edit self, row: SeenRow) {
    host = row.key.2
    share = tail_share(row.histogram, @cut.start_for(host), @cut.scale_for(host))
    @shares.get_or_insert(host, TailShare {}).add(share)
    @rows = proof_only(@rows + [row])
  }
}

// Whether a host's scale is no coarser than one of its selected rows has to be.
spec fn is_own_scale(view: View, host: Name, scale: Scale) -> Bool {
  scale == scales.finest or any row: SeenRow {
    view.selects(row.key)
      and view.is_fitted(row)
      and row.key.2 == host
      and row.histogram.scale == scale
  }
}

fn host_shares(view: View, cut: Cut) -> Map<Name, TailShare> {
  claim every host: Name {
    share = result.get(host) else TailShare {}
    share.total == view.host_count_from(host, 0)
      and share.at_most == view.host_count_from(host, cut.start_for(host))
      and share.at_least == view.host_count_from(host, cut.end_for(host))
      and share.at_least <= share.at_most
  }

  claim every host, share in result {
    cut.scale_for(host) <= share.scale and is_own_scale(view, host, share.scale)
  }

  var tally = HostShares { cut, shares: Map(), rows: proof_only([]) }
  view.add_rows_to(edit tally)
  prove every host: Name {
    share = tally.shares.get(host) else TailShare {}
    share.total == view.host_count_from(host, 0)
      and share.at_most == view.host_count_from(host, cut.start_for(host))
      and share.at_least == view.host_count_from(host, cut.end_for(host))
  } by {
    // Shrinking a row changes none of these three counts, since each starts at one of its edges.
    ends_are_edges(cut.start_for(host), cut.scale_for(host), tally.rows, host)
    view.host_counts_agree(tally.rows, host, 0)
    view.host_counts_agree(tally.rows, host, cut.start_for(host))
    view.host_counts_agree(tally.rows, host, cut.end_for(host))
  }

  tally.shares
}

// Whether this is the host's share at the merged scale.
spec fn TailShare.is_of(self, host: Name, view: View, estimate: Estimate) -> Bool {
  @total == view.host_count_from(host, 0)
    and @at_most == view.host_count_from(host, estimate.start)
    and @at_least == view.host_count_from(host, estimate.end())
    and @at_least <= @at_most
    and estimate.scale <= @scale
    and is_own_scale(view, host, @scale)
}

fn merged_shares(view: View, estimate: Estimate) -> Map<Name, TailShare> {
  claim every host, share in result { share.is_of(host, view, estimate) }
  claim every host: Name {
    result.has(host) or view.host_count_from(host, estimate.start) == 0
  }

  host_shares(view, Cut { position: estimate.start, scale: estimate.scale, known: Map() })
}

// Whether the host's own buckets let it have any number in `narrowed` that are slower than a
// latency at this position.
spec fn HostTail.is_possible_at(self, view: View, position: Position) -> Bool {
  start = bucket_start(position, @share.scale)
  is_own_scale(view, @host, @share.scale)
    and view.host_count_from(@host, start + width(@share.scale)) <= @narrowed.at_least
    and @narrowed.at_most <= view.host_count_from(@host, start)
}

spec fn HostTail.is_narrowed(self) -> Bool {
  @share.at_least <= @narrowed.at_least <= @narrowed.at_most <= @share.at_most
}

// Whether the tail can be made up of a number in each host's `narrowed`, and for any two hosts, in
// a way that gives the earlier at least as many as the later.
spec fn is_possible_order(tails: [HostTail], estimate: Estimate) -> Bool {
  tail_size = estimate.tail_count + tails.sum(tail => tail.share.at_least)
  wanted = tail_size - tails.sum(tail => tail.narrowed.at_least)
  spare = tails.sum(tail => tail.narrowed.at_most) - tail_size
  wanted >= 1 and spare >= 0 and every later in 0..tails.size {
    every earlier in 0..later {
      min(tails[earlier].narrowed.at_most, tails[earlier].narrowed.at_least + wanted)
        >= max(tails[later].narrowed.at_least, tails[later].narrowed.at_most - spare)
    }
  }
}

// Returns the hosts that may have an observation in the tail, with the largest suppliers first. The
// estimate has to come from the same view.
pub fn suppliers(view: View, estimate: Estimate) -> List<HostTail> {
  // A host's numbers are those of all its selected rows: in total, from the percentile's bucket on,
  // and after that bucket.
  claim every tail in result {
    tail.share.total == view.host_count_from(tail.host, 0)
      and tail.share.at_most == view.host_count_from(tail.host, estimate.start)
      and tail.share.at_least == view.host_count_from(tail.host, estimate.end())
  }

  // Each host that may be in the tail is listed once, and no other is.
  claim result.all_distinct(tail => tail.host)
  claim every host: Name {
    (any tail in result { tail.host == host }) == (view.host_count_from(host, estimate.start) > 0)
  }

  // No host comes after one that must have less of the tail, by the bounds that the reader is told.
  claim every later in 0..result.size {
    every earlier in 0..later {
      result[earlier].share.at_most >= result[later].share.fewest(estimate)
    }
  }

  // Nor does one by the hosts' own buckets.
  claim is_possible_order(result, estimate)
  claim any position: Position {
    estimate.covers(position) and every tail in result { tail.is_possible_at(view, position) }
  }

  shares = merged_shares(view, estimate)
  var tails = candidates(shares)
  spec var cut_at = estimate.start
  if shares.any((_, share) => share.scale != estimate.scale) {
    position = likely_position(view, estimate, shares)
    narrow(edit tails, view, estimate, shares, position)
    spec cut_at = position
  }

  // Narrowing keeps each host, and saying so here saves the prover a long search.
  prove every host, share in shares {
    share.at_most <= 0 or any tail in tails { tail.host == host }
  }

  sort_largest_first(edit tails, estimate)  // allow(slow-guard): the sort takes longer
  prove estimate.covers(cut_at) and every tail in tails { tail.is_possible_at(view, cut_at) }
  tails
}

fn candidates(shares: Map<Name, TailShare>) -> List<HostTail> {
  claim every tail in result {
    shares.get(tail.host) == tail.share and tail.share.at_most > 0 and tail.narrowed == tail.share
  }

  claim every host, share in shares {
    share.at_most <= 0 or result.has(HostTail { host, share, narrowed: share })
  }

  claim result.all_distinct(tail => tail.host)

  var tails = List<HostTail>()
  for host, share in shares {
    if share.at_most > 0 { tails.push(HostTail { host, share, narrowed: share }) }
  }

  tails
}

fn sort_largest_first(edit tails: List<HostTail>, estimate: Estimate) {
  proved require every tail in tails { tail.is_narrowed() }
  require tails.sum(tail => tail.share.at_most - tail.share.at_least) == estimate.count

  claim is_permutation(tails, old tails)
  claim is_possible_order(tails, estimate)
  claim every later in 0..tails.size {
    every earlier in 0..later {
      tails[earlier].share.at_most >= tails[later].share.fewest(estimate)
    }
  }

  // If nothing was narrowed, the order goes by the merged bucket alone.
  spec merged = Undecided { count: estimate.count, tail_count: estimate.tail_count }
  claim if every tail in tails { tail.narrowed == tail.share } {
    every later in 0..tails.size {
      every earlier in 0..later {
        tails[earlier].share.weight(merged) >= tails[later].share.weight(merged)
      }
    }
  }

  decided = tails.sum(tail => tail.narrowed.at_least - tail.share.at_least)
  undecided = Undecided {
    count: tails.sum(tail => tail.narrowed.at_most - tail.narrowed.at_least),
    tail_count: estimate.tail_count - decided,
  }

  prove if every tail in tails { tail.narrowed == tail.share } { undecided == merged }
  tails.sort_by(tail => (-tail.narrowed.weight(undecided), -tail.share.at_least, tail.host[..]))
  proof heaviest_first_is_possible(tails, estimate, undecided)
}
