// Counts how much of the tail each host can have, in one reading of the rows.
part of tails

// Of `total` observations, from `at_least` to `at_most` are truly in the tail. The difference is
// those in the percentile's own bucket, which could be on either side of it.
pub data TailBounds { at_least: Int = 0, at_most: Int = 0, total: Int = 0 }

// The percentile is in the bucket with this start and scale. Each of the histogram's buckets has to
// lie inside one of that scale's.
pub fn tail_bounds(histogram: Histogram, start: Position, scale: Scale) -> TailBounds {
  require scale <= histogram.scale, start % width(scale) == 0

  spec end = start + width(scale)
  claim result.at_least <= result.at_most

  // Wherever in its bucket the percentile is, the host's true tail is within the bounds.
  claim every observations: List<Position> {
    every truth: Position {
      if histogram.describes(observations) and start <= truth < end {
        observations.count(each => each > truth) >= result.at_least
          and observations.count(each => each >= truth) <= result.at_most
      }
    }
  }

  // The bounds differ only by the observations in the percentile's own bucket.
  claim every observations: List<Position> {
    if histogram.describes(observations) {
      result.total == observations.size
        and result.at_most == observations.count(each => each >= start)
        and result.at_most - result.at_least == observations.count(each => start <= each < end)
    }
  }

  TailBounds {
    at_least: histogram.count_from(start + width(scale)),
    at_most: histogram.count_from(start),
    total: histogram.total,
  }
}

// What one host's rows come to. `scale` is the host's own, which is the coarsest among them.
data HostSummary { bounds: TailBounds = TailBounds {}, scale: Scale = scales.finest }

fn HostSummary.add_row(edit self, bounds: TailBounds, scale: Scale) {
  @bounds.at_least += bounds.at_least
  @bounds.at_most += bounds.at_most
  @bounds.total += bounds.total
  @scale = min(@scale, scale)
}

// Where the tail starts: for each host, in the bucket that covers `position`.
data Cut { position: Position, scales: CutScales }

// That bucket is at the merged scale for every host, or at each one's own.
type CutScales = merged(Scale) | own(read Map<Name, HostSummary>)

fn Cut.scale_for(self, host: Name) -> Scale {
  match @scales {
    :merged(scale) => scale
    :own(hosts) => hosts.get(host)?.scale else scales.finest  // for a host with no rows
  }
}

fn Cut.start_for(self, host: Name) -> Position { bucket_start(@position, @scale_for(host)) }

spec fn Cut.end_for(self, host: Name) -> Int { @start_for(host) + width(@scale_for(host)) }

type HostTally { cut: Cut, hosts: Map<Name, HostSummary>, rows: ProofOnly<List<SeenRow>> }
  claim every row in @rows { @cut.scale_for(row.key.2) <= row.histogram.scale }
  claim every host: Name {
    bounds = (@hosts.get(host) else HostSummary {}).bounds
    bounds.total == seen_count_from(@rows, host, 0)
      and bounds.at_most == seen_count_from(@rows, host, @cut.start_for(host))
      and bounds.at_least == seen_count_from(@rows, host, @cut.end_for(host))
      and bounds.at_least <= bounds.at_most
  }
  claim every host, summary in @hosts { @cut.scale_for(host) <= summary.scale }
  claim every host, summary in @hosts {
    summary.scale == scales.finest
      or any row in @rows { row.key.2 == host and row.histogram.scale == summary.scale }
  }

HostTally is Tally {
  spec fn rows(self) -> [SeenRow] { @rows }

  fn add(edit self, row: SeenRow) {
    host = row.key.2
    bounds = tail_bounds(row.histogram, @cut.start_for(host), @cut.scale_for(host))
    @hosts.get_or_insert(host, HostSummary {}).add_row(bounds, row.histogram.scale)
    @rows = proof_only(@rows + [row])
  }
}

// Whether a host's scale is no coarser than one of its selected rows has to be.
spec fn is_own_scale(view: View, host: Name, scale: Scale) -> Bool {
  scale == scales.finest or any row: SeenRow {
    view.selects(row.key)
      and view.is_fitted(row)
      and row.key.2 == host
      and row.histogram.scale == scale
  }
}

fn summarize_hosts(view: View, cut: Cut) -> Map<Name, HostSummary> {
  claim every host: Name {
    bounds = (result.get(host) else HostSummary {}).bounds
    bounds.total == view.host_count_from(host, 0)
      and bounds.at_most == view.host_count_from(host, cut.start_for(host))
      and bounds.at_least == view.host_count_from(host, cut.end_for(host))
      and bounds.at_least <= bounds.at_most
  }

  claim every host, summary in result {
    cut.scale_for(host) <= summary.scale and is_own_scale(view, host, summary.scale)
  }

  var tally = HostTally { cut, hosts: Map(), rows: proof_only([]) }
  view.add_rows_to(edit tally)
  prove every host: Name {
    bounds = (tally.hosts.get(host) else HostSummary {}).bounds
    bounds.total == view.host_count_from(host, 0)
      and bounds.at_most == view.host_count_from(host, cut.start_for(host))
      and bounds.at_least == view.host_count_from(host, cut.end_for(host))
  } by {
    // Shrinking a row changes none of these three counts, since each starts at one of its edges.
    ends_are_edges(cut.start_for(host), cut.scale_for(host), tally.rows, host)
    view.host_counts_agree(tally.rows, host, 0)
    view.host_counts_agree(tally.rows, host, cut.start_for(host))
    view.host_counts_agree(tally.rows, host, cut.end_for(host))
  }

  tally.hosts
}

// Whether this has the host's bounds at the merged scale, and its own scale.
spec fn HostSummary.is_of(self, host: Name, view: View, estimate: Estimate) -> Bool {
  @bounds.total == view.host_count_from(host, 0)
    and @bounds.at_most == view.host_count_from(host, estimate.start)
    and @bounds.at_least == view.host_count_from(host, estimate.end())
    and @bounds.at_least <= @bounds.at_most
    and estimate.scale <= @scale
    and is_own_scale(view, host, @scale)
}

fn hosts_at_merged_scale(view: View, estimate: Estimate) -> Map<Name, HostSummary> {
  claim every host, summary in result { summary.is_of(host, view, estimate) }
  claim every host: Name {
    result.has(host) or view.host_count_from(host, estimate.start) == 0
  }

  summarize_hosts(view, Cut { position: estimate.start, scales: :merged(estimate.scale) })
}
