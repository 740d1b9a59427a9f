// Guesses each host's part of the tail from its own buckets, where the hosts' scales differ.
//
// Each host's observations are taken to fill its own buckets evenly. That's one set of latencies
// that they could have had, so a host that always has less than another has less there too. It goes
// by the host's scale and not each row's, or a roll-up could change the order.
part of tails

// The observations in the percentile's bucket. Each is divided into as many parts as that bucket
// has positions, and `changes` has how many more parts each position has than the one before.
data Spread {
  estimate: Estimate,
  hosts: read Map<Name, HostSummary>,
  changes: List<i128>,
  rows: ProofOnly<List<SeenRow>>,
}

Spread is Tally {
  spec fn rows(self) -> [SeenRow] { @rows }

  fn add(edit self, row: SeenRow) {
    scale = @hosts[row.key.2].scale
    for bucket in row.histogram.buckets {
      if not (@estimate.start <= bucket.start < @estimate.end()) { continue }
      offset = bucket_start(bucket.start, scale) - @estimate.start
      parts = i128(bucket.count) * (width(@estimate.scale) / width(scale))
      @changes[offset] += parts
      @changes[offset + width(scale)] -= parts
    }

    @rows = proof_only(@rows + [row])
  }
}

// Returns where in its bucket the percentile would be.
fn likely_position(view: View, estimate: Estimate, hosts: Map<Name, HostSummary>) -> Position {
  claim estimate.covers(result)

  positions = width(estimate.scale)
  changes = List.filled(positions + 1, i128(0))
  var spread = Spread { estimate, hosts, changes, rows: proof_only([]) }
  view.add_rows_to(edit spread)

  parts_before_tail = i128(estimate.count - estimate.tail_count) * positions
  var parts_here = i128(0), parts_so_far = i128(0)
  for offset in 0..positions {
    parts_here += spread.changes[offset]
    parts_so_far += parts_here
    if parts_so_far > parts_before_tail { return estimate.start + offset }
  }

  panic("the percentile's bucket has some of the tail")
}

// Guesses from bounds that differ by one bucket of this scale, with the percentile at this position
// in it. The guess is rounded outward.
fn TailBounds.spread_evenly(self, position: Position, scale: Scale) -> Guess {
  require @at_least <= @at_most

  claim @at_least <= result.low <= result.high <= @at_most

  in_bucket = i128(@at_most - @at_least)
  earlier_positions = position - bucket_start(position, scale)
  later_positions = width(scale) - earlier_positions - 1
  Guess {
    low: @at_least + Int(in_bucket * later_positions / width(scale)),
    high: @at_most - Int(in_bucket * earlier_positions / width(scale)),
  }
}

fn guess_by_own_buckets(
  edit tails: List<HostTail>,
  view: View,
  estimate: Estimate,
  hosts: Map<Name, HostSummary>,
  position: Position,
) {
  proved require estimate.covers(position)
  proved require every tail in tails {
    hosts.get(tail.host) == tail.summary() and tail.summary().is_of(tail.host, view, estimate)
  }

  claim tails.size == (old tails).size
  claim every at in 0..tails.size {
    tails[at].host == (old tails)[at].host and tails[at].summary() == (old tails)[at].summary()
  }

  claim every earlier in old tails {
    any tail in tails { tail.host == earlier.host }
  }

  claim every tail in tails {
    tail.is_guess_in_bounds() and tail.is_possible_at(view, position)
  }

  own = summarize_hosts(view, Cut { position, scales: :own(hosts) })
  for edit tail in tails {
    tail.guess = own[tail.host].bounds.spread_evenly(position, tail.scale)
    proof own_bucket_is_narrower(view, tail.host, estimate, position, tail.scale)
  }
}
