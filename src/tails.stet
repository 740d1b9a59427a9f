// Finds the hosts that supply the slow tail, which is the observations that are at least as slow as
// a percentile.
//
// Each host has two ranges for its part of the tail. Its *bounds* are true, and are what the reader
// is told. They're at the merged scale, where one coarse host hides what the others' own buckets
// show. So the order goes by a *guess*, which is the likely part of the bounds. If every host has
// the merged scale there's no more to go on, and the guess is all of the bounds.
part tail_bounds, tail_guesses, proofs/tails

import ./histograms { Histogram }
import ./queries { Estimate }
import ./reports { Name }
import ./state { SeenRow, Tally, View, seen_count_from }
import ./scales { Position, Scale, bucket_start, is_edge, width }

// How many of a host's observations are likely to be in the tail. The truth may be outside it.
pub data Guess { low: Int, high: Int }

// `scale` is the host's own.
pub data HostTail { host: Name, bounds: TailBounds, scale: Scale, guess: Guess }

// Returns the hosts that may have an observation in the tail, with the largest suppliers first. The
// estimate has to come from the same view.
//
// Where the hosts' scales differ, this reads the rows three times, since each reading needs all of
// the one before. The first finds each host's scale, the second uses those to place the percentile
// within its bucket, and the third counts each host from that place. One reading would have to keep
// a histogram for each host, which could take as much memory as the rows.
pub fn suppliers(view: View, estimate: Estimate) -> List<HostTail> {
  // A host's numbers are those of all its selected rows: in total, from the percentile's bucket on,
  // and after that bucket.
  claim every tail in result {
    tail.bounds.total == view.host_count_from(tail.host, 0)
      and tail.bounds.at_most == view.host_count_from(tail.host, estimate.start)
      and tail.bounds.at_least == view.host_count_from(tail.host, estimate.end())
  }

  // Each host that may be in the tail is listed once, and no other is.
  claim result.all_distinct(tail => tail.host)
  claim every host: Name {
    (any tail in result { tail.host == host }) == (view.host_count_from(host, estimate.start) > 0)
  }

  // No host comes after one that must have less of the tail, by the bounds that the reader is told.
  // Unlike the next two claims, this doesn't mention the guesses or the hosts' scales. So a reader
  // can check it against the reply alone, and no mistake in how those are described can weaken it.
  claim every later in 0..result.size {
    every earlier in 0..later {
      result[earlier].bounds.at_most >= result[later].bounds.fewest(estimate)
    }
  }

  // Nor does one by the hosts' own buckets: the order is possible within the guesses, and those
  // buckets allow all the guesses at once.
  claim is_possible_order(result, estimate)
  claim any position: Position {
    estimate.covers(position) and every tail in result { tail.is_possible_at(view, position) }
  }

  hosts = hosts_at_merged_scale(view, estimate)
  var tails = candidates(hosts)
  spec var cut_at = estimate.start
  if hosts.any((_, summary) => summary.scale != estimate.scale) {
    position = likely_position(view, estimate, hosts)
    guess_by_own_buckets(edit tails, view, estimate, hosts, position)
    spec cut_at = position
  }

  // Guessing keeps each host, and saying so here saves the prover a long search.
  prove every host, summary in hosts {
    summary.bounds.at_most <= 0 or any tail in tails { tail.host == host }
  }

  sort_largest_first(edit tails, estimate)  // allow(slow-guard): the sort takes longer
  prove estimate.covers(cut_at) and every tail in tails { tail.is_possible_at(view, cut_at) }
  tails
}

// Returns the hosts that may be in the tail, each with its bounds as its guess.
fn candidates(hosts: Map<Name, HostSummary>) -> List<HostTail> {
  claim every tail in result {
    hosts.get(tail.host) == tail.summary()
      and tail.bounds.at_most > 0
      and tail.is_guess_the_bounds()
  }

  claim every host, summary in hosts {
    summary.bounds.at_most <= 0 or result.has(HostTail(host, summary))
  }

  claim result.all_distinct(tail => tail.host)

  var tails = List<HostTail>()
  for host, summary in hosts {
    if summary.bounds.at_most > 0 { tails.push(HostTail(host, summary)) }
  }

  tails
}

fn HostTail.new(host: Name, summary: HostSummary) -> HostTail {
  HostSummary { bounds, scale } = summary
  HostTail { host, bounds, scale, guess: Guess { low: bounds.at_least, high: bounds.at_most } }
}

// Of the `count` observations that could be on either side of the percentile, `tail_count` are in
// the tail.
data Undecided { count: Int, tail_count: Int } where 1 <= tail_count <= count

// The likely number in the tail, times `undecided.count` to keep it whole. Each undecided
// observation is taken to have the same chance of being in the tail.
fn Guess.weight(self, undecided: Undecided) -> i128 {
  i128(@low) * undecided.count + i128(@high - @low) * undecided.tail_count
}

fn sort_largest_first(edit tails: List<HostTail>, estimate: Estimate) {
  proved require every tail in tails { tail.is_guess_in_bounds() }
  require tails.sum(tail => tail.bounds.at_most - tail.bounds.at_least) == estimate.count

  claim is_permutation(tails, old tails)
  claim is_possible_order(tails, estimate)
  claim every later in 0..tails.size {
    every earlier in 0..later {
      tails[earlier].bounds.at_most >= tails[later].bounds.fewest(estimate)
    }
  }

  // If the guesses are just the bounds, the order goes by the merged bucket alone.
  spec merged = Undecided { count: estimate.count, tail_count: estimate.tail_count }
  claim if every tail in tails { tail.is_guess_the_bounds() } {
    every later in 0..tails.size {
      every earlier in 0..later {
        tails[earlier].guess.weight(merged) >= tails[later].guess.weight(merged)
      }
    }
  }

  decided = tails.sum(tail => tail.guess.low - tail.bounds.at_least)
  undecided = Undecided {
    count: tails.sum(tail => tail.guess.high - tail.guess.low),
    tail_count: estimate.tail_count - decided,
  }

  prove if every tail in tails { tail.is_guess_the_bounds() } { undecided == merged }
  tails.sort_by(tail => (-tail.guess.weight(undecided), -tail.bounds.at_least, tail.host[..]))
  proof heaviest_first_is_possible(tails, estimate, undecided)
}

// The rest are terms for the claims.

spec fn HostTail.summary(self) -> HostSummary { HostSummary { bounds: @bounds, scale: @scale } }

spec fn HostTail.is_guess_the_bounds(self) -> Bool {
  @guess.low == @bounds.at_least and @guess.high == @bounds.at_most
}

// The fewest that a host can have in the tail, since the others have only so many in that bucket.
spec fn TailBounds.fewest(self, estimate: Estimate) -> Int {
  from_others = max(estimate.count - (@at_most - @at_least), 0)
  @at_least + max(estimate.tail_count - from_others, 0)
}

// Whether the host's own buckets let it have any number in `guess` that are slower than a
// latency at this position.
spec fn HostTail.is_possible_at(self, view: View, position: Position) -> Bool {
  start = bucket_start(position, @scale)
  is_own_scale(view, @host, @scale)
    and view.host_count_from(@host, start + width(@scale)) <= @guess.low
    and @guess.high <= view.host_count_from(@host, start)
}

spec fn HostTail.is_guess_in_bounds(self) -> Bool {
  @bounds.at_least <= @guess.low <= @guess.high <= @bounds.at_most
}

// Whether the tail can be made up of a number in each host's `guess`, and for any two hosts, in
// a way that gives the earlier at least as many as the later.
spec fn is_possible_order(tails: [HostTail], estimate: Estimate) -> Bool {
  tail_size = estimate.tail_count + tails.sum(tail => tail.bounds.at_least)
  wanted = tail_size - tails.sum(tail => tail.guess.low)
  spare = tails.sum(tail => tail.guess.high) - tail_size
  wanted >= 1 and spare >= 0 and every later in 0..tails.size {
    every earlier in 0..later {
      min(tails[earlier].guess.high, tails[earlier].guess.low + wanted)
        >= max(tails[later].guess.low, tails[later].guess.high - spare)
    }
  }
}
