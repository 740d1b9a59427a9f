// The lemmas behind `suppliers`.
part of tails

proof fn ends_are_edges(start: Position, scale: Scale, rows: [SeenRow], host: Name) {
  require start % width(scale) == 0
  require every row in rows { row.key.2 != host or scale <= row.histogram.scale }

  claim every row in rows {
    row.key.2 != host
      or (is_edge(start, row.histogram.scale)
        and is_edge(start + width(scale), row.histogram.scale))
  } by {
    if row.key.2 == host {
      scales.coarse_edges_are_fine_edges(scale, row.histogram.scale)
    }
  }
}

proof fn own_bucket_is_narrower(
  view: View,
  host: Name,
  estimate: Estimate,
  position: Position,
  scale: Scale,
) {
  require estimate.covers(position), estimate.scale <= scale

  spec start = bucket_start(position, scale)
  claim view.host_count_from(host, start) <= view.host_count_from(host, estimate.start)
  claim view.host_count_from(host, estimate.end())
    <= view.host_count_from(host, start + width(scale))

  scales.coarse_edges_are_fine_edges(estimate.scale, scale)
  view.later_edges_have_fewer(host, estimate.start, start)
  view.later_edges_have_fewer(host, start + width(scale), estimate.end())
}

proof fn heavier_may_have_more(heavier: Guess, lighter: Guess, undecided: Undecided) {
  require 0 <= heavier.high - heavier.low <= undecided.count
  require 0 <= lighter.high - lighter.low <= undecided.count
  require heavier.weight(undecided) >= lighter.weight(undecided)

  spec most = min(heavier.high, heavier.low + undecided.tail_count)
  spec fewest = max(lighter.low, lighter.high - (undecided.count - undecided.tail_count))
  claim most >= fewest

  // A host's likely number is no more than the most that it can have.
  prove heavier.weight(undecided) <= most * undecided.count

  // And it's no less than the fewest.
  prove lighter.weight(undecided) >= fewest * undecided.count
}

proof fn heaviest_first_is_possible(tails: [HostTail], estimate: Estimate, undecided: Undecided) {
  require every tail in tails { tail.is_guess_in_bounds() }
  require tails.sum(tail => tail.bounds.at_most - tail.bounds.at_least) == estimate.count
  require undecided.count == tails.sum(tail => tail.guess.high - tail.guess.low)
  require undecided.tail_count
    == estimate.tail_count - tails.sum(tail => tail.guess.low - tail.bounds.at_least)
  require every later in 0..tails.size {
    every earlier in 0..later {
      tails[earlier].guess.weight(undecided) >= tails[later].guess.weight(undecided)
    }
  }

  claim is_possible_order(tails, estimate)
  claim every later in 0..tails.size {
    every earlier in 0..later {
      tails[earlier].bounds.at_most >= tails[later].bounds.fewest(estimate)
    }
  }

  spec spare = undecided.count - undecided.tail_count
  prove every later in 0..tails.size {
    every earlier in 0..later {
      min(tails[earlier].guess.high, tails[earlier].guess.low + undecided.tail_count)
        >= max(tails[later].guess.low, tails[later].guess.high - spare)
    }
  } by {
    heavier_may_have_more(tails[earlier].guess, tails[later].guess, undecided)
  }

  prove every tail in tails {
    tail.bounds.at_most - tail.guess.high <= estimate.count - estimate.tail_count - spare
  }
}
