// These tests go from hosts' raw latencies to a reader's replies, and check the replies against
// the latencies themselves.
import random
import ./budgets { Budget }
import ./fleets { Batch, ask, check_tail_order, field, own_buckets, true_percentile }
import ./senders { Sent, at_noon, noon }
import ./state { State }

// Some fleets are narrow and have many ties, and others cover the whole range.
fn random_fleet(edit rng: random.Rng) -> List<Batch> {
  lowest_scale = rng.below(11) - 2
  fewest_bits = rng.below(49)
  spread = 1 + rng.below(min(49 - fewest_bits, 1 << rng.below(7)))
  List.filled_by(1 + rng.below(8), _ => Batch {
    host: "host-{rng.below(3)}",
    minute: noon + rng.below(2),
    scale: lowest_scale + rng.below(9 - lowest_scale),
    latencies: List.filled_by(1 + rng.below(60), _ => {
      limit = 1 << (fewest_bits + rng.below(spread))
      if rng.below(8) == 0 { limit / 2 } else { rng.below(limit) }
    }),
  })
}

// The smallest of these leaves six rows 16 buckets each.
fn random_budget(edit rng: random.Rng) -> Budget { Budget { bytes: 2_900 << rng.below(4) } }

// Delivers the reports in a random order, with repeats, and with some shrinking between them.
fn collect(fleet: [Batch], budget: Budget, edit rng: random.Rng) -> Frozen<State> {
  var arrivals = List.filled_by(fleet.size + 2, i => fleet[i % fleet.size].sent(i % fleet.size))
  rng.shuffle(edit arrivals)
  var state = State.new()
  for sent in arrivals {
    expect state.record(sent.parsed(), at_noon, budget) == :saved
    state.shrink_rows(budget, rng.below(2))
  }

  Frozen.of(state)
}

const period = "2020-01-06T12:00:00Z 2020-01-06T12:02:00Z"

test "the true percentile and each host's true tail are within the bounds" (seed: u64) {
  var rng = random.new(seed)
  fleet = random_fleet(edit rng)
  budget = random_budget(edit rng)
  state = collect(fleet, budget, edit rng)
  hosts = [fleet[0].host, "host-{rng.below(3)}", "host-{rng.below(3)}"]
  chosen = fleet.filter(batch => hosts.has(batch.host))
  latencies = chosen.flat_map(batch => batch.latencies)

  for tenths in [0, 500, 990, 1_000, rng.below(1_000)] {
    truth = true_percentile(latencies, tenths)
    reply = ask(state, budget, "TAIL {tenths / 10}.{tenths % 10} 3 shop {period} {hosts.join(" ")}")
    lines = reply.lines()
    expect field(lines[0], "count") == latencies.size
    expect field(lines[0], "low_ns") <= truth <= field(lines[0], "high_ns")
    expect chosen.all(batch => field(lines[0], "scale") <= batch.scale)

    for host in hosts {
      own = chosen.filter(batch => batch.host == host).flat_map(batch => batch.latencies)
      in_tail = own.count(latency => latency >= truth)
      if lines.first_where(line => line.starts_with("host={host} ")) is some(line) {
        expect field(line, "at_least") <= in_tail <= field(line, "at_most")
        expect field(line, "count") == own.size
      } else {
        expect in_tail == 0
      }
    }
  }
}

test "the buckets are those that one host would have counted at the same scale" (seed: u64) {
  var rng = random.new(seed)
  fleet = random_fleet(edit rng)
  budget = random_budget(edit rng)
  reply = ask(collect(fleet, budget, edit rng), budget, "BUCKETS shop {period}")
  lines = reply.lines()
  whole = Batch {
    ..fleet[0],
    scale: field(lines[0], "scale"),
    latencies: fleet.flat_map(batch => batch.latencies),
  }

  expect lines[1..].map(line => (field(line, "index"), field(line, "count")))
    == whole.sent(0).buckets
}

test "with memory to spare, no more precision is lost than the coarsest host's" (seed: u64) {
  var rng = random.new(seed)
  fleet = random_fleet(edit rng)
  plenty = Budget { bytes: 1 << 30 }
  reply = ask(collect(fleet, plenty, edit rng), plenty, "PERCENTILE 50 shop {period}")
  expect fleet.map(batch => batch.scale).min() == field(reply.trim(), "scale")
}

test "any two orders give the same buckets, even when memory is short" (seed: u64) {
  var rng = random.new(seed)
  fleet = random_fleet(edit rng)
  budget = random_budget(edit rng)
  first = collect(fleet, budget, edit rng)
  second = collect(fleet, budget, edit rng)
  for host in ["", "host-0", "host-1", "host-2"] {
    line = "BUCKETS shop {period} {host}"
    expect ask(first, budget, line) == ask(second, budget, line)
  }
}

// Each host's latencies are in a few clusters, as they are when requests time out.
fn clustered_fleet(edit rng: random.Rng) -> List<Batch> {
  List.filled_by(2 + rng.below(6), _ => Batch {
    host: "host-{rng.below(4)}",
    minute: noon + rng.below(2),
    scale: rng.below(3),
    latencies: List.filled(1 + rng.below(1 << rng.below(7)), 1_000_000 << rng.below(4)),
  })
}

test "TAIL never lists a host after one that must have less of the tail" (seed: u64) {
  var rng = random.new(seed)
  budget = Budget { bytes: 1 << 30 }
  state = collect(clustered_fleet(edit rng), budget, edit rng)
  for percentile in [0, 50, 90, 99, rng.below(101)] {
    reply = ask(state, budget, "TAIL {percentile} 4 shop {period}")
    lines = reply.lines()
    tail_size = field(lines[0], "count") - field(lines[0], "rank") + 1
    hosts = lines[1..]
    for at, host in hosts {
      // Whatever the other hosts can't supply has to be this one's.
      from_others = hosts.sum(other => field(other, "at_most")) - field(host, "at_most")
      fewest = max(field(host, "at_least"), tail_size - from_others)
      expect hosts[..at].all(earlier => field(earlier, "at_most") >= fewest)
    }
  }
}

// The latencies are close enough to share a coarse bucket, and each report has a scale of its own.
fn mixed_fleet(edit rng: random.Rng) -> List<Batch> {
  range = 1 << (14 + rng.below(11))
  List.filled_by(2 + rng.below(7), _ => {
    (fastest, spread) = ((1 << 20) + rng.below(range), 1 + (range >> rng.below(12)))
    Batch {
      host: "host-{rng.below(6)}",
      minute: noon + rng.below(2),
      scale: if rng.below(2) == 0 { 8 } else { rng.below(11) - 2 },
      latencies: List.filled_by(1 + rng.below(1 << rng.below(7)), _ => fastest + rng.below(spread)),
    }
  })
}

fn each_hosts_buckets(fleet: [Batch], state: Frozen<State>, budget: Budget) -> List<Sent> {
  Set.of(fleet.map(batch => batch.host)).keys().map(host => {
    own_buckets(host, ask(state, budget, "BUCKETS shop {period} {host}"))
  })
}

test "TAIL never lists a host after one that must have less, by their own buckets" (seed: u64) {
  var rng = random.new(seed)
  fleet = mixed_fleet(edit rng)

  // The smallest of these leaves eight rows 16 buckets each.
  budget = Budget { bytes: 3_800 << rng.below(4) }
  state = collect(fleet, budget, edit rng)
  own = each_hosts_buckets(fleet, state, budget)
  for percentile in [0, 50, 90, 99, 100, rng.below(101)] {
    check_tail_order(ask(state, budget, "TAIL {percentile} 6 shop {period}"), own)
  }
}

// So it can't matter how a host's observations are divided among minutes, or if they're rolled up.
test "TAIL's reply depends on nothing but each host's own buckets" (seed: u64) {
  var rng = random.new(seed)
  fleet = mixed_fleet(edit rng)
  budget = Budget { bytes: 1 << 30 }
  state = collect(fleet, budget, edit rng)
  var merged = State.new()
  for sent in each_hosts_buckets(fleet, state, budget) {
    expect merged.record(sent.parsed(), at_noon, budget) == :saved
  }

  request = "TAIL {rng.below(101)} 6 shop {period}"
  expect ask(state, budget, request) == ask(Frozen.of(merged), budget, request)
}

test "if the hosts' own scales are the same, TAIL's order follows from its own lines" (seed: u64) {
  var rng = random.new(seed)
  scale = rng.below(11) - 2
  fleet = mixed_fleet(edit rng).flat_map(batch => {
    [Batch { ..batch, scale: max(batch.scale, scale) }, Batch { ..batch, minute: noon, scale }]
  })

  budget = Budget { bytes: 1 << 30 }
  reply = ask(collect(fleet, budget, edit rng), budget, "TAIL {rng.below(101)} 6 shop {period}")
  lines = reply.lines()
  hosts = lines[1..]
  tail_size = field(lines[0], "count") - field(lines[0], "rank") + 1
  wanted = tail_size - hosts.sum(host => field(host, "at_least"))
  spare = hosts.sum(host => field(host, "at_most")) - tail_size
  ranks = hosts.map(host => {
    (at_least, at_most) = (field(host, "at_least"), field(host, "at_most"))
    (-(at_least * spare + at_most * wanted), -at_least, "{host}")
  })

  expect ranks.is_sorted()
}

// The other two do fill that bucket evenly, with half as many and half as many again.
test "a coarse host's observations are taken to fill its bucket evenly" {
  var state = State.new()
  budget = Budget { bytes: 1 << 30 }
  for sent in [
    Sent { host: "coarse", buckets: [(20, 2 * 256)] },
    Sent { host: "fewer", scale: 8, buckets: List.filled_by(256, i => (5_120 + i, 1)) },
    Sent { host: "more", scale: 8, buckets: List.filled_by(256, i => (5_120 + i, 3)) },
  ] {
    expect state.record(sent.parsed(), at_noon, budget) == :saved
  }

  reply = ask(Frozen.of(state), budget, "TAIL {each(1, 50, 99)} 3 shop {period}")
  expect reply.lines()[1..].map(line => line.cut(' ').0)
    == ["host=more", "host=coarse", "host=fewer"]
}
