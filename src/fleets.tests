// Raw latencies, and what's true of them, for tests to compare the replies with.
import big { Nat }
import ./aging { Aging }
import ./budgets { Budget }
import ./replies
import ./requests
import ./senders { Sent, at_noon }
import ./state { State, View }

// The latencies that one host measured for one report, in nanoseconds.
pub data Batch { service: Text = "shop", host: Text, minute: Int, scale: Int, latencies: List<Int> }

// This is floor(log2(latency) * 2^scale), worked out exactly.
pub fn bucket_index(latency: Int, scale: Int) -> Int {
  if latency == 0 { return 0 }
  (Nat.from_u64(u64(latency)).pow(1 << max(scale, 0)).bit_length() - 1) >> max(-scale, 0)
}

pub fn Batch.sent(self, id: Int) -> Sent {
  var counts = Map<Int, Int>()
  for latency in @latencies { counts.increment(bucket_index(latency, @scale)) }
  buckets = counts.map((index, count) => (index, count)).sorted()
  Sent { service: @service, host: @host, minute: @minute, id: u64(id), scale: @scale, buckets }
}

pub fn ask(state: Frozen<State>, budget: Budget, line: Str, aging: Aging = at_noon) -> Text {
  request = requests.parse(line)
  replies.answer(View(state, budget, request.selection, aging), request.question)
}

pub fn field(line: Str, name: Str) -> Int {
  word = line.words().first_where(word => word.starts_with("{name}=")) else panic("no such field")
  word.trim_prefix("{name}=").to_int() else panic("not a number")
}

// Returns the fastest latency that at least this many tenths of a percent don't exceed.
pub fn true_percentile(latencies: [Int], tenths: Int) -> Int {
  latencies.sorted()
      .first_where(x => 1_000 * latencies.count(other => other <= x) >= tenths * latencies.size)
    else panic("the slowest always qualifies")
}

// One host's histogram, as BUCKETS shows it. Each bucket is its index and its count.
pub fn own_buckets(host: Str, reply: Str) -> Sent {
  lines = reply.lines()
  buckets = lines[1..].map(line => (field(line, "index"), field(line, "count")))
  Sent { host, scale: field(lines[0], "scale"), buckets }
}

// The fewest and the most observations that can be slower than a latency at this position.
fn slower_than(own: Sent, position: Int) -> (Int, Int) {
  index = position >> (8 - own.scale)
  (
    own.buckets.sum(bucket => if bucket.0 > index { bucket.1 } else { 0 }),
    own.buckets.sum(bucket => if bucket.0 >= index { bucket.1 } else { 0 }),
  )
}

// Looks for latencies that give one host as much of the tail as another. Wherever the tail could
// start, it gives the first host all that it can, and the second only what the rest can't supply.
fn may_have_as_much(fleet: [Sent], first: Size, second: Size, tail_size: Int) -> Bool {
  edges = fleet.flat_map(own => {
    own.buckets.flat_map(bucket => [bucket.0, bucket.0 + 1].map(index => index << (8 - own.scale)))
  })

  edges.any(position => {
    ranges = fleet.map(own => slower_than(own, position))
    wanted = tail_size - ranges.sum(range => range.0)
    spare = ranges.sum(range => range.1) - tail_size
    most = min(ranges[first].1, ranges[first].0 + wanted)
    fewest = max(ranges[second].0, ranges[second].1 - spare)
    wanted >= 0 and spare >= 0 and most >= fewest
  })
}

// Checks that no host comes after one that must have less of the tail. `fleet` has each selected
// host's own buckets.
pub fn check_tail_order(reply: Str, fleet: [Sent]) {
  lines = reply.lines()
  tail_size = field(lines[0], "count") - field(lines[0], "rank") + 1
  listed = lines[1..].map(line => {
    fleet.find_where(own => line.starts_with("host={own.host} ")) else panic("an unknown host")
  })

  for at, later in listed {
    for earlier in listed[..at] { expect may_have_as_much(fleet, earlier, later, tail_size) }
  }
}
