// Raw latencies, and what's true of them, for tests to compare the replies with.
import big { Nat }
import ./aging { Aging }
import ./budgets { Budget }
import ./replies
import ./requests
import ./senders { Sent, at_noon }
import ./state { State, View }

// The latencies that one host measured for one report, in nanoseconds.
pub data Batch { service: Text = "shop", host: Text, minute: Int, scale: Int, latencies: List<Int> }

// This is floor(log2(latency) * 2^scale), worked out exactly.
pub fn bucket_index(latency: Int, scale: Int) -> Int {
  if latency == 0 { return 0 }
  (Nat.from_u64(u64(latency)).pow(1 << max(scale, 0)).bit_length() - 1) >> max(-scale, 0)
}

pub fn Batch.sent(self, id: Int) -> Sent {
  var counts = Map<Int, Int>()
  for latency in @latencies { counts.increment(bucket_index(latency, @scale)) }
  buckets = counts.map((index, count) => (index, count)).sorted()
  Sent { service: @service, host: @host, minute: @minute, id: u64(id), scale: @scale, buckets }
}

pub fn ask(state: Frozen<State>, budget: Budget, line: Str, aging: Aging = at_noon) -> Text {
  request = requests.parse(line)
  replies.answer(View(state, budget, request.selection, aging), request.question, aging)
}

pub fn field(line: Str, name: Str) -> Int {
  word = line.words().first_where(word => word.starts_with("{name}=")) else panic("no such field")
  word.trim_prefix("{name}=").to_int() else panic("not a number")
}

// Returns the fastest latency that at least this many tenths of a percent don't exceed.
pub fn true_percentile(latencies: [Int], tenths: Int) -> Int {
  latencies.sorted()
      .first_where(x => 1_000 * latencies.count(other => other <= x) >= tenths * latencies.size)
    else panic("the slowest always qualifies")
}
