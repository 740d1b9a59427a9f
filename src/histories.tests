// Runs random histories of reports, repeats, shrinking, expiry, rolling up and changes to the clock
// and the options, for several services, on both the collector's state and a plain list of raw
// latencies. After each step, it asks about a random service, period and set of hosts.
import random
import ./aging { Aging, Retention }
import ./budgets { Budget, Usage }
import ./fleets { Batch, ask, bucket_index, check_tail_order, field, own_buckets, true_percentile }
import ./reports { Status }
import ./senders { at_noon, noon }
import ./state { State }

// Some names begin with others, so that their rows are neighbors.
const services: List<Text> = ["sho", "shop", "shop!"]
const hosts: List<Text> = ["a", "ab", "b"]

// These are in three hours, and some are on each side of an hour's edge.
const minutes: List<Int> = [noon, noon + 1, noon + 59, noon + 60, noon + 61, noon + 130]

const period_ends: List<Int> =
  (minutes + [noon - 1, noon + 2, noon + 120, noon + 131, noon + 180]).sorted()

// Once it's rolled up, its batch has its hour's first minute.
data Saved { batch: Batch, id: Int, is_rolled_up: Bool = false }

fn Batch.row(self) -> (Int, Text, Text) { (@minute, @service, @host) }

// `lowest_share` is how far a row may have been shrunk before other rows were removed or rolled up.
data Model {
  budget: Budget,
  saved: List<Saved> = [],
  kept_from: Int = 0,
  last_rolled_hour: Int = -1,
  lowest_share: Int,
  aging: Aging = at_noon,
}

// The oldest come first.
fn rows_of(batches: [Batch]) -> List<(Int, Text, Text)> {
  Set.of(batches.map(batch => batch.row())).keys().sorted()
}

fn usage_of(saved: [Saved]) -> Usage {
  var usage = Usage {}
  for (_, service, host) in rows_of(saved.map(report => report.batch)) {
    usage.add_row(service.size + host.size)
  }

  for _ in 0..saved.count(report => not report.is_rolled_up) { usage.add_receipt() }
  usage
}

fn Model.batches(self) -> List<Batch> { @saved.map(saved => saved.batch) }

fn Model.share(self) -> Int { @budget.share(usage_of(@saved)) }

fn Model.is_closed(self, minute: Int) -> Bool {
  end = Moment.from_seconds((minute / 60 + 1) * 3_600)
  minute / 60 <= @last_rolled_hour
    or (@aging.retention.hourly_after is some(delay) and @aging.now - end >= delay)
}

fn Model.cuts_closed_hour(self, time: Int) -> Bool { time % 60 != 0 and @is_closed(time) }

fn Model.has_expired(self, minute: Int) -> Bool {
  if not @is_closed(minute) { return @has_expired_alone(minute) }
  List.filled_by(60, i => minute / 60 * 60 + i).any(other => @has_expired_alone(other))
}

fn Model.has_expired_alone(self, minute: Int) -> Bool {
  end = Moment.from_seconds((minute + 1) * 60)
  minute < @kept_from or (@aging.retention.keep is some(keep) and @aging.now - end >= keep)
}

// Whether a report's row would be over its share. An earlier shrink can leave that open, and then
// this returns none.
fn Model.would_coarsen(self, report: Saved) -> Bool? {
  earlier = @batches().filter(batch => batch.row() == report.batch.row())
  merged = earlier + [report.batch]
  as_sent = finest_that_fits(merged, Int.max_value())
  if finest_that_fits(merged, @budget.share(usage_of(@saved + [report]))) == as_sent {
    return false
  }

  if earlier.is_empty() or finest_that_fits(earlier, @lowest_share) >= as_sent { return true }
  none
}

// `given` is the collector's status, which only settles what `would_coarsen` leaves open.
fn Model.record(edit self, report: Saved, given: Status) -> Status {
  Saved { batch, id, is_rolled_up: _ } = report
  if @has_expired(batch.minute) { return :expired }
  if @is_closed(batch.minute) { return :closed }
  if @saved.first_where(old_one => old_one.batch.row() == batch.row() and old_one.id == id)
      is some(earlier) {
    return if earlier.batch.sent(id) == batch.sent(id) { :saved } else { :conflict }
  }

  is_full = not @budget.has_room_for(usage_of(@saved + [report]))
  if @saved.any(saved => @has_expired(saved.batch.minute))
      and (is_full or (@would_coarsen(report) else (given == :try_again))) {
    return :try_again
  }

  if is_full { return :full }
  @saved.push(report)
  @lowest_share = min(@lowest_share, @share())
  :saved
}

fn Model.expire(edit self, cutoff: Int, max_rows: Size) {
  // A batch that removes hours removes no minutes.
  due = @saved.filter(saved => saved.batch.minute < cutoff)
  hours = due.filter(saved => saved.is_rolled_up)
  old_rows = rows_of((if hours.is_empty() { due } else { hours }).map(saved => saved.batch))
  for row in old_rows.first_items(max_rows) {
    @saved.retain(saved => saved.batch.row() != row)
    @kept_from = row.0 + 1
  }
}

fn Model.rows_to_roll_up(self) -> List<(Int, Text, Text)> {
  waiting = @saved.filter(saved => not saved.is_rolled_up and @is_closed(saved.batch.minute))
  rows_of(waiting.map(saved => saved.batch))
}

// Rolls up one host's hour, which is the one with the oldest minute.
fn Model.roll_up_one(edit self) {
  waiting = @rows_to_roll_up()
  (minute, service, host) = waiting.first() else return
  for edit saved in @saved {
    if saved.batch.minute / 60 == minute / 60
        and saved.batch.service == service
        and saved.batch.host == host {
      saved.batch.minute = minute / 60 * 60
      saved.is_rolled_up = true
    }
  }

  @last_rolled_hour = minute / 60
}

fn latencies_of(batches: [Batch]) -> List<Int> { batches.flat_map(batch => batch.latencies) }

// Returns the finest scale that no batch is coarser than, and at which each row fits in its share.
fn finest_that_fits(batches: [Batch], share: Int) -> Int {
  var scale = batches.map(batch => batch.scale).min() else panic("there are no batches")
  for row in rows_of(batches) {
    latencies = latencies_of(batches.filter(batch => batch.row() == row))
    while Set.of(latencies.map(latency => bucket_index(latency, scale))).size > share { scale -= 1 }
  }

  scale
}

// Returns the lines that TAIL has to list, when the percentile has this bucket and rank. They're in
// the order that's right if every host has this scale.
fn tail_lines(batches: [Batch], scale: Int, index: Int, rank: Int) -> List<Text> {
  sorted = latencies_of(batches).map(latency => bucket_index(latency, scale)).sorted()
  in_bucket = sorted.count(other => other == index)
  from_rank = sorted[rank - 1..].count(other => other == index)
  counts = hosts.map(host => {
    own = latencies_of(batches.filter(batch => batch.host == host))
    indexes = own.map(latency => bucket_index(latency, scale))
    (indexes.count(other => other > index), indexes.count(other => other >= index), host, own.size)
  })

  counts
    .filter(own => own.1 > 0)
    .sorted_by(own => {
      (-(own.0 * (in_bucket - from_rank) + own.1 * from_rank), -own.0, own.2[..])
    })
    .map(own => "host={own.2} at_least={own.0} at_most={own.1} count={own.3}")
}

fn pick<T: Copy>(choices: [T], edit rng: random.Rng) -> T { choices[rng.below(choices.size)] }

fn time_text(minute: Int) -> Text { "{Moment.from_seconds(minute * 60)}" }

// Returns the error for a question, given its period's two ends and those of any steps between.
fn Model.refusal(self, ends: [Int]) -> Text? {
  var from = ends[0], until = ends[ends.size - 1]
  if @has_expired(from) {
    while @has_expired(from) { from += 1 }
    return "ERR expired kept_from={time_text(from)}\n"
  }

  if not ends.any(end => @cuts_closed_hour(end)) { return none }
  if not @cuts_closed_hour(from) and not @cuts_closed_hour(until) {
    while @is_closed(from) { from += 1 }
    return "ERR step_in_closed_hour open_from={time_text(from)}\n"
  }

  while @cuts_closed_hour(from) { from -= 1 }
  while @cuts_closed_hour(until) { until += 1 }
  "ERR hourly from={time_text(from)} until={time_text(until)}\n"
}

fn rank_of(latencies: [Int], tenths: Int) -> Int {
  max((tenths * latencies.size).ceil_div(1_000), 1)
}

// Checks the fields that PERCENTILE gives.
fn Model.check_percentile(self, line: Str, chosen: [Batch], tenths: Int) {
  latencies = latencies_of(chosen)
  scale = field(line, "scale")
  expect field(line, "count") == latencies.size
  expect field(line, "hosts") == Set.of(chosen.map(batch => batch.host)).size

  // Until a row is removed or rolled up, these two bounds are the same. An hour isn't held to its
  // share while others are still to be rolled up.
  is_rolling_up = not @rows_to_roll_up().is_empty()
  expect finest_that_fits(chosen, @lowest_share) <= scale
  for row in rows_of(chosen) {
    is_spared =
      is_rolling_up and @saved.any(saved => saved.is_rolled_up and saved.batch.row() == row)
    share = if is_spared { Int.max_value() } else { @share() }
    expect scale <= finest_that_fits(chosen.filter(batch => batch.row() == row), share)
  }

  expect field(line, "low_ns") <= true_percentile(latencies, tenths) <= field(line, "high_ns")
  expect field(line, "rank") == rank_of(latencies, tenths)
}

fn Model.check_series(self, reply: Str, ends: [Int], chosen: [Batch], tenths: Int) {
  if @refusal(ends) is some(error) {
    expect reply == error
    return
  }

  if chosen.is_empty() {
    expect reply == "EMPTY\n"
    return
  }

  lines = reply.lines()
  var listed = 0
  for at in 1..ends.size {
    (from, until) = (ends[at - 1], ends[at])
    own = chosen.filter(batch => from <= batch.minute < until)
    if own.is_empty() { continue }
    listed += 1
    expect lines[listed].starts_with("from={time_text(from)} until={time_text(until)} ")
    @check_percentile(lines[listed], own, tenths)
  }

  expect lines[0] == "OK count={latencies_of(chosen).size} lines={listed}"
  expect lines.size == listed + 1
}

// A client that asks again with the times in each refusal never gets the same kind twice.
fn Model.check_retries(self, state: Frozen<State>, question: Str, first: Int, last: Int) {
  var from = time_text(first), until = time_text(last), reasons = Set<Text>()
  while from < until {
    reply = ask(state, @budget, "{question} {from} {until}", @aging)
    refusal = reply.strip_prefix("ERR ") else return
    words = refusal.words().list()
    expect reasons.add(words[0])
    for word in words[1..] {
      (name, value) = word.cut('=')
      time = value else panic("a refusal's fields have values")
      if name == "until" { until = time } else { from = time }
    }
  }
}

fn Model.check_random_question(self, state: Frozen<State>, edit rng: random.Rng) {
  service = pick(services, edit rng)
  from = pick(period_ends[..period_ends.size - 1] + [noon, noon + 60], edit rng)
  until = pick(period_ends.filter(end => end > from), edit rng)
  named = List.filled_by(rng.below(3), _ => pick(hosts, edit rng))
  period = "{service} {time_text(from)} {time_text(until)}"
  selection = "{period} {named.join(" ")}"
  tenths = pick([0, 500, 1_000, rng.below(1_000)], edit rng)
  percentile = "{tenths / 10}.{tenths % 10}"
  chosen = @batches().filter(batch => {
    batch.service == service
      and from <= batch.minute < until
      and (named.is_empty() or named.has(batch.host))
  })

  step = pick([1, 60, 120, 1 + rng.below(130)], edit rng)
  starts = List.filled_by(until - from, i => from + i).filter(start => (start - from) % step == 0)
  series = ask(state, @budget, "SERIES {percentile} {step} {selection}", @aging)
  @check_series(series, starts + [until], chosen, tenths)
  for question in ["SERIES 50 {step} {service}", "PERCENTILE 50 {service}"] {
    @check_retries(state, question, from, until)
  }

  tail = ask(state, @budget, "TAIL {percentile} 2 {selection}", @aging)
  if @refusal([from, until]) is some(error) {
    expect tail == error
    return
  }

  if chosen.is_empty() {
    expect tail == "EMPTY\n"
    return
  }

  lines = tail.lines()
  @check_percentile(lines[0], chosen, tenths)
  latencies = latencies_of(chosen)
  scale = field(lines[0], "scale")
  index = bucket_index(true_percentile(latencies, tenths), scale)
  suppliers = tail_lines(chosen, scale, index, rank_of(latencies, tenths))
  expect field(lines[0], "tail_hosts") == suppliers.size
  expect field(lines[0], "lines") == lines.size - 1

  whole_tail = ask(state, @budget, "TAIL {percentile} 3 {selection}", @aging)
  listed = whole_tail.lines()[1..].map(line => "{line}")
  expect lines[1..].join("\n") == listed.first_items(2).join("\n")
  fleet = Set.of(chosen.map(batch => batch.host)).keys().map(host => {
    own_buckets(host, ask(state, @budget, "BUCKETS {period} {host}", @aging))
  })

  check_tail_order(whole_tail, fleet)
  if fleet.all(own => own.scale == scale) {
    expect listed == suppliers
  } else {
    expect listed.sorted() == suppliers.sorted()
  }

  buckets = ask(state, @budget, "BUCKETS {selection}", @aging)
  expect buckets.lines()[1..].map(line => (field(line, "index"), field(line, "count")))
    == Batch { ..chosen[0], scale, latencies }.sent(0).buckets
}

fn random_report(edit rng: random.Rng) -> Saved {
  batch = Batch {
    service: pick(services, edit rng),
    host: pick(hosts, edit rng),
    minute: pick(minutes, edit rng),
    scale: pick([4, 5, rng.below(9) - 2], edit rng),
    latencies: List.filled_by(1 + rng.below(30), _ => rng.below(1 << (18 + rng.below(3)))),
  }

  Saved { batch, id: rng.below(3) }
}

// The clock may go either way, and is often within a microsecond of expiring a minute or closing
// an hour.
fn random_aging(edit rng: random.Rng) -> Aging {
  delays = [1us, 90s, 1h]
  (keep, hourly_after) = (pick(delays, edit rng), pick(delays, edit rng))
  offset = pick([-1us, 0s, 1s * rng.below(60)], edit rng)
  now = Moment.from_seconds(pick(period_ends, edit rng) * 60)
    + pick([keep, hourly_after], edit rng)
    + offset
  retention = Retention {
    keep: if rng.below(2) == 0 { none } else { keep },
    hourly_after: if rng.below(3) == 0 { none } else { hourly_after },
  }

  Aging { now, retention }
}

test "every status and reply agrees with a plain list of the raw latencies" (seed: u64) {
  set_time_limit(120s)
  var rng = random.new(seed)

  // The smallest of these is full at four rows.
  budget = Budget { bytes: 2_000 << rng.below(5) }
  var state = State.new(), model = Model { budget, lowest_share: budget.share(Usage {}) }
  var sent = List<Saved>()
  for _ in 0..55 {
    match rng.below(22) {
      0 => {
        (cutoff, max_rows) = (pick(minutes, edit rng), rng.below(8))
        state.remove_rows_before(cutoff, max_rows)
        model.expire(cutoff, max_rows)
      }
      1 | 2 => state.shrink_rows(budget, rng.below(3))
      3 | 4 => model.aging = random_aging(edit rng)
      5 | 6 | 7 => {
        state.roll_up_rows(model.aging, 1)
        model.roll_up_one()
      }
      8 => {
        state.roll_up_rows(model.aging, 1_000)
        while not model.rows_to_roll_up().is_empty() { model.roll_up_one() }
      }
      else => {
        is_repeat = not sent.is_empty() and rng.below(5) == 0
        report = if is_repeat { pick(sent, edit rng) } else { random_report(edit rng) }
        status = state.record(report.batch.sent(report.id).parsed(), model.aging, budget)
        expect status == model.record(report, status)
        sent.push(report)
      }
    }

    expect state.usage == usage_of(model.saved)
    model.check_random_question(Frozen.of(copy state), edit rng)
  }
}
