import ./aging { Retention }
import ./senders { Sent, at_noon, noon }

const plenty = Budget { bytes: 1 << 30 }

fn State.receive(edit self, sent: Sent, budget: Budget = plenty) -> Status {
  @record(sent.parsed(), at_noon, budget)
}

fn State.total(self) -> Int { @rows.all().values().sum(row => row.histogram.total) }

test "a report counts once, however often it arrives" {
  var state = State {}
  for id in [u64(1), 2, 1, 1, 2] {
    expect state.receive(Sent { id, buckets: [(20, 5)] }) == :saved
  }

  expect state.total() == 10
}

test "an id can be used again for another service, minute or host" {
  var state = State {}
  for sent in [Sent {}, Sent { service: "mail" }, Sent { minute: noon + 1 }, Sent { host: "b" }] {
    expect state.receive(sent) == :saved
  }

  expect state.total() == 4
}

test "an id that comes again with other contents is refused" {
  var state = State {}
  expect state.receive(Sent { buckets: [(20, 5)] }) == :saved
  expect state.receive(Sent { buckets: [(20, 6)] }) == :conflict
  expect state.total() == 5
}

test "a report with no observations leaves no trace" {
  var state = State {}
  expect state.receive(Sent { buckets: each([], [(20, 0)]) }) == :saved
  expect state.rows.size() == 0
}

test "a host that has sent all its reports for a minute can still repeat them" {
  var state = State {}
  for id in 0..1_000 { expect state.receive(Sent { id: u64(id) }) == :saved }
  expect state.receive(Sent { id: 1_000 }) == :over_quota
  expect state.receive(Sent { id: 999 }) == :saved
  expect state.total() == 1_000
}

test "a report that would overfill a host's minute is refused whole" {
  var state = State {}
  expect state.receive(Sent { id: 1, buckets: [(20, 0xffff_fffe)] }) == :saved
  expect state.receive(Sent { id: 2, buckets: [(20, 1), (21, 1)] }) == :over_quota
  expect state.receive(Sent { id: 3, buckets: [(20, 1)] }) == :saved
  expect state.total() == 0xffff_ffff
}

test "a report may be up to a day ahead of the clock" {
  var state = State {}
  expect state.receive(Sent { minute: noon + 1_440 }) == :saved
  expect state.receive(Sent { minute: noon + 1_441 }) == :in_the_future
  expect state.total() == 1
}

// It has room for two rows of 64 buckets, three of 32, or six of 16.
const tight = Budget { bytes: 2_800 }

fn wide(host: Str) -> Sent {
  Sent { host, scale: 3, buckets: List.filled_by(64, i => (160 + i, 1)) }
}

fn State.saved_scales(self) -> List<Int> {
  @rows.all().values().map(row => Int(row.histogram.scale))
}

data SeenRows { all: List<SeenRow> = [] }

SeenRows is Tally {
  spec fn rows(self) -> [SeenRow] { @all }
  fn add(edit self, row: SeenRow) { @all.push(row) }
}

fn State.seen_scales(self, aging: Aging = at_noon) -> List<Int> {
  selection = Selection { service: "shop", from: noon, until: noon + 1, hosts: :all }
  var seen = SeenRows {}
  View(Frozen.of(copy self), tight, selection, aging).add_rows_to(edit seen)
  seen.all.map(row => Int(row.histogram.scale))
}

test "rows are coarsened as others arrive, and readers don't see how far that has got" {
  var state = State {}
  for host in ["a", "b", "c", "d"] { expect state.receive(wide(host), tight) == :saved }
  expect state.saved_scales() == [3, 3, 2, 1] and state.seen_scales() == [1, 1, 1, 1]

  state.shrink_rows(tight, 2)
  expect state.saved_scales() == [1, 1, 2, 1] and state.has_rows_to_shrink(tight)
  state.shrink_rows(tight, 2)
  expect state.saved_scales() == [1, 1, 1, 1] and not state.has_rows_to_shrink(tight)
  expect state.total() == 4 * 64
}

test "when even the smallest shares don't fit, a new row is refused and nothing changes" {
  var state = State {}
  for host in ["a", "b", "c", "d", "e", "f"] { expect state.receive(wide(host), tight) == :saved }
  usage = state.usage
  expect state.receive(wide("g"), tight) == :full
  expect state.receive(wide("a"), tight) == :saved
  expect state.usage == usage and state.total() == 6 * 64
}

// The minutes before noon have expired.
const keeping_noon = Aging { now: at_noon.now + 1m, retention: Retention { keep: 1m } }

test "while expired rows remain, just a report that's short of memory has to try again" {
  var state = State {}
  for host in ["a", "b", "c", "d"] {
    expect state.receive(Sent { host, minute: noon - 1 }, tight) == :saved
  }

  expect state.record(wide("e").parsed(), keeping_noon, tight) == :try_again
  for host in ["f", "g"] {
    expect state.record(Sent { host }.parsed(), keeping_noon, tight) == :saved
  }

  expect state.record(Sent { host: "h" }.parsed(), keeping_noon, tight) == :try_again
  expect state.record(Sent { host: "g" }.parsed(), keeping_noon, tight) == :saved
  expect state.record(wide("g").parsed(), keeping_noon, tight) == :conflict
  expect state.total() == 6

  // Rows that haven't expired still count, and leave it 32 buckets.
  state.remove_rows_before(noon, 10)
  expect state.record(wide("e").parsed(), keeping_noon, tight) == :saved
  expect state.saved_scales() == [2, 0, 0]
}

test "a minute counts as expired as soon as it has lost a row, and the memory is given back" {
  var state = State {}
  for sent in [Sent {}, Sent { id: 2 }, Sent { service: "mail" }, Sent { minute: noon + 5 }] {
    expect state.receive(sent) == :saved
  }

  state.remove_rows_before(noon + 5, 1)
  expect state.has_rows_before(noon + 5) and state.expired_mark == noon + 1
  expect state.receive(Sent { service: "mail" }) == :expired

  state.remove_rows_before(noon + 5, 10)
  expect not state.has_rows_before(noon + 5) and state.total() == 1

  state.remove_rows_before(noon + 1_000_000, 10)
  expect state.expired_mark == noon + 6 and state.usage == Usage {}
}

test "a period's rows are those of its service and minutes, whatever their neighbors" {
  names: List<Name> = ["!", "a", "a!", "aa", "a~", "~"]
  minutes: List<Int> = [0, 1, 255, 256, 65_536, noon]
  var state = State {}
  for service in names {
    for minute in minutes {
      for host in names {
        expect state.receive(Sent { service, minute, host }) == :saved
      }
    }
  }

  ends = [-1_000_000_000, -1] + minutes + [noon + 1, 1 << 33]
  for service in names {
    for at, from in ends {
      for until in ends[at + 1..] {
        expected = state.rows.all().keys().filter(key => key.0 == service and from <= key.1 < until)
        expect state.period_rows(Selection { service, from, until, hosts: :all }).keys() == expected
      }
    }
  }
}

// The hours before 14:00 are closed.
const afternoon = Aging { now: at_noon.now + 3h, retention: Retention { hourly_after: 1h } }

test "each host's hour of a service becomes one row, at the coarsest scale of its own minutes" {
  var state = State {}
  for sent in [
    Sent { scale: 2, buckets: [(80, 1)] },
    Sent { minute: noon + 59, scale: 1, buckets: [(40, 2)] },
    Sent { minute: noon + 60, scale: 3, buckets: [(160, 4)] },
    Sent { minute: noon + 121, buckets: [(20, 8)] },
    Sent { host: "web-2", minute: noon + 7, scale: 4, buckets: [(320, 16)] },
    Sent { service: "mail", minute: noon + 7, buckets: [(20, 32)] },
  ] {
    expect state.receive(sent) == :saved
  }

  max_work = each(1, 100)
  while state.has_rows_to_roll_up(afternoon) { state.roll_up_rows(afternoon, max_work) }
  expect state.rows.all().keys() == [
    ("mail", noon, "web-1"),
    ("shop", noon, "web-1"),
    ("shop", noon, "web-2"),
    ("shop", noon + 60, "web-1"),
    ("shop", noon + 121, "web-1"),
  ]
  expect state.rows.all().values().map(row_total) == [32, 3, 16, 4, 8]
  expect state.saved_scales() == [0, 1, 4, 3, 0] and state.closed_mark == noon + 120
}

test "an hour uses the same memory however many reports it had, and gives it back when it expires" {
  var state = State {}
  for id in 0..each(1, 200) {
    expect state.receive(Sent { id: u64(id), minute: noon + id % 60 }) == :saved
  }

  state.roll_up_rows(afternoon, 1)
  expect state.usage == Usage { rows: 1, fixed_bytes: budgets.row_bytes("shopweb-1".size) }
  state.remove_rows_before(noon + 60, 1)
  expect state.usage == Usage {} and state.kept_from(at_noon) == noon + 60
}

test "an hour that's partly rolled up stays closed, and is finished without --hourly-after" {
  var state = State {}
  for host in ["a", "b"] {
    expect state.receive(Sent { host, minute: noon + 5 }) == :saved
  }

  state.roll_up_rows(afternoon, 1)
  expect state.receive(Sent { host: "b", minute: noon + 5 }) == :closed
  expect state.rows_to_roll_up(at_noon, 10) == [("shop", noon + 5, "b")]
}

test "an hour's share is judged once all the closed hours are rolled up, and is any row's" {
  var state = State {}
  for minute in [0, 60, 61, 62, 63] {
    expect state.receive(Sent { ..wide("a"), minute: noon + minute }) == :saved
  }

  state.roll_up_rows(afternoon, 1)
  expect state.share(tight) == 16 and state.seen_scales(afternoon) == [3]
  state.roll_up_rows(afternoon, 1)
  expect state.seen_scales(afternoon) == [3] and not state.has_rows_to_shrink(tight)

  expect state.receive(Sent { minute: noon + 120 }, tight) == :saved
  expect state.seen_scales(afternoon) == [2]
  state.shrink_rows(tight, 10)
  expect state.saved_scales() == [2, 2, 0]
}

// The next tests break each of the saved rules on purpose. The collector never does, so nothing
// else would notice if one were weakened.

const sample_key: RowKey = ("shop", noon, "web-1")
const sample_buckets: List<(Int, Int)> = [(40, 3), (41, 1), (44, 2)]

// The minute before noon has expired, and noon has one row with two receipts.
fn sample_state() -> State {
  var state = State {}
  for sent in [
    Sent { minute: noon - 1 },
    Sent { id: 1, scale: 1, buckets: sample_buckets[..2] },
    Sent { id: 2, scale: 1, buckets: sample_buckets[2..] },
  ] {
    expect state.receive(sent) == :saved
  }

  state.remove_rows_before(noon, 1)
  state
}

fn is_allowed(change: fn(edit State)) -> Bool { is_allowed_from(sample_state(), change) }

fn is_allowed_from(before: State, change: fn(edit State)) -> Bool {
  var after = copy before, tx = saved_state.fake_tx("", Moment.epoch())
  change(edit after)
  saved_state.run_rules(before, after, edit tx)
  tx.broken_rule is none
}

// The sample's own receipts have the ids 1 and 2.
fn may_put(ids: [u64], scale: Int, buckets: [(Int, Int)], key: RowKey = sample_key) -> Bool {
  is_allowed(state => {
    known = state.rows.get(sample_key)?.receipts else panic("the sample has this row")
    receipts = ids.map(id => {
      known.first_where(receipt => receipt.id == id) else Receipt { id, digest: 0 }
    })

    state.rows.put(key, Row { histogram: Sent { scale, buckets }.parsed().histogram, receipts })
  })
}

test "the rules let a row be coarsened, but not refined" {
  expect may_put([1, 2], 0, [(20, 4), (22, 2)])
  expect not may_put([1, 2], 2, [(80, 3), (82, 1), (88, 2)])
}

test "the rules don't let an observation move, even along with a new report" {
  expect not may_put([1, 2], 1, [(40, 2), (41, 2), (44, 2)])
  expect not may_put([1, 2], 0, [(20, 4), (23, 2)])
  expect may_put([1, 2, 3], 1, [(40, 3), (41, 9), (44, 2)])
  expect not may_put([1, 2, 3], 1, [(40, 2), (41, 9), (44, 2)])
}

test "the rules let a total rise only with a new id, and then it has to" {
  more = [(40, 4), (41, 1), (44, 2)]
  expect not may_put(each([1, 2], [1, 2, 1]), 1, more)
  expect not may_put([1, 2, 3], 1, sample_buckets)
  expect may_put([1], 1, more, ("shop", noon, "new"))
  expect not may_put([], 1, more, ("shop", noon, "new"))
}

test "the rules don't let a receipt be lost" {
  expect not may_put(each([], [1], [1, 3]), 1, sample_buckets)
  expect not may_put([1, 3, 4], 1, [(40, 4), (41, 1), (44, 2)])
}

test "the rules let a row go only once its minute has expired, and nothing brings that back" {
  expect is_allowed(state => state.remove_rows_before(noon + 1, 1))
  expect not is_allowed(state => state.rows.remove(sample_key))
  expect not may_put([1], 1, sample_buckets, ("shop", noon - 1, "web-1"))
  expect not is_allowed(state => state.expired_mark = noon - 1)
  expect not is_allowed(state => state.expired_mark = none)
}

// The sample's host reports one more minute, and its hour is rolled up with a mistake.
fn may_roll_up(mistake: fn(edit State)) -> Bool {
  var before = sample_state()
  expect before.receive(Sent { minute: noon + 1, scale: 1, buckets: [(50, 1)] }) == :saved
  is_allowed_from(before, state => {
    state.roll_up_rows(afternoon, 1)
    mistake(edit state)
  })
}

fn hour_row(scale: Int, buckets: [(Int, Int)]) -> Row {
  Row { histogram: Sent { scale, buckets }.parsed().histogram, receipts: [] }
}

test "the rules don't let a roll-up gain, lose or move an observation" {
  expect may_roll_up(state => state.rows.put(sample_key, hour_row(1, sample_buckets + [(50, 1)])))
  wrong: List<(Int, Int)> = each([], [(50, 2)], [(51, 1)])
  expect not may_roll_up(state => state.rows.put(sample_key, hour_row(1, sample_buckets + wrong)))
}

test "the rules don't let a roll-up give a minute to another service, hour or host" {
  others: List<RowKey> = [
    ("mail", noon, "web-1"),
    ("shop", noon - 60, "web-1"),
    ("shop", noon, "b"),
  ]
  for other in others {
    expect not may_roll_up(state => {
      state.rows.put(sample_key, hour_row(1, sample_buckets))
      state.rows.put(other, hour_row(1, [(50, 1)]))
    })
  }
}

test "the rules keep an hour that's rolled up closed" {
  expect not may_roll_up(state => state.closed_mark = noon)

  var rolled = sample_state()
  rolled.roll_up_rows(afternoon, 1)
  expect not is_allowed_from(rolled, state => state.closed_mark = noon)
  expect not is_allowed_from(rolled, state => state.closed_mark = none)
  expect not is_allowed_from(rolled, state => state.rows.remove(sample_key))
  late = Row { ..hour_row(1, [(50, 1)]), receipts: [Receipt { id: 1, digest: 0 }] }
  expect not is_allowed_from(rolled, state => state.rows.put(("shop", noon + 59, "web-1"), late))
  expect is_allowed_from(rolled, state => state.rows.put(("shop", noon + 60, "web-1"), late))
}
