import ./senders { Sent, noon }

fn State.receive(edit self, sent: Sent) -> Status { @record(sent.parsed(), noon) }

fn State.total(self) -> Int { @rows.all().values().sum(row => row.histogram.total) }

test "a report counts once, however often it arrives" {
  var state = State {}
  for id in [u64(1), 2, 1, 1, 2] {
    expect state.receive(Sent { id, buckets: [(20, 5)] }) == :saved
  }

  expect state.total() == 10
}

test "an id can be used again for another service, minute or host" {
  var state = State {}
  for sent in [Sent {}, Sent { service: "mail" }, Sent { minute: noon + 1 }, Sent { host: "b" }] {
    expect state.receive(sent) == :saved
  }

  expect state.total() == 4
}

test "an id that comes again with other contents is refused" {
  var state = State {}
  expect state.receive(Sent { buckets: [(20, 5)] }) == :saved
  expect state.receive(Sent { buckets: [(20, 6)] }) == :conflict
  expect state.total() == 5
}

test "a report with no observations leaves no trace" {
  var state = State {}
  expect state.receive(Sent { buckets: each([], [(20, 0)]) }) == :saved
  expect state.rows.size() == 0
}

test "a host that has sent all its reports for a minute can still repeat them" {
  var state = State {}
  for id in 0..1_000 { expect state.receive(Sent { id: u64(id) }) == :saved }
  expect state.receive(Sent { id: 1_000 }) == :over_quota
  expect state.receive(Sent { id: 999 }) == :saved
  expect state.total() == 1_000
}

test "a report that would overfill a host's minute is refused whole" {
  var state = State {}
  expect state.receive(Sent { id: 1, buckets: [(20, 0xffff_fffe)] }) == :saved
  expect state.receive(Sent { id: 2, buckets: [(20, 1), (21, 1)] }) == :over_quota
  expect state.receive(Sent { id: 3, buckets: [(20, 1)] }) == :saved
  expect state.total() == 0xffff_ffff
}

test "a report may be up to a day ahead of the clock" {
  var state = State {}
  expect state.receive(Sent { minute: noon + 1_440 }) == :saved
  expect state.receive(Sent { minute: noon + 1_441 }) == :in_the_future
  expect state.total() == 1
}
