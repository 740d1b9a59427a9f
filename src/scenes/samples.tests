// Reports that the scenes of several subjects start from.
import ../senders { Sent }
import ./collector { ask, period, report, restart, saved, sent_for, set_clock, with_server }

// Each report has its own digit of the total, which shows how many times it was counted.
pub fn numbered(n: Int) -> Sent {
  Sent { ..sent_for("10:00"), id: u64(n), buckets: [(6_000, 10.pow(n))] }
}

pub fn report_from_hosts_that_differ_in_case() {
  expect report(Sent { ..sent_for("10:00"), host: "web-1", buckets: [(6_000, 3)] }) == saved
  expect report(Sent { ..sent_for("10:00"), host: "Web-1", buckets: [(6_100, 1)] }) == saved
}

pub fn morning_reports() -> List<Sent> {
  [
    Sent { ..sent_for("10:05"), buckets: [(6_000, 90)] },
    Sent { ..sent_for("10:50"), scale: 6, buckets: [(1_600, 5)] },
    Sent { ..sent_for("10:20"), host: "web-2", buckets: [(6_000, 3), (6_900, 2)] },
    Sent { ..sent_for("11:10"), host: "web-2", buckets: [(6_000, 100)] },
  ]
}

// The hour from 10:00 closes at 13:00.
pub fn with_morning_reports(options: [Text], scenario: fn()) {
  with_server(() => {
    restart(["--hourly-after", "2h"] + options)
    set_clock("11:30")
    for sent in morning_reports() { expect report(sent) == saved }
    scenario()
  })
}

pub const morning_tail = """
  OK count=100 hosts=2 scale=6 rank=95 low_ns=33554432 high_ns=33919816 tail_hosts=2 lines=2
  host=web-1 at_least=0 at_most=5 count=95
  host=web-2 at_least=2 at_most=2 count=5

  """

// One host has 2,000 buckets, which any small `--memory` would combine.
pub fn with_a_fine_minute(scenario: fn()) {
  with_server(() => {
    restart(["--memory", "512M"])
    set_clock("10:30")
    sent = Sent { ..sent_for("10:00"), buckets: List.filled_by(2_000, i => (5_000 + i, 1)) }
    expect report(sent) == saved
    scenario()
  })
}

pub fn check_fine_median() {
  expect ask("PERCENTILE 50 {period("10:00", "10:01")}")
    == "OK count=2000 hosts=1 scale=8 rank=1000 low_ns=11329601 high_ns=11360319\n"
}
