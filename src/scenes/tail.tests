// Which hosts TAIL lists, and in what order.
import server/scenarios { wait }
import ../senders { Sent }
import ./collector {
  ask, closed, period, report, restart, saved, sent_for, set_clock, shop_hour, with_server,
}
import ./samples { report_from_hosts_that_differ_in_case }

with scenarios

// The whole tail is `slow`'s, though `old` makes the merged scale too coarse to show it.
fn with_one_coarse_host(slow_index: Int, coarse: (Int, Int), scenario: fn()) {
  with_server(() => {
    set_clock("10:30")
    for sent in [
      Sent { ..sent_for("10:00"), host: "fast", buckets: [(5_137, 1_000)] },
      Sent { ..sent_for("10:00"), host: "slow", buckets: [(slow_index, 20)] },
      Sent { ..sent_for("10:00"), host: "old", scale: coarse.0, buckets: [(coarse.1, 1)] },
    ] {
      expect report(sent) == saved
    }

    scenario()
  })
}

test "the tail's hosts are listed with the largest supplier first, across minutes and scales" {
  with_server(() => {
    for sent in [
      Sent { ..sent_for("10:00"), host: "fast", scale: 0, buckets: [(20, 80)] },
      Sent { ..sent_for("10:00"), host: "near-b", scale: 0, buckets: [(25, 3)] },
      Sent {
        ..sent_for("10:00"),
        host: "near-a",
        scale: 2,
        buckets: [(99, 4), (100, 1), (103, 2)],
      },
      Sent { ..sent_for("10:00"), host: "slow", scale: 0, buckets: [(20, 5), (25, 1), (26, 1)] },
      Sent { ..sent_for("10:01"), host: "slow", scale: 1, buckets: [(52, 3)] },
    ] {
      expect report(sent) == saved
    }

    heading = "OK count=100 hosts=4 scale=0 rank=95 low_ns=33554432 high_ns=67108864 tail_hosts=3"
    expect ask("TAIL 95 10 {shop_hour}") == """
      {heading} lines=3
      host=slow at_least=4 at_most=5 count=10
      host=near-a at_least=0 at_most=3 count=7
      host=near-b at_least=0 at_most=3 count=3

      """
    expect ask("TAIL 95 1 {shop_hour}")
      == "{heading} lines=1\nhost=slow at_least=4 at_most=5 count=10\n"
  })
}

test "a TAIL that lists no hosts still counts them" {
  with_server(() => {
    report_from_hosts_that_differ_in_case()
    expect ask("TAIL 50 0 {period("10:00", "10:01")}")
      == "OK count=4 hosts=2 scale=8 rank=2 low_ns=11360318 high_ns=11391120 tail_hosts=2 lines=0\n"
  })
}

// The tail has at least 11 observations, and all but one are the same host's.
test "a host whose timeouts are the percentile comes before one with a single slower request" {
  with_server(() => {
    expect report(Sent {
      ..sent_for("10:00"),
      host: "timeouts",
      scale: 0,
      buckets: [(20, 480), (29, 20)],
    }) == saved

    expect report(Sent {
      ..sent_for("10:00"),
      host: "stray",
      scale: 0,
      buckets: [(20, 499), (30, 1)],
    }) == saved

    expect ask("TAIL 99 1 {shop_hour}") == """
      OK count=1000 hosts=2 scale=0 rank=990 low_ns=536870912 high_ns=1073741824 tail_hosts=2 lines=1
      host=timeouts at_least=0 at_most=20 count=500

      """
  })
}

test "a coarse report from outside the tail doesn't change which host TAIL names" {
  with_one_coarse_host(5_358, (0, 18), () => {
    expect ask("TAIL 99 1 {period("10:00", "10:01")}") == """
      OK count=1021 hosts=3 scale=0 rank=1011 low_ns=1048576 high_ns=2097152 tail_hosts=2 lines=1
      host=slow at_least=0 at_most=20 count=20

      """
  })
}

test "a coarse report that may be in the tail doesn't change which host TAIL names" {
  with_one_coarse_host(6_102, (-2, 5), () => {
    expect ask("TAIL 99 1 {period("10:00", "10:01")}") == """
      OK count=1021 hosts=3 scale=-2 rank=1011 low_ns=1048576 high_ns=16777216 tail_hosts=3 lines=1
      host=slow at_least=0 at_most=20 count=20

      """
  })
}

test "TAIL's order is the same once a host's fine and coarse minutes are rolled up" {
  with_one_coarse_host(5_358, (0, 18), () => {
    expect report(Sent { ..sent_for("10:01"), host: "slow", scale: 3, buckets: [(167, 1)] })
      == saved
    request = "TAIL 99 5 {shop_hour}"
    reply = """
      OK count=1022 hosts=3 scale=0 rank=1012 low_ns=1048576 high_ns=2097152 tail_hosts=2 lines=2
      host=slow at_least=0 at_most=21 count=21
      host=fast at_least=0 at_most=1000 count=1000

      """
    expect ask(request) == reply

    set_clock("12:00")
    restart(["--hourly-after", "1h"])
    wait(2s)
    restart([])
    expect report(sent_for("10:00")) == closed
    expect ask(request) == reply
  })
}
