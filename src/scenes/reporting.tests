// What hosts are told, and that each report counts once.
import tasks
import server/scenarios { power_loss, set_disk_fault, wait }
import ../senders { Sent }
import ./collector {
  ask, conflict, in_the_future, invalid, moment, over_quota, period, report, restart, saved,
  send_datagram, sent_for, shop_hour, total_count, try_again, with_server,
}
import ./samples { numbered }

with scenarios

test "a report is acknowledged, and a bad one is refused" {
  with_server(() => {
    expect report(sent_for("10:00")) == saved
    expect report(Sent { ..sent_for("10:00"), id: 2, scale: 9 }) == invalid
    expect report(Sent { ..sent_for("10:00"), scale: 7 }) == conflict
    expect report(Sent { ..sent_for("10:00"), minute: moment("10:00").seconds() }) == in_the_future
  })
}

test "a datagram that isn't a report gets no reply" {
  with_server(() => {
    expect send_datagram("host", sent_for("10:00").acknowledgment(saved)).is_empty()
    expect send_datagram("host", "FLH1").is_empty()
  })
}

test "a host's quota of observations is for one minute, and doesn't stop a repeat" {
  with_server(() => {
    largest = Sent { ..sent_for("10:00"), buckets: [(6_000, 0xffff_ffff)] }
    expect report(largest) == saved
    expect report(Sent { ..sent_for("10:00"), id: 2 }) == over_quota
    expect report(largest) == saved
    expect report(Sent { ..sent_for("10:01"), id: 2 }) == saved
    expect ask("PERCENTILE 50 {period("10:00", "10:02")}")
      == "OK count=4294967296 hosts=1 scale=8 rank=2147483648 low_ns=11360318 high_ns=11391120\n"
  })
}

test "reports and their repeats that arrive together each count once" {
  with_server(() => {
    statuses = simulate(only: [], () => tasks.map_index(4, i => {
      report(
        Sent { ..sent_for("10:00"), id: u64(i % 2), scale: i % 2, buckets: [(20 << (i % 2), 5)] },
        socket: "s{i}",
      )
    }))

    expect statuses.all(status => status == saved)
    expect ask("BUCKETS {shop_hour}").starts_with("OK count=10 hosts=1 scale=0 lines=1\n")
  })
}

test "whatever fails, a saved report is kept, and one that's sent again counts once" {
  with_server(() => {
    // The third is a repeat of the first, and mustn't be acknowledged before that one is on disk.
    statuses = simulate(() => tasks.map_index(3, i => report(numbered(i % 2), socket: "s{i}")))
    total = total_count()
    for i, status in statuses {
      if status == saved { expect total / 10.pow(i % 2) % 10 == 1 }
    }

    for n in 0..3 { expect report(numbered(n), socket: "again") == saved }
    power_loss()
    restart([])
    expect total_count() == 111
  })
}

test "while the disk is full, hosts are told to try again and readers are still answered" {
  with_server(() => {
    expect report(numbered(0)) == saved
    set_disk_fault(:full)
    expect report(numbered(1)) == try_again
    expect total_count() == 1

    set_disk_fault(:ok)
    wait(10s)
    expect report(numbered(1)) == saved
    expect total_count() == 11
  })
}
