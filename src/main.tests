// These tests run the real main on a simulated network, disk and clock.
import sim
import tasks
import server/scenarios {
  checkpoint, move_clock, power_loss, send_sigterm, set_disk_fault, wait, write_bytes,
}
import ./senders { Sent }
import ./scenes/collector {
  ask, ask_on, at, closed, conflict, expired, expired_error, full, hourly_error, in_reply,
  in_the_future, invalid, minute_at, moment, over_quota, period, report, restart, saved,
  send_datagram, sent_for, set_clock, shop_hour, total_count, try_again, with_server,
}
import ./scenes/samples {
  check_fine_median, morning_reports, morning_tail, numbered, report_from_hosts_that_differ_in_case,
  with_a_fine_minute, with_morning_reports,
}

with scenarios

test "a report is acknowledged, and a bad one is refused" {
  with_server(() => {
    expect report(sent_for("10:00")) == saved
    expect report(Sent { ..sent_for("10:00"), id: 2, scale: 9 }) == invalid
    expect report(Sent { ..sent_for("10:00"), scale: 7 }) == conflict
    expect report(Sent { ..sent_for("10:00"), minute: moment("10:00").seconds() }) == in_the_future
  })
}

test "a datagram that isn't a report gets no reply" {
  with_server(() => {
    expect send_datagram("host", sent_for("10:00").acknowledgment(saved)).is_empty()
    expect send_datagram("host", "FLH1").is_empty()
  })
}

test "hosts' histograms are merged at the coarsest scale among those that were asked for" {
  with_server(() => {
    expect report(Sent {
      ..sent_for("10:00"),
      host: "fine",
      scale: 1,
      buckets: [(40, 3), (41, 4), (44, 1)],
    }) == saved

    expect report(Sent { ..sent_for("10:00"), host: "coarse", scale: 0, buckets: [(20, 10)] })
      == saved
    expect ask("BUCKETS {shop_hour}") == """
      OK count=18 hosts=2 scale=0 lines=2
      index=20 low_ns=1048576 high_ns=2097152 count=17
      index=22 low_ns=4194304 high_ns=8388608 count=1

      """
    expect ask("BUCKETS {shop_hour} fine absent") == """
      OK count=8 hosts=1 scale=1 lines=3
      index=40 low_ns=1048576 high_ns=1482911 count=3
      index=41 low_ns=1482910 high_ns=2097152 count=4
      index=44 low_ns=4194304 high_ns=5931642 count=1

      """
  })
}

// The average of the two hosts' own 99th percentiles would be over half a second.
test "a percentile is that of the whole fleet's observations" {
  with_server(() => {
    expect report(Sent { ..sent_for("10:00"), host: "busy", scale: 0, buckets: [(20, 990)] })
      == saved
    expect report(Sent { ..sent_for("10:00"), host: "quiet", scale: 0, buckets: [(30, 10)] })
      == saved
    expect ask("PERCENTILE 99 {shop_hour}")
      == "OK count=1000 hosts=2 scale=0 rank=990 low_ns=1048576 high_ns=2097152\n"
    expect ask("PERCENTILE 99.01 {shop_hour}")
      == "OK count=1000 hosts=2 scale=0 rank=991 low_ns=1073741824 high_ns=2147483648\n"
    expect ask("PERCENTILE 99 {period("10:00", "11:00", "mail")}") == "EMPTY\n"
  })
}

test "the tail's hosts are listed with the largest supplier first, across minutes and scales" {
  with_server(() => {
    for sent in [
      Sent { ..sent_for("10:00"), host: "fast", scale: 0, buckets: [(20, 80)] },
      Sent { ..sent_for("10:00"), host: "near-b", scale: 0, buckets: [(25, 3)] },
      Sent {
        ..sent_for("10:00"),
        host: "near-a",
        scale: 2,
        buckets: [(99, 4), (100, 1), (103, 2)],
      },
      Sent { ..sent_for("10:00"), host: "slow", scale: 0, buckets: [(20, 5), (25, 1), (26, 1)] },
      Sent { ..sent_for("10:01"), host: "slow", scale: 1, buckets: [(52, 3)] },
    ] {
      expect report(sent) == saved
    }

    heading = "OK count=100 hosts=4 scale=0 rank=95 low_ns=33554432 high_ns=67108864 tail_hosts=3"
    expect ask("TAIL 95 10 {shop_hour}") == """
      {heading} lines=3
      host=slow at_least=4 at_most=5 count=10
      host=near-a at_least=0 at_most=3 count=7
      host=near-b at_least=0 at_most=3 count=3

      """
    expect ask("TAIL 95 1 {shop_hour}")
      == "{heading} lines=1\nhost=slow at_least=4 at_most=5 count=10\n"
  })
}

// The tail has at least 11 observations, and all but one are the same host's.
test "a host whose timeouts are the percentile comes before one with a single slower request" {
  with_server(() => {
    expect report(Sent {
      ..sent_for("10:00"),
      host: "timeouts",
      scale: 0,
      buckets: [(20, 480), (29, 20)],
    }) == saved

    expect report(Sent {
      ..sent_for("10:00"),
      host: "stray",
      scale: 0,
      buckets: [(20, 499), (30, 1)],
    }) == saved

    expect ask("TAIL 99 1 {shop_hour}") == """
      OK count=1000 hosts=2 scale=0 rank=990 low_ns=536870912 high_ns=1073741824 tail_hosts=2 lines=1
      host=timeouts at_least=0 at_most=20 count=500

      """
  })
}

test "a period includes its first minute and not its end, and only one service" {
  with_server(() => {
    for (minute, count) in [("09:59", 1), ("10:00", 10), ("10:59", 100), ("11:00", 1_000)] {
      for service in ["sho", "shop", "shop2"] {
        expect report(Sent { ..sent_for(minute), service, buckets: [(6_000, count)] }) == saved
      }
    }

    expect ask("BUCKETS {shop_hour}").starts_with("OK count=110 hosts=1 ")
    expect ask("BUCKETS {period("10:00", "11:00", "mail")}") == "EMPTY\n"
    expect ask("BUCKETS {shop_hour} absent") == "EMPTY\n"
  })
}

test "a bad argument leaves the connection open, and an unknown command closes it" {
  with_server(() => {
    expect ask_on("reader", "BUCKETS shop") == "ERR missing_argument\n"
    reply = write_bytes("reader", "HELLO\nBUCKETS {shop_hour}\n", 1s)
    expect reply.bytes() == "ERR unknown_command\n" and reply.is_closed()
  })
}

const long_request = "BUCKETS {shop_hour}{" absent".repeat(10_000)}"

test "a long request is answered like any other, until it's over the limit" {
  with_server(() => {
    expect report(sent_for("10:00")) == saved
    expect ask_on("reader", "{long_request} web-1").starts_with("OK count=1 hosts=1 ")
    expect ask_on("reader", "{long_request} é") == "ERR bad_name\n"
    expect ask_on("reader", "BUCKETS {shop_hour} {"x".repeat(1 << 20)}") == "ERR too_long\n"
  })
}

// With so little memory there are two places for long requests, and an address may have one.
test "an unfinished long request holds up its address's long requests for a time, and nothing else" {
  with_server(() => {
    restart(["--memory", "2K"])
    expect write_bytes("slow", long_request, 1s).bytes().is_empty()
    expect report(Sent { ..sent_for("10:00"), service: "mail" }) == saved
    expect ask_on("reader", "BUCKETS {shop_hour}") == "EMPTY\n"

    // The reply to an earlier request isn't held back during the wait.
    expect ask_on("reader", "BUCKETS {shop_hour}\n{long_request}") == "EMPTY\n"
    refusal = write_bytes("reader", "", 20s)
    expect refusal.bytes() == "ERR busy\n" and refusal.is_closed()

    // The unfinished one has 30 s in all.
    expect write_bytes("next", "{long_request}\n", 15s).bytes() == "EMPTY\n"
  })
}

test "a shutdown doesn't wait for an idle reader" {
  with_server(() => {
    expect ask_on("reader", "BUCKETS {shop_hour}") == "EMPTY\n"
    since = checkpoint()
    send_sigterm()
    expect since.exit_codes() == [0] and checkpoint().at - since.at < 1_000
  })
}

test "buckets that were combined to save memory stay so when there's more of it" {
  with_server(() => {
    restart(["--memory", "2K"])
    buckets = List.filled_by(64, i => (160 + i, 1))
    expect report(Sent { ..sent_for("10:00"), host: "a", scale: 3, buckets }) == saved
    expect ask("BUCKETS {shop_hour} a").starts_with("OK count=64 hosts=1 scale=3 lines=64\n")

    expect report(Sent { ..sent_for("10:00"), host: "b", scale: 3, buckets }) == saved
    coarse = ask("BUCKETS {shop_hour} a")
    expect coarse.starts_with("OK count=64 hosts=1 scale=2 lines=32\n")

    since = checkpoint()
    wait(2s)
    expect since.log_lines().any(line => line.contains("may now have 32 buckets"))
    restart([])
    expect ask("BUCKETS {shop_hour} a") == coarse
  })
}

test "with --keep, an old minute is removed, and can't be reported again or asked about" {
  with_server(() => {
    set_clock("13:46:30")
    for minute in ["10:00", "13:46"] { expect report(sent_for(minute)) == saved }
    wait(2s)
    expect ask("BUCKETS {shop_hour}").starts_with("OK count=1 ")

    restart(["--keep", "1h"])
    wait(2s)
    expect report(sent_for("10:00")) == expired
    expect ask("BUCKETS {shop_hour}") == expired_error("12:46")
    expect ask("BUCKETS shop {in_reply("12:46")} 9999-01-01T00:00:00Z").starts_with("OK count=1 ")

    // Without --keep, only the minutes up to the one that lost a row stay expired.
    restart([])
    expect report(sent_for("10:00")) == expired
    expect ask("BUCKETS {shop_hour}") == expired_error("10:01")
    expect ask("BUCKETS shop {in_reply("10:01")} 9999-01-01T00:00:00Z").starts_with("OK count=1 ")
  })
}

test "--keep leaves a minute until that long after it ends, and then removes just that one" {
  with_server(() => {
    restart(["--keep", "3m"])
    set_clock("10:01")
    for minute in ["10:00", "10:01"] { expect report(sent_for(minute)) == saved }
    request = "BUCKETS {period("10:00", "10:01")}"

    wait(moment("10:03:57") - Clock.now())
    expect ask(request).starts_with("OK count=1 ")
    wait(5s)
    expect ask(request) == expired_error("10:01")
    expect ask("BUCKETS {period("10:01", "10:02")}").starts_with("OK count=1 ")

    // The row is gone, so putting the clock back doesn't bring its minute back.
    move_clock(-1m)
    expect ask(request) == expired_error("10:01")
  })
}

fn with_an_hour_kept(scenario: fn()) {
  with_server(() => {
    restart(["--memory", "1M", "--keep", "1h"])
    set_clock("13:46:30")
    scenario()
  })
}

test "a backlog that's too old to keep is refused, and doesn't coarsen a current report" {
  set_time_limit(120s)
  with_an_hour_kept(() => {
    // The 2,000 hosts are done before the next removal, but not so fast that datagrams are lost.
    statuses = tasks.map_index(500, socket => {
      _ = tasks.sleep(200us * socket)
      List.filled_by(4, round => {
        sent = Sent { ..sent_for("08:46"), service: "batch", host: "job-{500 * round + socket}" }
        report(sent, socket: "s{socket}")
      })
    })

    current = Sent { ..sent_for("13:46"), buckets: List.filled_by(1_000, i => (6_000 + i, 1)) }
    expect report(current) == saved
    expect ask("PERCENTILE 99 {period("13:46", "13:47")}")
      == "OK count=1000 hosts=1 scale=8 rank=990 low_ns=165330911 high_ns=165779170\n"
    expect statuses.all(own => own.all(status => status == expired))
  })
}

test "a minute expires by the clock, whether or not it has rows" {
  with_an_hour_kept(() => {
    expect ask("BUCKETS {period("12:45", "13:00")}") == expired_error("12:46")
    expect ask("BUCKETS {period("12:46", "13:00")}") == "EMPTY\n"
    expect report(sent_for("12:45")) == expired
    expect report(sent_for("12:46")) == saved
    request = "PERCENTILE 50 {period("12:46", "13:00")}"
    expect ask(request) == "OK count=1 hosts=1 scale=8 rank=1 low_ns=11360318 high_ns=11391120\n"

    set_clock("13:47")
    expect ask(request) == expired_error("12:47")
    expect report(sent_for("12:46")) == expired
  })
}

test "an empty or invalid report for an expired minute gets its usual status" {
  with_an_hour_kept(() => {
    expect report(Sent { ..sent_for("12:45"), buckets: [] }) == saved
    expect report(Sent { ..sent_for("12:45"), scale: 9 }) == invalid
  })
}

test "refusing a report or a question as expired leaves no mark" {
  with_an_hour_kept(() => {
    request = "PERCENTILE 50 {period("12:45", "13:00")}"
    expect report(sent_for("12:45")) == expired
    expect ask(request).starts_with("ERR expired ")
    wait(2s)
    match each(0..3) {
      0 => restart([])
      1 => restart(["--keep", "2h"])
      else => set_clock("13:45:50")
    }

    expect ask(request) == "EMPTY\n"
    for _ in 0..2 { expect report(sent_for("12:45")) == saved }
    expect ask(request).starts_with("OK count=1 ")
  })
}

// The minute has more rows than one batch removes.
test "while a minute expires, a reader sees all of it or none, and a repeat isn't counted again" {
  set_time_limit(120s)
  with_server(() => {
    for host in 0..110 {
      expect report(Sent { ..sent_for("10:00"), host: "web-{host}" }) == saved
    }

    restart(["--keep", "1h"])
    whole = "OK count=110 hosts=110 scale=8 rank=55 low_ns=11360318 high_ns=11391120\n"
    gone = expired_error("10:01")

    // The minute expires just before the first removal, which is a second after the server starts.
    set_clock("11:00:59.1")
    _ = simulate(only: [], () => tasks.map_index(4, i => {
      _ = tasks.sleep(Duration.from_ms(800 + Sim.below(300)))
      if i % 2 == 0 {
        status = report(Sent { ..sent_for("10:00"), host: "web-{i}" }, socket: "s{i}")
        expect status == saved or status == expired
      } else {
        reply = ask_on("r{i}", "PERCENTILE 50 {shop_hour}")
        expect reply == whole or reply == gone
      }
    }))

    wait(2s)
    power_loss()
    restart([])
    expect report(Sent { ..sent_for("10:00"), host: "web-0" }) == expired
    expect ask("PERCENTILE 50 {shop_hour}") == gone
  })
}

test "reports and their repeats that arrive together each count once" {
  with_server(() => {
    statuses = simulate(only: [], () => tasks.map_index(4, i => {
      report(
        Sent { ..sent_for("10:00"), id: u64(i % 2), scale: i % 2, buckets: [(20 << (i % 2), 5)] },
        socket: "s{i}",
      )
    }))

    expect statuses.all(status => status == saved)
    expect ask("BUCKETS {shop_hour}").starts_with("OK count=10 hosts=1 scale=0 lines=1\n")
  })
}

test "whatever fails, a saved report is kept, and one that's sent again counts once" {
  with_server(() => {
    // The third is a repeat of the first, and mustn't be acknowledged before that one is on disk.
    statuses = simulate(() => tasks.map_index(3, i => report(numbered(i % 2), socket: "s{i}")))
    total = total_count()
    for i, status in statuses {
      if status == saved { expect total / 10.pow(i % 2) % 10 == 1 }
    }

    for n in 0..3 { expect report(numbered(n), socket: "again") == saved }
    power_loss()
    restart([])
    expect total_count() == 111
  })
}

test "while the disk is full, hosts are told to try again and readers are still answered" {
  with_server(() => {
    expect report(numbered(0)) == saved
    set_disk_fault(:full)
    expect report(numbered(1)) == try_again
    expect total_count() == 1

    set_disk_fault(:ok)
    wait(10s)
    expect report(numbered(1)) == saved
    expect total_count() == 11
  })
}

test "an expiry that can't be saved removes nothing, and is tried again" {
  with_server(() => {
    expect report(sent_for("10:00")) == saved
    restart(["--keep", "24h"])
    set_disk_fault(:full)
    since = checkpoint()
    wait(3s)
    expect since.log_lines().any(line => line.contains("can't free memory"))
    expect report(sent_for("10:00")) == expired

    // Only a clock that's put back shows whether the row is still there.
    set_clock("11:00")
    expect total_count() == 1

    move_clock(24h)
    set_disk_fault(:ok)
    wait(10s)
    move_clock(-24h)
    expect ask("BUCKETS {shop_hour}") == expired_error("10:01")
  })
}

fn step_error(open_from: Str) -> Text {
  "ERR step_in_closed_hour open_from={in_reply(open_from)}\n"
}

test "a period that cuts a closed hour is refused, and the shortest one that doesn't is named" {
  with_morning_reports([], () => {
    request = "PERCENTILE 50 {period("10:05", "10:06")}"
    set_clock("12:59:59")
    expect ask(request) == "OK count=90 hosts=1 scale=8 rank=45 low_ns=11360318 high_ns=11391120\n"

    set_clock("13:00")
    expect ask(request) == hourly_error("10:00", "11:00")
    expect ask("PERCENTILE 50 {period("10:30", "11:11")}") == hourly_error("10:00", "11:11")
    expect ask("TAIL 50 1 {period("08:00", "09:30")}") == hourly_error("08:00", "10:00")
    expect ask("BUCKETS {period("08:00", "10:00")}") == "EMPTY\n"
    expect ask("BUCKETS {period("11:01", "11:11")}").starts_with("OK count=100 ")
    expect ask("{request} é") == "ERR bad_name\n"
    expect ask("BUCKETS shop 1969-12-31T22:59:00Z 1969-12-31T23:01:00Z")
      == "ERR hourly from=1969-12-31T22:00:00.000Z until=1970-01-01T00:00:00.000Z\n"
  })
}

test "a report for a closed hour is refused, even if it's a repeat" {
  with_morning_reports([], () => {
    set_clock("13:00")
    expect report(sent_for("10:59")) == closed
    expect report(morning_reports()[0]) == closed
    expect report(Sent { ..sent_for("10:59"), buckets: [] }) == saved
    expect report(Sent { ..sent_for("10:59"), scale: 9 }) == invalid
    expect report(sent_for("11:00")) == saved
    expect ask("BUCKETS {shop_hour}").starts_with("OK count=100 ")
  })
}

test "--keep and --hourly-after each have to be a duration of more than 0" {
  with_server(() => {
    since = checkpoint()
    restart(["{each("--keep", "--hourly-after")}={each("0s", "-1h", "soon")}"])
    expect since.exit_codes().last() == 2
  })
}

test "a closed hour expires whole, as soon as its first minute does" {
  with_morning_reports(["--keep", "4h"], () => {
    set_clock("14:00:57")
    wait(2s)
    expect ask("TAIL 95 10 {shop_hour}") == morning_tail

    set_clock("14:01")
    for from in ["10:00", "10:30"] {
      expect ask("PERCENTILE 50 {period(from, "12:00")}") == expired_error("11:00")
    }

    expect report(sent_for("10:59")) == expired
    expect ask("PERCENTILE 50 {period("11:00", "12:00")}")
      .starts_with("OK count=100 hosts=1 scale=8 ")
  })
}

test "an hour that lost a minute while it was open is removed when it closes, even without --keep" {
  with_morning_reports([], () => {
    restart(["--keep", "1h"])
    wait(2s)
    restart(["--hourly-after", "2h"])
    request = "BUCKETS {shop_hour}"
    expect ask(request) == expired_error("10:21")
    set_clock("13:00")
    expect ask(request) == expired_error("11:00")

    // The row for 10:50 is removed and not rolled up, so the hour can open again.
    wait(2s)
    move_clock(-1m)
    expect ask(request) == expired_error("10:51")
  })
}

fn check_morning_replies() {
  expect ask("TAIL 95 10 {shop_hour}") == morning_tail
  expect ask("PERCENTILE 100 {shop_hour} web-2")
    == "OK count=5 hosts=1 scale=8 rank=5 low_ns=129926907 high_ns=130279176\n"
  expect ask("PERCENTILE 50 {period("10:00", "11:11")}")
    == "OK count=200 hosts=2 scale=6 rank=100 low_ns=11360318 high_ns=11484025\n"
}

test "whole hours get the same replies before and after they're rolled up, and after a restart" {
  with_morning_reports([], () => {
    set_clock("12:59:59")
    check_morning_replies()
    set_clock("13:00")
    check_morning_replies()
    wait(2s)
    check_morning_replies()
    restart([])
    check_morning_replies()
    expect report(sent_for("10:59")) == closed
  })
}

// After this, the clock and the options close no hour from 09:00 on.
fn reopen_in_each_way() {
  match each(0..3) {
    0 => restart([])
    1 => restart(["--hourly-after", "24h"])
    else => set_clock("11:45")
  }
}

test "just the hours up to the latest that was rolled up stay closed" {
  with_morning_reports([], () => {
    set_clock(each("14:00:30", "18:00"))
    expect report(sent_for("11:30")) == closed
    wait(2s)
    reopen_in_each_way()
    for minute in ["11:30", "09:30"] { expect report(sent_for(minute)) == closed }
    expect report(sent_for("12:00")) == saved
    expect ask("BUCKETS {period("11:10", "11:11")}") == hourly_error("11:00", "12:00")
  })
}

test "refusing a report or a question for a closed hour leaves no mark" {
  with_server(() => {
    restart(["--hourly-after", "2h"])
    set_clock("14:00:30")
    request = "BUCKETS {period("11:30", "11:31")}"
    expect report(sent_for("11:30")) == closed
    expect ask(request) == hourly_error("11:00", "12:00")
    wait(2s)
    reopen_in_each_way()
    expect report(sent_for("11:30")) == saved
    expect ask(request).starts_with("OK count=1 ")
  })
}

test "an hour that was rolled up expires whole without --hourly-after, and stays expired" {
  with_morning_reports([], () => {
    set_clock("13:01")
    wait(2s)
    restart(["--keep", "3h"])
    expect report(sent_for("10:59")) == expired
    wait(2s)
    restart([])
    expect ask("BUCKETS {period("10:30", "12:00")}") == expired_error("11:00")
    expect ask("BUCKETS {period("11:00", "11:11")}").starts_with("OK count=100 ")
  })
}

test "an hour holds all that its sixty minutes could" {
  with_server(() => {
    restart(["--hourly-after", "2h"])
    set_clock("11:30")
    for minute in 0..60 {
      sent = Sent { ..sent_for("10:{minute.zero_pad(2)}"), buckets: [(6_000, 0xffff_ffff)] }
      expect report(sent) == saved
    }

    set_clock("13:00")
    wait(2s)
    restart([])
    expect report(sent_for("10:00")) == closed
    expect ask("BUCKETS {shop_hour}") == """
      OK count=257698037700 hosts=1 scale=8 lines=1
      index=6000 low_ns=11360318 high_ns=11391120 count=257698037700

      """
  })
}

test "whatever fails while an hour closes, it has each report that was saved, and no refused one" {
  set_time_limit(120s)
  with_morning_reports([], () => {
    // The reports race with the hour's closing, and the question with its roll-up.
    set_clock("12:59:59.9")
    (statuses, reply) = simulate(
      () => tasks.all(
        () => tasks.map_index(2, i => {
          _ = tasks.sleep(Duration.from_ms(Sim.below(200)))
          sent = Sent { ..numbered(i), service: "mail", minute: minute_at("10:59") }
          report(sent, socket: "s{i}")
        }),
        () => {
          _ = tasks.sleep(Duration.from_ms(900 + Sim.below(300)))
          ask_on("racer", "TAIL 95 10 {shop_hour}")
        },
      )
    )

    expect morning_tail.starts_with(reply)  // A crash may cut it short.
    power_loss()
    restart(["--hourly-after", "2h"])
    wait(2s)
    check_morning_replies()
    total = total_count(period("10:00", "11:00", "mail"))
    expect [0, 1, 10, 11].has(total)
    for i, status in statuses {
      if status == saved { expect total / 10.pow(i) % 10 == 1 }
      if status == closed { expect total / 10.pow(i) % 10 == 0 }
    }
  })
}

// Hosts in turn report each minute from 10:00 to 10:59, with ten buckets of that minute's own.
fn fill_with_minutes() {
  for n in 0..3_000 {
    (host, minute) = ("web-{n / 60}", n % 60)
    buckets = List.filled_by(10, i => (6_000 + 10 * minute + i, 1))
    status = report(Sent { ..sent_for("10:{minute.zero_pad(2)}"), host, buckets })
    if status == full { return }
    expect status == saved
  }

  panic("the memory never filled")
}

test "a full collector rolls up without losing precision, and gets its memory back" {
  set_time_limit(120s)
  with_server(() => {
    restart(["--memory", "1M"])
    set_clock("13:46")
    fill_with_minutes()
    request = "BUCKETS {shop_hour}"
    reply = ask(request)
    expect reply.contains(" hosts=38 scale=8 lines=600\n")

    restart(["--memory", "1M", "--hourly-after", "2h"])
    wait(10s)
    expect ask(request) == reply
    current = Sent { ..sent_for("13:46"), buckets: List.filled_by(1_000, i => (6_000 + i, 1)) }
    expect report(current) == saved
    expect ask("PERCENTILE 99 {period("13:46", "13:47")}")
      == "OK count=1000 hosts=1 scale=8 rank=990 low_ns=165330911 high_ns=165779170\n"
  })
}

fn with_chart_reports(options: [Text], scenario: fn()) {
  with_server(() => {
    restart(options)
    set_clock("10:30")
    for sent in [
      Sent { ..sent_for("10:00"), buckets: [(6_000, 99), (6_400, 1)] },
      Sent { ..sent_for("10:00"), host: "web-2", buckets: [(6_100, 100)] },
      Sent { ..sent_for("10:01"), buckets: [(6_000, 100)] },
      Sent { ..sent_for("10:04"), host: "web-2", scale: 3, buckets: [(190, 8), (230, 2)] },
      Sent { ..sent_for("10:05"), scale: 6, buckets: [(1_500, 45), (1_700, 5)] },
      Sent { ..sent_for("10:07"), buckets: [(7_000, 3)] },
    ] {
      expect report(sent) == saved
    }

    scenario()
  })
}

// How a line of a SERIES begins.
fn step(from: Str, until: Str) -> Text { "from={in_reply(from)} until={in_reply(until)}" }

test "a series has a line for each step with observations, at that step's own scale" {
  with_chart_reports([], () => {
    expect ask("SERIES 99 1 {period("10:00", "10:06")}") == """
      OK count=360 lines=4
      {step("10:00", "10:01")} count=200 hosts=2 scale=8 rank=198 low_ns=14892937 high_ns=14933317
      {step("10:01", "10:02")} count=100 hosts=1 scale=8 rank=99 low_ns=11360318 high_ns=11391120
      {step("10:04", "10:05")} count=10 hosts=1 scale=3 rank=10 low_ns=451452825 high_ns=492312797
      {step("10:05", "10:06")} count=50 hosts=1 scale=6 rank=50 low_ns=99108124 high_ns=100187342

      """
  })
}

test "a series' last step stops at the end of the period" {
  with_chart_reports([], () => {
    expect ask("SERIES 99 3 {period("10:00", "10:05")}") == """
      OK count=310 lines=2
      {step("10:00", "10:03")} count=300 hosts=2 scale=8 rank=297 low_ns=14892937 high_ns=14933317
      {step("10:03", "10:05")} count=10 hosts=1 scale=3 rank=10 low_ns=451452825 high_ns=492312797

      """
    expect ask("SERIES 99 10080 {period("10:00", "10:08")}") == """
      OK count=363 lines=1
      {step("10:00", "10:08")} count=363 hosts=2 scale=3 rank=360 low_ns=159612677 high_ns=174058859

      """
  })
}

fn check_steps_from_second_minute() {
  expect ask("SERIES 50 4 {period("10:01", "10:09")}") == """
    OK count=163 lines=2
    {step("10:01", "10:05")} count=110 hosts=2 scale=3 rank=55 low_ns=10878678 high_ns=11863284
    {step("10:05", "10:09")} count=53 hosts=1 scale=6 rank=27 low_ns=11360318 high_ns=11484025

    """
}

test "a series' steps are counted from the start of the period" {
  with_chart_reports([], check_steps_from_second_minute)
}

test "a series has just the named hosts" {
  with_chart_reports([], () => {
    request = "SERIES 100 2 {period("10:00", "10:08")}"
    expect ask("{request} nobody") == "EMPTY\n"
    expect ask("{request} web-2 nobody") == """
      OK count=110 lines=2
      {step("10:00", "10:02")} count=100 hosts=1 scale=8 rank=100 low_ns=14892937 high_ns=14933317
      {step("10:04", "10:06")} count=10 hosts=1 scale=3 rank=10 low_ns=451452825 high_ns=492312797

      """
  })
}

test "a bad request for a series leaves the connection open" {
  with_chart_reports([], () => {
    selection = period("10:00", "10:08")
    for size in ["0", "-1", "10081", "1.5", "5m"] {
      expect ask_on("reader", "SERIES 99 {size} {selection}") == "ERR bad_step\n"
    }

    expect ask_on("reader", "SERIES 101 1 {selection}") == "ERR bad_percentile\n"
    expect ask_on("reader", "SERIES 99") == "ERR missing_argument\n"
    expect ask_on("reader", "SERIES 99 1 {period("10:08", "10:00")}") == "ERR bad_period\n"
    start_of_week = "SERIES 99 1 shop {at("10:00")}"
    expect ask_on("reader", "{start_of_week} 2027-01-13T10:00:00Z")
      .starts_with("OK count=363 lines=5\n")
    refusal = write_bytes("reader", "{start_of_week} 2027-01-13T10:01:00Z\n", 1s)
    expect refusal.bytes() == "ERR too_many_steps\n" and not refusal.is_closed()
  })
}

test "a series that starts in an expired minute is refused, unless it's a bad request" {
  with_chart_reports(["--keep", "1h"], () => {
    set_clock("11:01")
    expect ask("SERIES 99 1 {period("10:00", "10:06")}") == expired_error("10:01")
    expect ask("SERIES 99 0 {period("10:00", "10:06")}") == "ERR bad_step\n"
    expect ask("SERIES 99 1 shop {at("10:00")} 2027-01-13T10:01:00Z") == "ERR too_many_steps\n"
    check_steps_from_second_minute()
  })
}

// The first is just after the hour from 10:00 closes, and the others once it's rolled up.
fn close_morning_hour_in_each_way() {
  set_clock("13:00")
  way = each(0..3)
  if way >= 1 { wait(2s) }
  if way == 2 { restart([]) }
}

test "a series with a step that starts or ends inside a closed hour is refused" {
  with_morning_reports([], () => {
    request = "SERIES 50 30 {shop_hour}"
    expect ask(request).starts_with("OK count=100 lines=2\n")

    close_morning_hour_in_each_way()
    expect ask(request) == step_error("11:00")
    expect ask("SERIES 50 1 {period("10:00", "11:11")}") == step_error("11:00")
    expect ask("SERIES 50 90 {period("09:00", "12:00")}") == step_error("11:00")
    expect ask("SERIES 50 30 {period("08:00", "09:00")}") == step_error("11:00")
    expect ask("SERIES 50 60 {period("10:30", "11:30")}") == hourly_error("10:00", "11:30")
    expect ask("SERIES 50 60 {period("09:00", "10:30")}") == hourly_error("09:00", "11:00")
  })
}

fn check_morning_series() {
  expect ask("SERIES 95 60 {period("09:00", "11:11")}") == """
    OK count=200 lines=2
    {step("10:00", "11:00")} count=100 hosts=2 scale=6 rank=95 low_ns=33554432 high_ns=33919816
    {step("11:00", "11:11")} count=100 hosts=1 scale=8 rank=95 low_ns=11360318 high_ns=11391120

    """

  // A step needn't be whole hours if it ends in an open one, or the period stops it at an hour.
  expect ask("SERIES 95 65 {period("10:00", "12:00")}").starts_with("OK count=200 lines=2\n")
  expect ask("SERIES 95 65 {period("09:00", "10:00")}") == "EMPTY\n"
  expect ask("SERIES 95 1 {period("11:00", "12:00")}").starts_with("OK count=100 lines=1\n")
}

test "a series whose steps cut no closed hour is the same before and after it's rolled up" {
  with_morning_reports([], () => {
    check_morning_series()
    close_morning_hour_in_each_way()
    check_morning_series()
  })
}

// The whole tail is `slow`'s, though `old` makes the merged scale too coarse to show it.
fn with_one_coarse_host(slow_index: Int, coarse: (Int, Int), scenario: fn()) {
  with_server(() => {
    set_clock("10:30")
    for sent in [
      Sent { ..sent_for("10:00"), host: "fast", buckets: [(5_137, 1_000)] },
      Sent { ..sent_for("10:00"), host: "slow", buckets: [(slow_index, 20)] },
      Sent { ..sent_for("10:00"), host: "old", scale: coarse.0, buckets: [(coarse.1, 1)] },
    ] {
      expect report(sent) == saved
    }

    scenario()
  })
}

test "a coarse report from outside the tail doesn't change which host TAIL names" {
  with_one_coarse_host(5_358, (0, 18), () => {
    expect ask("TAIL 99 1 {period("10:00", "10:01")}") == """
      OK count=1021 hosts=3 scale=0 rank=1011 low_ns=1048576 high_ns=2097152 tail_hosts=2 lines=1
      host=slow at_least=0 at_most=20 count=20

      """
  })
}

test "a coarse report that may be in the tail doesn't change which host TAIL names" {
  with_one_coarse_host(6_102, (-2, 5), () => {
    expect ask("TAIL 99 1 {period("10:00", "10:01")}") == """
      OK count=1021 hosts=3 scale=-2 rank=1011 low_ns=1048576 high_ns=16777216 tail_hosts=3 lines=1
      host=slow at_least=0 at_most=20 count=20

      """
  })
}

test "TAIL's order is the same once a host's fine and coarse minutes are rolled up" {
  with_one_coarse_host(5_358, (0, 18), () => {
    expect report(Sent { ..sent_for("10:01"), host: "slow", scale: 3, buckets: [(167, 1)] })
      == saved
    request = "TAIL 99 5 {shop_hour}"
    reply = """
      OK count=1022 hosts=3 scale=0 rank=1012 low_ns=1048576 high_ns=2097152 tail_hosts=2 lines=2
      host=slow at_least=0 at_most=21 count=21
      host=fast at_least=0 at_most=1000 count=1000

      """
    expect ask(request) == reply

    set_clock("12:00")
    restart(["--hourly-after", "1h"])
    wait(2s)
    restart([])
    expect report(sent_for("10:00")) == closed
    expect ask(request) == reply
  })
}

test "--memory with no unit is refused, with an example, and coarsens nothing" {
  with_a_fine_minute(() => {
    for size in ["512", "536870912"] {
      since = checkpoint()
      restart(["--memory", size])
      wait(3s)
      expect since.exit_codes().last() == 2
      expect since.log_lines().any(line => line.contains("512M"))
    }

    for size in ["512M", "536870912B"] {
      restart(["--memory", size])
      check_fine_median()
    }
  })
}

// Each of these options throws data away, so a guess at its unit couldn't be undone.
test "no option takes a number without its unit, however it's written" {
  with_a_fine_minute(() => {
    option = each("--memory", "--keep", "--hourly-after")
    for number in ["1", "0512", "512 ", "512.", "512.0", "5e2", "129E6", "99999999999999"] {
      since = checkpoint()
      restart([option, number])
      wait(2s)
      expect since.exit_codes().last() == 2
    }

    restart([])
    check_fine_median()
  })
}

test "--memory takes a size with any unit" {
  with_a_fine_minute(() => {
    for size in ["1000000B", "1e6b", "900k", "512m", "512 MB", "0.5GiB", "64Mi"] {
      restart(["--memory", size])
      check_fine_median()
    }
  })
}

// The collector is filled with minutes from 10:00 to 10:59, and restarted at 13:00 with this
// `--keep`.
fn with_full_collector(keep: Str, scenario: fn()) {
  with_server(() => {
    restart(["--memory", "1M"])
    set_clock("13:00")
    fill_with_minutes()
    restart(["--memory", "1M", "--keep", keep])
    scenario()
  })
}

test "expired rows don't get a current report refused as full, or coarsened" {
  set_time_limit(120s)
  with_full_collector("1h", () => {
    buckets = List.filled_by(300, i => (6_000 + i, 1))
    _ = tasks.map_index(40, host => {
      _ = tasks.sleep(250ms * host)
      sent = Sent { ..sent_for("13:00"), service: "new", host: "web-{host}", buckets }
      var status = report(sent, socket: "s{host}")
      while status == try_again and tasks.sleep(100ms) is :woke {
        status = report(sent, socket: "s{host}")
      }

      expect status == saved
    })

    expect ask("PERCENTILE 50 {period("13:00", "13:01", "new")}")
      .starts_with("OK count=12000 hosts=40 scale=8 ")
  })
}

// With this much memory, the fine row fits only once the others are gone.
test "expired rows are removed before any other is shrunk" {
  with_a_fine_minute(() => {
    for host in 0..110 {
      expect report(Sent { ..sent_for("08:00"), host: "web-{host}" }) == saved
    }

    restart(["--memory", "40K", "--keep", "1h"])
    wait(3s)
    check_fine_median()
  })
}

test "a collector that's full of rows that haven't expired still says so" {
  set_time_limit(120s)
  with_full_collector("168h", () => {
    for _ in 0..2 {
      expect report(Sent { ..sent_for("13:00"), host: "web-99" }) == full
      wait(2s)
    }
  })
}

test "a series whose steps alone cut a closed hour is told where the open minutes start" {
  with_server(() => {
    restart(["--hourly-after", "1h"])
    set_clock("08:23")
    expect ask_on("reader", "SERIES 99 1 {period("06:13", "08:00")}")
      == hourly_error("06:00", "08:00")
    refusal = write_bytes("reader", "SERIES 99 1 {period("06:00", "08:00")}\n", 1s)
    expect refusal.bytes().utf8_lossy() == step_error("07:00") and not refusal.is_closed()
    expect ask_on("reader", "SERIES 99 30 {period("04:00", "05:00")}") == step_error("07:00")
    expect ask_on("reader", "SERIES 99 1 {period("07:00", "08:00")}") == "EMPTY\n"
    expect ask_on("reader", "SERIES 99 90 {period("06:00", "08:00")}") == "EMPTY\n"
    expect ask_on("reader", "SERIES 99 1 {period("06:00", "08:00")} é") == "ERR bad_name\n"
  })
}

test "the open minutes start after an hour that was rolled up, and an expiry is told first" {
  with_server(() => {
    set_clock("08:23")
    expect report(sent_for("05:10")) == saved
    restart(["--hourly-after", "1h"])
    wait(2s)
    restart([])
    request = "SERIES 99 1 {period("05:00", "08:00")}"
    expect ask(request) == step_error("06:00")
    restart(["--keep", "2h"])
    expect ask(request) == expired_error("06:23")
  })
}

test "names are case-sensitive" {
  with_server(() => {
    report_from_hosts_that_differ_in_case()
    expect ask("PERCENTILE 100 {period("10:00", "10:01")}")
      == "OK count=4 hosts=2 scale=8 rank=4 low_ns=14892937 high_ns=14933317\n"
    expect ask("PERCENTILE 100 {period("10:00", "10:01")} web-1")
      == "OK count=3 hosts=1 scale=8 rank=3 low_ns=11360318 high_ns=11391120\n"
    expect ask("PERCENTILE 100 {period("10:00", "10:01", "Shop")}") == "EMPTY\n"
  })
}

test "a TAIL that lists no hosts still counts them" {
  with_server(() => {
    report_from_hosts_that_differ_in_case()
    expect ask("TAIL 50 0 {period("10:00", "10:01")}")
      == "OK count=4 hosts=2 scale=8 rank=2 low_ns=11360318 high_ns=11391120 tail_hosts=2 lines=0\n"
  })
}

test "a host's quota of observations is for one minute, and doesn't stop a repeat" {
  with_server(() => {
    largest = Sent { ..sent_for("10:00"), buckets: [(6_000, 0xffff_ffff)] }
    expect report(largest) == saved
    expect report(Sent { ..sent_for("10:00"), id: 2 }) == over_quota
    expect report(largest) == saved
    expect report(Sent { ..sent_for("10:01"), id: 2 }) == saved
    expect ask("PERCENTILE 50 {period("10:00", "10:02")}")
      == "OK count=4294967296 hosts=1 scale=8 rank=2147483648 low_ns=11360318 high_ns=11391120\n"
  })
}

test "the first bucket reaches down to zero, and the last ends at 2^48 ns" {
  with_server(() => {
    expect report(Sent { ..sent_for("10:00"), buckets: [(0, 1), (12_287, 1)] }) == saved
    expect ask("BUCKETS {period("10:00", "10:01")}") == """
      OK count=2 hosts=1 scale=8 lines=2
      index=0 low_ns=0 high_ns=2 count=1
      index=12287 low_ns=280713884160286 high_ns=281474976710656 count=1

      """
  })
}

test "a closed hour is one of UTC, whatever offset the reader's times have" {
  with_server(() => {
    restart(["--hourly-after", "1h"])
    set_clock("10:00")
    move_clock(24h)
    expect ask("PERCENTILE 50 shop 2027-01-06T15:00:00+05:30 2027-01-06T16:00:00+05:30")
      == hourly_error("09:00", "11:00")
    expect ask("PERCENTILE 50 shop 2027-01-06T15:30:00+05:30 2027-01-06T16:30:00+05:30")
      == "EMPTY\n"
  })
}
