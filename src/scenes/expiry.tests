// `--keep`, and how a closed hour expires.
import sim
import tasks
import server/scenarios { checkpoint, move_clock, power_loss, set_disk_fault, wait }
import ../senders { Sent }
import ./collector {
  ask, ask_on, expired, expired_error, in_reply, invalid, moment, period, report, restart, saved,
  sent_for, set_clock, shop_hour, total_count, with_server,
}
import ./samples { morning_tail, with_morning_reports }

with scenarios

fn with_an_hour_kept(scenario: fn()) {
  with_server(() => {
    restart(["--memory", "1M", "--keep", "1h"])
    set_clock("13:46:30")
    scenario()
  })
}

test "with --keep, an old minute is removed, and can't be reported again or asked about" {
  with_server(() => {
    set_clock("13:46:30")
    for minute in ["10:00", "13:46"] { expect report(sent_for(minute)) == saved }
    wait(2s)
    expect ask("BUCKETS {shop_hour}").starts_with("OK count=1 ")

    restart(["--keep", "1h"])
    wait(2s)
    expect report(sent_for("10:00")) == expired
    expect ask("BUCKETS {shop_hour}") == expired_error("12:46")
    expect ask("BUCKETS shop {in_reply("12:46")} 9999-01-01T00:00:00Z").starts_with("OK count=1 ")

    // Without --keep, only the minutes up to the one that lost a row stay expired.
    restart([])
    expect report(sent_for("10:00")) == expired
    expect ask("BUCKETS {shop_hour}") == expired_error("10:01")
    expect ask("BUCKETS shop {in_reply("10:01")} 9999-01-01T00:00:00Z").starts_with("OK count=1 ")
  })
}

test "--keep leaves a minute until that long after it ends, and then removes just that one" {
  with_server(() => {
    restart(["--keep", "3m"])
    set_clock("10:01")
    for minute in ["10:00", "10:01"] { expect report(sent_for(minute)) == saved }
    request = "BUCKETS {period("10:00", "10:01")}"

    wait(moment("10:03:57") - Clock.now())
    expect ask(request).starts_with("OK count=1 ")
    wait(5s)
    expect ask(request) == expired_error("10:01")
    expect ask("BUCKETS {period("10:01", "10:02")}").starts_with("OK count=1 ")

    // The row is gone, so putting the clock back doesn't bring its minute back.
    move_clock(-1m)
    expect ask(request) == expired_error("10:01")
  })
}

test "a minute expires by the clock, whether or not it has rows" {
  with_an_hour_kept(() => {
    expect ask("BUCKETS {period("12:45", "13:00")}") == expired_error("12:46")
    expect ask("BUCKETS {period("12:46", "13:00")}") == "EMPTY\n"
    expect report(sent_for("12:45")) == expired
    expect report(sent_for("12:46")) == saved
    request = "PERCENTILE 50 {period("12:46", "13:00")}"
    expect ask(request) == "OK count=1 hosts=1 scale=8 rank=1 low_ns=11360318 high_ns=11391120\n"

    set_clock("13:47")
    expect ask(request) == expired_error("12:47")
    expect report(sent_for("12:46")) == expired
  })
}

test "an empty or invalid report for an expired minute gets its usual status" {
  with_an_hour_kept(() => {
    expect report(Sent { ..sent_for("12:45"), buckets: [] }) == saved
    expect report(Sent { ..sent_for("12:45"), scale: 9 }) == invalid
  })
}

test "refusing a report or a question as expired leaves no mark" {
  with_an_hour_kept(() => {
    request = "PERCENTILE 50 {period("12:45", "13:00")}"
    expect report(sent_for("12:45")) == expired
    expect ask(request).starts_with("ERR expired ")
    wait(2s)
    match each(0..3) {
      0 => restart([])
      1 => restart(["--keep", "2h"])
      else => set_clock("13:45:50")
    }

    expect ask(request) == "EMPTY\n"
    for _ in 0..2 { expect report(sent_for("12:45")) == saved }
    expect ask(request).starts_with("OK count=1 ")
  })
}

test "a backlog that's too old to keep is refused, and doesn't coarsen a current report" {
  set_time_limit(120s)
  with_an_hour_kept(() => {
    // The 2,000 hosts are done before the next removal, but not so fast that datagrams are lost.
    statuses = tasks.map_index(500, socket => {
      _ = tasks.sleep(200us * socket)
      List.filled_by(4, round => {
        sent = Sent { ..sent_for("08:46"), service: "batch", host: "job-{500 * round + socket}" }
        report(sent, socket: "s{socket}")
      })
    })

    current = Sent { ..sent_for("13:46"), buckets: List.filled_by(1_000, i => (6_000 + i, 1)) }
    expect report(current) == saved
    expect ask("PERCENTILE 99 {period("13:46", "13:47")}")
      == "OK count=1000 hosts=1 scale=8 rank=990 low_ns=165330911 high_ns=165779170\n"
    expect statuses.all(own => own.all(status => status == expired))
  })
}

// The minute has more rows than one batch removes.
test "while a minute expires, a reader sees all of it or none, and a repeat isn't counted again" {
  set_time_limit(120s)
  with_server(() => {
    for host in 0..110 {
      expect report(Sent { ..sent_for("10:00"), host: "web-{host}" }) == saved
    }

    restart(["--keep", "1h"])
    whole = "OK count=110 hosts=110 scale=8 rank=55 low_ns=11360318 high_ns=11391120\n"
    gone = expired_error("10:01")

    // The minute expires just before the first removal, which is a second after the server starts.
    set_clock("11:00:59.1")
    _ = simulate(only: [], () => tasks.map_index(4, i => {
      _ = tasks.sleep(Duration.from_ms(800 + Sim.below(300)))
      if i % 2 == 0 {
        status = report(Sent { ..sent_for("10:00"), host: "web-{i}" }, socket: "s{i}")
        expect status == saved or status == expired
      } else {
        reply = ask_on("r{i}", "PERCENTILE 50 {shop_hour}")
        expect reply == whole or reply == gone
      }
    }))

    wait(2s)
    power_loss()
    restart([])
    expect report(Sent { ..sent_for("10:00"), host: "web-0" }) == expired
    expect ask("PERCENTILE 50 {shop_hour}") == gone
  })
}

test "an expiry that can't be saved removes nothing, and is tried again" {
  with_server(() => {
    expect report(sent_for("10:00")) == saved
    restart(["--keep", "24h"])
    set_disk_fault(:full)
    since = checkpoint()
    wait(3s)
    expect since.log_lines().any(line => line.contains("can't free memory"))
    expect report(sent_for("10:00")) == expired

    // Only a clock that's put back shows whether the row is still there.
    set_clock("11:00")
    expect total_count() == 1

    move_clock(24h)
    set_disk_fault(:ok)
    wait(10s)
    move_clock(-24h)
    expect ask("BUCKETS {shop_hour}") == expired_error("10:01")
  })
}

test "a closed hour expires whole, as soon as its first minute does" {
  with_morning_reports(["--keep", "4h"], () => {
    set_clock("14:00:57")
    wait(2s)
    expect ask("TAIL 95 10 {shop_hour}") == morning_tail

    set_clock("14:01")
    for from in ["10:00", "10:30"] {
      expect ask("PERCENTILE 50 {period(from, "12:00")}") == expired_error("11:00")
    }

    expect report(sent_for("10:59")) == expired
    expect ask("PERCENTILE 50 {period("11:00", "12:00")}")
      .starts_with("OK count=100 hosts=1 scale=8 ")
  })
}

test "an hour that lost a minute while it was open is removed when it closes, even without --keep" {
  with_morning_reports([], () => {
    restart(["--keep", "1h"])
    wait(2s)
    restart(["--hourly-after", "2h"])
    request = "BUCKETS {shop_hour}"
    expect ask(request) == expired_error("10:21")
    set_clock("13:00")
    expect ask(request) == expired_error("11:00")

    // The row for 10:50 is removed and not rolled up, so the hour can open again.
    wait(2s)
    move_clock(-1m)
    expect ask(request) == expired_error("10:51")
  })
}

test "an hour that was rolled up expires whole without --hourly-after, and stays expired" {
  with_morning_reports([], () => {
    set_clock("13:01")
    wait(2s)
    restart(["--keep", "3h"])
    expect report(sent_for("10:59")) == expired
    wait(2s)
    restart([])
    expect ask("BUCKETS {period("10:30", "12:00")}") == expired_error("11:00")
    expect ask("BUCKETS {period("11:00", "11:11")}").starts_with("OK count=100 ")
  })
}
