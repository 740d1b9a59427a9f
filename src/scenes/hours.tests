// `--hourly-after`: closing hours and rolling them up.
import sim
import tasks
import server/scenarios { move_clock, power_loss, wait }
import ../senders { Sent }
import ./collector {
  ask, ask_on, closed, hourly_error, invalid, minute_at, period, report, restart, saved, sent_for,
  set_clock, shop_hour, total_count, with_server,
}
import ./samples { morning_reports, morning_tail, numbered, with_morning_reports }

with scenarios

fn check_morning_replies() {
  expect ask("TAIL 95 10 {shop_hour}") == morning_tail
  expect ask("PERCENTILE 100 {shop_hour} web-2")
    == "OK count=5 hosts=1 scale=8 rank=5 low_ns=129926907 high_ns=130279176\n"
  expect ask("PERCENTILE 50 {period("10:00", "11:11")}")
    == "OK count=200 hosts=2 scale=6 rank=100 low_ns=11360318 high_ns=11484025\n"
}

// After this, the clock and the options close no hour from 09:00 on.
fn reopen_in_each_way() {
  match each(0..3) {
    0 => restart([])
    1 => restart(["--hourly-after", "24h"])
    else => set_clock("11:45")
  }
}

test "a period that cuts a closed hour is refused, and the shortest one that doesn't is named" {
  with_morning_reports([], () => {
    request = "PERCENTILE 50 {period("10:05", "10:06")}"
    set_clock("12:59:59")
    expect ask(request) == "OK count=90 hosts=1 scale=8 rank=45 low_ns=11360318 high_ns=11391120\n"

    set_clock("13:00")
    expect ask(request) == hourly_error("10:00", "11:00")
    expect ask("PERCENTILE 50 {period("10:30", "11:11")}") == hourly_error("10:00", "11:11")
    expect ask("TAIL 50 1 {period("08:00", "09:30")}") == hourly_error("08:00", "10:00")
    expect ask("BUCKETS {period("08:00", "10:00")}") == "EMPTY\n"
    expect ask("BUCKETS {period("11:01", "11:11")}").starts_with("OK count=100 ")
    expect ask("{request} é") == "ERR bad_name\n"
    expect ask("BUCKETS shop 1969-12-31T22:59:00Z 1969-12-31T23:01:00Z")
      == "ERR hourly from=1969-12-31T22:00:00.000Z until=1970-01-01T00:00:00.000Z\n"
  })
}

test "a closed hour is one of UTC, whatever offset the reader's times have" {
  with_server(() => {
    restart(["--hourly-after", "1h"])
    set_clock("10:00")
    move_clock(24h)
    expect ask("PERCENTILE 50 shop 2027-01-06T15:00:00+05:30 2027-01-06T16:00:00+05:30")
      == hourly_error("09:00", "11:00")
    expect ask("PERCENTILE 50 shop 2027-01-06T15:30:00+05:30 2027-01-06T16:30:00+05:30")
      == "EMPTY\n"
  })
}

test "a report for a closed hour is refused, even if it's a repeat" {
  with_morning_reports([], () => {
    set_clock("13:00")
    expect report(sent_for("10:59")) == closed
    expect report(morning_reports()[0]) == closed
    expect report(Sent { ..sent_for("10:59"), buckets: [] }) == saved
    expect report(Sent { ..sent_for("10:59"), scale: 9 }) == invalid
    expect report(sent_for("11:00")) == saved
    expect ask("BUCKETS {shop_hour}").starts_with("OK count=100 ")
  })
}

test "whole hours get the same replies before and after they're rolled up, and after a restart" {
  with_morning_reports([], () => {
    set_clock("12:59:59")
    check_morning_replies()
    set_clock("13:00")
    check_morning_replies()
    wait(2s)
    check_morning_replies()
    restart([])
    check_morning_replies()
    expect report(sent_for("10:59")) == closed
  })
}

test "just the hours up to the latest that was rolled up stay closed" {
  with_morning_reports([], () => {
    set_clock(each("14:00:30", "18:00"))
    expect report(sent_for("11:30")) == closed
    wait(2s)
    reopen_in_each_way()
    for minute in ["11:30", "09:30"] { expect report(sent_for(minute)) == closed }
    expect report(sent_for("12:00")) == saved
    expect ask("BUCKETS {period("11:10", "11:11")}") == hourly_error("11:00", "12:00")
  })
}

test "refusing a report or a question for a closed hour leaves no mark" {
  with_server(() => {
    restart(["--hourly-after", "2h"])
    set_clock("14:00:30")
    request = "BUCKETS {period("11:30", "11:31")}"
    expect report(sent_for("11:30")) == closed
    expect ask(request) == hourly_error("11:00", "12:00")
    wait(2s)
    reopen_in_each_way()
    expect report(sent_for("11:30")) == saved
    expect ask(request).starts_with("OK count=1 ")
  })
}

test "an hour holds all that its sixty minutes could" {
  with_server(() => {
    restart(["--hourly-after", "2h"])
    set_clock("11:30")
    for minute in 0..60 {
      sent = Sent { ..sent_for("10:{minute.zero_pad(2)}"), buckets: [(6_000, 0xffff_ffff)] }
      expect report(sent) == saved
    }

    set_clock("13:00")
    wait(2s)
    restart([])
    expect report(sent_for("10:00")) == closed
    expect ask("BUCKETS {shop_hour}") == """
      OK count=257698037700 hosts=1 scale=8 lines=1
      index=6000 low_ns=11360318 high_ns=11391120 count=257698037700

      """
  })
}

test "whatever fails while an hour closes, it has each report that was saved, and no refused one" {
  set_time_limit(120s)
  with_morning_reports([], () => {
    // The reports race with the hour's closing, and the question with its roll-up.
    set_clock("12:59:59.9")
    (statuses, reply) = simulate(
      () => tasks.all(
        () => tasks.map_index(2, i => {
          _ = tasks.sleep(Duration.from_ms(Sim.below(200)))
          sent = Sent { ..numbered(i), service: "mail", minute: minute_at("10:59") }
          report(sent, socket: "s{i}")
        }),
        () => {
          _ = tasks.sleep(Duration.from_ms(900 + Sim.below(300)))
          ask_on("racer", "TAIL 95 10 {shop_hour}")
        },
      )
    )

    expect morning_tail.starts_with(reply)  // A crash may cut it short.
    power_loss()
    restart(["--hourly-after", "2h"])
    wait(2s)
    check_morning_replies()
    total = total_count(period("10:00", "11:00", "mail"))
    expect [0, 1, 10, 11].has(total)
    for i, status in statuses {
      if status == saved { expect total / 10.pow(i) % 10 == 1 }
      if status == closed { expect total / 10.pow(i) % 10 == 0 }
    }
  })
}
