// SERIES, and how its steps meet expired minutes and closed hours.
import server/scenarios { wait, write_bytes }
import ../senders { Sent }
import ./collector {
  ask, ask_on, at, expired_error, hourly_error, in_reply, period, report, restart, saved, sent_for,
  set_clock, shop_hour, with_server,
}
import ./samples { with_morning_reports }

with scenarios

fn step_error(open_from: Str) -> Text {
  "ERR step_in_closed_hour open_from={in_reply(open_from)}\n"
}

// How a line of a SERIES begins.
fn step(from: Str, until: Str) -> Text { "from={in_reply(from)} until={in_reply(until)}" }

fn with_chart_reports(options: [Text], scenario: fn()) {
  with_server(() => {
    restart(options)
    set_clock("10:30")
    for sent in [
      Sent { ..sent_for("10:00"), buckets: [(6_000, 99), (6_400, 1)] },
      Sent { ..sent_for("10:00"), host: "web-2", buckets: [(6_100, 100)] },
      Sent { ..sent_for("10:01"), buckets: [(6_000, 100)] },
      Sent { ..sent_for("10:04"), host: "web-2", scale: 3, buckets: [(190, 8), (230, 2)] },
      Sent { ..sent_for("10:05"), scale: 6, buckets: [(1_500, 45), (1_700, 5)] },
      Sent { ..sent_for("10:07"), buckets: [(7_000, 3)] },
    ] {
      expect report(sent) == saved
    }

    scenario()
  })
}

fn check_steps_from_second_minute() {
  expect ask("SERIES 50 4 {period("10:01", "10:09")}") == """
    OK count=163 lines=2
    {step("10:01", "10:05")} count=110 hosts=2 scale=3 rank=55 low_ns=10878678 high_ns=11863284
    {step("10:05", "10:09")} count=53 hosts=1 scale=6 rank=27 low_ns=11360318 high_ns=11484025

    """
}

// The first is just after the hour from 10:00 closes, and the others once it's rolled up.
fn close_morning_hour_in_each_way() {
  set_clock("13:00")
  way = each(0..3)
  if way >= 1 { wait(2s) }
  if way == 2 { restart([]) }
}

fn check_morning_series() {
  expect ask("SERIES 95 60 {period("09:00", "11:11")}") == """
    OK count=200 lines=2
    {step("10:00", "11:00")} count=100 hosts=2 scale=6 rank=95 low_ns=33554432 high_ns=33919816
    {step("11:00", "11:11")} count=100 hosts=1 scale=8 rank=95 low_ns=11360318 high_ns=11391120

    """

  // A step needn't be whole hours if it ends in an open one, or the period stops it at an hour.
  expect ask("SERIES 95 65 {period("10:00", "12:00")}").starts_with("OK count=200 lines=2\n")
  expect ask("SERIES 95 65 {period("09:00", "10:00")}") == "EMPTY\n"
  expect ask("SERIES 95 1 {period("11:00", "12:00")}").starts_with("OK count=100 lines=1\n")
}

test "a series has a line for each step with observations, at that step's own scale" {
  with_chart_reports([], () => {
    expect ask("SERIES 99 1 {period("10:00", "10:06")}") == """
      OK count=360 lines=4
      {step("10:00", "10:01")} count=200 hosts=2 scale=8 rank=198 low_ns=14892937 high_ns=14933317
      {step("10:01", "10:02")} count=100 hosts=1 scale=8 rank=99 low_ns=11360318 high_ns=11391120
      {step("10:04", "10:05")} count=10 hosts=1 scale=3 rank=10 low_ns=451452825 high_ns=492312797
      {step("10:05", "10:06")} count=50 hosts=1 scale=6 rank=50 low_ns=99108124 high_ns=100187342

      """
  })
}

test "a series' last step stops at the end of the period" {
  with_chart_reports([], () => {
    expect ask("SERIES 99 3 {period("10:00", "10:05")}") == """
      OK count=310 lines=2
      {step("10:00", "10:03")} count=300 hosts=2 scale=8 rank=297 low_ns=14892937 high_ns=14933317
      {step("10:03", "10:05")} count=10 hosts=1 scale=3 rank=10 low_ns=451452825 high_ns=492312797

      """
    expect ask("SERIES 99 10080 {period("10:00", "10:08")}") == """
      OK count=363 lines=1
      {step("10:00", "10:08")} count=363 hosts=2 scale=3 rank=360 low_ns=159612677 high_ns=174058859

      """
  })
}

test "a series' steps are counted from the start of the period" {
  with_chart_reports([], check_steps_from_second_minute)
}

test "a series has just the named hosts" {
  with_chart_reports([], () => {
    request = "SERIES 100 2 {period("10:00", "10:08")}"
    expect ask("{request} nobody") == "EMPTY\n"
    expect ask("{request} web-2 nobody") == """
      OK count=110 lines=2
      {step("10:00", "10:02")} count=100 hosts=1 scale=8 rank=100 low_ns=14892937 high_ns=14933317
      {step("10:04", "10:06")} count=10 hosts=1 scale=3 rank=10 low_ns=451452825 high_ns=492312797

      """
  })
}

test "a bad request for a series leaves the connection open" {
  with_chart_reports([], () => {
    selection = period("10:00", "10:08")
    for size in ["0", "-1", "10081", "1.5", "5m"] {
      expect ask_on("reader", "SERIES 99 {size} {selection}") == "ERR bad_step\n"
    }

    expect ask_on("reader", "SERIES 101 1 {selection}") == "ERR bad_percentile\n"
    expect ask_on("reader", "SERIES 99") == "ERR missing_argument\n"
    expect ask_on("reader", "SERIES 99 1 {period("10:08", "10:00")}") == "ERR bad_period\n"
    start_of_week = "SERIES 99 1 shop {at("10:00")}"
    expect ask_on("reader", "{start_of_week} 2027-01-13T10:00:00Z")
      .starts_with("OK count=363 lines=5\n")
    refusal = write_bytes("reader", "{start_of_week} 2027-01-13T10:01:00Z\n", 1s)
    expect refusal.bytes() == "ERR too_many_steps\n" and not refusal.is_closed()
  })
}

test "a series that starts in an expired minute is refused, unless it's a bad request" {
  with_chart_reports(["--keep", "1h"], () => {
    set_clock("11:01")
    expect ask("SERIES 99 1 {period("10:00", "10:06")}") == expired_error("10:01")
    expect ask("SERIES 99 0 {period("10:00", "10:06")}") == "ERR bad_step\n"
    expect ask("SERIES 99 1 shop {at("10:00")} 2027-01-13T10:01:00Z") == "ERR too_many_steps\n"
    check_steps_from_second_minute()
  })
}

test "a series with a step that starts or ends inside a closed hour is refused" {
  with_morning_reports([], () => {
    request = "SERIES 50 30 {shop_hour}"
    expect ask(request).starts_with("OK count=100 lines=2\n")

    close_morning_hour_in_each_way()
    expect ask(request) == step_error("11:00")
    expect ask("SERIES 50 1 {period("10:00", "11:11")}") == step_error("11:00")
    expect ask("SERIES 50 90 {period("09:00", "12:00")}") == step_error("11:00")
    expect ask("SERIES 50 30 {period("08:00", "09:00")}") == step_error("11:00")
    expect ask("SERIES 50 60 {period("10:30", "11:30")}") == hourly_error("10:00", "11:30")
    expect ask("SERIES 50 60 {period("09:00", "10:30")}") == hourly_error("09:00", "11:00")
  })
}

test "a series whose steps cut no closed hour is the same before and after it's rolled up" {
  with_morning_reports([], () => {
    check_morning_series()
    close_morning_hour_in_each_way()
    check_morning_series()
  })
}

test "a series whose steps alone cut a closed hour is told where the open minutes start" {
  with_server(() => {
    restart(["--hourly-after", "1h"])
    set_clock("08:23")
    expect ask_on("reader", "SERIES 99 1 {period("06:13", "08:00")}")
      == hourly_error("06:00", "08:00")
    refusal = write_bytes("reader", "SERIES 99 1 {period("06:00", "08:00")}\n", 1s)
    expect refusal.bytes().utf8_lossy() == step_error("07:00") and not refusal.is_closed()
    expect ask_on("reader", "SERIES 99 30 {period("04:00", "05:00")}") == step_error("07:00")
    expect ask_on("reader", "SERIES 99 1 {period("07:00", "08:00")}") == "EMPTY\n"
    expect ask_on("reader", "SERIES 99 90 {period("06:00", "08:00")}") == "EMPTY\n"
    expect ask_on("reader", "SERIES 99 1 {period("06:00", "08:00")} é") == "ERR bad_name\n"
  })
}

test "the open minutes start after an hour that was rolled up, and an expiry is told first" {
  with_server(() => {
    set_clock("08:23")
    expect report(sent_for("05:10")) == saved
    restart(["--hourly-after", "1h"])
    wait(2s)
    restart([])
    request = "SERIES 99 1 {period("05:00", "08:00")}"
    expect ask(request) == step_error("06:00")
    restart(["--keep", "2h"])
    expect ask(request) == expired_error("06:23")
  })
}
