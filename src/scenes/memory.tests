// What happens when `--memory` is short, and how expiry and rolling up give it back.
import tasks
import server/scenarios { checkpoint, wait }
import ../senders { Sent }
import ./collector {
  ask, full, period, report, restart, saved, sent_for, set_clock, shop_hour, try_again, with_server,
}
import ./samples { check_fine_median, with_a_fine_minute }

with scenarios

// Hosts in turn report each minute from 10:00 to 10:59, with ten buckets of that minute's own.
fn fill_with_minutes() {
  for n in 0..3_000 {
    (host, minute) = ("web-{n / 60}", n % 60)
    buckets = List.filled_by(10, i => (6_000 + 10 * minute + i, 1))
    status = report(Sent { ..sent_for("10:{minute.zero_pad(2)}"), host, buckets })
    if status == full { return }
    expect status == saved
  }

  panic("the memory never filled")
}

// The collector is filled with minutes from 10:00 to 10:59, and restarted at 13:00 with this
// `--keep`.
fn with_full_collector(keep: Str, scenario: fn()) {
  with_server(() => {
    restart(["--memory", "1M"])
    set_clock("13:00")
    fill_with_minutes()
    restart(["--memory", "1M", "--keep", keep])
    scenario()
  })
}

test "buckets that were combined to save memory stay so when there's more of it" {
  with_server(() => {
    restart(["--memory", "2K"])
    buckets = List.filled_by(64, i => (160 + i, 1))
    expect report(Sent { ..sent_for("10:00"), host: "a", scale: 3, buckets }) == saved
    expect ask("BUCKETS {shop_hour} a").starts_with("OK count=64 hosts=1 scale=3 lines=64\n")

    expect report(Sent { ..sent_for("10:00"), host: "b", scale: 3, buckets }) == saved
    coarse = ask("BUCKETS {shop_hour} a")
    expect coarse.starts_with("OK count=64 hosts=1 scale=2 lines=32\n")

    since = checkpoint()
    wait(2s)
    expect since.log_lines().any(line => line.contains("may now have 32 buckets"))
    restart([])
    expect ask("BUCKETS {shop_hour} a") == coarse
  })
}

test "a collector that's full of rows that haven't expired still says so" {
  set_time_limit(120s)
  with_full_collector("168h", () => {
    for _ in 0..2 {
      expect report(Sent { ..sent_for("13:00"), host: "web-99" }) == full
      wait(2s)
    }
  })
}

test "expired rows don't get a current report refused as full, or coarsened" {
  set_time_limit(120s)
  with_full_collector("1h", () => {
    buckets = List.filled_by(300, i => (6_000 + i, 1))
    _ = tasks.map_index(40, host => {
      _ = tasks.sleep(250ms * host)
      sent = Sent { ..sent_for("13:00"), service: "new", host: "web-{host}", buckets }
      var status = report(sent, socket: "s{host}")
      while status == try_again and tasks.sleep(100ms) is :woke {
        status = report(sent, socket: "s{host}")
      }

      expect status == saved
    })

    expect ask("PERCENTILE 50 {period("13:00", "13:01", "new")}")
      .starts_with("OK count=12000 hosts=40 scale=8 ")
  })
}

// With this much memory, the fine row fits only once the others are gone.
test "expired rows are removed before any other is shrunk" {
  with_a_fine_minute(() => {
    for host in 0..110 {
      expect report(Sent { ..sent_for("08:00"), host: "web-{host}" }) == saved
    }

    restart(["--memory", "40K", "--keep", "1h"])
    wait(3s)
    check_fine_median()
  })
}

test "a full collector rolls up without losing precision, and gets its memory back" {
  set_time_limit(120s)
  with_server(() => {
    restart(["--memory", "1M"])
    set_clock("13:46")
    fill_with_minutes()
    request = "BUCKETS {shop_hour}"
    reply = ask(request)
    expect reply.contains(" hosts=38 scale=8 lines=600\n")

    restart(["--memory", "1M", "--hourly-after", "2h"])
    wait(10s)
    expect ask(request) == reply
    current = Sent { ..sent_for("13:46"), buckets: List.filled_by(1_000, i => (6_000 + i, 1)) }
    expect report(current) == saved
    expect ask("PERCENTILE 99 {period("13:46", "13:47")}")
      == "OK count=1000 hosts=1 scale=8 rank=990 low_ns=165330911 high_ns=165779170\n"
  })
}
