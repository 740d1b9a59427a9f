// PERCENTILE and BUCKETS, and how requests are read.
import server/scenarios { write_bytes }
import ../senders { Sent }
import ./collector { ask, ask_on, period, report, restart, saved, sent_for, shop_hour, with_server }
import ./samples { report_from_hosts_that_differ_in_case }

with scenarios

const long_request = "BUCKETS {shop_hour}{" absent".repeat(10_000)}"

test "hosts' histograms are merged at the coarsest scale among those that were asked for" {
  with_server(() => {
    expect report(Sent {
      ..sent_for("10:00"),
      host: "fine",
      scale: 1,
      buckets: [(40, 3), (41, 4), (44, 1)],
    }) == saved

    expect report(Sent { ..sent_for("10:00"), host: "coarse", scale: 0, buckets: [(20, 10)] })
      == saved
    expect ask("BUCKETS {shop_hour}") == """
      OK count=18 hosts=2 scale=0 lines=2
      index=20 low_ns=1048576 high_ns=2097152 count=17
      index=22 low_ns=4194304 high_ns=8388608 count=1

      """
    expect ask("BUCKETS {shop_hour} fine absent") == """
      OK count=8 hosts=1 scale=1 lines=3
      index=40 low_ns=1048576 high_ns=1482911 count=3
      index=41 low_ns=1482910 high_ns=2097152 count=4
      index=44 low_ns=4194304 high_ns=5931642 count=1

      """
  })
}

test "the first bucket reaches down to zero, and the last ends at 2^48 ns" {
  with_server(() => {
    expect report(Sent { ..sent_for("10:00"), buckets: [(0, 1), (12_287, 1)] }) == saved
    expect ask("BUCKETS {period("10:00", "10:01")}") == """
      OK count=2 hosts=1 scale=8 lines=2
      index=0 low_ns=0 high_ns=2 count=1
      index=12287 low_ns=280713884160286 high_ns=281474976710656 count=1

      """
  })
}

// The average of the two hosts' own 99th percentiles would be over half a second.
test "a percentile is that of the whole fleet's observations" {
  with_server(() => {
    expect report(Sent { ..sent_for("10:00"), host: "busy", scale: 0, buckets: [(20, 990)] })
      == saved
    expect report(Sent { ..sent_for("10:00"), host: "quiet", scale: 0, buckets: [(30, 10)] })
      == saved
    expect ask("PERCENTILE 99 {shop_hour}")
      == "OK count=1000 hosts=2 scale=0 rank=990 low_ns=1048576 high_ns=2097152\n"
    expect ask("PERCENTILE 99.01 {shop_hour}")
      == "OK count=1000 hosts=2 scale=0 rank=991 low_ns=1073741824 high_ns=2147483648\n"
    expect ask("PERCENTILE 99 {period("10:00", "11:00", "mail")}") == "EMPTY\n"
  })
}

test "a period includes its first minute and not its end, and only one service" {
  with_server(() => {
    for (minute, count) in [("09:59", 1), ("10:00", 10), ("10:59", 100), ("11:00", 1_000)] {
      for service in ["sho", "shop", "shop2"] {
        expect report(Sent { ..sent_for(minute), service, buckets: [(6_000, count)] }) == saved
      }
    }

    expect ask("BUCKETS {shop_hour}").starts_with("OK count=110 hosts=1 ")
    expect ask("BUCKETS {period("10:00", "11:00", "mail")}") == "EMPTY\n"
    expect ask("BUCKETS {shop_hour} absent") == "EMPTY\n"
  })
}

test "names are case-sensitive" {
  with_server(() => {
    report_from_hosts_that_differ_in_case()
    expect ask("PERCENTILE 100 {period("10:00", "10:01")}")
      == "OK count=4 hosts=2 scale=8 rank=4 low_ns=14892937 high_ns=14933317\n"
    expect ask("PERCENTILE 100 {period("10:00", "10:01")} web-1")
      == "OK count=3 hosts=1 scale=8 rank=3 low_ns=11360318 high_ns=11391120\n"
    expect ask("PERCENTILE 100 {period("10:00", "10:01", "Shop")}") == "EMPTY\n"
  })
}

test "a bad argument leaves the connection open, and an unknown command closes it" {
  with_server(() => {
    expect ask_on("reader", "BUCKETS shop") == "ERR missing_argument\n"
    reply = write_bytes("reader", "HELLO\nBUCKETS {shop_hour}\n", 1s)
    expect reply.bytes() == "ERR unknown_command\n" and reply.is_closed()
  })
}

test "a long request is answered like any other, until it's over the limit" {
  with_server(() => {
    expect report(sent_for("10:00")) == saved
    expect ask_on("reader", "{long_request} web-1").starts_with("OK count=1 hosts=1 ")
    expect ask_on("reader", "{long_request} é") == "ERR bad_name\n"
    expect ask_on("reader", "BUCKETS {shop_hour} {"x".repeat(1 << 20)}") == "ERR too_long\n"
  })
}

// With so little memory there are two places for long requests, and an address may have one.
test "an unfinished long request holds up its address's long requests for a time, and nothing else" {
  with_server(() => {
    restart(["--memory", "2K"])
    expect write_bytes("slow", long_request, 1s).bytes().is_empty()
    expect report(Sent { ..sent_for("10:00"), service: "mail" }) == saved
    expect ask_on("reader", "BUCKETS {shop_hour}") == "EMPTY\n"

    // The reply to an earlier request isn't held back during the wait.
    expect ask_on("reader", "BUCKETS {shop_hour}\n{long_request}") == "EMPTY\n"
    refusal = write_bytes("reader", "", 20s)
    expect refusal.bytes() == "ERR busy\n" and refusal.is_closed()

    // The unfinished one has 30 s in all.
    expect write_bytes("next", "{long_request}\n", 15s).bytes() == "EMPTY\n"
  })
}
