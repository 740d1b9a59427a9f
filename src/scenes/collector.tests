// How a scene plays the collector's operator, hosts and readers. A scene runs the real main on a
// simulated network, disk and clock.
import time
import server/scenarios { close, move_clock, start, udp_connect_to, write_bytes }
import ../main
import ../reports
import ../senders { Sent }

pub const saved: u8 = 0
pub const try_again: u8 = 1
pub const invalid: u8 = 2
pub const conflict: u8 = 3
pub const over_quota: u8 = 4
pub const in_the_future: u8 = 5
pub const full: u8 = 6
pub const expired: u8 = 7
pub const closed: u8 = 8

const listen: List<Text> = ["--listen", "127.0.0.1:8090"]

pub fn with_server(scenario: fn()) { scenarios.run(main.main, settings: listen, scenario) }

pub fn restart(options: [Text]) { start(listen + options) }

// Every time in a scene is a time of one day, such as "10:00" or "12:59:59.9". That day is in the
// past until `set_clock` is called.
pub fn at(time_of_day: Str) -> Text {
  "2027-01-06T{time_of_day}{if time_of_day.count(":") == 1 { ":00" } else { "" }}Z"
}

// How a reply writes that time.
pub fn in_reply(time_of_day: Str) -> Text { "2027-01-06T{time_of_day}:00.000Z" }

pub fn moment(time_of_day: Str) -> Moment { time.parse(at(time_of_day)) else panic("not a time") }

pub fn minute_at(time_of_day: Str) -> Int { reports.minute_of(moment(time_of_day)) }

// The clock moves by whole milliseconds, and mustn't stop short of the time.
pub fn set_clock(time_of_day: Str) {
  move_clock(1ms * (moment(time_of_day) - Clock.now()).micros().ceil_div(1_000))
}

pub fn period(from: Str, until: Str, service: Str = "shop") -> Text {
  "{service} {at(from)} {at(until)}"
}

pub const shop_hour = period("10:00", "11:00")

pub fn sent_for(time_of_day: Str) -> Sent {
  Sent { minute: minute_at(time_of_day), scale: 8, buckets: [(6_000, 1)] }
}

// Returns the datagram that comes back, which is empty if none does.
pub fn send_datagram(socket: Str, bytes: [u8]) -> List<u8> {
  udp_connect_to(socket, 8090)
  write_bytes(socket, bytes, 1s).bytes()
}

// Returns the status that the report was acknowledged with.
pub fn report(sent: Sent, socket: Str = "host") -> u8? {
  reply = send_datagram(socket, sent.datagram())
  code = try reply.last()
  if reply == sent.acknowledgment(code) { code } else { none }
}

// Asks over a connection that stays open, for a test that needs several or uses one again.
pub fn ask_on(connection: Str, request: Str) -> Text {
  write_bytes(connection, "{request}\n", 1s).bytes().utf8_lossy()
}

// Each question has a connection of its own, since the server may restart before the next.
pub fn ask(request: Str) -> Text {
  reply = write_bytes("asker", "{request}\n", 1s)
  expect not reply.is_closed()
  close("asker")
  reply.bytes().utf8_lossy()
}

pub fn total_count(selection: Str = shop_hour) -> Int {
  reply = ask("PERCENTILE 50 {selection}")
  if reply == "EMPTY\n" { return 0 }
  reply.words().get(1)?.trim_prefix("count=").to_int() else panic("the reply has no count")
}

pub fn expired_error(kept_from: Str) -> Text { "ERR expired kept_from={in_reply(kept_from)}\n" }

pub fn hourly_error(from: Str, until: Str) -> Text {
  "ERR hourly from={in_reply(from)} until={in_reply(until)}\n"
}
