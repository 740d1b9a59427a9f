// Runs the built server on real sockets, with the largest messages, a fleet that fills its memory,
// and more large questions than it could answer at once.
import exec
import net
import tasks
import ./collector {
  Report, absent_hosts, check_reply, check_start, day, deliver, full, given_port, noon, noon_minute,
  open_socket, read_reply, save, saved, send_request, start_server, stop_server, try_again,
}
import ./fleets { fill_with_minutes, report_every_minute, save_widest_row, senders }

fn check_largest_messages(port: net.Port) {
  name = "n".repeat(255)
  save_widest_row(open_socket(port), name, name)
  check_reply(
    port,
    "BUCKETS {name} {day} {absent_hosts()} {name}",
    "OK count=12288 hosts=1 scale=8 lines=12288",
  )
}

fn wait_for_room(port: net.Port) {
  socket = open_socket(port)
  minute = Clock.now().seconds() / 60
  from = Moment.from_seconds(minute * 60)
  for attempt in 0..60 {
    _ = tasks.sleep(500ms)
    report = Report { service: "new-{attempt}", minute, first_index: 5_120, size: 256 }
    if deliver(socket, report) == full { continue }
    reply = read_reply(send_request(port, "BUCKETS new-{attempt} {from} {from + 1m}"))
    if reply == "OK count=256 hosts=1 scale=8 lines=256" { return }
  }

  panic("rolling up didn't give the memory back")
}

fn check_full_memory(port: net.Port) {
  server = start_server(port, "full")
  check_largest_messages(port)
  report_count = fill_with_minutes(port)
  if report_count < 30_000 { panic("only {report_count} reports fit") }

  // Each row's 256 buckets have become 16, and no observation has been lost, even by a crash.
  total = report_count * 256
  median =
    "OK count={total} hosts={senders} scale=4 rank={total / 2}" + " low_ns=1420039 high_ns=1482911"
  check_reply(port, "PERCENTILE 50 shop {day}", median)
  _ = exec.stop(server, :kill, 10s)
  restarted = start_server(port, "full")
  check_reply(port, "TAIL 50 1000 shop {day}", "{median} tail_hosts=200 lines=200")
  stop_server(restarted)

  // Rolling up works however little memory is left, and makes room for a report with every detail.
  rolling = start_server(port, "full", options: ["--hourly-after", "2h"])
  wait_for_room(port)
  check_reply(port, "TAIL 50 1000 shop {day}", "{median} tail_hosts=200 lines=200")
  stop_server(rolling)
}

// The hosts keep trying, so some reports arrive while the expired rows are partly removed.
fn check_full_of_expired_rows(port: net.Port) {
  server = start_server(port, "expired")
  _ = fill_with_minutes(port)
  stop_server(server)

  restarted = start_server(port, "expired", options: ["--keep", "1h"])
  minute = Clock.now().seconds() / 60
  tasks.each_index(40, host => {
    socket = open_socket(port)
    for _ in 0..3_000 {
      status = deliver(socket, Report { service: "new", host: "web-{host}", minute, size: 300 })
      if status == saved { return }
      if status != try_again { panic("expired rows got a report status {status}") }
      _ = tasks.sleep(20ms)
    }

    panic("the expired rows weren't removed")
  })

  // Until the last are gone, they count toward the share that a question sees.
  from = Moment.from_seconds(minute * 60)
  for _ in 0..120 {
    reply = read_reply(send_request(port, "PERCENTILE 50 new {from} {from + 1m}"))
    if reply.starts_with("OK count=12000 hosts=40 scale=8 ") { return stop_server(restarted) }
    _ = tasks.sleep(500ms)
  }

  panic("expired rows cost the new reports their precision")
}

// A reply is largest when each row has a host of its own, with the longest name.
fn long_report(host: Int, minute: Int) -> Report { Report { host: host.zero_pad(255), minute } }

// This leaves room for fewer than a hundred more.
const crowd_hosts = 13_800

// Its answer takes over a third of the memory limit.
const whole_tail = "TAIL 0 99999 shop {noon_minute}"
const whole_tail_start = "OK count=13800 hosts=13800 "

fn ask_without_reading(port: net.Port) {
  _connection = send_request(port, whole_tail)
  _ = tasks.sleep(3s)
}

fn ask_and_close_sending_side(port: net.Port) {
  connection = send_request(port, whole_tail)
  Net.shutdown(connection)
  check_start(read_reply(connection), whole_tail_start)
}

// If stalled readers' replies hold the memory, the listener may give up on a wait after a second.
fn ask_until_answered(port: net.Port) {
  for _ in 0..30 {
    first = read_reply(send_request(port, whole_tail))
    if first.starts_with(whole_tail_start) { return }
    if first != "ERR busy" { panic("got {first}") }
    _ = tasks.sleep(1s)
  }

  panic("the server stayed busy after the stalled readers left")
}

fn keep_reporting(port: net.Port, first_minute: Int, last_minute: Int) {
  socket = open_socket(port)
  for minute in first_minute..=last_minute {
    save(socket, Report { host: "late", minute: noon + minute })
    _ = tasks.sleep(50ms)
  }
}

fn check_crowd_of_readers(port: net.Port) {
  server = start_server(port, "crowd")
  report_every_minute(port, crowd_hosts, 1, long_report)

  // These requests alone are as large as the memory limit.
  longest_request = "BUCKETS shop {day} {absent_hosts()}"
  _ = tasks.all(
    () => tasks.map_index(16, _ => check_reply(port, whole_tail, whole_tail_start)),
    () => tasks.map_index(70, _ => check_reply(port, longest_request, "EMPTY")),
    () => keep_reporting(port, 1, 20),
  )

  _ = tasks.all(
    () => tasks.map_index(6, _ => ask_without_reading(port)),
    () => tasks.map_index(16, _ => ask_until_answered(port)),
    () => keep_reporting(port, 21, 50),
  )

  _ = tasks.map_index(16, _ => ask_and_close_sending_side(port))
  check_reply(port, "BUCKETS shop {day}", "OK count={crowd_hosts + 50} hosts={crowd_hosts + 1} ")
  stop_server(server)
}

fn main() {
  port = given_port()
  check_full_memory(port)
  check_full_of_expired_rows(port)
  check_crowd_of_readers(port)
}
