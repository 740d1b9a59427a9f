// Runs the built server on real sockets, with the largest messages, a fleet that fills its memory,
// and more large questions than it could answer at once.
//
// This starts in an empty folder, with the program's path in PROGRAM and a free port in PORT.
import exec
import net
import settings
import sockets { Sockets }
import streams
import tasks

const noon = 26_305_200
const day = "2020-01-06T12:00:00Z 2020-01-07T12:00:00Z"
const host_count = 200
const saved: u8 = 0
const full: u8 = 6

// A quarter of the memory limit is for the histograms.
fn start_server(port: net.Port, data: Str) -> exec.Child {
  program = Env.get("PROGRAM") else panic("PROGRAM isn't set")
  command = exec.any_program(program, ["--listen", "127.0.0.1:{port}", "--data", data])
  limit = exec.EnvVar { name: "STET_MEMORY", value: "64M" }
  start = exec.Start { output: :pipe, error: :inherit, settings: [limit] }
  :started(server) = exec.start(command, start) else panic("the server didn't start")
  if Exec.stream(server, :output)?.next() is none { panic("the server didn't start") }
  server
}

// Builds a report at the finest scale, with one observation in each of these buckets.
fn datagram(service: Str, host: Str, minute: Int, first_index: Int, size: Int) -> List<u8> {
  var bytes = copy "FLH1".bytes
  bytes.put_be32(u32(minute))
  bytes.put_be64(u64(first_index))
  bytes.extend(concat([[u8(service.size)], service, [u8(host.size)], host, [8]]))
  bytes.put_be16(u16(size))
  for index in first_index..first_index + size {
    bytes.put_be16(u16(index))
    bytes.put_be32(1)
  }

  bytes
}

fn open_socket(port: net.Port) -> net.Socket {
  :ok(socket) = Udp.connect("127.0.0.1", port) else panic("no socket")
  socket
}

// Sends a report until it's acknowledged, as a host does, and returns the status.
fn deliver(socket: net.Socket, report: [u8]) -> u8 {
  for _ in 0..30 {
    if Udp.write(socket, report) is not :sent { panic("the report couldn't be sent") }
    var reply = List<u8>()
    while tasks.limit_waits(1s, () => Udp.receive(socket, edit reply, 1_024)) is :ok(_, _) {
      status = reply.pop() else panic("an empty reply")
      if report[4..].starts_with(reply[4..]) { return status }
      reply.clear()
    }
  }

  panic("the report wasn't acknowledged")
}

fn send_request(port: net.Port, request: Str) -> net.Conn {
  connection = net.connect("127.0.0.1", port)
  connection.add("{request}\n")
  connection
}

fn send_from_other_address(port: net.Port, request: Str) -> net.Conn {
  :ok(connection) = Sockets.open(:ipv4) else panic("no socket")
  if Sockets.bind(connection, "127.0.0.2", 0) is not :done { panic("no second address") }
  if Sockets.connect(connection, "127.0.0.1", port) is not :connected { panic("not connected") }
  connection.add("{request}\n")
  connection
}

// Returns the reply's first line, once all the lines that it announces have followed.
fn read_reply(connection: net.Conn) -> Text {
  var lines = streams.LineReader.new(1_024)
  if not connection.next_line(edit lines) { panic("no reply") }
  first = lines.line().utf8_lossy()
  (_, count) = first.cut_text(" lines=")
  for _ in 0..(count?.to_int() else 0) {
    if not connection.next_line(edit lines) { panic("the reply was cut short") }
  }

  first
}

fn check_reply(port: net.Port, request: Str, start: Str) {
  first = read_reply(send_request(port, request))
  if not first.starts_with(start) { panic("expected {start}, and got {first}") }
}

fn check_largest_messages(port: net.Port) {
  socket = open_socket(port)
  name = "n".repeat(255)
  for (first_index, size) in [(0, 10_829), (10_829, 1_459)] {
    if deliver(socket, datagram(name, name, noon, first_index, size)) != saved {
      panic("not saved")
    }
  }

  others = List.filled_by(100_000, i => "host{i}").join(" ")
  check_reply(
    port,
    "BUCKETS {name} {day} {others} {name}",
    "OK count=12288 hosts=1 scale=8 lines=12288",
  )
}

// Each host reports minute after minute, until it's refused. Returns how many reports were saved.
fn fill_memory(port: net.Port) -> Int {
  saved_counts = tasks.map_index(host_count, host => {
    socket = open_socket(port)
    for minute in 0..1_440 {
      status = deliver(socket, datagram("shop", "web-{host}", noon + minute, 5_120, 256))
      if status == full { return minute }
      if status != saved { panic("status {status}") }
    }

    panic("the memory never filled")
  })

  saved_counts.sum()
}

fn stop_server(server: exec.Child) {
  if exec.stop(server, :term, 10s) is not :exited(0) { panic("the server didn't stop cleanly") }
}

fn check_full_memory(port: net.Port) {
  server = start_server(port, "full")
  check_largest_messages(port)
  report_count = fill_memory(port)
  if report_count < 30_000 { panic("only {report_count} reports fit") }

  // Each row's 256 buckets have become 16, and no observation has been lost, even by a crash.
  total = report_count * 256
  median = "OK count={total} hosts={host_count} scale=4 rank={total / 2}"
    + " low_ns=1420039 high_ns=1482911"
  check_reply(port, "PERCENTILE 50 shop {day}", median)
  _ = exec.stop(server, :kill, 10s)
  restarted = start_server(port, "full")
  check_reply(port, "TAIL 50 1000 shop {day}", "{median} tail_hosts=200 lines=200")
  stop_server(restarted)
}

// A reply is largest when each row has a host of its own, with the longest name.
fn long_report(host: Int) -> List<u8> { datagram("shop", host.zero_pad(255), noon, 5_120, 1) }

// This leaves room for fewer than a hundred more.
const crowd_hosts = 13_800

// Its answer takes over a third of the memory limit.
const whole_tail = "TAIL 0 99999 shop 2020-01-06T12:00:00Z 2020-01-06T12:01:00Z"
const whole_tail_start = "OK count=13800 hosts=13800 "

fn ask_without_reading(port: net.Port) {
  _connection = send_request(port, whole_tail)
  _ = tasks.sleep(3s)
}

// A reader that closes its sending side isn't kept waiting. Returns whether it was turned away.
fn ask_without_waiting(port: net.Port) -> Bool {
  connection = send_request(port, whole_tail)
  Net.shutdown(connection)
  first = read_reply(connection)
  if first == "ERR busy" { return true }
  if not first.starts_with(whole_tail_start) { panic("got {first}") }
  false
}

// If stalled readers' replies hold the memory, the listener may give up on a wait after a second.
fn ask_until_answered(port: net.Port) {
  for _ in 0..30 {
    first = read_reply(send_request(port, whole_tail))
    if first.starts_with(whole_tail_start) { return }
    if first != "ERR busy" { panic("got {first}") }
    _ = tasks.sleep(1s)
  }

  panic("the server stayed busy after the stalled readers left")
}

fn keep_reporting(port: net.Port, first_minute: Int, last_minute: Int) {
  socket = open_socket(port)
  for minute in first_minute..=last_minute {
    status = deliver(socket, datagram("shop", "late", noon + minute, 5_120, 1))
    if status != saved {
      panic("readers crowded out a report, which got status {status}")
    }

    _ = tasks.sleep(50ms)
  }
}

fn check_crowd_of_readers(port: net.Port) {
  server = start_server(port, "crowd")
  _ = tasks.map_index(100, first => {
    socket = open_socket(port)
    for host in first..crowd_hosts by 100 {
      if deliver(socket, long_report(host)) != saved { panic("not saved") }
    }
  })

  // These requests alone are as large as the memory limit.
  longest_request = "BUCKETS shop {day} " + List.filled_by(100_000, i => "host{i}").join(" ")
  _ = tasks.all(
    () => tasks.map_index(16, _ => check_reply(port, whole_tail, whole_tail_start)),
    () => tasks.map_index(70, _ => check_reply(port, longest_request, "EMPTY")),
    () => keep_reporting(port, 1, 20),
  )

  _ = tasks.all(
    () => tasks.map_index(6, _ => ask_without_reading(port)),
    () => tasks.map_index(16, _ => ask_until_answered(port)),
    () => keep_reporting(port, 21, 50),
  )

  if not tasks.map_index(16, _ => ask_without_waiting(port)).has(true) {
    panic("no reader was told that the server is busy")
  }

  check_reply(port, "BUCKETS shop {day}", "OK count={crowd_hosts + 50} hosts={crowd_hosts + 1} ")
  stop_server(server)
}

const wide_hosts = 60

// These rows have every bucket, so a question about them takes a while.
fn add_wide_rows(port: net.Port) {
  socket = open_socket(port)
  for host in 0..wide_hosts {
    for (first_index, size) in [(0, 10_829), (10_829, 1_459)] {
      if deliver(socket, datagram("shop", "web-{host}", noon, first_index, size)) != saved {
        panic("not saved")
      }
    }
  }
}

fn check_questions_sent_together(port: net.Port) {
  later_questions = "\nPERCENTILE 99 shop {day}".repeat(100)
  for first in ["BUCKETS shop", "BUCKETS mail {day}", "PERCENTILE 50 shop {day}"] {
    arrived = send_request(port, first + later_questions).next() else panic("no reply")
    if arrived.count(byte => byte == '\n') > 50 { panic("a reply waited for later questions") }
  }
}

// Unlike `deliver`, this doesn't let a second try hide a report that the server dropped.
fn save_at_first_try(socket: net.Socket, report: [u8]) {
  if Udp.write(socket, report) is not :sent { panic("the report couldn't be sent") }
  var reply = List<u8>()
  _ = tasks.limit_waits(20s, () => Udp.receive(socket, edit reply, 1_024))
  if reply.last() != saved { panic("readers crowded out a report") }
}

const reports_per_host = 10

// Each report replaces a wide row, and the questions that began before it still hold the old one.
fn ask_while_rows_change(port: net.Port, request: Str, readers: Size, first_index: Int) {
  _ = tasks.all(
    () => tasks.map_index(readers, reader => {
      _ = tasks.sleep(2s * reader / readers)
      check_reply(port, request, "OK ")
    }),
    () => tasks.map_index(wide_hosts, host => {
      socket = open_socket(port)
      for index in first_index..first_index + reports_per_host {
        save_at_first_try(socket, datagram("shop", "web-{host}", noon, index, 1))
      }
    }),
  )
}

// Whatever they ask, every reader is answered, and every report is saved and counted.
fn check_questions_while_rows_change(port: net.Port) {
  half_the_hosts = List.filled_by(wide_hosts / 2, host => "web-{host}").join(" ")
  crowds: List<(Text, Size)> = [
    ("PERCENTILE 99 shop {day}", 40),
    ("TAIL 99 10 shop {day} {half_the_hosts}", 40),
    ("BUCKETS shop {day}", 20),
    ("PERCENTILE 50 shop {day} web-0 web-1 web-2 web-3", 200),
  ]

  for round, (request, readers) in crowds {
    ask_while_rows_change(port, request, readers, 1 + round * reports_per_host)
  }

  total = wide_hosts * (12_288 + crowds.size * reports_per_host)
  check_reply(port, "PERCENTILE 50 shop {day}", "OK count={total} hosts={wide_hosts} scale=8 ")
}

fn time_of_reply(connection: net.Conn, start: Str) -> MonotonicTime {
  first = read_reply(connection)
  if not first.starts_with(start) { panic("expected {start}, and got {first}") }
  Clock.monotonic()
}

// Neither another address's slow question nor a quick one waits for a crowd of slow ones.
fn check_turns_of_slow_questions(port: net.Port) {
  slow = "TAIL 99 10 shop {day}"
  crowd = List.filled_by(40, _ => send_request(port, slow))
  (crowd_times, others_time) = tasks.all(
    () => tasks.map_index(crowd.size, i => time_of_reply(crowd[i], "OK ")),
    () => {
      _ = time_of_reply(send_from_other_address(port, slow), "OK ")

      // A busy machine can make any one of these slow.
      times = tasks.map_index(3, i => {
        _ = tasks.sleep(100ms * i)
        time_of_reply(send_request(port, "PERCENTILE 50 mail {day}"), "EMPTY")
      })

      times.min() else panic("there are three")
    },
  )

  if crowd_times.count(time => time < others_time) > crowd.size / 2 {
    panic("a crowd of slow questions held up the others")
  }
}

// With this much memory an address has one place for long requests, and an unfinished one keeps it.
fn check_turns_of_long_requests(port: net.Port) {
  long_request = "BUCKETS mail {day}{" absent".repeat(10_000)}"
  stalled = List.filled_by(4, _ => net.connect("127.0.0.1", port))
  for connection in stalled { connection.add(long_request) }
  _ = tasks.sleep(500ms)
  first = read_reply(send_from_other_address(port, long_request))
  if first != "EMPTY" {
    panic("another address's unfinished requests got a reader {first}")
  }
}

fn check_slow_questions(port: net.Port) {
  server = start_server(port, "slow")
  add_wide_rows(port)
  check_questions_sent_together(port)
  check_questions_while_rows_change(port)
  check_turns_of_slow_questions(port)
  check_turns_of_long_requests(port)
  stop_server(server)
}

fn main() {
  port = settings.port("PORT") else panic("PORT isn't set")
  check_full_memory(port)
  check_crowd_of_readers(port)
  check_slow_questions(port)
}
