// Runs the built server on real sockets, with the largest messages and a fleet that fills its
// memory.
//
// This starts in an empty folder, with the program's path in PROGRAM and a free port in PORT.
import exec
import net
import settings
import streams
import tasks

const noon = 26_305_200
const day = "2020-01-06T12:00:00Z 2020-01-07T12:00:00Z"
const host_count = 200
const saved: u8 = 0
const full: u8 = 6

fn start_server(port: net.Port) -> exec.Child {
  program = Env.get("PROGRAM") else panic("PROGRAM isn't set")
  command = exec.any_program(program, ["--listen", "127.0.0.1:{port}", "--memory", "16M"])
  :started(server) = exec.start(command, exec.Start { output: :pipe, error: :inherit })
    else panic("the server didn't start")
  if Exec.stream(server, :output)?.next() is none { panic("the server didn't start") }
  server
}

// Builds a report at the finest scale, with one observation in each of these buckets.
fn datagram(service: Str, host: Str, minute: Int, first_index: Int, size: Int) -> List<u8> {
  var bytes = copy "FLH1".bytes
  bytes.put_be32(u32(minute))
  bytes.put_be64(u64(first_index))
  bytes.extend(concat([[u8(service.size)], service, [u8(host.size)], host, [8]]))
  bytes.put_be16(u16(size))
  for index in first_index..first_index + size {
    bytes.put_be16(u16(index))
    bytes.put_be32(1)
  }

  bytes
}

fn open_socket(port: net.Port) -> net.Socket {
  :ok(socket) = Udp.connect("127.0.0.1", port) else panic("no socket")
  socket
}

// Sends a report until it's acknowledged, as a host does, and returns the status.
fn deliver(socket: net.Socket, report: [u8]) -> u8 {
  for _ in 0..30 {
    if Udp.write(socket, report) is not :sent { panic("the report couldn't be sent") }
    var reply = List<u8>()
    while tasks.limit_waits(1s, () => Udp.receive(socket, edit reply, 1_024)) is :ok(_, _) {
      status = reply.pop() else panic("an empty reply")
      if report[4..].starts_with(reply[4..]) { return status }
      reply.clear()
    }
  }

  panic("the report wasn't acknowledged")
}

// Checks how the reply starts, and that all the lines that it announces follow.
fn check_reply(port: net.Port, request: Str, start: Str) {
  connection = net.connect("127.0.0.1", port)
  connection.add("{request}\n")
  var lines = streams.LineReader.new(1_024)
  if not connection.next_line(edit lines) { panic("no reply") }
  first = lines.line().utf8_lossy()
  if not first.starts_with(start) { panic("expected {start}, and got {first}") }
  (_, count) = first.cut_text(" lines=")
  for _ in 0..(count?.to_int() else 0) {
    if not connection.next_line(edit lines) { panic("the reply was cut short") }
  }
}

fn check_largest_messages(port: net.Port) {
  socket = open_socket(port)
  name = "n".repeat(255)
  for (first_index, size) in [(0, 10_829), (10_829, 1_459)] {
    if deliver(socket, datagram(name, name, noon, first_index, size)) != saved {
      panic("not saved")
    }
  }

  others = List.filled_by(100_000, i => "host{i}").join(" ")
  check_reply(
    port,
    "BUCKETS {name} {day} {others} {name}",
    "OK count=12288 hosts=1 scale=8 lines=12288",
  )
}

// Each host reports minute after minute, until it's refused. Returns how many reports were saved.
fn fill_memory(port: net.Port) -> Int {
  saved_counts = tasks.map_index(host_count, host => {
    socket = open_socket(port)
    for minute in 0..1_440 {
      status = deliver(socket, datagram("shop", "web-{host}", noon + minute, 5_120, 256))
      if status == full { return minute }
      if status != saved { panic("status {status}") }
    }

    panic("the memory never filled")
  })

  saved_counts.sum()
}

fn main() {
  port = settings.port("PORT") else panic("PORT isn't set")
  server = start_server(port)
  check_largest_messages(port)
  report_count = fill_memory(port)
  if report_count < 30_000 { panic("only {report_count} reports fit") }

  // Each row's 256 buckets have become 16, and no observation has been lost, even by a crash.
  total = report_count * 256
  median = "OK count={total} hosts={host_count} scale=4 rank={total / 2}"
    + " low_ns=1420039 high_ns=1482911"
  check_reply(port, "PERCENTILE 50 shop {day}", median)
  _ = exec.stop(server, :kill, 10s)
  restarted = start_server(port)
  check_reply(port, "TAIL 50 1000 shop {day}", "{median} tail_hosts=200 lines=200")

  if exec.stop(restarted, :term, 10s) is not :exited(0) { panic("the server didn't stop cleanly") }
}
