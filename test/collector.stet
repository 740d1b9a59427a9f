// How the scripts start the built server, and play its hosts and readers.
//
// A script starts in an empty folder, with the program's path in PROGRAM and a free port in PORT.
import exec
import net
import settings
import streams
import tasks

pub const noon = 26_305_200
pub const noon_minute = "2020-01-06T12:00:00Z 2020-01-06T12:01:00Z"
pub const day = "2020-01-06T12:00:00Z 2020-01-07T12:00:00Z"
pub const longest_name = "n".repeat(255)

pub const saved: u8 = 0
pub const try_again: u8 = 1
pub const full: u8 = 6

pub fn given_port() -> net.Port { settings.port("PORT") else panic("PORT isn't set") }

fn server_command(port: net.Port, data: Str, options: [Text]) -> exec.Command {
  program = Env.get("PROGRAM") else panic("PROGRAM isn't set")
  args: List<Text> = ["--listen", "127.0.0.1:{port}", "--data", data]
  exec.any_program(program, args + options)
}

// A quarter of this limit is for the histograms.
fn memory_limit(size: Setting) -> exec.EnvVar { exec.EnvVar { name: "STET_MEMORY", value: size } }

pub fn start_server(
  port: net.Port,
  data: Str,
  memory: Setting = "64M",
  options: [Text] = [],
) -> exec.Child {
  command = server_command(port, data, options)
  start = exec.Start { output: :pipe, error: :inherit, settings: [memory_limit(memory)] }
  :started(server) = exec.start(command, start) else panic("the server didn't start")
  if Exec.stream(server, :output)?.next() is none { panic("the server didn't start") }
  server
}

// Returns the exit code of a server that's expected not to start.
pub fn failed_start(
  port: net.Port,
  data: Str,
  memory: Setting = "64M",
  options: [Text] = [],
) -> Int {
  start = exec.Start { settings: [memory_limit(memory)] }
  exec.run(server_command(port, data, options), start, timeout: 60s).code()
}

pub fn stop_server(server: exec.Child) {
  if exec.stop(server, :term, 10s) is not :exited(0) { panic("the server didn't stop cleanly") }
}

// It has `count` observations in each of `size` buckets, from `first_index` on. A second report for
// the same service, host and minute needs another id.
pub data Report {
  service: Text = "shop",
  host: Text = "web-1",
  minute: Int = noon,
  id: Int = 1,
  scale: u8 = 8,
  first_index: Int = 6_000,
  size: Int = 1,
  count: u32 = 1,
}

fn Report.datagram(self) -> List<u8> {
  var bytes = copy "FLH1".bytes
  bytes.put_be32(u32(@minute))
  bytes.put_be64(u64(@id))
  bytes.extend(concat([[u8(@service.size)], @service, [u8(@host.size)], @host, [@scale]]))
  bytes.put_be16(u16(@size))
  for index in @first_index..@first_index + @size {
    bytes.put_be16(u16(index))
    bytes.put_be32(@count)
  }

  bytes
}

pub fn open_socket(port: net.Port) -> net.Socket {
  :ok(socket) = Udp.connect("127.0.0.1", port) else panic("no socket")
  socket
}

pub fn send_once(socket: net.Socket, report: Report) {
  if Udp.write(socket, report.datagram()) is not :sent { panic("the report couldn't be sent") }
}

// Sends a report until it's acknowledged, as a host does, and returns the status.
pub fn deliver(socket: net.Socket, report: Report) -> u8 {
  for _ in 0..30 {
    send_once(socket, report)
    var reply = List<u8>()
    while tasks.limit_waits(1s, () => Udp.receive(socket, edit reply, 1_024)) is :ok(_, _) {
      status = reply.pop() else panic("an empty reply")
      if report.datagram()[4..].starts_with(reply[4..]) { return status }
      reply.clear()
    }
  }

  panic("the report wasn't acknowledged")
}

pub fn save(socket: net.Socket, report: Report) {
  status = deliver(socket, report)
  if status != saved { panic("a report got status {status}") }
}

// Unlike `save`, this doesn't let a second try hide a report that the server dropped.
pub fn save_at_first_try(socket: net.Socket, report: Report) {
  send_once(socket, report)
  var reply = List<u8>()
  _ = tasks.limit_waits(20s, () => Udp.receive(socket, edit reply, 1_024))
  if reply.last() != saved { panic("readers crowded out a report") }
}

pub fn send_request(port: net.Port, request: Str) -> net.Conn {
  connection = net.connect("127.0.0.1", port)
  connection.add("{request}\n")
  connection
}

// Returns the reply's first line, and all the lines that it announces.
pub fn read_lines(connection: net.Conn) -> List<Text> {
  var lines = streams.LineReader.new(1_024)
  if not connection.next_line(edit lines) { panic("no reply") }
  first = lines.line().utf8_lossy()
  (_, count) = first.cut_text(" lines=")
  var reply: List<Text> = [first]
  for _ in 0..(count?.to_int() else 0) {
    if not connection.next_line(edit lines) { panic("the reply was cut short") }
    reply.push(lines.line().utf8_lossy())
  }

  reply
}

// Returns just the first line, once the rest have followed.
pub fn read_reply(connection: net.Conn) -> Text { read_lines(connection)[0] }

pub fn check_start(line: Str, start: Str) {
  if not line.starts_with(start) { panic("expected {start}, and got {line}") }
}

pub fn check_reply(port: net.Port, request: Str, start: Str) {
  check_start(read_reply(send_request(port, request)), start)
}

// Names that no host has, which make a request nearly as long as it may be.
pub fn absent_hosts() -> Text { List.filled_by(100_000, i => "host{i}").join(" ") }
