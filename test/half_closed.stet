// Runs the built server with readers that close their sending side, as shell pipelines do. They
// have to wait for memory, which has no limit in a scene.
import net
import settings
import tasks
import ./collector {
  datagram, day, deliver, noon, open_socket, read_lines, saved, send_request, start_server,
  stop_server,
}

const senders = 200
const full: u8 = 6

fn ask_and_finish(port: net.Port, request: Str) -> List<Text> {
  connection = send_request(port, request)
  Net.shutdown(connection)
  read_lines(connection)
}

fn lone_reply(port: net.Port, request: Str, start: Str) -> List<Text> {
  reply = read_lines(send_request(port, request))
  if not reply[0].starts_with(start) { panic("expected {start}, and got {reply[0]}") }
  reply
}

fn check_same(reply: [Text], expected: [Text]) {
  if reply != expected {
    panic("a lone reader got {expected[0]}, but this one got {reply[0]}")
  }
}

fn check_long_period(port: net.Port) {
  server = start_server(port, "period", memory: "128M")
  _ = tasks.map_index(senders, host => {
    socket = open_socket(port)
    for minute in noon..noon + 300 {
      report = datagram("shop", "web-{host}", minute, 6_000, 16, count: 2)
      if deliver(socket, report) != saved { panic("not saved") }
    }
  })

  request = "TAIL 99 10 shop {day}"
  expected = lone_reply(port, request, "OK count=1920000 hosts=200 ")
  _ = tasks.map_index(12, _ => check_same(ask_and_finish(port, request), expected))
  stop_server(server)
}

fn host_report(host: Int) -> List<u8> { datagram("shop", "web-{host}", noon, 6_000, 1) }

// New hosts report until they're refused. Returns how many were saved.
fn fill_with_hosts(port: net.Port) -> Int {
  saved_counts = tasks.map_index(senders, sender => {
    socket = open_socket(port)
    for round in 0..1_000 {
      status = deliver(socket, host_report(round * senders + sender))
      if status == full { return round }
      if status != saved { panic("status {status}") }
    }

    panic("the memory never filled")
  })

  saved_counts.sum()
}

fn check_full_collector(port: net.Port) {
  server = start_server(port, "full", memory: "128M")
  hosts = fill_with_hosts(port)
  if hosts < 70_000 { panic("only {hosts} hosts fit") }
  request = "TAIL 50 1000000 shop 2020-01-06T12:00:00Z 2020-01-06T12:01:00Z"
  expected = lone_reply(port, request, "OK count={hosts} hosts={hosts} ")
  _ = tasks.all(
    () => tasks.map_index(8, _ => check_same(ask_and_finish(port, request), expected)),
    () => {
      _ = tasks.sleep(100ms)
      if deliver(open_socket(port), host_report(0)) != saved { panic("a repeat was refused") }
    },
  )

  stop_server(server)
}

fn main() {
  port = settings.port("PORT") else panic("PORT isn't set")
  check_long_period(port)
  check_full_collector(port)
}
