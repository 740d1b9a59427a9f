// Runs the built server with readers that close their sending side, as shell pipelines do. They
// have to wait for memory, which has no limit in a scene.
import net
import tasks
import ./collector {
  Report, check_start, day, given_port, noon, noon_minute, open_socket, read_lines,
  save_at_first_try, send_request, start_server, stop_server,
}
import ./fleets { fill_memory, report_every_minute, senders }

// When a reader closes its sending side.
type Closing = not_at_all | at_once | while_waiting

fn ask(port: net.Port, request: Str, closing: Closing) -> List<Text> {
  connection = send_request(port, request)
  if closing is :while_waiting { _ = tasks.sleep(100ms) }
  if closing is not :not_at_all { Net.shutdown(connection) }
  read_lines(connection)
}

fn lone_reply(port: net.Port, request: Str, start: Str) -> List<Text> {
  reply = ask(port, request, :not_at_all)
  check_start(reply[0], start)
  reply
}

fn check_same(reply: [Text], expected: [Text]) {
  if reply != expected {
    panic("a lone reader got {expected[0]}, but this one got {reply[0]}")
  }
}

// Between them, these questions wait for memory, for a turn to be read, and for one to be answered.
// Each is asked in every way at once, beside readers that leave and a host that reports.
fn check_mixed_crowd(port: net.Port) {
  every_host = List.filled_by(20_000, host => "web-{host}").join(" ")
  requests: List<Text> = [
    "TAIL 99 1000 shop {day}",
    "BUCKETS shop {day}",
    "PERCENTILE 50 shop {day} web-1",
    "TAIL 50 10 shop {day} {every_host}",
  ]

  _ = tasks.all(
    () => tasks.map(requests, request => {
      expected = lone_reply(port, request, "OK ")
      _ = tasks.map_index(4, _ => {
        _ = send_request(port, request)  // Dropping the connection closes it.
        _ = tasks.map(Closing.all, closing => check_same(ask(port, request, closing), expected))
      })
    }),
    () => {
      socket = open_socket(port)
      for minute in noon..noon + 50 {
        save_at_first_try(socket, Report { service: "mail", minute, size: 16 })
        _ = tasks.sleep(50ms)
      }
    },
  )
}

fn check_long_period(port: net.Port) {
  server = start_server(port, "period", memory: "128M")
  report_every_minute(port, 200, 300, (host, minute) => {
    Report { host: "web-{host}", minute, size: 16, count: 2 }
  })

  request = "TAIL 99 10 shop {day}"
  expected = lone_reply(port, request, "OK count=1920000 hosts=200 ")
  _ = tasks.map_index(12, _ => check_same(ask(port, request, :at_once), expected))
  check_mixed_crowd(port)
  stop_server(server)
}

// TAIL takes the most memory when the hosts' scales differ.
fn host_report(host: Int) -> Report {
  halvings = host % 9
  Report { host: "web-{host}", scale: u8(8 - halvings), first_index: 6_000 >> halvings }
}

fn check_full_collector(port: net.Port) {
  server = start_server(port, "full", memory: "128M")
  hosts = fill_memory(port, (sender, round) => host_report(round * senders + sender))
  if hosts < 70_000 { panic("only {hosts} hosts fit") }
  request = "TAIL 50 1000000 shop {noon_minute}"
  expected = lone_reply(port, request, "OK count={hosts} hosts={hosts} ")
  _ = tasks.all(
    () => tasks.map_index(8, _ => check_same(ask(port, request, :at_once), expected)),
    () => {
      _ = tasks.sleep(100ms)
      save_at_first_try(open_socket(port), host_report(0))
    },
  )

  stop_server(server)
}

// This request's estimate is over the whole limit, so it waits for as long as any can.
fn time_to_refusal(port: net.Port, closing: Closing) -> Duration {
  server = start_server(port, closing.name)
  start = Clock.monotonic()
  check_same(ask(port, "BUCKETS shop {day}{" a".repeat(524_000)}", closing), ["ERR busy"])
  waited = Clock.monotonic() - start
  stop_server(server)
  waited
}

// Each reader has a server of its own, on the ports after this one.
fn check_longest_wait(port: net.Port) {
  waits = tasks.map(Closing.all, closing => {
    time_to_refusal(net.Port(Int(port) + 1 + Int(closing)), closing)
  })

  if waits.any(wait => wait < waits[0] / 2) { panic("a reader was turned away early") }
}

fn main() {
  port = given_port()
  _ = tasks.all(
    () => {
      check_long_period(port)
      check_full_collector(port)
    },
    () => check_longest_wait(port),
  )
}
