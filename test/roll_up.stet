// Kills the built server again and again while it rolls up five hours of a fleet.
import exec
import net
import ./collector {
  Report, check_start, day, given_port, open_socket, read_lines, read_reply, save_at_first_try,
  send_request, start_server, stop_server,
}
import ./fleets { report_every_minute }

const hours = 5
const question = "TAIL 99 10 shop {day}"

// A quarter of this limit is 512M.
fn start(port: net.Port, options: [Text]) -> exec.Child {
  start_server(port, "hours", "2G", options)
}

fn minute_report(host: Int, minute: Int) -> Report {
  Report { host: "web-{host}", minute, first_index: 6_000 + host + minute % 7, size: 16, count: 2 }
}

fn check_service(port: net.Port, expected: [Text], duration: Duration) {
  socket = open_socket(port)
  end = Clock.monotonic() + duration
  while Clock.monotonic() < end {
    now = Clock.now()
    save_at_first_try(socket, Report { host: "new-{now.micros()}", minute: now.seconds() / 60 })
    if read_lines(send_request(port, question)) != expected { panic("the reply changed") }
  }
}

// Without --hourly-after, only an hour that was rolled up is closed.
fn has_reached_last_hour(port: net.Port, expected: [Text]) -> Bool {
  server = start(port, [])
  reply = read_reply(send_request(port, "BUCKETS shop 2020-01-06T16:59:00Z 2020-01-06T17:00:00Z"))
  is_closed = reply.starts_with("ERR hourly ")
  if is_closed { check_service(port, expected, 2s) }
  stop_server(server)
  is_closed
}

fn main() {
  port = given_port()
  first = start(port, [])
  report_every_minute(port, 200, hours * 60, minute_report)
  expected = read_lines(send_request(port, question))
  check_start(expected[0], "OK count=1920000 hosts=200 ")
  stop_server(first)

  // Rolling up begins a second after the server starts, and each run lasts a little longer.
  for run in 1..=30 {
    server = start(port, ["--hourly-after", "2h"])
    check_service(port, expected, 1s + 20ms * run)
    _ = exec.stop(server, :kill, 10s)
    if has_reached_last_hour(port, expected) {
      Log.line("the roll-up took {run} runs")
      return
    }
  }

  panic("the hours weren't rolled up")
}
