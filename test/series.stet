// Asks the built server for the longest series, with the most hosts, and in a crowd while reports
// arrive. Work takes no time in a scene, so no report can arrive during a question there.
import net
import tasks
import ./collector {
  Report, absent_hosts, given_port, noon, open_socket, read_lines, save_at_first_try, send_request,
  start_server, stop_server,
}
import ./fleets { report_every_minute }

const steps = 10_080
const hosts = 3
const rounds = 100
const request = "SERIES 99 1 shop 2020-01-06T12:00:00Z 2020-01-13T12:00:00Z"

// The counts and the latencies are as large as they can be, so the lines are long.
const largest_count: u32 = 0xffff_ffff
const step_total = hosts * Int(largest_count)

fn largest_report(host: Int, minute: Int) -> Report {
  Report { host: "web-{host}", minute, first_index: 12_287, count: largest_count }
}

fn count_in(line: Str) -> Int {
  word = line.words().first_where(word => word.starts_with("count=")) else panic("got {line}")
  word.trim_prefix("count=").to_int() else panic("got {line}")
}

// Returns each step's count.
fn ask(port: net.Port, question: Str) -> List<Int> {
  reply = read_lines(send_request(port, question))
  counts = reply[1..].map(line => count_in(line))
  if reply[0] != "OK count={counts.sum()} lines={steps}" { panic("got {reply[0]}") }
  counts
}

fn check_most_hosts(port: net.Port) {
  counts = ask(port, "{request} {absent_hosts()} web-1")
  if counts.any(count => count != largest_count) { panic("a step has the wrong count") }
}

// Each round adds one to the first step and then one to the last. So a reply that read the last
// step later than the first could show more in it.
fn keep_reporting(port: net.Port) {
  socket = open_socket(port)
  for round in 0..rounds {
    for minute in [noon, noon + steps - 1] {
      save_at_first_try(socket, Report { host: "late", minute, id: round, first_index: round })
    }
  }
}

fn ask_until_reports_end(port: net.Port) {
  loop {
    added = ask(port, request).map(count => count - step_total)
    (first, last) = (added[0], added[steps - 1])
    if not (0 <= last <= first <= min(last + 1, rounds)) or added[1..steps - 1].any(n => n != 0) {
      panic("a reply isn't of one moment")
    }

    if last == rounds { return }
  }
}

fn main() {
  port = given_port()
  server = start_server(port, "series")
  report_every_minute(port, hosts, steps, largest_report)
  check_most_hosts(port)
  _ = tasks.all(
    () => tasks.map_index(40, _ => ask_until_reports_end(port)),
    () => keep_reporting(port),
  )

  stop_server(server)
}
