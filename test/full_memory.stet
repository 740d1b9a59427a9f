// Fills the built server's memory, and then kills it, restarts it and has it roll up.
import exec
import net
import tasks
import ./collector {
  Report, check_reply, day, deliver, full, given_port, longest_name, open_socket, read_reply,
  send_request, start_server, stop_server,
}
import ./fleets { fill_with_minutes, save_widest_row, senders }

fn wait_for_room(port: net.Port) {
  socket = open_socket(port)
  minute = Clock.now().seconds() / 60
  from = Moment.from_seconds(minute * 60)
  for attempt in 0..60 {
    _ = tasks.sleep(500ms)
    report = Report { service: "new-{attempt}", minute, first_index: 5_120, size: 256 }
    if deliver(socket, report) == full { continue }
    reply = read_reply(send_request(port, "BUCKETS new-{attempt} {from} {from + 1m}"))
    if reply == "OK count=256 hosts=1 scale=8 lines=256" { return }
  }

  panic("rolling up didn't give the memory back")
}

fn main() {
  port = given_port()
  server = start_server(port, "full")
  save_widest_row(open_socket(port), longest_name, longest_name)
  report_count = fill_with_minutes(port)
  if report_count < 30_000 { panic("only {report_count} reports fit") }

  // Each row's 256 buckets have become 16, and no observation has been lost, even by a crash.
  total = report_count * 256
  median =
    "OK count={total} hosts={senders} scale=4 rank={total / 2} low_ns=1420039 high_ns=1482911"
  check_reply(port, "PERCENTILE 50 shop {day}", median)
  _ = exec.stop(server, :kill, 10s)
  restarted = start_server(port, "full")
  check_reply(port, "TAIL 50 1000 shop {day}", "{median} tail_hosts=200 lines=200")
  stop_server(restarted)

  // Rolling up works however little memory is left, and makes room for a report with every detail.
  rolling = start_server(port, "full", options: ["--hourly-after", "2h"])
  wait_for_room(port)
  check_reply(port, "TAIL 50 1000 shop {day}", "{median} tail_hosts=200 lines=200")
  stop_server(rolling)
}
