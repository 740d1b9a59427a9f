// Restarts the built server when it's full of rows that have expired, while new hosts report.
import tasks
import ./collector {
  Report, deliver, given_port, open_socket, read_reply, saved, send_request, start_server,
  stop_server, try_again,
}
import ./fleets { fill_with_minutes }

// The hosts keep trying, so some reports arrive while the expired rows are partly removed.
fn main() {
  port = given_port()
  server = start_server(port, "expired")
  _ = fill_with_minutes(port)
  stop_server(server)

  restarted = start_server(port, "expired", options: ["--keep", "1h"])
  minute = Clock.now().seconds() / 60
  tasks.each_index(40, host => {
    socket = open_socket(port)
    for _ in 0..3_000 {
      status = deliver(socket, Report { service: "new", host: "web-{host}", minute, size: 300 })
      if status == saved { return }
      if status != try_again { panic("expired rows got a report status {status}") }
      _ = tasks.sleep(20ms)
    }

    panic("the expired rows weren't removed")
  })

  // Until the last are gone, they count toward the share that a question sees.
  from = Moment.from_seconds(minute * 60)
  for _ in 0..120 {
    reply = read_reply(send_request(port, "PERCENTILE 50 new {from} {from + 1m}"))
    if reply.starts_with("OK count=12000 hosts=40 scale=8 ") { return stop_server(restarted) }
    _ = tasks.sleep(500ms)
  }

  panic("expired rows cost the new reports their precision")
}
