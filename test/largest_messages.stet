// Sends the built server the largest report and nearly the longest request, and reads the longest
// list of buckets.
import ./collector {
  absent_hosts, check_reply, day, given_port, longest_name, open_socket, start_server, stop_server,
}
import ./fleets { save_widest_row }

fn main() {
  port = given_port()
  server = start_server(port, "largest")
  save_widest_row(open_socket(port), longest_name, longest_name)
  check_reply(
    port,
    "BUCKETS {longest_name} {day} {absent_hosts()} {longest_name}",
    "OK count=12288 hosts=1 scale=8 lines=12288",
  )

  stop_server(server)
}
