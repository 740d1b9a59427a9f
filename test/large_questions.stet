// Asks the built server more large questions than it has the memory to answer at once.
import net
import tasks
import ./collector {
  Report, absent_hosts, check_reply, check_start, day, given_port, noon, noon_minute, open_socket,
  read_reply, save, send_request, start_server, stop_server,
}
import ./fleets { report_every_minute }

// A reply is largest when each row has a host of its own, with the longest name.
fn long_report(host: Int, minute: Int) -> Report { Report { host: host.zero_pad(255), minute } }

// This leaves room for fewer than a hundred more.
const crowd_hosts = 13_800

// Its answer takes over a third of the memory limit.
const whole_tail = "TAIL 0 99999 shop {noon_minute}"
const whole_tail_start = "OK count=13800 hosts=13800 "

fn ask_without_reading(port: net.Port) {
  _connection = send_request(port, whole_tail)
  _ = tasks.sleep(3s)
}

fn ask_and_close_sending_side(port: net.Port) {
  connection = send_request(port, whole_tail)
  Net.shutdown(connection)
  check_start(read_reply(connection), whole_tail_start)
}

// If stalled readers' replies hold the memory, the listener may give up on a wait after a second.
fn ask_until_answered(port: net.Port) {
  for _ in 0..30 {
    first = read_reply(send_request(port, whole_tail))
    if first.starts_with(whole_tail_start) { return }
    if first != "ERR busy" { panic("got {first}") }
    _ = tasks.sleep(1s)
  }

  panic("the server stayed busy after the stalled readers left")
}

fn keep_reporting(port: net.Port, first_minute: Int, last_minute: Int) {
  socket = open_socket(port)
  for minute in first_minute..=last_minute {
    save(socket, Report { host: "late", minute: noon + minute })
    _ = tasks.sleep(50ms)
  }
}

fn main() {
  port = given_port()
  server = start_server(port, "crowd")
  report_every_minute(port, crowd_hosts, 1, long_report)

  // These requests alone are as large as the memory limit.
  longest_request = "BUCKETS shop {day} {absent_hosts()}"
  _ = tasks.all(
    () => tasks.map_index(16, _ => check_reply(port, whole_tail, whole_tail_start)),
    () => tasks.map_index(70, _ => check_reply(port, longest_request, "EMPTY")),
    () => keep_reporting(port, 1, 20),
  )

  _ = tasks.all(
    () => tasks.map_index(6, _ => ask_without_reading(port)),
    () => tasks.map_index(16, _ => ask_until_answered(port)),
    () => keep_reporting(port, 21, 50),
  )

  _ = tasks.map_index(16, _ => ask_and_close_sending_side(port))
  check_reply(port, "BUCKETS shop {day}", "OK count={crowd_hosts + 50} hosts={crowd_hosts + 1} ")
  stop_server(server)
}
