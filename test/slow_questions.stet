// Runs the built server with rows that take a while to merge, since work takes no time in a scene.
import net
import sockets { Sockets }
import tasks
import ./collector {
  Report, check_reply, check_start, day, given_port, open_socket, read_reply, save_at_first_try,
  send_request, start_server, stop_server,
}
import ./fleets { save_widest_row }

const wide_hosts = 60

// These rows have every bucket, so a question about them takes a while.
fn add_wide_rows(port: net.Port) {
  socket = open_socket(port)
  for host in 0..wide_hosts { save_widest_row(socket, "shop", "web-{host}") }
}

fn check_questions_sent_together(port: net.Port) {
  later_questions = "\nPERCENTILE 99 shop {day}".repeat(100)
  for first in ["BUCKETS shop", "BUCKETS mail {day}", "PERCENTILE 50 shop {day}"] {
    arrived = send_request(port, first + later_questions).next() else panic("no reply")
    if arrived.count(byte => byte == '\n') > 50 { panic("a reply waited for later questions") }
  }
}

const reports_per_host = 10

// Each report replaces a wide row, and the questions that began before it still hold the old one.
fn ask_while_rows_change(port: net.Port, request: Str, readers: Size, first_id: Int) {
  _ = tasks.all(
    () => tasks.map_index(readers, reader => {
      _ = tasks.sleep(2s * reader / readers)
      check_reply(port, request, "OK ")
    }),
    () => tasks.map_index(wide_hosts, host => {
      socket = open_socket(port)
      for id in first_id..first_id + reports_per_host {
        save_at_first_try(socket, Report { host: "web-{host}", id, first_index: id })
      }
    }),
  )
}

// Whatever they ask, every reader is answered, and every report is saved and counted.
fn check_questions_while_rows_change(port: net.Port) {
  half_the_hosts = List.filled_by(wide_hosts / 2, host => "web-{host}").join(" ")
  crowds: List<(Text, Size)> = [
    ("PERCENTILE 99 shop {day}", 40),
    ("TAIL 99 10 shop {day} {half_the_hosts}", 40),
    ("BUCKETS shop {day}", 20),
    ("PERCENTILE 50 shop {day} web-0 web-1 web-2 web-3", 200),
  ]

  // The wide rows have used the ids 1 and 2.
  for round, (request, readers) in crowds {
    ask_while_rows_change(port, request, readers, 3 + round * reports_per_host)
  }

  total = wide_hosts * (12_288 + crowds.size * reports_per_host)
  check_reply(port, "PERCENTILE 50 shop {day}", "OK count={total} hosts={wide_hosts} scale=8 ")
}

fn send_from_other_address(port: net.Port, request: Str) -> net.Conn {
  :ok(connection) = Sockets.open(:ipv4) else panic("no socket")
  if Sockets.bind(connection, "127.0.0.2", 0) is not :done { panic("no second address") }
  if Sockets.connect(connection, "127.0.0.1", port) is not :connected { panic("not connected") }
  connection.add("{request}\n")
  connection
}

fn time_of_reply(connection: net.Conn, start: Str) -> MonotonicTime {
  check_start(read_reply(connection), start)
  Clock.monotonic()
}

// Neither another address's slow question nor a quick one waits for a crowd of slow ones.
fn check_turns_of_slow_questions(port: net.Port) {
  slow = "TAIL 99 10 shop {day}"
  crowd = List.filled_by(40, _ => send_request(port, slow))
  (crowd_times, others_time) = tasks.all(
    () => tasks.map_index(crowd.size, i => time_of_reply(crowd[i], "OK ")),
    () => {
      _ = time_of_reply(send_from_other_address(port, slow), "OK ")

      // A busy machine can make any one of these slow.
      times = tasks.map_index(3, i => {
        _ = tasks.sleep(100ms * i)
        time_of_reply(send_request(port, "PERCENTILE 50 mail {day}"), "EMPTY")
      })

      times.min() else panic("there are three")
    },
  )

  if crowd_times.count(time => time < others_time) > crowd.size / 2 {
    panic("a crowd of slow questions held up the others")
  }
}

// With this much memory an address has one place for long requests, and an unfinished one keeps it.
fn check_turns_of_long_requests(port: net.Port) {
  long_request = "BUCKETS mail {day}{" absent".repeat(10_000)}"
  stalled = List.filled_by(4, _ => net.connect("127.0.0.1", port))
  for connection in stalled { connection.add(long_request) }
  _ = tasks.sleep(500ms)
  first = read_reply(send_from_other_address(port, long_request))
  if first != "EMPTY" {
    panic("another address's unfinished requests got a reader {first}")
  }
}

fn main() {
  port = given_port()
  server = start_server(port, "slow")
  add_wide_rows(port)
  check_questions_sent_together(port)
  check_questions_while_rows_change(port)
  check_turns_of_slow_questions(port)
  check_turns_of_long_requests(port)
  stop_server(server)
}
