// Has hosts report to the built server while a crowd of readers keeps it busy.
import net
import tasks
import ./collector {
  Report, noon_minute, open_socket, read_lines, read_reply, save, send_once, send_request,
}

// Each reader sends the questions `repeats` times in one write, reads the replies, and starts over.
pub data Crowd { readers: Size, questions: List<Text>, repeats: Size }

fn report(service: Str, host: Int) -> Report {
  Report { service, host: "h{host}", scale: 6, first_index: 1_200, size: 200, count: 3 }
}

pub fn add_shop_hosts(port: net.Port) {
  socket = open_socket(port)
  for host in 0..200 { save(socket, report("shop", host)) }
}

// Sends 500 reports a second, each just once.
fn report_evenly(port: net.Port, service: Str, hosts: Size) {
  socket = open_socket(port)
  start = Clock.monotonic()
  for host in 0..hosts {
    early_by = start + 2ms * host - Clock.monotonic()
    if early_by > 0s { _ = tasks.sleep(early_by) }
    send_once(socket, report(service, host))
  }
}

fn keep_asking(port: net.Port, batch: Str, replies: Str, end: MonotonicTime) {
  connection = net.connect("127.0.0.1", port)
  while Clock.monotonic() < end {
    _ = tasks.all(
      () => {
        var received = 0
        while received < replies.size {
          piece = connection.next() else panic("a reader was cut off")
          if not replies.bytes[received..].starts_with(piece) { panic("a reply is out of place") }
          received += piece.size
        }
      },
      () => connection.add(batch),
    )
  }
}

// Every report has to be counted, and every reader has to get what a lone one does, in order.
pub fn check_crowd(port: net.Port, crowd: Crowd, service: Str, hosts: Size) {
  Crowd { readers, questions, repeats } = crowd
  batch = (questions.join("\n") + "\n").repeat(repeats)
  lone_lines = questions.flat_map(question => read_lines(send_request(port, question)))
  replies = (lone_lines.join("\n") + "\n").repeat(repeats)
  end = Clock.monotonic() + 2ms * hosts
  _ = tasks.all(
    () => tasks.each_index(readers, _ => keep_asking(port, batch, replies, end)),
    () => report_evenly(port, service, hosts),
  )

  // The last reports may still be waiting for the disk.
  var reply = ""
  for _ in 0..100 {
    reply = read_reply(send_request(port, "PERCENTILE 50 {service} {noon_minute}"))
    if reply.starts_with("OK count={600 * hosts} hosts={hosts} ") { return }
    _ = tasks.sleep(100ms)
  }

  panic("{hosts} hosts reported for {service} beside {readers} readers, which left {reply}")
}
