// Loads the built server with many reports.
import net
import tasks
import ./collector { Report, deliver, full, noon, open_socket, save, saved }

// This many sockets report at once.
pub const senders = 200

// Saves a report from each host for each minute from noon on. `report_for` is given the host's
// number and the minute.
pub fn report_every_minute(
  port: net.Port,
  hosts: Size,
  minutes: Size,
  report_for: fn(Int, Int) -> Report,
) {
  tasks.each_index(senders, sender => {
    socket = open_socket(port)
    for n in sender..hosts * minutes by senders {
      save(socket, report_for(n % hosts, noon + n / hosts))
    }
  })
}

// Each sender reports round after round, until it's refused. `report_for` is given the sender's
// number and the round's. Returns how many reports were saved.
pub fn fill_memory(port: net.Port, report_for: fn(Int, Int) -> Report) -> Int {
  saved_counts = tasks.map_index(senders, sender => {
    socket = open_socket(port)
    for round in 0..1_000 {
      status = deliver(socket, report_for(sender, round))
      if status == full { return round }
      if status != saved { panic("a report got status {status}") }
    }

    panic("the memory never filled")
  })

  saved_counts.sum()
}

// Each sender is a host, which reports minute after minute with 256 buckets.
pub fn fill_with_minutes(port: net.Port) -> Int {
  fill_memory(port, (host, round) => {
    Report { host: "web-{host}", minute: noon + round, first_index: 5_120, size: 256 }
  })
}

// Gives a row all 12,288 buckets, by reports with the ids 1 and 2. With the longest names, the
// first is the largest that UDP allows.
pub fn save_widest_row(socket: net.Socket, service: Str, host: Str) {
  save(socket, Report { service, host, id: 1, first_index: 0, size: 10_829 })
  save(socket, Report { service, host, id: 2, first_index: 10_829, size: 1_459 })
}
