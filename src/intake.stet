// Receives the hosts' datagrams, and acknowledges each report once it's on disk.
import net
import tasks
import server/rules
import ./config { Config }
import ./reports { Report, Status }
import ./state { database }

const max_datagram_size = 65_535

// Reports that wait for the disk together share one sync. Any more wait in the socket's buffer.
const max_reports_in_progress = 1_024

// A reader gives way to about this many datagrams, so that a flood of them can't keep it out.
const max_rounds_to_catch_up = 64

const arrivals = tasks.Notify.new()

data Datagram { sender: net.Peer, bytes: List<u8> }

// Runs until it's canceled, or the socket fails.
pub fn serve(socket: net.Socket, config: Config) {
  tasks.workers<Datagram>(
    max_tasks: max_reports_in_progress,
    limits: tasks.request_limits,
    () => next_datagram(socket),
    datagram => handle_datagram(socket, datagram, config),
  )
}

// Lets the other tasks run, again and again for as long as that brings in another datagram.
pub fn wait_to_catch_up() {
  for _ in 0..max_rounds_to_catch_up {
    is_behind = arrivals.watch(watch => tasks.sleep(0s) is :woke and watch.was_woken())
    if not is_behind { return }
  }
}

fn next_datagram(socket: net.Socket) -> tasks.Next<Datagram> {
  var bytes = List<u8>()
  match Udp.receive(socket, edit bytes, max_datagram_size) {
    :ok(_, sender) => :ok(Datagram { sender, bytes })
    :refused | :timed_out => :not_yet
    :closed | :canceled | :malformed => :done
  }
}

fn handle_datagram(socket: net.Socket, datagram: Datagram, config: Config) {
  arrivals.wake_all()

  // Reply only to reports. Two servers that replied to each other's replies would never stop.
  envelope = reports.open_envelope(datagram.bytes) else return
  status = if envelope.report() is some(report) { save(report, config) } else { :invalid }

  // If this is lost, the host sends its report again.
  _ = Udp.reply(socket, datagram.sender, envelope.acknowledgment(status))
}

fn save(report: Report, config: Config) -> Status {
  database.change(rules.no_caller(), (state, _) => {
    // This isn't `tx.now`, which stands still when the clock is put back a little.
    state.record(report, config.aging_now(), config.budget)
  }) catch e {
    Log.line("can't save a report: {e}")
    :try_again
  }
}
