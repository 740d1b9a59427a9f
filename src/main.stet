// fleet-latency --listen HOST:PORT [--data DIR]
//
// Collects latency histograms from many hosts. README.md describes the protocol.
import cli
import net
import system
import tasks
import server/listener
import server/saved_state
import ./intake
import ./state { database }
import ./talk

data Options is cli.Cli {
  listen: net.Address,  // where hosts report over UDP, and readers ask over TCP
  data: cli.File?,      // the folder that holds the histograms (data by default)
}

fn serve(address: net.Address) {
  socket = net.listen_udp(address.host, address.port)
  has_listened = listener.serve(
    address.host,
    address.port,
    talk.options,
    port => Console.line("listening on {address.line_with_port(port)}"),
    connection => talk.handle_connection(edit connection),
    talk.send_goodbye,
    background: () => receive_reports(socket),
  )
  if not has_listened { tasks.quit(1) }
}

fn receive_reports(socket: net.Socket) {
  intake.serve(socket)
  if not tasks.is_canceled() {
    Log.line("the socket for reports has failed")
    tasks.quit(1)
  }
}

// The exit code is 2 for a bad option, 3 if the data is in use, 4 if it's damaged, and 1 for any
// other failure.
fn main() {
  system.private_file_modes()  // so that this machine's other users can't read what it saves
  options = cli.read<Options>("fleet-latency")
  if options.listen.port == 0 {
    fail cli.invalid("fleet-latency", "--listen needs a port other than 0, to use for UDP and TCP")
  }

  data: Path = options.data?.path() else "data"
  with saved_state.Store = database.open_in(data) {
    database.upkeep().run(() => serve(options.listen))
  }
}
