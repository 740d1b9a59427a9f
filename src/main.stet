// fleet-latency --listen HOST:PORT [--data DIR]
//
// Collects latency histograms from many hosts. README.md describes the protocol.
import cli
import net
import serving
import system
import tasks
import server/saved_state
import ./intake
import ./state { database }

data Options is cli.Cli {
  listen: net.Address,  // where hosts send their reports
  data: cli.File?,      // the folder that holds the histograms (data by default)
}

fn serve(options: Options) {
  _serving = serving.begin()
  socket = net.listen_udp(options.listen.host, options.listen.port)
  Console.line("listening on {options.listen}")
  tasks.cancel_when(() => intake.serve(socket), () => { _ = Signal.wait_for_term() })
}

// The exit code is 2 for a bad option, 3 if the data is in use, 4 if it's damaged, and 1 for any
// other failure.
fn main() {
  system.private_file_modes()  // so that this machine's other users can't read what it saves
  options = cli.read<Options>("fleet-latency")
  data: Path = options.data?.path() else "data"
  with saved_state.Store = database.open_in(data) { database.upkeep().run(() => serve(options)) }
}
