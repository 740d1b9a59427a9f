// fleet-latency --listen HOST:PORT [--data DIR] [--memory SIZE] [--keep DURATION]
//   [--hourly-after DURATION]
//
// Collects latency histograms from many hosts. README.md describes the protocol.
import cli
import net
import runtime
import settings
import system
import tasks
import server/listener
import server/saved_state
import ./aging { Retention }
import ./budgets { Budget }
import ./config { Config }
import ./intake
import ./state { database }
import ./talk
import ./upkeep

// This is for a system that doesn't say how much memory it has.
const assumed_memory_limit = 4 << 30

data Options is cli.Cli {
  listen: net.Address,  // where hosts report over UDP, and readers ask over TCP
  data: cli.File?,  // the folder that holds the histograms (data by default)
  memory: Text?,  // how much the histograms may use, such as 512M (at most a quarter of the limit)
  keep: Duration?,  // how long to keep a minute after it ends, such as 168h (forever by default)
  hourly_after: Duration?,  // how long after an hour ends to roll its minutes up (never by default)
}

// The store can take twice a row's size to hold it, and should stay under half of the limit.
fn memory_budget(requested: Text?) -> Budget {
  most = (runtime.read(:memory_limit) else assumed_memory_limit) / 4
  size = requested else return Budget { bytes: most }

  // The parser would take a bare number as bytes, and so little memory coarsens every row for good.
  if not (size.bytes.last() is some(last) and last.is_letter()) {
    fail cli.invalid("fleet-latency", "--memory has to be a size with a unit, such as 512M")
  }

  if settings.SizeBase.binary.parse_size(size) is some(bytes) and 0 < bytes <= most {
    return Budget { bytes }
  }

  fail cli.invalid("fleet-latency", "--memory has to be a size from 1 to {most} bytes")
}

fn check_positive(option: Str, value: Duration?) {
  if value is some(duration) and duration <= 0s {
    fail cli.invalid("fleet-latency", "{option} has to be more than 0")
  }
}

fn serve(address: net.Address, config: Config) {
  socket = net.listen_udp(address.host, address.port)
  has_listened = listener.serve(
    address.host,
    address.port,
    talk.options,
    port => Console.line("listening on {address.line_with_port(port)}"),
    connection => talk.handle_connection(edit connection, config),
    talk.send_goodbye,
    background: () => {
      _ = tasks.all(() => receive_reports(socket, config), () => upkeep.run(config))
    },
  )
  if not has_listened { tasks.quit(1) }
}

fn receive_reports(socket: net.Socket, config: Config) {
  intake.serve(socket, config)
  if not tasks.is_canceled() {
    Log.line("the socket for reports has failed")
    tasks.quit(1)
  }
}

// The exit code is 2 for a bad option, 3 if the data is in use, 4 if it's damaged, and 1 for any
// other failure.
fn main() {
  system.private_file_modes()  // so that this machine's other users can't read what it saves
  options = cli.read<Options>("fleet-latency")
  if options.listen.port == 0 {
    fail cli.invalid("fleet-latency", "--listen needs a port other than 0, to use for UDP and TCP")
  }

  check_positive("--keep", options.keep)
  check_positive("--hourly-after", options.hourly_after)
  config = Config {
    budget: memory_budget(options.memory),
    retention: Retention { keep: options.keep, hourly_after: options.hourly_after },
  }

  data: Path = options.data?.path() else "data"
  with saved_state.Store = database.open_in(data) {
    database.upkeep().run(() => serve(options.listen, config))
  }
}
