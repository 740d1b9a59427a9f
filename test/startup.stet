// Starts the built server in ways that it has to refuse.
import io
import net
import ./collector {
  Report, failed_start, given_port, noon_minute, open_socket, read_reply, save, send_request,
  start_server, stop_server,
}

fn check_bad_options(port: net.Port) {
  codes = [
    failed_start(0, "refused"),
    failed_start(port, "refused", memory: "128M", options: ["--memory", "33M"]),
  ]

  if codes != [2, 2] { panic("bad options got the exit codes {codes}") }
  if io.exists("refused") { panic("a server with a bad option made its data folder") }
}

fn check_data_in_use(port: net.Port) {
  server = start_server(port, "shared")
  save(open_socket(port), Report {})
  code = failed_start(net.Port(Int(port) + 1), "shared")
  if code != 3 {
    panic("a second server on the same data got the exit code {code}")
  }

  reply = read_reply(send_request(port, "PERCENTILE 50 shop {noon_minute}"))
  if reply != "OK count=1 hosts=1 scale=8 rank=1 low_ns=11360318 high_ns=11391120" {
    panic("the first server then answered {reply}")
  }

  stop_server(server)
}

fn main() {
  port = given_port()
  check_bad_options(port)
  check_data_in_use(port)
}
