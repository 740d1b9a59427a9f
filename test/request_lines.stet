// Checks what the built server takes as a line, up to the end of a reader's input. A scene can't
// close just a reader's sending side.
import net
import ./collector { Report, given_port, noon_minute, open_socket, save, start_server, stop_server }

const question = "PERCENTILE 100 shop {noon_minute} web-1"
const reply = "OK count=3 hosts=1 scale=8 rank=3 low_ns=11360318 high_ns=11391120\n"
const unknown = "ERR unknown_command\n"

// Checks all that comes back, until the server closes the connection.
fn check_exchange(port: net.Port, sent: Str, expected: Str) {
  connection = net.connect("127.0.0.1", port)
  connection.add(sent)
  Net.shutdown(connection)
  var received = List<u8>()
  while connection.next() is some(piece) { received.extend(piece) }
  if received != expected { panic("sent {sent}, and got {received.utf8_lossy()}") }
}

fn main() {
  port = given_port()
  server = start_server(port, "lines")
  socket = open_socket(port)
  save(socket, Report { host: "web-1", count: 3 })
  save(socket, Report { host: "Web-1", first_index: 6_100 })

  check_exchange(port, "{question}\r\n", reply)
  check_exchange(port, "  {question.replace(" ", " \t")}  \n", reply)
  check_exchange(port, "{question}\n{question}", reply)
  check_exchange(port, "{question}\n\n{question}\n", "{reply}{unknown}")
  check_exchange(port, "{question.lower_ascii()}\n", unknown)
  stop_server(server)
}
