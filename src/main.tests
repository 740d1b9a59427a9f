// These tests run the real main on a simulated network, disk and clock.
import server/scenarios { udp_connect_to, write_bytes }
import ./senders { Sent, noon }

with scenarios

fn with_server(scenario: fn()) {
  scenarios.run(main, settings: ["--listen", "127.0.0.1:8090"], scenario)
}

// Returns the datagram that comes back, which is empty if none does.
fn send_datagram(socket: Str, bytes: [u8]) -> List<u8> {
  udp_connect_to(socket, 8090)
  write_bytes(socket, bytes, 1s).bytes()
}

// Returns the status that the report was acknowledged with.
fn report(sent: Sent, socket: Str = "host") -> u8? {
  reply = send_datagram(socket, sent.datagram())
  code = try reply.last()
  if reply == sent.acknowledgment(code) { code } else { none }
}

const saved: u8 = 0
const invalid: u8 = 2
const conflict: u8 = 3
const in_the_future: u8 = 5

test "a report is acknowledged, and a bad one is refused" {
  with_server(() => {
    expect report(Sent {}) == saved
    expect report(Sent { id: 2, scale: 9 }) == invalid
    expect report(Sent { scale: 1 }) == conflict
    expect report(Sent { minute: 60 * noon }) == in_the_future
  })
}

test "a datagram that isn't a report gets no reply" {
  with_server(() => {
    expect send_datagram("host", Sent {}.acknowledgment(saved)).is_empty()
    expect send_datagram("host", "FLH1").is_empty()
  })
}
