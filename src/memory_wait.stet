// Waits for memory on behalf of a reader that may have finished sending.
//
// The listener gives up its wait when the peer closes its sending side, as if it had left. Only a
// write can tell those apart, so the close is hidden from that wait. Every reader then has a place
// in the same line. One that asked again at intervals would lose each turn to those that are in it.
import net
import tasks
import server/listener

pub fn reserve_memory(edit connection: listener.Connection, bytes: Int) {
  with Net = CloseHider {} { connection.reserve_memory(bytes) }
}

type CloseHider {}

CloseHider is Net {
  fn wait_for_close(self, _socket: net.Conn) -> Net.wait_for_close {
    if tasks.sleep(forever) is :canceled { :canceled } else { :timed_out }
  }

  forward listen,
    listen_as,
    accept,
    connect,
    connect_public,
    read,
    write,
    write_pieces,
    write_counted,
    read_some,
    peek,
    write_some,
    wait_for_any,
    bytes_written,
    unacked_bytes,
    peer_key,
    cancel_on_close,
    shutdown,
    cancel_holder,
    close,
    reset_on_close,
    is_open,
    keep_open,
    attach_to_task
}
