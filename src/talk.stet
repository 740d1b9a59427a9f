// Handles one reader's connection.
import cores
import net
import server/listener
import ./budgets { Budget }
import ./replies
import ./requests
import ./state { View, database }

// This has room to name tens of thousands of hosts.
const max_line_size = 1 << 20

pub const options: listener.Options = listener.Options {
  request_read_timeout: 30s,
  shutdown_timeout: 4s,
  files_per_connection: 0,
}

pub fn handle_connection(edit connection: listener.Connection, budget: Budget) {
  loop {
    connection.mark_idle()  // A shutdown doesn't wait for a connection that is between requests.
    line = connection.read_line(max_line_size)
    request = requests.parse(line) catch rejection {
      connection.send("ERR {rejection.name}\n")

      // The client may be speaking some other protocol.
      if rejection is :unknown_command { return }
      continue
    }

    // A long period takes a while to merge, and the hosts' reports mustn't wait for it.
    view = View { state: database.state(), budget, selection: request.selection }
    reply = cores.compute(() => replies.answer(view, request.question))
      else fail listener.EndReason.aborted
    connection.send(reply)
  }
}

pub fn send_goodbye(socket: net.Conn, reason: listener.EndReason) {
  match reason {
    :full => _ = Net.write(socket, "ERR busy\n")
    :too_long => _ = Net.write(socket, "ERR too_long\n")
    :draining | :idle | :stopped(_) | :closed | :aborted => {}
  }
}
