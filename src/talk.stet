// Handles one reader's connection.
import cores
import net
import server/listener
import ./budgets { Budget }
import ./costs
import ./replies
import ./requests { Rejection }
import ./state { View, database }

// This has room to name tens of thousands of hosts.
const max_line_size = 1 << 20

const busy = "ERR busy\n"

pub const options: listener.Options = listener.Options {
  request_read_timeout: 30s,
  shutdown_timeout: 4s,
  files_per_connection: 0,
  memory_per_connection: 128 << 10,  // A request or reply of up to 64 KB doesn't wait for memory.
}

pub fn handle_connection(edit connection: listener.Connection, budget: Budget) {
  loop {
    connection.mark_idle()  // A shutdown doesn't wait for a connection that is between requests.
    line = connection.read_line(max_line_size)
    reply = answer(edit connection, line, budget) catch Rejection(rejection) {
      connection.send("ERR {rejection.name}\n")

      // The client may be speaking some other protocol.
      if rejection is :unknown_command { return }
      continue
    }

    connection.send(reply)
  }
}

fn answer(edit connection: listener.Connection, line: [u8], budget: Budget) -> Text {
  // Large questions take turns, or they'd use up the memory between them. One that's waiting holds
  // only its line, since a parsed request is far larger, and a view keeps old rows alive.
  needed = costs.memory_needed(line, database.state())
  connection.reserve_memory(needed) catch listener.EndReason.full { return busy }
  request = requests.parse(line)

  // A long period takes a while to merge, and the hosts' reports mustn't wait for it.
  view = View { state: database.state(), budget, selection: request.selection }
  cores.compute(() => replies.answer(view, request.question)) else fail listener.EndReason.aborted
}

pub fn send_goodbye(socket: net.Conn, reason: listener.EndReason) {
  match reason {
    :full => _ = Net.write(socket, busy)
    :too_long => _ = Net.write(socket, "ERR too_long\n")
    :draining | :idle | :stopped(_) | :closed | :aborted => {}
  }
}
