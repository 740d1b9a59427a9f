// Handles one reader's connection.
import cores
import net
import tasks
import server/listener
import server/slots
import ./config { Config }
import ./costs
import ./intake
import ./memory_wait
import ./replies
import ./requests { Rejection, Request }
import ./state { View, database }

// This has room to name tens of thousands of hosts.
const max_line_size = 1 << 20

// A line of up to this size fits in `memory_per_connection`.
const short_line_size = 32 << 10

// This leaves some of `request_read_timeout` for reading the line.
const long_line_wait = 20s

// Few rows can be replaced in this time.
const quick_time = 20ms

// They share one core, so more wouldn't be faster. An address may have one of these.
const max_slow_questions = 2
const slow_wait = 60s

const busy = "ERR busy\n"

pub const options: listener.Options = listener.Options {
  request_read_timeout: 30s,
  shutdown_timeout: 4s,
  files_per_connection: 0,
  memory_per_connection: 128 << 10,  // A request or reply of up to 64 KB doesn't wait for memory.
}

pub fn handle_connection(edit connection: listener.Connection, config: Config) {
  // A reader that has closed its sending side may still be reading, so no wait may end for that.
  claim never uses Net.wait_for_close except [memory_wait.reserve_memory]
  claim never uses Net.cancel_on_close

  loop {
    connection.flush()      // or a reply would wait for the questions that were sent after its own
    connection.mark_idle()  // A shutdown doesn't wait for a connection that is between requests.
    reply = read_and_answer(edit connection, config) catch Rejection(rejection) {
      connection.send("ERR {rejection.name}\n")

      // The client may be speaking some other protocol.
      if rejection is :unknown_command { return }
      continue
    }

    connection.send(reply)
  }
}

fn read_and_answer(edit connection: listener.Connection, config: Config) -> Text {
  line = connection.read_line(short_line_size) catch listener.EndReason.too_long {
    return answer_long_line(edit connection, config)
  }

  answer(edit connection, line, config)
}

// Only so many long lines are read at once, or they'd hold the memory that they were all waiting
// for. They may fill an eighth of the budget, and one address may have half of them.
fn answer_long_line(edit connection: listener.Connection, config: Config) -> Text {
  max_lines = max(config.budget.bytes / 8 / max_line_size, 2)
  reply = slots.run_when_free("long lines", () => max_lines, long_line_wait, max_lines / 2, () => {
    line = connection.read_line(max_line_size)
    answer(edit connection, line, config)
  })

  reply else fail listener.EndReason.full
}

// A question waits for the reports, then for memory, and then for a turn if it proves to be slow.
fn answer(edit connection: listener.Connection, line: [u8], config: Config) -> Text {
  give_way_to_reports()
  if not wait_for_memory(edit connection, line) { return busy }
  work_out_quickly(line, config) else work_out_in_turn(line, config) else busy
}

// The intake gets only about one datagram for each round of the tasks that are ready to run, and a
// reader whose next question has arrived is always ready. So readers stand in line, where they
// aren't, and the one at its head lets the waiting reports go first.
fn give_way_to_reports() {
  slots.run_when_free("questions", () => 1, forever, none, intake.wait_to_catch_up)
    else fail listener.EndReason.aborted
}

// Large questions take turns, or they'd use up the memory between them. One that's waiting holds
// only its line, since a parsed request is far larger, and a view keeps old rows alive. Returns
// false if the wait ran out.
fn wait_for_memory(edit connection: listener.Connection, line: [u8]) -> Bool {
  needed = costs.memory_needed(line, database.state())
  memory_wait.reserve_memory(edit connection, needed) catch listener.EndReason.full { return false }
  true
}

// A view keeps alive every row that's replaced while it's read, which may be all of them. So a
// question that isn't done in a moment lets go of its view, and this returns none.
fn work_out_quickly(line: [u8], config: Config) -> Text? {
  tasks.limit_waits(quick_time, () => work_out(line, config))
}

// Starts again with a new view, once the question has a turn. Returns none if it doesn't get one.
fn work_out_in_turn(line: [u8], config: Config) -> Text? {
  slots.run_when_free("slow questions", () => max_slow_questions, slow_wait, 1, () => {
    work_out(line, config) else fail listener.EndReason.aborted
  })
}

// Returns none if it's canceled or out of time.
fn work_out(line: [u8], config: Config) -> Text? {
  // Reports mustn't wait while a long line is parsed, or a long period is merged.
  aging = config.aging_now()
  snapshot = database.state()
  cores.compute(() => {
    Request { question, selection } = requests.parse(line)
    replies.answer(View(snapshot, config.budget, selection, aging), question)
  })
}

pub fn send_goodbye(socket: net.Conn, reason: listener.EndReason) {
  match reason {
    :full => _ = Net.write(socket, busy)
    :too_long => _ = Net.write(socket, "ERR too_long\n")
    :draining | :idle | :stopped(_) | :closed | :aborted => {}
  }
}
