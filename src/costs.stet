// Estimates the memory that a reader's request needs, before any of it is used.
import ./budgets
import ./requests { Rejection, Request }
import ./scales
import ./series
import ./state { State }

const longest_name = 255

// Parsing keeps each word in two lists and a set.
const bytes_per_word = 128

// A bucket is in the merged histogram, in a line, and in the reply.
const bytes_per_listed_bucket = 200

// A step is in the list of steps, in a point, in a line of up to 200 bytes, and in the reply.
const bytes_per_step = 800

pub fn memory_needed(line: [u8], state: State) -> Int fails Rejection {
  Request { question, selection } = requests.parse_start(line)
  words = line.words().count()
  most_hosts = if selection.hosts is :all { state.count_rows(selection) } else { words }
  row_bytes = min(most_hosts * budgets.row_bytes(longest_name), state.usage.fixed_bytes)

  // Every question keeps each host's name, to count them. TAIL also has its bounds and its line.
  answering = match question {
    :percentile(_) => row_bytes / 2
    :buckets => row_bytes / 2 + scales.position_count * bytes_per_listed_bucket
    :series(_, size) => {
      copied_hosts = words * bytes_per_word / 2 + line.size  // for the view that the steps share
      row_bytes / 2 + copied_hosts + series.step_count(selection, size) * bytes_per_step
    }
    :tail(_, _) => 2 * row_bytes
  }

  words * bytes_per_word + 2 * line.size + answering
}
