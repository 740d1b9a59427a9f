// Parses a reader's request. README.md lists them.
import time
import ./percentiles { Percentile }
import ./reports { Minute, Name }
import ./series { StepSize }
import ./state { Selection }

pub type Question =
  | buckets
  | percentile(Percentile)
  | series(Percentile, StepSize)
  | tail(Percentile, max_hosts: Size)

pub data Request { question: Question, selection: Selection }

// A reader is told the case's name.
pub type Rejection =
  | unknown_command
  | missing_argument
  | bad_name
  | bad_time
  | bad_period
  | bad_percentile
  | bad_host_count
  | bad_step
  | too_many_steps

const max_steps = 10_080

// The longest command has six words before its hosts.
const words_through_first_host = 7

pub fn parse(line: [u8]) -> Request fails Rejection { parse_words(line.words().list()) }

// Leaves out all but the first few hosts, so that it needs little memory.
pub fn parse_start(line: [u8]) -> Request fails Rejection {
  var words = List<[u8]>()
  for word in line.words() {
    if words.size == words_through_first_host { break }
    words.push(word)
  }

  parse_words(words)
}

fn parse_words(words: [[u8]]) -> Request fails Rejection {
  match words {
    ["BUCKETS", ..] => Request { question: :buckets, selection: parse_selection(words[1..]) }
    ["PERCENTILE", percentile, ..] => Request {
      question: :percentile(parse_percentile(percentile)),
      selection: parse_selection(words[2..]),
    }
    ["SERIES", percentile, step, ..] => parse_series(percentile, step, words[3..])
    ["TAIL", percentile, max_hosts, ..] => Request {
      question: :tail(parse_percentile(percentile), parse_host_count(max_hosts)),
      selection: parse_selection(words[3..]),
    }
    ["PERCENTILE" | "SERIES" | "TAIL", ..] => fail :missing_argument
    else => fail :unknown_command
  }
}

fn parse_series(percentile: [u8], step: [u8], rest: [[u8]]) -> Request fails Rejection {
  (wanted, size) = (parse_percentile(percentile), parse_step_size(step))
  selection = parse_selection(rest)
  if series.step_count(selection, size) > max_steps { fail :too_many_steps }
  Request { question: :series(wanted, size), selection }
}

fn parse_step_size(word: [u8]) -> StepSize fails Rejection {
  minutes = word.to_int() else fail :bad_step
  StepSize.of(minutes) else fail :bad_step
}

fn parse_percentile(word: [u8]) -> Percentile fails Rejection {
  text = word.utf8() else fail :bad_percentile
  percentiles.parse(text) else fail :bad_percentile
}

fn parse_host_count(word: [u8]) -> Size fails Rejection {
  count = word.to_int() else fail :bad_host_count
  Size.of(count) else fail :bad_host_count
}

fn parse_selection(words: [[u8]]) -> Selection fails Rejection {
  [service, from, until, ..] = words else fail :missing_argument
  hosts = words[3..].map(host => parse_name(host))
  selection = Selection {
    service: parse_name(service),
    from: parse_minute(from),
    until: parse_minute(until),
    hosts: if hosts.is_empty() { :all } else { :only(Set.of(hosts)) },
  }

  if selection.until <= selection.from { fail :bad_period }
  selection
}

fn parse_name(word: [u8]) -> Name fails Rejection { reports.parse_name(word) else fail :bad_name }

// Rounding a time would answer for a period that the reader didn't ask about.
fn parse_minute(word: [u8]) -> Minute fails Rejection {
  moment = time.parse(word) else fail :bad_time
  minute = reports.minute_of(moment)
  if moment != Moment.from_seconds(minute * 60) or has_fraction(word) { fail :bad_time }
  minute
}

// This looks at the text, since parsing drops whatever is finer than a microsecond.
fn has_fraction(timestamp: [u8]) -> Bool {
  (_, after_point) = timestamp.cut('.')
  rest = after_point else return false
  rest.first_where(byte => byte != '0') is some(next) and next.is_digit()
}
