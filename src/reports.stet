// The datagrams that hosts send, and the acknowledgments that they get. README.md has the layout.
import cursor
import xxh
import ./histograms { Histogram }
import ./scales { Position, Scale }

const report_magic = "FLH1"
const ack_magic = "FLA1"

// A service or a host. It has no spaces, so that it's one word of a reader's request.
pub type Name = Text where 1 <= it.size <= 255 and it.bytes.all(byte => '!' <= byte <= '~')

// Whole minutes since the start of 1970, in UTC.
pub type Minute = Int

pub fn minute_of(time: Moment) -> Minute { time.seconds().floor_div(60) }

// An hour is known by its first minute.
pub type Hour = Int where it % 60 == 0

pub spec fn hour_start(minute: Int) -> Int { minute.floor_div(60) * 60 }

pub fn hour_of(minute: Minute) -> Hour {
  claim result == hour_start(minute)

  minute - minute.floor_mod(60)
}

// Tells a report from the others for the same service, minute and host. The digest shows whether an
// id that's seen again is a repeat, or a host's mistake.
pub data Receipt { id: u64, digest: u64 }

pub data Report {
  service: Name,
  host: Name,
  minute: Minute,
  receipt: Receipt,
  histogram: Histogram,
}

pub table Status | code: u8 {
  saved          | 0
  try_again      | 1
  invalid        | 2
  conflict       | 3
  over_quota     | 4
  in_the_future  | 5
  full           | 6
  expired        | 7
  closed         | 8
}

// A datagram whose header says which report it is. The rest hasn't been checked yet.
pub type Envelope { header: [u8], minute: u32, id: u64, service: [u8], host: [u8], body: [u8] }

pub fn parse_name(bytes: [u8]) -> Name? { Name.of(try bytes.utf8()) }

// Returns none for a datagram that isn't a report.
pub fn open_envelope(datagram: [u8]) -> Envelope? {
  contents = try datagram.strip_prefix(report_magic)
  var input = cursor.new(contents)
  {
    minute = input.be32()
    id = input.be64()
    service = input.bytes(input.u8())
    host = input.bytes(input.u8())
    Envelope { header: contents[..input.position()], minute, id, service, host, body: input.rest }
  } catch _ {
    none
  }
}

// Returns none if any part is invalid, so that a report is never partly counted.
pub fn Envelope.report(self) -> Report? {
  Report {
    service: try parse_name(@service),
    host: try parse_name(@host),
    minute: @minute,
    receipt: Receipt { id: @id, digest: xxh.xxh64(@body) },
    histogram: try (parse_histogram(@body) catch _ { none }),
  }
}

fn parse_histogram(body: [u8]) -> Histogram? {
  var input = cursor.new(body)
  scale = try Scale.of(i8.wrap(input.u8()))
  bucket_count = input.be16()
  var histogram = Histogram(scale), lowest_index = 0
  for _ in 0..bucket_count {
    index = Int(input.be16())
    count = input.be32()
    if index < lowest_index { return none }
    lowest_index = index + 1
    start = try Position.of(index * scales.width(scale))
    if count > 0 { histogram.add(start, count) }
  }

  if input.is_at_end() { histogram } else { none }
}

// It repeats the whole header, so that a late one can't be taken for another report's. It's shorter
// than any valid report, so a forged sender's address gains an attacker almost nothing.
pub fn Envelope.acknowledgment(self, status: Status) -> List<u8> {
  concat([ack_magic, @header, [status.code]])
}
