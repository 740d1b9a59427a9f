// What a host does, written from README.md for the other tests to use.
import ./aging { Aging }
import ./reports { Report }

// 2020-01-06T12:00Z, which is in the past for the simulated clock.
pub const noon = 26_305_200

// A collector without `--keep`, whose clock is at that time.
pub const at_noon = Aging { now: Moment.from_seconds(noon * 60) }

// Each bucket is its index and its count.
pub data Sent {
  service: Text = "shop",
  host: Text = "web-1",
  minute: Int = noon,
  id: u64 = 1,
  scale: Int = 0,
  buckets: List<(Int, Int)> = [(20, 1)],
}

fn Sent.header(self) -> List<u8> {
  var bytes = List<u8>()
  bytes.put_be32(u32(@minute))
  bytes.put_be64(@id)
  for name in [@service, @host] {
    bytes.push(u8(name.size))
    bytes.extend(name)
  }

  bytes
}

pub fn Sent.datagram(self) -> List<u8> {
  var bytes = concat(["FLH1", @header(), [u8.wrap(@scale)]])
  bytes.put_be16(u16(@buckets.size))
  for (index, count) in @buckets {
    bytes.put_be16(u16(index))
    bytes.put_be32(u32(count))
  }

  bytes
}

pub fn Sent.acknowledgment(self, code: u8) -> List<u8> { concat(["FLA1", @header(), [code]]) }

pub fn Sent.parsed(self) -> Report {
  datagram = @datagram()
  reports.open_envelope(datagram)?.report() else panic("the test's report is invalid")
}
