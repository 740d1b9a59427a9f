import ./histograms { Bucket }
import ./senders { Sent }

fn parse(datagram: [u8]) -> Report? { (try open_envelope(datagram)).report() }

test "a report is read field by field" {
  datagram = concat([
    "FLH1",
    [0, 0, 1, 2],
    [0, 0, 0, 0, 0, 0, 0, 7],
    [2, 'd', 'b'],
    [1, 'h'],
    [0xff, 0, 3],
    [0, 4, 0, 0, 1, 0],
    [0, 5, 0, 0, 0, 0],
    [0, 23, 0xff, 0xff, 0xff, 0xff],
  ])
  report = parse(datagram) else panic("it's valid")
  expect report.service == "db" and report.host == "h" and report.minute == 258
  expect report.receipt.id == 7
  expect report.histogram.scale == -1
  expect report.histogram.buckets
    == [Bucket { start: 4 * 512, count: 256 }, Bucket { start: 23 * 512, count: 0xffff_ffff }]
}

test "a report with any bad part is invalid" {
  sent = each(
    Sent { service: "" },
    Sent { host: "two words" },
    Sent { host: "line\nbreak" },
    Sent { host: "café" },
    Sent { scale: 9 },
    Sent { scale: -3, buckets: [(0, 1)] },
    Sent { buckets: [(48, 1)] },
    Sent { scale: 8, buckets: [(12_288, 1)] },
    Sent { buckets: [(21, 1), (20, 1)] },
    Sent { buckets: [(20, 1), (20, 1)] },
  )
  expect open_envelope(sent.datagram()) is not none
  expect parse(sent.datagram()) is none
}

test "a report that's cut short or too long is never read" {
  datagram = Sent { buckets: [(20, 1), (21, 1)] }.datagram()
  for size in 0..datagram.size { expect parse(datagram[..size]) is none }
  expect parse(datagram + [0]) is none
}

test "no bytes make the parser panic" (header: [u8], body: [u8]) {
  _ = parse(concat(["FLH1", header]))
  _ = parse_histogram(body) catch _ { none }
}
