// Runs the built server with readers that send many questions at a time, since work takes no time
// in a scene.
import ./collector { given_port, noon_minute, start_server, stop_server }
import ./crowds { Crowd, add_shop_hosts, check_crowd }

const small = "PERCENTILE 99 shop {noon_minute} h1"

fn naming(hosts: Size) -> Text {
  "BUCKETS shop {noon_minute} h1 " + List.filled_by(hosts, host => "x{host}").join(" ")
}

// The reply to each is different, so a reader can tell if any are out of order.
const every_kind: List<Text> = [
  small,
  "PERCENTILE 101 shop {noon_minute}",
  "BUCKETS shop {noon_minute} h2",
  "TAIL 99 2 shop {noon_minute} h1 h2 h3",
  "SERIES 50 1 shop {noon_minute} h4",
  "BUCKETS mail {noon_minute}",
  "TAIL",
]

// These differ in where the collector's time goes, and in how long it could go without waiting.
fn crowds() -> List<Crowd> {
  [
    Crowd { readers: 200, questions: [small], repeats: 10 },
    Crowd { readers: 200, questions: every_kind, repeats: 30 },
    Crowd { readers: 200, questions: ["TAIL", "BUCKETS shop"], repeats: 500 },
    Crowd { readers: 200, questions: [naming(5_000)], repeats: 5 },
    Crowd { readers: 20, questions: [naming(130_000), small], repeats: 2 },
  ]
}

fn main() {
  port = given_port()
  server = start_server(port, "batches", memory: "2G")
  add_shop_hosts(port)
  check_crowd(port, Crowd { readers: 200, questions: [small], repeats: 100 }, "cart", 15_000)

  // The socket's buffer holds fewer than half of these reports.
  for at, crowd in crowds() { check_crowd(port, crowd, "crowd-{at}", 2_000) }
  stop_server(server)
}
