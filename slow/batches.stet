// Runs test/batches.stet's first check with two lighter crowds, which takes over a minute.
//
//     stet build && stet build slow/batches.stet --dev -o tmp/batches
//     (cd "$(mktemp -d)" && PORT=9000 PROGRAM="$OLDPWD/tmp/main" "$OLDPWD/tmp/batches")
import ../test/collector { given_port, noon_minute, start_server, stop_server }
import ../test/crowds { Crowd, add_shop_hosts, check_crowd }

fn main() {
  port = given_port()
  server = start_server(port, "batches", memory: "2G")
  add_shop_hosts(port)
  questions: List<Text> = ["PERCENTILE 99 shop {noon_minute} h1"]
  check_crowd(port, Crowd { readers: 200, questions, repeats: 10 }, "cart", 15_000)
  check_crowd(port, Crowd { readers: 50, questions, repeats: 100 }, "mail", 15_000)
  stop_server(server)
}
