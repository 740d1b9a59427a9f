// Runs the built server with readers that send many questions at a time, since work takes no time
// in a scene.
import settings
import ./collector { start_server, stop_server }
import ./crowds { Crowd, add_shop_hosts, check_crowd, minute }

const small = "PERCENTILE 99 shop {minute} h1"

fn main() {
  port = settings.port("PORT") else panic("PORT isn't set")
  server = start_server(port, "batches", memory: "2G")
  add_shop_hosts(port)
  check_crowd(port, Crowd { readers: 200, questions: [small], repeats: 100 }, "cart", 15_000)
  stop_server(server)
}
