// Scenes of the options and of stopping. The others are in scenes/, by subject.
import server/scenarios { checkpoint, send_sigterm, wait }
import ./scenes/collector { ask_on, restart, shop_hour, with_server }
import ./scenes/samples { check_fine_median, with_a_fine_minute }

with scenarios

test "--keep and --hourly-after each have to be a duration of more than 0" {
  with_server(() => {
    since = checkpoint()
    restart(["{each("--keep", "--hourly-after")}={each("0s", "-1h", "soon")}"])
    expect since.exit_codes().last() == 2
  })
}

test "--memory with no unit is refused, with an example, and coarsens nothing" {
  with_a_fine_minute(() => {
    for size in ["512", "536870912"] {
      since = checkpoint()
      restart(["--memory", size])
      wait(3s)
      expect since.exit_codes().last() == 2
      expect since.log_lines().any(line => line.contains("512M"))
    }

    for size in ["512M", "536870912B"] {
      restart(["--memory", size])
      check_fine_median()
    }
  })
}

// Each of these options throws data away, so a guess at its unit couldn't be undone.
test "no option takes a number without its unit, however it's written" {
  with_a_fine_minute(() => {
    option = each("--memory", "--keep", "--hourly-after")
    for number in ["1", "0512", "512 ", "512.", "512.0", "5e2", "129E6", "99999999999999"] {
      since = checkpoint()
      restart([option, number])
      wait(2s)
      expect since.exit_codes().last() == 2
    }

    restart([])
    check_fine_median()
  })
}

test "--memory takes a size with any unit" {
  with_a_fine_minute(() => {
    for size in ["1000000B", "1e6b", "900k", "512m", "512 MB", "0.5GiB", "64Mi"] {
      restart(["--memory", size])
      check_fine_median()
    }
  })
}

test "a shutdown doesn't wait for an idle reader" {
  with_server(() => {
    expect ask_on("reader", "BUCKETS {shop_hour}") == "EMPTY\n"
    since = checkpoint()
    send_sigterm()
    expect since.exit_codes() == [0] and checkpoint().at - since.at < 1_000
  })
}
