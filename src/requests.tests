import ./senders { noon }

const period = "2020-01-06T12:00:00Z 2020-01-06T13:00:00Z"

test "a selection has a service, a period and any hosts" {
  all = Selection { service: "shop", from: noon, until: noon + 60, hosts: :all }
  expect parse("BUCKETS shop {period}").selection == all
  expect parse("BUCKETS shop 2020-01-06T13:00:00+01:00 2020-01-06T13:00:00Z").selection == all
  expect parse("BUCKETS shop {period} b a b").selection.hosts == :only(Set.of<Name>(["a", "b"]))
}

expect parse("") fails :unknown_command
expect parse("GET / HTTP/1.1") fails :unknown_command
expect parse("BUCKETS shop 2020-01-06T12:00:00Z") fails :missing_argument
expect parse("PERCENTILE") fails :missing_argument
expect parse("PERCENTILE 101 shop {period}") fails :bad_percentile
expect parse("TAIL 99") fails :missing_argument
expect parse("TAIL 99 shop {period}") fails :bad_host_count
expect parse("TAIL 99 -1 shop {period}") fails :bad_host_count
expect parse("BUCKETS café {period}") fails :bad_name
expect parse("BUCKETS shop {period} {"h".repeat(256)}") fails :bad_name
expect parse("BUCKETS shop noon 2020-01-06T13:00:00Z") fails :bad_time
expect parse("BUCKETS shop 2020-01-06T12:00:30Z 2020-01-06T13:00:00Z") fails :bad_time
expect parse("BUCKETS shop 2020-01-06T12:00:00.5Z 2020-01-06T13:00:00Z") fails :bad_time
expect parse("BUCKETS shop 2020-01-06T12:00:00.0000001Z 2020-01-06T13:00:00Z") fails :bad_time
expect parse("BUCKETS shop 2020-01-06T12:00:00Z 2020-01-06T12:00:00Z") fails :bad_period
expect parse("BUCKETS shop 2020-01-06T13:00:00Z 2020-01-06T12:00:00Z") fails :bad_period

expect parse("SERIES") fails :missing_argument
expect parse("SERIES 99 1 shop") fails :missing_argument
expect parse("SERIES 99 shop {period}") fails :bad_step
expect parse("SERIES 99 9223372036854775808 shop {period}") fails :bad_step
expect parse("SERIES 99 +5 shop {period}") == parse("SERIES 99 05 shop {period}")

test "a series may have 10,080 steps, and a short last one counts" {
  step = each(1, 7, 10_080)
  from = Moment.from_seconds(noon * 60)
  until = from + 1m * step * 10_080
  expect parse("SERIES 99 {step} shop {from} {until}").question is :series(_, size) and size == step
  expect parse("SERIES 99 {step} shop {from} {until + 1m}") fails :too_many_steps
}

test "a time's fraction may be of any length, but has to be zero" {
  zeros = "0".repeat(each(0..13))
  (digit, zone) = (each(0..10), each("Z", "+00:00", "-01:30"))
  time = "2020-01-06T12:00:00.{zeros}{digit}0{zone}"
  line =
    each("BUCKETS shop {time} 2021-01-01T00:00:00Z", "BUCKETS shop 2020-01-01T00:00:00Z {time}")
  if digit == 0 {
    expect parse(line) == parse(line.replace(".{zeros}00", ""))
  } else {
    expect parse(line) fails :bad_time
  }
}

test "the widest period is accepted" {
  selection = parse("BUCKETS shop 0000-01-01T00:00:00Z 9999-12-31T23:59:00Z").selection
  expect selection.from < 0 and selection.until > 4_000_000_000
}

test "the start of a request says whether it names any hosts" {
  command = each("BUCKETS", "PERCENTILE 50", "SERIES 50 5", "TAIL 50 10")
  line = "{command}   shop 2020-01-06T12:00:00Z 2020-01-06T13:00:00Z"
  expect parse_start(line) == parse(line)
  expect parse_start("{line} a b c d e").selection.hosts is :only(names) and names.size <= 3
}
