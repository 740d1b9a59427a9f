fn rank_of(text: Str, total: Int) -> Int? { nearest_rank(try parse(text), total) }

expect rank_of("0", 10) == 1
expect rank_of("10", 10) == 1
expect rank_of("10.000000000000001", 10) == 2
expect rank_of("50", 5) == 3
expect rank_of("100", 10) == 10
expect rank_of("100", Int.max_value()) == Int.max_value()

// In floating point, 0.07 * 100 is just over 7, and would be rounded up to 8.
expect rank_of("7", 100) == 7
expect rank_of("99.9", 1_000) == 999

test "a percentile is a number from 0 to 100, and is never rounded" {
  expect parse(each("", "p99", "NaN", "-1", "100.1", "1e30", "99.9999999999999999")) is none
}

test "a rank at either end of a bucket is found in that bucket" {
  var histogram = Histogram(8)
  histogram.add(5_000, 3)
  histogram.add(6_000, 2)
  expect [1, 2, 3, 4, 5].map(rank => Int(find_bucket(histogram, rank)))
    == [5_000, 5_000, 5_000, 6_000, 6_000]
}
