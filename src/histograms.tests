// Each bucket is its index at this scale, and its count.
fn histogram(scale: Scale, buckets: [(Int, Int)]) -> Histogram {
  var made = Histogram(scale)
  for (index, count) in buckets { made.add(index << (8 - scale), count) }
  made
}

test "histograms of one scale are merged bucket by bucket" {
  var merged = histogram(3, [(160, 2), (165, 1)])
  merged.merge(histogram(3, [(150, 4), (165, 3)]))
  expect merged == histogram(3, [(150, 4), (160, 2), (165, 4)])
  expect merged.total == 10
}

test "neighbors are combined when the scales differ, whichever comes first" {
  fine = histogram(3, [(160, 2), (163, 1), (164, 5)])
  coarse = histogram(1, [(40, 10)])
  (first, second) = each((fine, coarse), (coarse, fine))
  var merged = first
  merged.merge(second)
  expect merged == histogram(1, [(40, 13), (41, 5)])
}

test "shrinking stops at the first scale that fits" {
  full = histogram(3, List.filled_by(64, i => (160 + i, 1)))
  (limit, scale) = each((64, 3), (63, 2), (32, 2), (31, 1), (16, 1))
  var shrunk = full
  shrunk.shrink(limit)
  expect shrunk.scale == scale and shrunk.total == 64
}

test "a histogram with every bucket in use can be shrunk to the smallest limit" {
  var widest = histogram(8, List.filled_by(12_288, i => (i, 1)))
  widest.shrink(min_bucket_limit)
  expect widest == histogram(-2, List.filled_by(12, i => (i, 1_024)))
}
