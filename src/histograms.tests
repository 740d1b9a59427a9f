// Each bucket is its index at this scale, and its count.
fn histogram(scale: Scale, buckets: [(Int, Int)]) -> Histogram {
  var made = Histogram(scale)
  for (index, count) in buckets { made.add(index << (8 - scale), count) }
  made
}

test "histograms of one scale are merged bucket by bucket" {
  var merged = histogram(3, [(160, 2), (165, 1)])
  merged.merge(histogram(3, [(150, 4), (165, 3)]))
  expect merged == histogram(3, [(150, 4), (160, 2), (165, 4)])
  expect merged.total == 10
}

test "neighbors are combined when the scales differ, whichever comes first" {
  fine = histogram(3, [(160, 2), (163, 1), (164, 5)])
  coarse = histogram(1, [(40, 10)])
  (first, second) = each((fine, coarse), (coarse, fine))
  var merged = first
  merged.merge(second)
  expect merged == histogram(1, [(40, 13), (41, 5)])
}
