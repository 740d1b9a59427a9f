expect bounds(20 * 256, 0) == Bounds { low: 1_048_576, high: 2_097_152 }
expect bounds(20 * 256, 1) == Bounds { low: 1_048_576, high: 1_482_911 }
expect bounds(0, -2) == Bounds { low: 0, high: 16 }
expect bounds(11 * 1024, -2) == Bounds { low: 1 << 44, high: 1 << 48 }

test "each scale's buckets are twice as wide as the next one's" {
  expect width(finest) == 1
  for scale in coarsest..finest { expect width(scale) == 2 * width(scale + 1) }
}

// Compares n with 2^(position / 256) exactly, by raising both to the power of 256.
fn compare_with_edge(n: Int, position: Int) -> Int {
  Nat.from_u64(u64(n)).pow(256).compare(Nat.from_u64(1).shl(position))
}

test "every edge is rounded outward, by less than a nanosecond" {
  for position in 0..position_count {
    Bounds { low, high } = bounds(position, finest)
    expect compare_with_edge(high, position + 1) >= 0
    expect compare_with_edge(high - 1, position + 1) < 0
    if position == 0 { continue }
    expect compare_with_edge(low, position) <= 0
    expect compare_with_edge(low + 1, position) > 0
  }
}

test "every bucket's bounds run from its first position's to its last one's" {
  scale = each(coarsest..finest)
  for index in 0..position_count / width(scale) {
    start = index * width(scale)
    last = start + width(scale) - 1
    expect bounds(start, scale)
      == Bounds { low: bounds(start, finest).low, high: bounds(last, finest).high }
  }
}
