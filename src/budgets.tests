const budget = Budget { bytes: 1_000 + 10 * 64 * 16 }

expect budget.share(Usage { rows: 10, fixed_bytes: 1_000 }) == 64
expect budget.share(Usage { rows: 10, fixed_bytes: 1_001 }) == 32
expect budget.share(Usage { rows: 11, fixed_bytes: 1_000 }) == 32
expect budget.share(Usage { rows: 10, fixed_bytes: 1_000_000 }) == 16
expect budget.has_room_for(Usage { rows: 40, fixed_bytes: 1_000 })
expect not budget.has_room_for(Usage { rows: 40, fixed_bytes: 1_001 })

test "the shares fit in the budget, and another row never raises them" (
  bytes: u32,
  rows: u16,
  fixed_bytes: u16,
) {
  any_budget = Budget { bytes }
  var usage = Usage { rows, fixed_bytes }
  share = any_budget.share(usage)
  if any_budget.has_room_for(usage) { expect Int(fixed_bytes) + Int(rows) * share * 16 <= bytes }
  usage.add_row(2)
  expect any_budget.share(usage) <= share
}
