fn period(from: Minute, until: Minute) -> Selection {
  Selection { service: "shop", from, until, hosts: :all }
}

fn ends(from: Minute, until: Minute, size: StepSize) -> List<(Minute, Minute)> {
  steps(period(from, until), size).map(step => (step.from, step.until))
}

expect ends(1, 9, 4) == [(1, 5), (5, 9)]
expect ends(0, 5, 3) == [(0, 3), (3, 5)]
expect ends(0, 8, 10_080) == [(0, 8)]
expect ends(-3, 2, 2) == [(-3, -1), (-1, 1), (1, 2)]

test "the steps can be counted without listing them" {
  from = each(-7, 0, 7)
  selection = period(from, from + each(1..=12))
  size = StepSize(each(1..=5))
  expect step_count(selection, size) == steps(selection, size).size
}
