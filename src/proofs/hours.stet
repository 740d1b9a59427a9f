// The lemmas behind `State.roll_up_rows`.
part of state

proof fn same_rows_same_histograms(a: State, b: State, first: RowKey, until: Int) {
  require every minute: Minute {
    if first.1 <= minute < until {
      identical(a.rows.row((first.0, minute, first.2)), b.rows.row((first.0, minute, first.2)))
    }
  }

  decreases max(until - first.1, 0)

  claim a.histograms_from(first, until) == b.histograms_from(first, until)

  if until > first.1 { same_rows_same_histograms(a, b, first, until - 1) }
}

spec fn State.hour_covers(self, key: RowKey, minute: Row) -> Bool {
  hour_start(key.1) >= Int.min_value()
    and @rows.row((key.0, hour_start(key.1), key.2)) is some(hour)
    and hour.is_hour()
    and hour.histogram.covers(minute.histogram)
}

// Whether the row has become its host's hour, or has gone into that.
spec fn State.has_moved_to_hour(self, before: State, key: RowKey) -> Bool {
  later = @rows.row(key) else {
    earlier = before.rows.row(key) else return true
    return @hour_covers(key, earlier)
  }

  later.is_hour()
    and key.1 % 60 == 0
    and @is_closed_by_mark(key.1)
    and if before.rows.row(key) is some(earlier) {
      later.histogram.covers(earlier.histogram)
    } else {
      true
    }
}
