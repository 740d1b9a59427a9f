// Rolls each host's minutes of a closed hour up into one row.
//
// That row has the key of the hour's first minute, so a period that cuts no closed hour finds the
// same observations either way. It has no receipts, since a closed hour takes no reports.
part of state

fn Row.is_hour(self) -> Bool { @receipts.is_empty() }

// Returns whether any of this minute's rows may have been rolled up.
fn State.is_closed_by_mark(self, minute: Minute) -> Bool {
  // The rules and the code both call this, so only this claim would notice a mistake in it.
  claim if @closed_mark is some(first) { result == (minute < first) } else { not result }

  @closed_mark is some(first) and minute < first
}

pub spec fn State.is_closed(self, minute: Minute, aging: Aging) -> Bool {
  aging.is_closed_by_clock(minute) or (@closed_mark is some(first) and minute < first)
}

// Returns the start of the first hour that isn't closed, or none if none is.
pub fn State.open_from(self, aging: Aging) -> Minute? {
  claim every minute: Minute {
    (result is some(first) and minute < first) == @is_closed(minute, aging)
  }

  first = try (aging.open_from_by_clock() else @closed_mark)
  max(first, @closed_mark else first)
}

// These two return the nearest time that isn't inside a closed hour, in each direction.
pub fn State.round_down(self, time: Minute, aging: Aging) -> Minute {
  if is_before(time, @open_from(aging)) { hour_of(time) } else { time }
}

pub fn State.round_up(self, time: Minute, aging: Aging) -> Minute {
  if is_before(time, @open_from(aging)) { hour_of(time + 59) } else { time }
}

// Returns the keys of the oldest minutes that are in closed hours.
fn State.rows_to_roll_up(self, aging: Aging, max_rows: Size) -> List<RowKey> {
  claim every key in result { @is_closed(key.1, aging) }

  first = @open_from(aging) else return []
  @rows.all_by(it => it.minute).before(first).limit(max_rows).keys()
}

pub fn State.has_rows_to_roll_up(self, aging: Aging) -> Bool {
  not @rows_to_roll_up(aging, 1).is_empty()
}

// The histograms that one host has for one service, from the minute of `first` up to `until`.
spec fn State.histograms_from(self, first: RowKey, until: Int) -> [Histogram] {
  decreases max(until - first.1, 0)
  claim every minute: Minute {
    if first.1 <= minute < until and @rows.row((first.0, minute, first.2)) is some(row) {
      result.has(row.histogram)
    }
  }

  if until <= first.1 { return [] }
  earlier = @histograms_from(first, until - 1)
  last = @rows.row((first.0, until - 1, first.2)) else return earlier
  earlier + [last.histogram]
}

// Whether the host's hour that starts with `first` is marked as closed and has just one row, which
// is the merge of all that it had before.
spec fn State.is_rolled_up_from(self, before: State, first: RowKey) -> Bool {
  @closed_mark is some(open)
    and first.1 + 60 <= open
    and @rows.row(first) is some(row)
    and row.is_hour()
    and row.histogram.is_merge_of(before.histograms_from(first, first.1 + 60))
    and every minute: Minute {
      if first.1 <= minute < first.1 + 60 {
        (minute == first.1 or @rows.row((first.0, minute, first.2)) is none)
          and if before.rows.row((first.0, minute, first.2)) is some(part) {
            row.histogram.covers(part.histogram)
          } else {
            true
          }
      }
    }
}

// Rolls up the oldest hosts' hours, and starts no more once it has done `max_work`.
pub fn State.roll_up_rows(edit self, aging: Aging, max_work: Size) {
  // A host's hour is either left alone or rolled up whole, and then it was closed.
  claim every key: RowKey {
    identical(@rows.row(key), (old @rows).row(key))
      or @is_rolled_up_from(old self, (key.0, hour_of(key.1), key.2))
  }

  // This says the same in the terms that the store's rules need.
  claim every key: RowKey {
    identical(@rows.row(key), (old @rows).row(key)) or @has_moved_to_hour(old self, key)
  }

  claim every minute: Minute {
    @is_closed(minute, aging) == (old self).is_closed(minute, aging)
  }

  claim @rows.sum_change(old @rows, row_total) == 0
  claim @expired_mark == old @expired_mark and has_not_gone_back(old @closed_mark, @closed_mark)

  var work = 0
  for key in @rows_to_roll_up(aging, max_work) {
    invariant every each: RowKey {
      identical(@rows.row(each), (old @rows).row(each))
        or @is_rolled_up_from(old self, (each.0, hour_of(each.1), each.2))
    }

    if work >= max_work { break }

    // It may have gone into its hour along with an earlier key.
    if @rows.read(key, row => row.is_hour()) is some(false) {
      proof same_rows_same_histograms(
        self,
        old self,
        (key.0, hour_of(key.1), key.2),
        hour_of(key.1) + 60,
      )
      work += @roll_up(key.0, hour_of(key.1), key.2)
    }
  }
}

// Returns the work that it did, which is one for each row and more for a large one. The hour isn't
// shrunk here, since its share is still rising.
fn State.roll_up(edit self, service: Name, hour: Hour, host: Name) -> Int {
  claim @is_rolled_up_from(old self, (service, hour, host))
  claim every key: RowKey {
    (key.0 == service and key.2 == host and hour <= key.1 < hour + 60)
      or identical(@rows.row(key), (old @rows).row(key))
  }

  claim @rows.sum_change(old @rows, row_total) == 0
  claim @expired_mark == old @expired_mark
  claim @closed_mark is some(first) and first == max(hour + 60, old @closed_mark else hour)

  spec start = self
  name_bytes = service.size + host.size
  var histogram = Histogram(scales.finest), work = 0
  for minute in hour..hour + 60 {
    invariant histogram.is_merge_of(start.histograms_from((service, hour, host), minute))
    invariant @rows.sum_change(old @rows, row_total) == -histogram.total
    invariant every key: RowKey {
      if key.0 == service and key.2 == host and hour <= key.1 < minute {
        @rows.row(key) is none
      } else {
        identical(@rows.row(key), (old @rows).row(key))
      }
    }

    row = @rows.get((service, minute, host)) else continue
    spec earlier = histogram
    histogram.merge(row.histogram)
    proof histograms.merging_one_more(
      histogram,
      earlier,
      start.histograms_from((service, hour, host), minute),
      row.histogram,
    )
    @rows.remove((service, minute, host))
    @usage.remove_row(name_bytes, row.receipts.size)
    work += 1 + row.histogram.buckets.size / min_bucket_limit
  }

  proof histograms.merge_covers_its_parts(
    histogram,
    start.histograms_from((service, hour, host), hour + 60),
  )
  @rows.put((service, hour, host), Row { histogram, receipts: [] })
  @usage.add_row(name_bytes)
  if not @is_closed_by_mark(hour) { @closed_mark = hour + 60 }
  work
}

// Returns whether the host's rolled-up hour has all that this minute's row had.
fn State.has_rolled_up(self, key: RowKey, minute: Row) -> Bool {
  claim result == @hour_covers(key, minute)

  found = @rows.read((key.0, hour_of(key.1), key.2), hour => {
    hour.is_hour() and hour.histogram.includes(minute.histogram)
  })

  found is some(true)
}
