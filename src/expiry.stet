// Finds the minutes that have expired, and removes their rows.
part of state

// Returns whether any of this minute's rows may have been removed.
pub fn State.is_expired_by_mark(self, minute: Minute) -> Bool {
  // The rules and the code both call this, so only this claim would notice a mistake in it.
  claim if @expired_mark is some(first) { result == (minute < first) } else { not result }

  @expired_mark is some(first) and minute < first
}

// A closed hour expires whole, along with its first minute.
pub spec fn State.is_expired(self, minute: Minute, aging: Aging) -> Bool {
  oldest = if @is_closed(minute, aging) { hour_start(minute) } else { minute }
  aging.is_expired_by_clock(oldest) or (@expired_mark is some(first) and oldest < first)
}

spec fn State.is_any_row_expired(self, aging: Aging) -> Bool {
  any key: RowKey { @rows.row(key) is not none and @is_expired(key.1, aging) }
}

// Returns the first minute that hasn't expired, or none if none has.
pub fn State.kept_from(self, aging: Aging) -> Minute? {
  claim every minute: Minute {
    (result is some(first) and minute < first) == @is_expired(minute, aging)
  }

  claim if result is some(first) { first % 60 == 0 or not @is_closed(first, aging) }

  first = try (aging.kept_from_by_clock() else @expired_mark)
  @round_up(max(first, @expired_mark else first), aging)
}

// Returns the keys of some of the oldest rows. No minute is older than an hour that's rolled up.
fn State.rows_before(self, cutoff: Minute, max_rows: Size) -> List<RowKey> {
  hours = @rows.all_by(it => it.hour).before(cutoff).limit(max_rows).keys()
  if not hours.is_empty() { return hours }
  @rows.all_by(it => it.minute).before(cutoff).limit(max_rows).keys()
}

fn State.has_rows_before(self, cutoff: Minute) -> Bool { not @rows_before(cutoff, 1).is_empty() }

pub fn State.has_expired_rows(self, aging: Aging) -> Bool {
  claim result == @is_any_row_expired(aging)

  @kept_from(aging) is some(first) and @has_rows_before(first)
}

pub fn State.remove_expired_rows(edit self, aging: Aging, max_rows: Size) {
  if @kept_from(aging) is some(first) { @remove_rows_before(first, max_rows) }
}

// Removes the oldest rows. The mark follows the rows and not the cutoff, so that a clock that
// jumps ahead for a moment doesn't shut out the reports that are still to come.
pub fn State.remove_rows_before(edit self, cutoff: Minute, max_rows: Size) {
  // Nothing from the cutoff on is touched, and a row that's removed has its minute marked.
  claim every key: RowKey {
    identical(@rows.row(key), (old @rows).row(key))
      or (@rows.row(key) is none and key.1 < cutoff and @is_expired_by_mark(key.1))
  }

  claim every minute: Minute {
    if minute >= cutoff {
      @is_expired_by_mark(minute) == (old self).is_expired_by_mark(minute)
    }
  }

  for key in @rows_before(cutoff, max_rows) {
    (service, minute, host) = key
    receipts = @rows.read(key, row => row.receipts.size) else panic("the index has each row once")
    @rows.remove(key)
    @usage.remove_row(service.size + host.size, receipts)
    if not @is_expired_by_mark(minute) { @expired_mark = minute + 1 }
  }
}
