// Rolls each host's minutes of a closed hour up into one row.
//
// That row has the key of the hour's first minute, so a period that cuts no closed hour finds the
// same observations either way. It has no receipts, since a closed hour takes no reports.
part of state

fn Row.is_hour(self) -> Bool { @receipts.is_empty() }

// Returns whether any of this minute's rows may have been rolled up.
fn State.is_marked_closed(self, minute: Minute) -> Bool {
  @open_from is some(first) and minute < first
}

pub spec fn State.has_closed(self, minute: Minute, aging: Aging) -> Bool {
  aging.closes(minute) or (@open_from is some(first) and minute < first)
}

// Returns the start of the first hour that isn't closed, or none if none is.
fn State.first_open(self, aging: Aging) -> Minute? {
  claim every minute: Minute {
    (result is some(first) and minute < first) == @has_closed(minute, aging)
  }

  first = try (aging.first_open() else @open_from)
  max(first, @open_from else first)
}

fn State.is_closed(self, minute: Minute, aging: Aging) -> Bool {
  claim result == @has_closed(minute, aging)

  @first_open(aging) is some(first) and minute < first
}

// These two return the nearest time that isn't inside a closed hour, in each direction.
pub fn State.round_down(self, time: Minute, aging: Aging) -> Minute {
  if @is_closed(time, aging) { hour_of(time) } else { time }
}

pub fn State.round_up(self, time: Minute, aging: Aging) -> Minute {
  if @is_closed(time, aging) { hour_of(time + 59) } else { time }
}

// Returns the keys of the oldest minutes that are in closed hours.
fn State.rows_to_roll_up(self, aging: Aging, max_rows: Size) -> List<RowKey> {
  first = @first_open(aging) else return []
  @rows.all_by(it => it.minute).before(first).limit(max_rows).keys()
}

pub fn State.has_rows_to_roll_up(self, aging: Aging) -> Bool {
  not @rows_to_roll_up(aging, 1).is_empty()
}

// Rolls up the oldest hosts' hours, and starts no more once it has done `max_work`.
pub fn State.roll_up_rows(edit self, aging: Aging, max_work: Size) {
  var work = 0
  for key in @rows_to_roll_up(aging, max_work) {
    if work >= max_work { break }

    // It may have gone into its hour along with an earlier key.
    if @rows.read(key, row => row.is_hour()) is some(false) {
      work += @roll_up(key.0, hour_of(key.1), key.2)
    }
  }
}

// Returns the work that it did, which is one for each row and more for a large one. The hour isn't
// shrunk here, since its share is still rising.
fn State.roll_up(edit self, service: Name, hour: Hour, host: Name) -> Int {
  name_bytes = service.size + host.size
  var histogram = Histogram(scales.finest), work = 0
  for minute in hour..hour + 60 {
    row = @rows.get((service, minute, host)) else continue
    histogram.merge(row.histogram)
    @rows.remove((service, minute, host))
    @usage.remove_row(name_bytes, row.receipts.size)
    work += 1 + row.histogram.buckets.size / min_bucket_limit
  }

  @rows.put((service, hour, host), Row { histogram, receipts: [] })
  @usage.add_row(name_bytes)
  if not @is_marked_closed(hour) { @open_from = hour + 60 }
  work
}

// Returns whether the host's rolled-up hour has all that this minute's row had.
fn State.has_rolled_up(self, key: RowKey, minute: Row) -> Bool {
  found = @rows.read((key.0, hour_of(key.1), key.2), hour => {
    hour.is_hour() and hour.histogram.includes(minute.histogram)
  })

  found is some(true)
}
