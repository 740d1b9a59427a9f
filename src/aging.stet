// Which minutes are too old to keep, and which hours are closed. That goes by the clock alone, so
// nothing here is saved.
import ./reports { Minute }

// The collector's `--keep` and `--hourly-after`.
pub data Retention { keep: Duration? = none, hourly_after: Duration? = none }

// What the retention calls for at one reading of the collector's clock.
pub data Aging { now: Moment, retention: Retention = Retention {} }

// Whether the minute ended at least `keep` ago.
pub spec fn Aging.is_too_old(self, minute: Minute) -> Bool {
  @retention.keep is some(keep) and @now.micros() - (minute + 1) * 60_000_000 >= keep.micros()
}

// Returns the first minute that isn't too old, or none if every minute is kept.
pub fn Aging.cutoff(self) -> Minute? {
  claim every minute: Minute {
    @is_too_old(minute) == (result is some(first) and minute < first)
  }

  keep = try @retention.keep
  (@now.micros() - keep.micros()).floor_div(60_000_000)
}

// Whether the minute's hour ended at least `hourly_after` ago.
pub spec fn Aging.closes(self, minute: Minute) -> Bool {
  @retention.hourly_after is some(delay)
    and @now.micros() - (minute.floor_div(60) + 1) * 3_600_000_000 >= delay.micros()
}

// Returns the start of the first hour that the clock hasn't closed, or none if it closes none.
pub fn Aging.first_open(self) -> Minute? {
  claim every minute: Minute {
    @closes(minute) == (result is some(first) and minute < first)
  }

  delay = try @retention.hourly_after
  (@now.micros() - delay.micros()).floor_div(3_600_000_000) * 60
}
