// Which minutes the clock has expired, and which hours it has closed. Nothing here is saved, and
// state.stet says how this is combined with the marks that are.
import ./reports { Minute }

// The collector's `--keep` and `--hourly-after`.
pub data Retention { keep: Duration? = none, hourly_after: Duration? = none }

// What the retention calls for at one reading of the collector's clock.
pub data Aging { now: Moment, retention: Retention = Retention {} }

// Whether the minute ended at least `keep` ago.
pub spec fn Aging.is_expired_by_clock(self, minute: Minute) -> Bool {
  @retention.keep is some(keep) and @now.micros() - (minute + 1) * 60_000_000 >= keep.micros()
}

// Returns the first minute that the clock hasn't expired, or none if it expires none.
pub fn Aging.kept_from_by_clock(self) -> Minute? {
  claim every minute: Minute {
    @is_expired_by_clock(minute) == (result is some(first) and minute < first)
  }

  keep = try @retention.keep
  (@now.micros() - keep.micros()).floor_div(60_000_000)
}

// Whether the minute's hour ended at least `hourly_after` ago.
pub spec fn Aging.is_closed_by_clock(self, minute: Minute) -> Bool {
  @retention.hourly_after is some(delay)
    and @now.micros() - (minute.floor_div(60) + 1) * 3_600_000_000 >= delay.micros()
}

// Returns the start of the first hour that the clock hasn't closed, or none if it closes none.
pub fn Aging.open_from_by_clock(self) -> Minute? {
  claim every minute: Minute {
    @is_closed_by_clock(minute) == (result is some(first) and minute < first)
  }

  delay = try @retention.hourly_after
  (@now.micros() - delay.micros()).floor_div(3_600_000_000) * 60
}
