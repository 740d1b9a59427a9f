// Which minutes are too old to keep. That goes by the clock alone, so nothing here is saved.
import ./reports { Minute }

// The collector's clock, and its `--keep`.
pub data Expiry { now: Moment, keep: Duration? = none }

// Whether the minute ended at least `keep` ago.
pub spec fn Expiry.is_too_old(self, minute: Minute) -> Bool {
  @keep is some(keep) and @now.micros() - (minute + 1) * 60_000_000 >= keep.micros()
}

// Returns the first minute that isn't too old, or none if every minute is kept.
pub fn Expiry.cutoff(self) -> Minute? {
  claim every minute: Minute {
    @is_too_old(minute) == (result is some(first) and minute < first)
  }

  keep = try @keep
  (@now.micros() - keep.micros()).floor_div(60_000_000)
}
