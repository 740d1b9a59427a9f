// Which minutes are too old to keep. That goes by the clock alone, so nothing here is saved.
import ./reports { Minute }

// The collector's clock, and its `--keep`.
pub data Expiry { now: Moment, keep: Duration? = none }

// Whether the minute ended at least `keep` ago.
pub spec fn Expiry.is_too_old(self, minute: Minute) -> Bool {
  @keep is some(keep) and @now.micros() - (minute + 1) * 60_000_000 >= keep.micros()
}
