// What no change to the saved data may do.
part of state

pub State is saved_state.Stored {
  // These are proved for every change. They also run after each, and nothing is saved if one fails.
  fn rules(before: State, after: State, edit tx: saved_state.Tx) {
    is_total_same = after.rows.total_change(before.rows, row_total) == 0

    kept_rows_intact = tx.keeps_rule(
      "a row keeps its observations and receipts until it expires or is rolled up, and never gets finer",
      are_rows_intact(before, after, is_total_same),
    )
    proved require kept_rows_intact

    kept_gains_reported = tx.keeps_rule(
      "a row gains observations only from a report with a new id, or by rolling up",
      are_gains_reported(before, after, is_total_same),
    )
    proved require kept_gains_reported

    kept_expired = tx.keeps_rule("an expired minute stays expired", stays_expired(before, after))
    proved require kept_expired

    kept_closed =
      tx.keeps_rule("an hour that was rolled up stays closed", stays_closed(before, after))
    proved require kept_closed
  }
}

fn are_rows_intact(before: State, after: State, is_total_same: Bool) -> Bool {
  after.rows.all_changes(before.rows, (key, old_row, new_row) => {
    earlier = old_row else return true
    later = new_row
      else return after.is_expired_by_mark(key.1)
        or (is_total_same and after.has_rolled_up(key, earlier))

    later.histogram.includes(earlier.histogram)
      and (later.is_hour() or later.receipts.first_items(earlier.receipts.size) == earlier.receipts)
  })
}

fn are_gains_reported(before: State, after: State, is_total_same: Bool) -> Bool {
  after.rows.all_changes(before.rows, (key, old_row, new_row) => {
    later = new_row else return true
    gained = later.histogram.total - (old_row?.histogram.total else 0)
    if later.is_hour() {
      if old_row is some(earlier) and earlier.is_hour() and gained == 0 { return true }
      return is_total_same and key.1 % 60 == 0 and after.is_closed_by_mark(key.1)
    }

    if later.receipts.size == (old_row?.receipts.size else 0) { return gained == 0 }
    gained > 0
      and later.ends_with_new_id()
      and not before.is_expired_by_mark(key.1)
      and not before.is_closed_by_mark(key.1)
  })
}

fn Row.ends_with_new_id(self) -> Bool {
  last = @receipts.last() else return false
  @receipts[..@receipts.size - 1].all(receipt => receipt.id != last.id)
}

fn stays_expired(before: State, after: State) -> Bool {
  has_not_gone_back(before.expired_mark, after.expired_mark)
}

fn stays_closed(before: State, after: State) -> Bool {
  has_not_gone_back(before.closed_mark, after.closed_mark)
}

fn has_not_gone_back(old_mark: Minute?, new_mark: Minute?) -> Bool {
  earlier = old_mark else return true
  new_mark is some(later) and earlier <= later
}
