// The saved histograms: one row for each service, minute and host, or for a whole closed hour.
//
// A minute is expired, or in a closed hour, if either the clock or a saved mark says so. The marks
// keep it that way when the clock is put back or the options change. Each name says what it goes
// by:
//
//   the clock                    the mark                 both
//   Aging.is_expired_by_clock    is_expired_by_mark       is_expired
//   Aging.kept_from_by_clock     expired_mark             kept_from
//   Aging.is_closed_by_clock     is_closed_by_mark        is_closed
//   Aging.open_from_by_clock     closed_mark              open_from
//
// `kept_from` and `open_from` are the times that replies give under those names.
part expiry, hours, saved_rules, views, proofs/hours, proofs/views

import server/saved_state
import server/store
import ./aging { Aging }
import ./budgets { Budget, Usage }
import ./histograms { BucketLimit, Histogram, count_before, min_bucket_limit }
import ./reports { Hour, Minute, Name, Receipt, Report, Status, hour_of, hour_start }
import ./scales { Position, Scale }

const max_reports_per_row = 1_000

// With this limit, the total of two billion hosts' minutes still fits in an Int. It isn't for
// hours.
const max_observations_per_row = 0xffff_ffff

// A report from further ahead has a wrong clock or unit, and would be counted in the wrong period.
const max_minutes_ahead = 24 * 60

// A service's rows for one period are next to each other.
pub type RowKey = (Name, Minute, Name)

data Row { histogram: Histogram, receipts: List<Receipt> }

// A row is in just one of `minute` and `hour`.
data RowIndexes {
  bucket_count: store.Index<Int>,
  minute: store.Index<Minute>,
  hour: store.Index<Minute>,
}

RowIndexes is store.Indexes<RowKey, Row> {
  fn add_keys(edit self, key: RowKey, row: Row) {
    if row.is_hour() { @hour.add(key.1) } else { @minute.add(key.1) }
    size = row.histogram.buckets.size
    if size > min_bucket_limit { @bucket_count.add(size) }
  }
}

pub type State {
  rows: store.Table<RowKey, Row, store.InMemory, RowIndexes> = store.Table(),
  pub readonly usage: Usage = Usage {},
  pub readonly expired_mark: Minute? = none,  // just after the latest minute that has lost a row
  pub readonly closed_mark: Hour? = none,     // just after the latest hour with anything rolled up
}

pub State is store.Tables { expired_mark as "kept_from", closed_mark as "open_from" }

// No minute is before a boundary that doesn't exist.
fn is_before(minute: Minute, boundary: Minute?) -> Bool {
  boundary is some(first) and minute < first
}

fn row_total(row: Row) -> Int { row.histogram.total }

pub fn State.new() -> State {
  claim every key: RowKey {
    every budget: Budget { result.holds(key, [], scales.finest, budget) }
  }

  State {}
}

pub const database = saved_state.Database<State>.new()

spec fn key_of(report: Report) -> RowKey { (report.service, report.minute, report.host) }

// The row that a report is merged into.
spec fn State.row_for(self, report: Report) -> Row {
  @rows.row(key_of(report)) else Row { histogram: Histogram(report.histogram.scale), receipts: [] }
}

spec fn State.has_counted(self, report: Report) -> Bool {
  @rows.row(key_of(report)) is some(row) and row.receipts.has(report.receipt)
}

// Whether a row has these observations, as finely as its share allows. `ceiling` is the coarsest
// scale that they arrived at. Nothing here depends on the order of the reports.
pub spec fn State.holds(
  self,
  key: RowKey,
  observations: [Position],
  ceiling: Scale,
  budget: Budget,
) -> Bool {
  row = @rows.row(key) else return observations.is_empty() and ceiling == scales.finest
  row.histogram.is_as_fine_as_fits(observations, ceiling, budget.fair_share(@usage))
}

spec fn State.keeps_holding(self, before: State, key: RowKey, budget: Budget) -> Bool {
  every observations: List<Position> {
    every ceiling: Scale {
      if before.holds(key, observations, ceiling, budget) {
        @holds(key, observations, ceiling, budget)
      }
    }
  }
}

// Merges a report into its row, unless it's there already.
pub fn State.record(edit self, report: Report, aging: Aging, budget: Budget) -> Status {
  spec earlier = (old self).row_for(report)
  spec is_new_id = earlier.receipts.all(receipt => receipt.id != report.receipt.id)
  spec is_counted_now =
    result == :saved and report.histogram.total > 0 and not (old self).has_counted(report)

  // A refusal, a repeat or an empty report changes nothing.
  claim is_counted_now or identical(self, old self)

  // Any other report adds exactly its own observations, to its own row.
  claim if is_counted_now {
    @rows.row(key_of(report)) is some(later)
      and later.histogram.is_sum_of(earlier.histogram, report.histogram)
      and later.histogram.covers(earlier.histogram)
      and later.receipts == earlier.receipts + [report.receipt]
      and @rows.differs_only_at(old @rows, key_of(report))
      and @expired_mark == old @expired_mark
      and @closed_mark == old @closed_mark
  }

  // A report that's acknowledged as saved has been counted, and its id hadn't been before.
  claim if result == :saved and report.histogram.total > 0 { @has_counted(report) }
  claim if is_counted_now {
    is_new_id
      and not (old self).is_expired_by_mark(report.minute)
      and not (old self).is_closed_by_mark(report.minute)
  }

  // One that's too old to keep takes no memory from the others, and its host is told so.
  claim if aging.is_expired_by_clock(report.minute) { identical(self, old self) }
  claim (result == :expired)
    == (report.histogram.total > 0 and (old self).is_expired(report.minute, aging))

  // Rows that have expired never get it refused as full, or make its row coarser.
  spec had_expired_rows = (old self).is_any_row_expired(aging)
  claim if had_expired_rows { result != :full }
  claim if had_expired_rows and is_counted_now {
    @row_for(report).histogram.scale == min(earlier.histogram.scale, report.histogram.scale)
  }

  claim (result == :closed)
    == (report.histogram.total > 0
      and result != :expired
      and (old self).is_closed(report.minute, aging))

  // What it uses doesn't depend on its buckets or on when it came, and the share never rises.
  claim if is_counted_now {
    is_new_row = (old @rows).row(key_of(report)) is none
    name_bytes = report.service.size + report.host.size
    @usage.rows == old @usage.rows + Int(is_new_row)
      and @usage.fixed_bytes
        == old @usage.fixed_bytes
          + budgets.bytes_per_receipt
          + if is_new_row { budgets.row_bytes(name_bytes) } else { 0 }
  }

  claim budget.fair_share(@usage) <= budget.fair_share(old @usage)

  // Its row holds its observations too, and every other row holds what it did.
  claim every mine: List<Position> {
    every theirs: List<Position> {
      every ceiling: Scale {
        if is_counted_now
            and (old self).holds(key_of(report), mine, ceiling, budget)
            and report.histogram.describes(theirs) {
          @holds(key_of(report), mine + theirs, min(ceiling, report.histogram.scale), budget)
        }
      }
    }
  }

  claim every other: RowKey {
    other == key_of(report) or @keeps_holding(old self, other, budget)
  }

  // A new report is accepted if it's within README.md's limits, and there's room for the largest
  // row. Only expired rows can put that off.
  claim if not (old self).is_expired_by_mark(report.minute)
      and not aging.is_expired_by_clock(report.minute)
      and not (old self).is_closed(report.minute, aging)
      and is_new_id
      and report.minute <= reports.minute_of(aging.now) + 1_440
      and earlier.receipts.size < 1_000
      and earlier.histogram.total + report.histogram.total < 1 << 32
      and old @usage.fixed_bytes + 2_000 + (old @usage.rows + 1) * 256 <= budget.bytes {
    result == :saved or (had_expired_rows and result == :try_again)
  }

  // With nothing to count, its scale mustn't make the answers any coarser.
  if report.histogram.total == 0 { return :saved }

  // Even a repeat is refused, since its receipt may be gone.
  if is_before(report.minute, @kept_from(aging)) { return :expired }
  if is_before(report.minute, @open_from(aging)) { return :closed }

  key = (report.service, report.minute, report.host)
  var row = @rows.get(key) else Row { histogram: Histogram(report.histogram.scale), receipts: [] }
  if row.receipts.first_where(receipt => receipt.id == report.receipt.id) is some(first) {
    return if first == report.receipt { :saved } else { :conflict }
  }

  if report.minute > reports.minute_of(aging.now) + max_minutes_ahead { return :in_the_future }
  if not row.has_quota_for(report) { return :over_quota }

  var usage = @usage
  if not @rows.has(key) { usage.add_row(report.service.size + report.host.size) }
  usage.add_receipt()
  row.histogram.merge(report.histogram)
  has_room = budget.has_room_for(usage)
  share = budget.share(usage)

  // Expired rows are about to give their memory back, and the report may fit then.
  if (not has_room or row.histogram.buckets.size > share) and @has_expired_rows(aging) {
    return :try_again
  }

  if not has_room { return :full }

  proof budgets.more_usage_never_raises_share(budget, @usage, usage)
  @usage = usage
  row.histogram.shrink(share)
  proof histograms.sum_covers_its_part(row.histogram, earlier.histogram, report.histogram)
  row.receipts.push(report.receipt)
  @rows.put(key, row)
  :saved
}

fn Row.has_quota_for(self, report: Report) -> Bool {
  @receipts.size < max_reports_per_row
    and report.histogram.total <= max_observations_per_row - @histogram.total
}

pub fn State.share(self, budget: Budget) -> BucketLimit { budget.share(@usage) }

// Returns the keys of the largest rows that are over their share.
fn State.oversized_rows(self, budget: Budget, max_rows: Size) -> List<RowKey> {
  @rows.all_by(it => it.bucket_count).after(@share(budget)).reversed().limit(max_rows).keys()
}

pub fn State.has_rows_to_shrink(self, budget: Budget) -> Bool {
  not @oversized_rows(budget, 1).is_empty()
}

spec fn is_same_or_coarser(later: Row?, earlier: Row?) -> Bool {
  match (later, earlier) {
    (some(coarse), some(fine)) =>
      coarse.receipts == fine.receipts and coarse.histogram.is_coarsening_of(fine.histogram)
    else => later is none and earlier is none
  }
}

pub fn State.shrink_rows(edit self, budget: Budget, max_rows: Size) {
  // Every row keeps its receipts, and each observation stays in the bucket that covers it.
  claim every key: RowKey { is_same_or_coarser(@rows.row(key), (old @rows).row(key)) }
  claim every key: RowKey { @keeps_holding(old self, key, budget) }
  claim @usage == old @usage
    and @expired_mark == old @expired_mark
    and @closed_mark == old @closed_mark

  share = @share(budget)
  for key in @oversized_rows(budget, max_rows) {
    invariant every each: RowKey { is_same_or_coarser(@rows.row(each), (old @rows).row(each)) }

    _ = @rows.update(key, row => row.histogram.shrink(share))
  }
}
