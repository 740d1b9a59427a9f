// The saved histograms: one row for each service, minute and host.
import server/saved_state
import server/store
import ./budgets { Budget, Usage }
import ./histograms { BucketLimit, Histogram, min_bucket_limit }
import ./reports { Minute, Name, Receipt, Report, Status }

const max_reports_per_row = 1_000

// With this limit, the total of two billion rows still fits in an Int.
const max_observations_per_row = 0xffff_ffff

// A report from further ahead has a wrong clock or unit, and would be counted in the wrong period.
const max_minutes_ahead = 24 * 60

// A service's rows for one period are next to each other.
type RowKey = (Name, Minute, Name)

data Row { histogram: Histogram, receipts: List<Receipt> }

data RowIndexes { bucket_count: store.Index<Int>, minute: store.Index<Minute> }

RowIndexes is store.Indexes<RowKey, Row> {
  fn add_keys(edit self, key: RowKey, row: Row) {
    @minute.add(key.1)
    size = row.histogram.buckets.size
    if size > min_bucket_limit { @bucket_count.add(size) }
  }
}

pub type State {
  rows: store.Table<RowKey, Row, store.InMemory, RowIndexes> = store.Table(),
  pub readonly usage: Usage = Usage {},
  pub readonly kept_from: Minute? = none,  // just after the latest minute that has lost a row
}

pub State is store.Tables

pub State is saved_state.Stored {
  // This runs after every change, and nothing is saved if a rule is broken.
  fn rules(before: State, after: State, edit tx: saved_state.Tx) {
    are_rows_intact = after.rows.all_changes(before.rows, (key, old_row, new_row) => {
      earlier = old_row else return true
      later = new_row else return after.has_expired(key.1)
      later.can_follow(earlier)
    })

    tx.guard_rule(
      "a row keeps its observations until it expires, and never gets finer",
      are_rows_intact,
    )
  }
}

// Only a new report may change a row's total.
fn Row.can_follow(self, earlier: Row) -> Bool {
  gained = @histogram.total - earlier.histogram.total
  has_new_report = @receipts.size > earlier.receipts.size
  @histogram.scale <= earlier.histogram.scale
    and if has_new_report { gained > 0 } else { gained == 0 }
}

pub fn State.new() -> State { State {} }

pub const database = saved_state.Database<State>.new()

// Merges a report into its row, unless it's there already. Any status but :saved changes nothing.
pub fn State.record(edit self, report: Report, now: Minute, budget: Budget) -> Status {
  // With nothing to count, its scale mustn't make the answers any coarser.
  if report.histogram.total == 0 { return :saved }

  // Its receipt may be gone, so it could be a repeat.
  if @has_expired(report.minute) { return :expired }

  key = (report.service, report.minute, report.host)
  var row = @rows.get(key) else Row { histogram: Histogram(report.histogram.scale), receipts: [] }
  if row.receipts.first_where(receipt => receipt.id == report.receipt.id) is some(earlier) {
    return if earlier == report.receipt { :saved } else { :conflict }
  }

  if report.minute > now + max_minutes_ahead { return :in_the_future }
  if not row.has_quota_for(report) { return :over_quota }

  var usage = @usage
  if not @rows.has(key) { usage.add_row(report.service.size + report.host.size) }
  usage.add_receipt()
  if not budget.has_room_for(usage) { return :full }

  @usage = usage
  row.histogram.merge(report.histogram)
  row.histogram.shrink(budget.share(usage))
  row.receipts.push(report.receipt)
  @rows.put(key, row)
  :saved
}

fn Row.has_quota_for(self, report: Report) -> Bool {
  @receipts.size < max_reports_per_row
    and report.histogram.total <= max_observations_per_row - @histogram.total
}

pub fn State.share(self, budget: Budget) -> BucketLimit { budget.share(@usage) }

// Returns the keys of the largest rows that are over their share.
fn State.oversized_rows(self, budget: Budget, max_rows: Size) -> List<RowKey> {
  @rows.all_by(it => it.bucket_count).after(@share(budget)).reversed().limit(max_rows).keys()
}

pub fn State.has_rows_to_shrink(self, budget: Budget) -> Bool {
  not @oversized_rows(budget, 1).is_empty()
}

pub fn State.shrink_rows(edit self, budget: Budget, max_rows: Size) {
  share = @share(budget)
  for key in @oversized_rows(budget, max_rows) {
    _ = @rows.update(key, row => row.histogram.shrink(share))
  }
}

// Returns whether any of this minute's rows may have been removed.
pub fn State.has_expired(self, minute: Minute) -> Bool {
  @kept_from is some(first) and minute < first
}

pub fn State.has_rows_before(self, cutoff: Minute) -> Bool {
  @rows.all_by(it => it.minute).before(cutoff).limit(1).count() > 0
}

// Removes the oldest rows. `kept_from` follows the rows and not the cutoff, so that a clock that
// jumps ahead for a moment doesn't shut out the reports that are still to come.
pub fn State.remove_rows_before(edit self, cutoff: Minute, max_rows: Size) {
  for (key, row) in @rows.remove_range_by(it => it.minute, :before(cutoff), max_rows) {
    (service, minute, host) = key
    @usage.remove_row(service.size + host.size, row.receipts.size)
    @kept_from = minute + 1
  }
}

pub type Hosts = all | only(Set<Name>)

// The period includes the minute `from`, and stops before `until`.
pub data Selection { service: Name, from: Minute, until: Minute, hosts: Hosts }

// Counts the rows of the selection's service and period, for all hosts, without visiting them.
pub fn State.count_rows(self, selection: Selection) -> Size {
  Selection { service, from, until, .. } = selection
  @rows.all().from((service, from)).before((service, until)).count()
}

// The selected rows, as they were at one moment.
pub data View { state: Frozen<State>, budget: Budget, selection: Selection }

// Calls `visit` with the host and the histogram of each row. A row that's waiting to be shrunk is
// seen as it will be, so that an answer doesn't depend on how far that work has got.
pub fn View.each_histogram(self, visit: fn(Name, Histogram)) {
  Selection { service, from, until, hosts } = @selection
  share = @state.share(@budget)
  for row in @state.rows.all().from((service, from)).before((service, until)) {
    (_, _, host) = row.key()
    if hosts is :only(names) and not names.has(host) { continue }
    var histogram = row.value().histogram
    histogram.shrink(share)
    visit(host, histogram)
  }
}
