// The saved histograms: one row for each service, minute and host.
import server/saved_state
import server/store
import ./histograms { Histogram }
import ./reports { Minute, Name, Receipt, Report, Status }

const max_reports_per_row = 1_000

// With this limit, the total of two billion rows still fits in an Int.
const max_observations_per_row = 0xffff_ffff

// A report from further ahead has a wrong clock or unit, and would be counted in the wrong period.
const max_minutes_ahead = 24 * 60

// A service's rows for one period are next to each other.
type RowKey = (Name, Minute, Name)

data Row { histogram: Histogram, receipts: List<Receipt> }

pub type State { rows: store.Table<RowKey, Row> = store.Table() }
pub State is store.Tables

pub State is saved_state.Stored {
  fn rules(_before: State, _after: State, edit _tx: saved_state.Tx) {}
}

pub const database = saved_state.Database<State>.new()

// Merges a report into its row, unless it's there already. Any status but :saved changes nothing.
pub fn State.record(edit self, report: Report, now: Minute) -> Status {
  // With nothing to count, its scale mustn't make the answers any coarser.
  if report.histogram.total == 0 { return :saved }

  key = (report.service, report.minute, report.host)
  var row = @rows.get(key) else Row { histogram: Histogram(report.histogram.scale), receipts: [] }
  if row.receipts.first_where(receipt => receipt.id == report.receipt.id) is some(earlier) {
    return if earlier == report.receipt { :saved } else { :conflict }
  }

  if report.minute > now + max_minutes_ahead { return :in_the_future }
  if not row.has_quota_for(report) { return :over_quota }
  row.histogram.merge(report.histogram)
  row.receipts.push(report.receipt)
  @rows.put(key, row)
  :saved
}

fn Row.has_quota_for(self, report: Report) -> Bool {
  @receipts.size < max_reports_per_row
    and report.histogram.total <= max_observations_per_row - @histogram.total
}

pub type Hosts = all | only(Set<Name>)

// The period includes the minute `from`, and stops before `until`.
pub data Selection { service: Name, from: Minute, until: Minute, hosts: Hosts }

// Calls `visit` with the host and the histogram of each selected row.
pub fn State.each_histogram(self, selection: Selection, visit: fn(Name, Histogram)) {
  Selection { service, from, until, hosts } = selection
  for row in @rows.all().from((service, from)).before((service, until)) {
    (_, _, host) = row.key()
    if hosts is :only(names) and not names.has(host) { continue }
    visit(host, row.value().histogram)
  }
}
