// The saved histograms: one row for each service, minute and host.
import server/saved_state
import server/store
import ./histograms { Histogram }
import ./reports { Minute, Name, Report }

// A service's rows for one period are next to each other.
type RowKey = (Name, Minute, Name)

data Row { histogram: Histogram }

pub type State { rows: store.Table<RowKey, Row> = store.Table() }
pub State is store.Tables

pub State is saved_state.Stored {
  fn rules(_before: State, _after: State, edit _tx: saved_state.Tx) {}
}

pub const database = saved_state.Database<State>.new()

// Merges a report into its row.
pub fn State.record(edit self, report: Report) {
  // With nothing to count, its scale mustn't make the answers any coarser.
  if report.histogram.total == 0 { return }

  key = (report.service, report.minute, report.host)
  var row = @rows.get(key) else Row { histogram: Histogram(report.histogram.scale) }
  row.histogram.merge(report.histogram)
  @rows.put(key, row)
}
