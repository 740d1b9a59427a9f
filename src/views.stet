// Which rows a reader's question is about, and how they're read.
part of state

pub type Hosts = all | only(Set<Name>)

// The period includes the minute `from`, and stops before `until`.
pub data Selection { service: Name, from: Minute, until: Minute, hosts: Hosts }

// The rows of the selection's service and period, for all hosts. That's only tested, since the
// prover doesn't know how the store orders keys of several parts.
fn State.period_rows(self, selection: Selection) -> store.Iter<RowKey, Row> {
  Selection { service, from, until, .. } = selection
  @rows.all().from((service, from)).before((service, until))
}

// This doesn't visit the rows.
pub fn State.count_rows(self, selection: Selection) -> Size { @period_rows(selection).count() }

// The selected rows as they were at one moment, and the clock's reading at that moment.
pub data View {
  state: Frozen<State>,
  budget: Budget,
  selection: Selection,
  aging: Aging,
  is_rolling_up: Bool,
}

pub fn View.new(
  take state: Frozen<State>,
  budget: Budget,
  take selection: Selection,
  aging: Aging,
) -> View {
  is_rolling_up = state.has_rows_to_roll_up(aging)
  View { state, budget, selection, aging, is_rolling_up }
}

pub spec fn View.selects(self, key: RowKey) -> Bool {
  @state.rows.row(key) is not none
    and @state.period_rows(@selection) returns _
    and @state.period_rows(@selection).rows_left().has(key)
    and if @selection.hosts is :only(names) { names.has(key.2) } else { true }
}

// The key of each selected row.
pub spec fn View.keys(self) -> [RowKey] {
  claim result.all_distinct(key => key)
  claim every key: RowKey { result.has(key) == @selects(key) }

  @state.rows.entries().map(entry => entry.0).filter(key => @selects(key))
}

pub spec fn View.saved(self, key: RowKey) -> Histogram {
  @state.rows.row(key)?.histogram else Histogram(scales.finest)
}

// The number of observations that a host has in the selected rows, from an edge on.
pub spec fn View.host_count_from(self, host: Name, edge: Int) -> Int {
  @keys().sum(key => if key.2 == host {
    @saved(key).total - count_before(@saved(key).buckets, edge)
  } else {
    0
  })
}

pub data SeenRow { key: RowKey, histogram: Histogram }

pub spec fn seen_count_from(rows: [SeenRow], host: Name, edge: Int) -> Int {
  rows.sum(row => if row.key.2 == host {
    row.histogram.total - count_before(row.histogram.buckets, edge)
  } else {
    0
  })
}

// An hour's share is judged only once all the closed hours are rolled up.
pub spec fn View.is_spared(self, key: RowKey) -> Bool {
  @is_rolling_up and @state.rows.row(key) is some(row) and row.is_hour()
}

// Whether a row is within its share, unless it's spared, and as fine as that allows.
pub spec fn View.is_fitted(self, row: SeenRow) -> Bool {
  share = @budget.fair_share(@state.usage)
  has_right_size = if @is_spared(row.key) {
    row.histogram == @saved(row.key)
  } else {
    row.histogram.buckets.size <= share
  }

  has_right_size and every observations: List<Position> {
    every ceiling: Scale {
      if @state.holds(row.key, observations, ceiling, @budget) {
        row.histogram.is_as_fine_as_fits(observations, ceiling, share)
      }
    }
  }
}

// Whether these are the selected rows, each once, with all of its observations.
pub spec fn View.is_read_as(self, rows: [SeenRow]) -> Bool {
  is_permutation(rows.map(row => row.key), @keys())
    and every row in rows { row.histogram.is_coarsening_of(@saved(row.key)) }
}

// Something that's worked out from rows. Claims say what it has been given by `rows`.
pub trait Tally {
  spec rows(self) -> [SeenRow]
  add(edit self, row: SeenRow)
    claim @rows() == old @rows() + [row]
}

// Gives `tally` each selected row. A row that's waiting to be shrunk is seen as it will be, so that
// an answer doesn't depend on how far that work has got.
pub fn View.add_rows_to<T: Tally>(self, edit tally: T) {
  claim if (old tally).rows().is_empty() {
    @is_read_as(tally.rows()) and every row in tally.rows() { @is_fitted(row) }
  }

  share = @state.share(@budget)
  spec var seen: [SeenRow] = []
  for row in @state.period_rows(@selection) {
    invariant tally.rows() == (old tally).rows() + seen
    invariant every each in seen { @is_fitted(each) }
    invariant seen.all_distinct(each => each.key)
    invariant every each in seen { each.histogram.is_coarsening_of(@saved(each.key)) }
    invariant every each in seen { @selects(each.key) and not _rest.rows_left().has(each.key) }
    invariant every key: RowKey {
      if @selects(key) {
        _rest.rows_left().has(key) or any each in seen { each.key == key }
      }
    }

    key = row.key()
    if @selection.hosts is :only(names) and not names.has(key.2) { continue }
    saved = row.value()
    is_spared = @is_rolling_up and saved.is_hour()
    var shrunk = SeenRow { key, histogram: saved.histogram }
    if not is_spared { shrunk.histogram.shrink(share) }
    tally.add(shrunk)
    spec seen = seen + [shrunk]
  }

  proof same_keys_once_each(seen.map(each => each.key), @keys())
}

// Two collectors that saved the same reports in different orders show a reader the same buckets,
// however far each has got with shrinking.
pub proof fn arrival_order_does_not_matter(
  a: View,
  b: View,
  a_row: SeenRow,
  b_row: SeenRow,
  a_order: List<Position>,
  b_order: List<Position>,
  ceiling: Scale,
) {
  require a.budget == b.budget, a.state.usage == b.state.usage, is_permutation(a_order, b_order)
  require a.state.holds(a_row.key, a_order, ceiling, a.budget), a.is_fitted(a_row)
  require b.state.holds(b_row.key, b_order, ceiling, b.budget), b.is_fitted(b_row)
  require not a.is_spared(a_row.key), not b.is_spared(b_row.key)

  claim a_row.histogram == b_row.histogram

  spec share = a.budget.fair_share(a.state.usage)
  histograms.order_does_not_matter(
    a_row.histogram, b_row.histogram, a_order, b_order, ceiling, share,
  )
}
