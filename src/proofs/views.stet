// The lemmas behind `View.add_rows_to`.
part of state

proof fn same_keys_once_each(a: [RowKey], b: [RowKey]) {
  require a.all_distinct(key => key), b.all_distinct(key => key)
  require every key in a { b.has(key) }
  require every key in b { a.has(key) }

  claim is_permutation(a, b)
}

pub proof fn View.totals_agree(self, rows: [SeenRow]) {
  require @is_read_as(rows)

  claim rows.sum(row => row.histogram.total) == @keys().sum(key => @saved(key).total)

  prove rows.sum(row => row.histogram.total) == rows.sum(row => @saved(row.key).total)

  permutation_sum(rows.map(row => row.key), @keys(), key => @saved(key).total)
}

pub proof fn View.counts_agree(self, rows: [SeenRow], edge: Int) {
  require @is_read_as(rows), every row in rows { scales.is_edge(edge, row.histogram.scale) }

  claim rows.sum(row => count_before(row.histogram.buckets, edge))
    == @keys().sum(key => count_before(@saved(key).buckets, edge))

  prove rows.sum(row => count_before(row.histogram.buckets, edge))
    == rows.sum(row => count_before(@saved(row.key).buckets, edge))

  permutation_sum(rows.map(row => row.key), @keys(), key => count_before(@saved(key).buckets, edge))
}

pub proof fn View.host_counts_agree(self, rows: [SeenRow], host: Name, edge: Int) {
  require @is_read_as(rows)
  require every row in rows {
    row.key.2 != host or scales.is_edge(edge, row.histogram.scale)
  }

  claim seen_count_from(rows, host, edge) == @host_count_from(host, edge)

  prove seen_count_from(rows, host, edge) == rows.sum(row => if row.key.2 == host {
    @saved(row.key).total - count_before(@saved(row.key).buckets, edge)
  } else {
    0
  })

  permutation_sum(rows.map(row => row.key), @keys(), key => if key.2 == host {
    @saved(key).total - count_before(@saved(key).buckets, edge)
  } else {
    0
  })
}

pub proof fn View.later_edges_have_fewer(self, host: Name, earlier: Int, later: Int) {
  require earlier <= later

  claim @host_count_from(host, later) <= @host_count_from(host, earlier)
}
