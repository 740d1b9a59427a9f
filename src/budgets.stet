// Divides the memory among the rows.
//
// Each row gets an equal share of buckets. It depends on which reports have arrived, but not on
// their order, and another report can only lower it. So the same reports always end up with the
// same buckets. That wouldn't be so if the share depended on how many buckets are in use, which
// falls when a coarse report arrives.
import ./histograms { BucketLimit, min_bucket_limit }

// These are estimates. A row's also covers its entries in the table and the indexes.
const bytes_per_row = 160
pub const bytes_per_receipt = 16
const bytes_per_bucket = 16

pub data Budget { bytes: Size }

// The memory that combining buckets can't free.
pub data Usage { rows: Int = 0, fixed_bytes: Int = 0 }

// A row's names are in its key, which each of two indexes repeats.
pub fn row_bytes(name_bytes: Size) -> Int { bytes_per_row + 3 * name_bytes }

pub fn Usage.add_row(edit self, name_bytes: Size) {
  @rows += 1
  @fixed_bytes += row_bytes(name_bytes)
}

pub fn Usage.remove_row(edit self, name_bytes: Size, receipts: Size) {
  @rows -= 1
  @fixed_bytes -= row_bytes(name_bytes) + receipts * bytes_per_receipt
}

pub fn Usage.add_receipt(edit self) { @fixed_bytes += bytes_per_receipt }

// Returns whether every row could still have the smallest share.
pub fn Budget.has_room_for(self, usage: Usage) -> Bool {
  usage.fixed_bytes + usage.rows * min_bucket_limit * bytes_per_bucket <= @bytes
}

// Returns how many buckets each row may have. It's a power of two, so that it seldom changes.
pub fn Budget.share(self, usage: Usage) -> BucketLimit {
  claim result == min_bucket_limit
    or usage.rows < 1
    or usage.fixed_bytes + usage.rows * result * bytes_per_bucket <= @bytes

  claim result == @fair_share(usage)

  affordable = (@bytes - usage.fixed_bytes) / (max(usage.rows, 1) * bytes_per_bucket)

  // A restart with a smaller budget can leave too little even for the smallest share.
  var share = min_bucket_limit
  while share <= affordable / 2 { share *= 2 }
  share
}

// The largest power of two that every row can have, if that's over the smallest share.
pub spec fn Budget.fair_share(self, usage: Usage) -> Int {
  claim result >= min_bucket_limit

  largest_share(@bytes - usage.fixed_bytes, max(usage.rows, 1), min_bucket_limit)
}

// Doubles `share` for as long as all the rows would still fit.
spec fn largest_share(free_bytes: Int, rows: Int, share: Int) -> Int {
  decreases max(free_bytes - share, 0)
  claim result >= share

  if rows < 1 or share < 1 or rows * 2 * share * bytes_per_bucket > free_bytes { return share }
  largest_share(free_bytes, rows, 2 * share)
}

// Another row or receipt never raises the share.
pub proof fn more_usage_never_raises_share(budget: Budget, earlier: Usage, later: Usage) {
  require earlier.rows <= later.rows, earlier.fixed_bytes <= later.fixed_bytes

  claim budget.fair_share(later) <= budget.fair_share(earlier)

  less_room_gives_no_more(
    budget.bytes - earlier.fixed_bytes,
    max(earlier.rows, 1),
    budget.bytes - later.fixed_bytes,
    max(later.rows, 1),
    min_bucket_limit,
  )
}

proof fn less_room_gives_no_more(
  free_bytes: Int,
  rows: Int,
  fewer_bytes: Int,
  more_rows: Int,
  share: Int,
) {
  require fewer_bytes <= free_bytes, 1 <= rows <= more_rows, share >= 1
  decreases max(free_bytes - share, 0)

  claim largest_share(fewer_bytes, more_rows, share) <= largest_share(free_bytes, rows, share)

  if more_rows * 2 * share * bytes_per_bucket <= fewer_bytes {
    less_room_gives_no_more(free_bytes, rows, fewer_bytes, more_rows, 2 * share)
  }
}
