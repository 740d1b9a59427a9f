// Divides the memory among the rows.
//
// Each row gets an equal share of buckets. It depends on which reports have arrived, but not on
// their order, and another report can only lower it. So the same reports always end up with the
// same buckets. That wouldn't be so if the share depended on how many buckets are in use, which
// falls when a coarse report arrives.
import ./histograms { BucketLimit, min_bucket_limit }

// These are estimates. A row's also covers its entries in the table and the indexes.
const bytes_per_row = 160
const bytes_per_receipt = 16
const bytes_per_bucket = 16

pub data Budget { bytes: Size }

// The memory that combining buckets can't free.
pub data Usage { rows: Int = 0, fixed_bytes: Int = 0 }

// A row's names are in its key, which each of two indexes repeats.
pub fn row_bytes(name_bytes: Size) -> Int { bytes_per_row + 3 * name_bytes }

pub fn Usage.add_row(edit self, name_bytes: Size) {
  @rows += 1
  @fixed_bytes += row_bytes(name_bytes)
}

pub fn Usage.remove_row(edit self, name_bytes: Size, receipts: Size) {
  @rows -= 1
  @fixed_bytes -= row_bytes(name_bytes) + receipts * bytes_per_receipt
}

pub fn Usage.add_receipt(edit self) { @fixed_bytes += bytes_per_receipt }

// Returns whether every row could still have the smallest share.
pub fn Budget.has_room_for(self, usage: Usage) -> Bool {
  usage.fixed_bytes + usage.rows * min_bucket_limit * bytes_per_bucket <= @bytes
}

// Returns how many buckets each row may have. It's a power of two, so that it seldom changes.
pub fn Budget.share(self, usage: Usage) -> BucketLimit {
  claim result == min_bucket_limit
    or usage.rows < 1
    or usage.fixed_bytes + usage.rows * result * bytes_per_bucket <= @bytes

  affordable = (@bytes - usage.fixed_bytes) / (max(usage.rows, 1) * bytes_per_bucket)

  // A restart with a smaller budget can leave too little even for the smallest share.
  var share = min_bucket_limit
  while share <= affordable / 2 { share *= 2 }
  share
}
