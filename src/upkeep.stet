// Frees memory in the background.
import tasks
import server/rules
import ./aging { Aging }
import ./budgets { Budget }
import ./config { Config }
import ./histograms { min_bucket_limit }
import ./scales
import ./state { database }

// Reports wait while a batch is changed. Even with the largest rows, one is far below the store's
// limit of 64 MiB.
const rows_per_batch = 100

// This rolls up about 2,000 small rows, or fewer large ones.
const work_per_batch = 2_000

// Runs until it's canceled.
pub fn run(config: Config) {
  var logged_share = scales.position_count
  while tasks.sleep(1s) is :woke {
    free_memory(config) catch e { Log.line("can't free memory: {e}") }

    // A share that's larger than any histogram isn't news.
    share = min(database.state().share(config.budget), scales.position_count)
    if share != logged_share { log_share(share) }
    logged_share = share
  }
}

fn log_share(share: Int) {
  Log.line("memory: each host's minute may now have {share} buckets")
  if share == min_bucket_limit {
    Log.line("memory: that's the fewest, so reports will be refused once the memory is full")
  }
}

// Shrinking comes last, since the others may leave room enough for the rows as they are. The clock
// is read for each batch, since an hour may close in the middle of long work.
fn free_memory(config: Config) {
  loop {
    aging = config.aging_now()
    if database.state().has_expired_rows(aging) {
      remove_batch(aging)
    } else if database.state().has_rows_to_roll_up(aging) {
      roll_up_batch(aging)
    } else if database.state().has_rows_to_shrink(config.budget) {
      shrink_batch(config.budget)
    } else {
      return
    }
  }
}

fn remove_batch(aging: Aging) {
  database.change(rules.no_caller(), (state, tx) => {
    tx.allow_when_full()
    state.remove_expired_rows(aging, rows_per_batch)
  })
}

fn roll_up_batch(aging: Aging) {
  database.change(rules.no_caller(), (state, tx) => {
    tx.allow_when_full()
    state.roll_up_rows(aging, work_per_batch)
  })
}

fn shrink_batch(budget: Budget) {
  database.change(rules.no_caller(), (state, tx) => {
    tx.allow_when_full()
    state.shrink_rows(budget, rows_per_batch)
  })
}
