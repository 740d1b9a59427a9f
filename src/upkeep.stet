// Frees memory in the background.
import tasks
import server/rules
import ./aging { Aging, Retention }
import ./budgets { Budget }
import ./histograms { min_bucket_limit }
import ./reports { Minute }
import ./scales
import ./state { State, database }

// Reports wait while a batch is changed. Even with the largest rows, one is far below the store's
// limit of 64 MiB.
const rows_per_batch = 100

// This rolls up about 2,000 small rows, or fewer large ones.
const work_per_batch = 2_000

// Runs until it's canceled.
pub fn run(budget: Budget, retention: Retention) {
  var logged_share = scales.position_count
  while tasks.sleep(1s) is :woke {
    free_memory(budget, retention) catch e { Log.line("can't free memory: {e}") }

    // A share that's larger than any histogram isn't news.
    share = min(database.state().share(budget), scales.position_count)
    if share != logged_share { log_share(share) }
    logged_share = share
  }
}

fn log_share(share: Int) {
  Log.line("memory: each host's minute may now have {share} buckets")
  if share == min_bucket_limit {
    Log.line("memory: that's the fewest, so reports will be refused once the memory is full")
  }
}

type Chore = remove(cutoff: Minute) | roll_up | shrink

// Shrinking comes last, since the others may leave room enough for the rows as they are.
fn next_chore(state: State, budget: Budget, aging: Aging) -> Chore? {
  if state.first_kept(aging) is some(first) and state.has_rows_before(first) {
    return :remove(first)
  }

  if state.has_rows_to_roll_up(aging) { return :roll_up }
  if state.has_rows_to_shrink(budget) { :shrink } else { none }
}

// Each batch reads the clock again, since an hour may close in the middle of a long chore.
fn free_memory(budget: Budget, retention: Retention) {
  while next_chore(database.state(), budget, Aging { now: Clock.now(), retention }) is not none {
    database.change(rules.no_caller(), (state, tx) => {
      tx.allow_when_full()
      run_batch(edit state, budget, Aging { now: Clock.now(), retention })
    })
  }
}

fn run_batch(edit state: State, budget: Budget, aging: Aging) {
  chore = next_chore(state, budget, aging) else return
  match chore {
    :remove(cutoff) => state.remove_rows_before(cutoff, rows_per_batch)
    :roll_up => state.roll_up_rows(aging, work_per_batch)
    :shrink => state.shrink_rows(budget, rows_per_batch)
  }
}
