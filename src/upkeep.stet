// Frees memory in the background.
import tasks
import server/rules
import ./budgets { Budget }
import ./reports { Minute }
import ./state { database }

// Reports wait while a batch is changed. Even with the largest rows, one is far below the store's
// limit of 64 MiB.
const rows_per_batch = 100

// Runs until it's canceled. With no `keep`, nothing is ever removed.
pub fn run(budget: Budget, keep: Duration?) {
  while tasks.sleep(1s) is :woke {
    free_memory(budget, keep) catch e { Log.line("can't free memory: {e}") }
  }
}

// Removing comes first, since it may leave room enough for the rest as they are.
fn free_memory(budget: Budget, keep: Duration?) {
  if keep is some(age) { remove_rows_before(reports.minute_of(Clock.now() - age)) }
  shrink_rows(budget)
}

fn remove_rows_before(cutoff: Minute) {
  while database.state().has_rows_before(cutoff) {
    database.change(rules.no_caller(), (state, tx) => {
      tx.allow_when_full()
      state.remove_rows_before(cutoff, rows_per_batch)
    })
  }
}

fn shrink_rows(budget: Budget) {
  while database.state().has_rows_to_shrink(budget) {
    database.change(rules.no_caller(), (state, tx) => {
      tx.allow_when_full()
      state.shrink_rows(budget, rows_per_batch)
    })
  }
}
