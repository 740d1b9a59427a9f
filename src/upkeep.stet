// Frees memory in the background.
import tasks
import server/rules
import ./budgets { Budget }
import ./state { database }

// Reports wait while a batch is changed. Even with the largest rows, one is far below the store's
// limit of 64 MiB.
const rows_per_batch = 100

// Runs until it's canceled.
pub fn run(budget: Budget) {
  while tasks.sleep(1s) is :woke {
    shrink_rows(budget) catch e { Log.line("can't free memory: {e}") }
  }
}

fn shrink_rows(budget: Budget) {
  while database.state().has_rows_to_shrink(budget) {
    database.change(rules.no_caller(), (state, tx) => {
      tx.allow_when_full()
      state.shrink_rows(budget, rows_per_batch)
    })
  }
}
