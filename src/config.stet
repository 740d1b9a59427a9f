// The options that every report, question and background job is judged by.
import ./aging { Aging, Retention }
import ./budgets { Budget }

pub data Config { budget: Budget, retention: Retention }

pub fn Config.aging_now(self) -> Aging { Aging { now: Clock.now(), retention: @retention } }
