// Gives a percentile for each step of a period.
import ./percentiles { Percentile }
import ./queries { Estimate }
import ./reports { Minute }
import ./state { Selection, View }

// A step is up to a week, in minutes.
pub type StepSize = Int where 1 <= it <= 10_080

// It includes the minute `from`, and stops before `until`.
pub data Step { from: Minute, until: Minute }

// The last step counts even if it's short.
pub fn step_count(selection: Selection, size: StepSize) -> Int {
  (selection.until - selection.from).ceil_div(size)
}

pub fn steps(selection: Selection, size: StepSize) -> List<Step> {
  require selection.from < selection.until

  // They follow each other from the period's start to its end, and only the last may be short.
  claim result.size >= 1 and result[0].from == selection.from
  claim result[result.size - 1].until == selection.until
  claim every step in result { 0 < step.until - step.from <= size }
  claim every at in 1..result.size {
    result[at].from == result[at - 1].until and result[at].from == result[at - 1].from + size
  }

  // No minute is left out, counted twice, or brought in from outside the period.
  claim every minute: Minute {
    result.count(step => step.from <= minute < step.until)
      == Int(selection.from <= minute < selection.until)
  }

  var steps = List<Step>(), from = selection.from
  while from < selection.until {
    until = min(from + size, selection.until)
    steps.push(Step { from, until })
    from = until
  }

  steps
}

// Returns whether a step starts inside a closed hour. The hour's row would all go to the step that
// has its first minute.
pub fn cuts_closed_hour(view: View, size: StepSize) -> Bool {
  steps(view.selection, size).any(step => view.state.round_down(step.from, view.aging) != step.from)
}

// What PERCENTILE would say of one step.
pub data Point { step: Step, count: Int, host_count: Size, estimate: Estimate }

// The same hosts and snapshot, for just one step.
spec fn during(view: View, step: Step) -> View {
  View { ..view, selection: Selection { ..view.selection, from: step.from, until: step.until } }
}

spec fn total_during(view: View, step: Step) -> Int {
  during(view, step).keys().sum(key => view.saved(key).total)
}

// Returns a point for each step that has observations. They're all read from the view's snapshot.
pub fn points(view: View, steps: [Step], percentile: Percentile) -> List<Point> {
  claim result.map(point => point.step) == steps.filter(step => total_during(view, step) != 0)
  claim every point in result { point.count == total_during(view, point.step) }
  claim result.sum(point => point.count) == steps.sum(step => total_during(view, step))

  // Each is worked out from its own step's rows, just as PERCENTILE's reply is.
  claim every point in result {
    queries.summarize(during(view, point.step)) is some(summary)
      and point.host_count == summary.host_count
      and point.estimate == queries.estimate(summary.histogram, percentile)
  }

  // One view serves every step, since its selection may name a great many hosts.
  var narrowed = copy view, points = List<Point>()
  for step in steps {
    narrowed.selection.from = step.from
    narrowed.selection.until = step.until
    summary = queries.summarize(narrowed) else continue
    points.push(Point {
      step,
      count: summary.histogram.total,
      host_count: summary.host_count,
      estimate: queries.estimate(summary.histogram, percentile),
    })
  }

  points
}
