// Answers a request in text. A reply's first line says how many more follow.
import ./histograms { Histogram }
import ./queries { Estimate, Summary }
import ./reports { Minute }
import ./requests { Question }
import ./scales { Bounds }
import ./series { Point }
import ./state { View }
import ./tails { HostTail }

pub fn answer(view: View, question: Question) -> Text {
  // No rows are read for a period that has an expired minute anywhere in it.
  claim before queries.summarize(asked) {
    every minute: Minute {
      if minute >= asked.selection.from {
        not view.aging.is_expired_by_clock(minute)
          and not asked.state.is_expired_by_mark(minute)
          and not asked.state.is_expired(minute, view.aging)
      }
    }
  }

  // Nor are any read for a period or a step that starts or ends inside a closed hour.
  claim before queries.summarize(asked) {
    every end in [asked.selection.from, asked.selection.until] {
      end % 60 == 0 or not asked.state.is_closed(end, view.aging)
    }
  }

  // An answer from the rows that are left would pass for the whole period's.
  if view.state.kept_from(view.aging) is some(first) and view.selection.from < first {
    return "ERR expired kept_from={time_text(first)}\n"
  }

  from = view.state.round_down(view.selection.from, view.aging)
  until = view.state.round_up(view.selection.until, view.aging)
  if from != view.selection.from or until != view.selection.until {
    return "ERR hourly from={time_text(from)} until={time_text(until)}\n"
  }

  if question is :series(_, size) and series.cuts_closed_hour(view, size) {
    open_from = view.state.open_from(view.aging) else panic("an hour is closed")
    return "ERR step_in_closed_hour open_from={time_text(open_from)}\n"
  }

  read_rows(view, question) else "EMPTY\n"
}

// Returns none if the selection has no observations.
fn read_rows(view: View, question: Question) -> Text? {
  match question {
    :buckets => {
      summary = try queries.summarize(view)
      listing(heading(summary), bucket_lines(summary.histogram))
    }
    :percentile(percentile) => {
      summary = try queries.summarize(view)
      estimate = queries.estimate(summary.histogram, percentile)
      "{heading(summary)} {estimate_text(estimate)}\n"
    }
    :series(percentile, size) => {
      points = series.points(view, series.steps(view.selection, size), percentile)
      if points.is_empty() { return none }
      listing("OK count={points.sum(point => point.count)}", points.map(point_line))
    }
    :tail(percentile, max_hosts) => {
      summary = try queries.summarize(view)
      estimate = queries.estimate(summary.histogram, percentile)
      suppliers = tails.suppliers(view, estimate)
      listing(
        "{heading(summary)} {estimate_text(estimate)} tail_hosts={suppliers.size}",
        suppliers.first_items(max_hosts).map(tail_line),
      )
    }
  }
}

fn time_text(minute: Minute) -> Text { "{Moment.from_seconds(minute * 60)}" }

fn heading(summary: Summary) -> Text {
  Summary { histogram, host_count, .. } = summary
  "OK count={histogram.total} hosts={host_count} scale={histogram.scale}"
}

fn listing(first_line: Str, lines: [Text]) -> Text {
  var text = "{first_line} lines={lines.size}\n"
  for line in lines { text.add("{line}\n") }
  text
}

fn bounds_text(bounds: Bounds) -> Text { "low_ns={bounds.low} high_ns={bounds.high}" }

fn estimate_text(estimate: Estimate) -> Text {
  "rank={estimate.rank} {bounds_text(estimate.bounds())}"
}

fn bucket_lines(histogram: Histogram) -> List<Text> {
  histogram.buckets.map(bucket => {
    index = bucket.start / scales.width(histogram.scale)
    bounds = scales.bounds(bucket.start, histogram.scale)
    "index={index} {bounds_text(bounds)} count={bucket.count}"
  })
}

fn point_line(point: Point) -> Text {
  Point { step, count, host_count, estimate } = point
  period = "from={time_text(step.from)} until={time_text(step.until)}"
  "{period} count={count} hosts={host_count} scale={estimate.scale} {estimate_text(estimate)}"
}

fn tail_line(tail: HostTail) -> Text {
  HostTail { host, bounds, .. } = tail
  "host={host} at_least={bounds.at_least} at_most={bounds.at_most} count={bounds.total}"
}
