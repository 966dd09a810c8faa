// Runs of consecutive days, and how they're joined and looked up.

import time { DayNumber }

// Both `from` and `through` are part of the span.
pub data Span { from: DayNumber, through: DayNumber } where from <= through

// Returns the same days, earliest first, with the spans that overlap or touch made into one.
pub fn joined(take spans: List<Span>) -> List<Span> {
  spans.sort_by_int(span => span.from)
  var current = spans.first() else return []
  var finished = List<Span>()
  for span in spans {
    if span.from <= current.through + 1 {
      current = Span { from: current.from, through: max(current.through, span.through) }
    } else {
      finished.push(current)
      current = span
    }
  }

  finished.push(current)
  finished
}

// The latest day that's in a span and isn't after `day`, which is `day` itself if a span has it.
// The spans have to be joined.
pub fn latest_day_by(spans: [Span], day: DayNumber) -> DayNumber? {
  begun = spans.partition_point(span => span.from <= day)
  if begun == 0 { return none }
  min(spans[begun - 1].through, day)
}
