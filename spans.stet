// Runs of consecutive days, and how they're joined and looked up.

part proofs/spans

import time { DayNumber }

// Both `from` and `through` are part of the span.
pub data Span { from: DayNumber, through: DayNumber } where from <= through

// Returns the same days, earliest first, with the spans that overlap or touch made into one.
pub fn joined(take spans: List<Span>) -> List<Span> {
  claim is_joined(result)
  claim every day: Int { covers(result, day) == covers(old spans, day) }

  spans.sort_by_int(span => span.from)
  var current = spans.first() else return []
  var finished = List<Span>()
  for at, span in spans {
    // Only `current` can still grow.
    invariant is_joined(finished + [current])
    invariant every later in spans[at..] { current.from <= later.from }

    // No day is lost.
    invariant every day: Int {
      if covers(spans[..at], day) { covers(finished, day) or current.has(day) }
    }

    // And none is added.
    invariant every day: Int {
      if covers(finished, day) or current.has(day) { covers(spans, day) }
    }

    if span.from <= current.through + 1 {
      current = Span { from: current.from, through: max(current.through, span.through) }
    } else {
      finished.push(current)
      current = span
    }
  }

  finished.push(current)
  finished
}

// The latest day that's in a span and isn't after `day`, which is `day` itself if a span has it.
pub fn latest_day_by(spans: [Span], day: DayNumber) -> DayNumber? {
  proved require is_joined(spans)

  claim if result is some(latest) { latest <= day and covers(spans, latest) }
  claim every other: Int {
    if other <= day and covers(spans, other) { result is some(latest) and other <= latest }
  }

  begun = spans.partition_point(span => span.from <= day)
  if begun == 0 { return none }
  min(spans[begun - 1].through, day)
}

// The rules, for claims.

pub spec fn Span.has(self, day: Int) -> Bool { @from <= day <= @through }

pub spec fn covers(spans: [Span], day: Int) -> Bool {
  any span in spans { span.has(day) }
}

// The spans are in order, with at least a day between any two.
pub spec fn is_joined(spans: [Span]) -> Bool {
  every j in 0..spans.size {
    every i in 0..j { spans[i].through + 1 < spans[j].from }
  }
}
