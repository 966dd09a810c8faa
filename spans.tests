fn span(from: DayNumber, through: DayNumber) -> Span { Span { from, through } }

expect joined([]).is_empty()

test "spans that overlap or touch are joined, and a day between them keeps them apart" {
  expect joined([span(1, 5), span(each(1, 5, 6), 9)]) == [span(1, 9)]
  expect joined([span(7, 9), span(1, 5)]) == [span(1, 5), span(7, 9)]
}

test "a span inside another doesn't cut it short" {
  expect joined([span(10, 12), span(2, 3), span(1, 9)]) == [span(1, 12)]
}

test "the latest day is the day itself inside a span, and the span's last day after it" {
  spans = [span(1, 2), span(5, 5)]
  expect [0, 1, 2, 3, 4, 5, 6].map(day => latest_day_by(spans, day))[..]
    == [none, some(1), some(2), some(2), some(2), some(5), some(5)]
  expect latest_day_by([], 0) is none
}
