import ./helpers { date }

// Takes stints such as "2024-01-01 2024-02-01", and describes the confinements that they make up.
fn joined(stints: [Str]) -> List<Text> {
  confinements(stints.map(text => {
    (admitted, discharged) = text.cut(' ')
    Stint { admitted: date(admitted), discharged: date(discharged else panic("no discharge")) }
  }))
    .map(found => {
      ninetieth = if found.ninetieth_day is some(day) { ", 90th on {day}" } else { "" }
      "{found.began} to {found.ended}: {found.days} days{ninetieth}"
    })
}

expect joined([]).is_empty()

test "the day of admission counts, and the day of discharge doesn't" {
  expect joined(["2025-01-01 2025-01-01"]) == ["2025-01-01 to 2025-01-01: 0 days"]
  expect joined(["2025-01-01 2025-03-31"]) == ["2025-01-01 to 2025-03-31: 89 days"]
  expect joined(["2025-01-01 2025-04-01"])
    == ["2025-01-01 to 2025-04-01: 90 days, 90th on 2025-03-31"]
  expect joined(["2024-01-01 2024-04-01"])
    == ["2024-01-01 to 2024-04-01: 91 days, 90th on 2024-03-30"]
}

test "a readmission within six months is bridged, and the gap isn't counted" {
  expect joined(["2025-01-01 2025-03-01", "2025-09-01 2025-10-11"])
    == ["2025-01-01 to 2025-10-11: 99 days, 90th on 2025-10-01"]
}

test "a readmission a day later begins a new confinement" {
  expect joined(["2025-01-01 2025-03-01", "2025-09-02 2025-10-11"])
    == ["2025-01-01 to 2025-03-01: 59 days", "2025-09-02 to 2025-10-11: 39 days"]
}

test "each discharge starts the six months again, in whatever order they're listed" {
  expect joined(["2025-11-01 2025-11-11", "2025-01-01 2025-01-11", "2025-06-01 2025-06-01"])
    == ["2025-01-01 to 2025-11-11: 20 days"]
}

test "a transfer, an overlap or a repeated entry counts each day once" {
  second = each("2025-02-01 2025-03-01", "2025-01-15 2025-03-01", "2025-01-01 2025-03-01")
  expect joined(["2025-01-01 2025-02-01", second, second]) == ["2025-01-01 to 2025-03-01: 59 days"]
}

test "a stay inside another doesn't cut the six months short" {
  expect joined(["2025-01-01 2025-03-01", "2025-01-05 2025-01-10", "2025-08-20 2025-08-21"])
    == ["2025-01-01 to 2025-08-21: 60 days"]
}

test "the whole calendar can be counted" {
  expect joined(["0000-01-01 9999-12-31"])
    == ["0000-01-01 to 9999-12-31: 3652424 days, 90th on 0000-03-30"]
}
