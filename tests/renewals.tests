// Renewals, as an examiner reads them. Each contract was issued on 2022-01-01, and is decided as of
// 2026-01-01. The illness was diagnosed on 2024-03-10 and certified at 9 months, unless a test
// says otherwise.

import waivers { Months, Record, Renewal }
import ../helpers {
  answer_on, charge, date, decided, free, illness, record_of, renewal, stay, unqualified,
}

fn renewed(
  take renewals: List<Renewal>,
  months: Months = 9,
  diagnosed: Str = "2024-03-10",
) -> Record {
  record_of([], illness(diagnosed, months, renewals))
}

const for_the_illness = "is waived for the illness diagnosed on 2024-03-10."

test "a renewal waives a charge that would have been due" {
  record = renewed([renewal("2025-03-01", 6)])
  charged = Record { ..record, withdrawals: [charge("2025-09-01", 150_000)] }
  expect "{decided(charged)}"
    == "Waived. The illness diagnosed on 2024-03-10 has a life expectancy of 9 months."
      + " The renewal on 2025-03-01 gives a life expectancy of 6 months."
      + " Withdrawals are free from 2024-03-10 through 2026-03-01."
      + " Charges: $1,500.00 waived, $0.00 due, $0.00 pending."
  expect answer_on("2025-09-01", record) == for_the_illness
  expect answer_on("2025-09-01", renewed([])) == "is due. The last free day was 2025-03-10."
}

test "a late renewal doesn't fill the gap before it" {
  record = renewed([renewal("2025-06-01", 12)])
  expect free(record)
    == "from 2024-03-10 through 2025-03-10, and from 2025-06-01 through 2026-06-01."
  expect answer_on("2025-05-31", record) == "is due. The last free day was 2025-03-10."
  expect answer_on("2025-06-01", record) == for_the_illness
}

test "a renewal on the day after the last free one leaves no gap" {
  expect free(renewed([renewal("2025-03-11", 12)])) == "from 2024-03-10 through 2026-03-11."
}

test "a renewal qualifies an owner who was first given longer, from its own date" {
  record = renewed([renewal("2025-03-01", 6)], months: 18)
  expect "{decided(record)}"
    == "Waived. The renewal on 2025-03-01 gives a life expectancy of 6 months."
      + " Withdrawals are free from 2025-03-01 through 2026-03-01."
  expect answer_on("2025-02-28", record) == unqualified
  expect answer_on("2025-03-01", record) == for_the_illness
}

test "a denial has a reason for each renewal, however they're listed" {
  future = renewal("2026-01-02", each(6, 18))
  long = renewal("2025-03-01", 13)
  expect "{decided(renewed(each([future, long], [long, future]), months: 18))}"
    == "Denied. The life expectancy of 18 months is more than 12."
      + " The renewal on 2025-03-01 gives 13 months, which is more than 12."
      + " The renewal on 2026-01-02 is still in the future."
}

test "a renewal that's too long or still to come takes nothing away, and adds nothing" {
  record = renewed([each(renewal("2024-06-01", 24), renewal("2026-01-02", 6))])
  expect "{decided(record)}" == "{decided(renewed([]))}"
  expect free(record) == "from 2024-03-10 through 2025-03-10."
}

test "a renewal on February 29 is free through February 28" {
  record = renewed([renewal("2024-02-29", 1)], diagnosed: "2023-06-01")
  expect "{decided(record)}"
    == "Waived. The illness diagnosed on 2023-06-01 has a life expectancy of 9 months."
      + " The renewal on 2024-02-29 gives a life expectancy of 1 month."
      + " Withdrawals are free from 2023-06-01 through 2025-02-28."
  expect answer_on("2025-03-01", record) == "is due. The last free day was 2025-02-28."
}

test "a renewal counts on the day of the diagnosis, and on the date of the decision" {
  (day, last) = each(("2024-03-10", "2025-03-10"), ("2026-01-01", "2027-01-01"))
  expect free(renewed([renewal(day, 0)], months: 18)) == "from {day} through {last}."
}

test "a renewal never qualifies a diagnosis from the first year" {
  record = renewed([renewal("2025-03-01", each(6, 13))], each(9, 18), diagnosed: "2022-12-31")
  expect "{decided(record)}"
    == "Denied. The diagnosis on 2022-12-31 came before the first contract year was over."
      + " The renewal on 2025-03-01 is for a diagnosis that came before the first contract year"
      + " was over."
  expect answer_on("2025-03-01", record) == unqualified
}

test "a charge is due in the year after a renewal of a first-year diagnosis" {
  record = renewed([renewal("2025-03-01", 6)], months: 18, diagnosed: "2022-12-31")
  charged = Record { ..record, withdrawals: [charge("2025-09-01", 150_000)] }
  expect "{decided(charged)}"
    == "Denied. The diagnosis on 2022-12-31 came before the first contract year was over."
      + " The renewal on 2025-03-01 is for a diagnosis that came before the first contract year"
      + " was over. Charges: $0.00 waived, $1,500.00 due, $0.00 pending."
}

test "renewals' findings are in order of date and then of months, and a repeated one has two" {
  (short, long) = (renewal("2025-03-01", 6), renewal("2025-03-01", 13))
  (first, future) = (renewal("2024-06-01", 24), renewal("2026-01-02", 0))
  expect decided(renewed([future, short, long, short, first])).findings == [
    :illness_qualifies(date("2024-03-10"), 9),
    :renewal_too_long(first),
    :renewal_qualifies(short),
    :renewal_qualifies(short),
    :renewal_too_long(long),
    :renewal_in_future(future),
  ]
}

test "a confinement is the ground on a day that a renewal frees too" {
  record = Record { ..renewed([renewal("2025-06-01", 6)]), stays: [stay("2025-01-01 2025-04-15")] }
  expect free(record)
    == "from 2024-03-10 through 2025-03-10, and from 2025-04-01 through 2026-06-01."
  expect answer_on("2025-07-14", record) == "is waived for the confinement from 2025-01-01."
  expect answer_on("2025-07-15", record) == for_the_illness
}

test "a renewal's period stops where the calendar does" {
  decision = decided(renewed([renewal("9999-06-01", 6)], months: 18), as_of: "9999-12-31")
  expect "{decision}".ends_with(" Withdrawals are free from 9999-06-01 through 9999-12-31.")
}

test "a future renewal is reported only as that, even if its diagnosis doesn't qualify" {
  (diagnosed, reason) = each(
    ("2022-12-31", "came before the first contract year was over"),
    ("2026-02-01", "is still in the future"),
  )

  expect "{decided(renewed([renewal("2026-03-01", 6)], 6, diagnosed))}"
    == "Denied. The diagnosis on {diagnosed} {reason}."
      + " The renewal on 2026-03-01 is still in the future."
}

test "a renewal that's listed twice is printed twice, and frees its twelve months once" {
  repeated = renewal("2025-03-01", 6)
  expect "{decided(renewed([repeated, repeated], months: 18))}"
    == "Waived. The renewal on 2025-03-01 gives a life expectancy of 6 months."
      + " The renewal on 2025-03-01 gives a life expectancy of 6 months."
      + " Withdrawals are free from 2025-03-01 through 2026-03-01."
}
