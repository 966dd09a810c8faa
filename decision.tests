import ./helpers { date, decided, illness, record_of }

// The contract was issued on 2020-06-15.
fn decision_on(
  stays: [Str],
  take certification: Certification? = none,
  as_of: Str = "2026-01-01",
) -> Decision {
  decided(record_of(stays, certification, issued: "2020-06-15"), as_of)
}

// Takes free periods such as "2024-01-01 2024-02-01", or just the first day of one with no end yet.
fn waived(take findings: List<Finding>, free: [Str]) -> Decision {
  free_periods = free.map(text => {
    (from, through) = text.cut(' ')
    FreePeriod { from: date(from), through: through.map(date) }
  })

  Decision { is_waived: true, findings, free_periods }
}

fn denied(take findings: List<Finding>) -> Decision { Decision { is_waived: false, findings } }

expect decision_on([]) == denied([])

test "90 days from the first anniversary qualify, and 89 don't" {
  expect decision_on(["2021-06-15 2021-09-13"]) == waived(
    [:confinement_qualifies(date("2021-06-15"), date("2021-09-12"), 90)],
    ["2021-09-13 2021-12-12"],
  )
  expect decision_on(["2021-06-15 2021-09-12"])
    == denied([:confinement_too_short(date("2021-06-15"), 89)])
}

test "a confinement from the first year or before never qualifies" {
  began = each("2021-06-14", "2020-06-15", "2019-01-01")
  expect decision_on(["{began} 2025-01-01"]) == denied([:confinement_too_early(date(began))])
}

test "on a contract from February 29, a confinement qualifies from March 1" {
  expect "{decided(record_of(["2021-03-01 2021-05-30"], issued: "2020-02-29"))}"
    == "Waived. The confinement from 2021-03-01 reached 90 days on 2021-05-29, and has 90 in all."
      + " Withdrawals are free from 2021-05-30 through 2021-08-28."
  expect "{decided(record_of(["2021-02-28 2021-05-30"], issued: "2020-02-29"))}"
    == "Denied. The confinement from 2021-02-28 began before the first contract year was over."
}

test "a readmission is tied to a confinement from the first year, unless six months have passed" {
  expect decision_on(["2021-05-01 2021-05-10", "2021-11-10 2022-11-10"])
    == denied([:confinement_too_early(date("2021-05-01"))])
  expect decision_on(["2021-05-01 2021-05-10", "2021-11-11 2022-11-11"]) == waived(
    [
      :confinement_too_early(date("2021-05-01")),
      :confinement_qualifies(date("2021-11-11"), date("2022-02-08"), 365),
    ],
    ["2022-02-09 2023-02-09"],
  )
}

test "separate confinements aren't added together" {
  expect decision_on(["2024-01-01 2024-03-01", "2023-01-01 2023-03-01"]) == denied([
    :confinement_too_short(date("2023-01-01"), 59),
    :confinement_too_short(date("2024-01-01"), 60),
  ])
}

test "an owner who is still confined qualifies once 90 days have passed" {
  discharged = each("", " 2026-06-01", " 2053-02-18")
  expect decision_on(["2025-10-03{discharged}"])
    == waived([:confinement_qualifies(date("2025-10-03"), date("2025-12-31"), 90)], ["2026-01-01"])
  expect decision_on(["2025-10-04{discharged}"])
    == denied([:confinement_too_short(date("2025-10-04"), 89)])
}

test "what hasn't happened yet is reported, and doesn't qualify" {
  expect decision_on(["2072-01-01", "2026-01-02 2027-01-01"], illness("2026-01-02", 3))
    == denied([:admission_in_future(date("2026-01-02")), :diagnosis_in_future(date("2026-01-02"))])
}

test "a terminal illness needs twelve months or less, and a diagnosis after the first year" {
  (diagnosed, last) = each(("2021-06-15", "2022-06-15"), ("2026-01-01", "2027-01-01"))
  months = each(0, 12)
  expect decision_on([], illness(diagnosed, months))
    == waived([:illness_qualifies(date(diagnosed), months)], ["{diagnosed} {last}"])
  expect decision_on([], illness(diagnosed, 13)) == denied([:life_expectancy_too_long(13)])
  expect decision_on([], illness("2021-06-14", months))
    == denied([:diagnosis_too_early(date("2021-06-14"))])
}

test "the first year is the reason, even if the days or the life expectancy fall short too" {
  expect decision_on(["2021-06-14 2021-06-20"], illness("2021-06-14", 13)) == denied([
    :confinement_too_early(date("2021-06-14")),
    :diagnosis_too_early(date("2021-06-14")),
  ])
}

test "a diagnosis in the future isn't judged yet, even in the first year" {
  expect decision_on([], illness("2020-08-01", each(6, 13)), as_of: "2020-07-31")
    == denied([:diagnosis_in_future(date("2020-08-01"))])
}

test "either ground is enough, whatever is wrong with the other" {
  expect decision_on(["2021-01-01 2022-01-01"], illness("2021-07-01", 6)).is_waived
  expect decision_on(["2022-01-01 2023-01-01"], illness("2021-01-01", 24)).is_waived
}

test "a waiver is worded with its grounds and their dates" {
  stays = ["2021-01-01 2021-02-01", "2024-01-01 2024-05-01"]
  expect "{decision_on(stays, illness("2024-02-01", 1))}"
    == "Waived. The confinement from 2024-01-01 reached 90 days on 2024-03-30, and has 121 in all."
      + " The illness diagnosed on 2024-02-01 has a life expectancy of 1 month."
      + " Withdrawals are free from 2024-02-01 through 2025-02-01."
}

test "a decision that a caller built is worded by its verdict, even with no findings" {
  expect "{waived([], [])}" == "Waived. The record has no stay and no certification."
}

test "a denial is worded with every reason for it" {
  stays = ["2021-01-01 2021-02-01", "2024-01-01 2024-02-01", "2027-01-01"]
  expect "{decision_on(stays, illness("2024-02-01", 18))}"
    == "Denied. The confinement from 2021-01-01 began before the first contract year was over."
      + " The confinement from 2024-01-01 has 31 of the 90 days needed."
      + " Stays from 2027-01-01 on are still in the future."
      + " The life expectancy of 18 months is more than 12."
  expect "{decision_on([], illness("2021-02-01", 6))}"
    == "Denied. The diagnosis on 2021-02-01 came before the first contract year was over."
  expect "{decision_on([], illness("2026-02-01", 6))}"
    == "Denied. The diagnosis on 2026-02-01 is still in the future."
  expect "{decision_on([])}" == "Denied. The record has no stay and no certification."
}
