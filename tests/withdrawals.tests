// Free periods, as an examiner reads them. Each contract was issued on 2022-01-01.

import waivers { Certification, Decision, Record }
import ../helpers { date, stay }

const the_stay = "2024-01-01 2024-04-15"

fn decided(stays: [Str], diagnosed: Str? = none, as_of: Str = "2026-01-01") -> Decision {
  certification =
    diagnosed.map(day => Certification { diagnosed: date(day), life_expectancy_months: 6 })

  record = Record { issued: date("2022-01-01"), stays: stays.map(stay), certification }
  waivers.decide(record, date(as_of))
}

// What's printed after "Withdrawals are free".
fn free(decision: Decision) -> Text {
  "{decision}".cut_text(" Withdrawals are free ").1 else "never"
}

test "a stay from long ago is still waived, and says when that ran out" {
  record = Record { issued: date("2005-01-01"), stays: [stay("2008-01-01 2008-05-01")] }
  expect "{waivers.decide(record, date("2026-01-01"))}"
    == "Waived. The confinement from 2008-01-01 reached 90 days on 2008-03-30, and has 121 in all."
      + " Withdrawals are free from 2008-03-31 through 2008-07-30."
}

test "a long bridged gap isn't free, and the readmission is free at once" {
  expect free(decided([the_stay, "2024-10-15 2024-10-20"]))
    == "from 2024-03-31 through 2024-07-14, and from 2024-10-15 through 2025-01-18."
}

test "a readmission that isn't bridged frees nothing, even while it lasts" {
  expect free(decided([the_stay, each("2024-10-16 2024-10-20", "2025-12-01")]))
    == "from 2024-03-31 through 2024-07-14."
}

test "a stay of no days has a discharge like any other" {
  expect free(decided([the_stay, "2024-10-15 2024-10-15", "2025-04-15 2025-04-15"]))
    == "from 2024-03-31 through 2024-07-14, and from 2024-10-15 through 2025-01-13,"
      + " and from 2025-04-15 through 2025-07-14."
}

test "a discharge before the ninetieth day frees nothing before that day" {
  expect free(decided(["2024-01-01 2024-03-30", "2024-04-10 2024-04-11"]))
    == "from 2024-04-11 through 2024-07-10."
}

test "the last period has no end while the owner is in a facility" {
  expect free(decided([each("2025-10-03", "2025-10-03 2026-01-02", "2025-10-03 2026-02-01")]))
    == "from 2026-01-01 with no end yet."
  expect free(decided(["2025-10-03 2026-01-01"])) == "from 2026-01-01 through 2026-04-01."
}

test "a readmission counts on the date of the decision, and not after it" {
  ended = "2025-04-01 2025-08-01"
  expect free(decided([ended, "2026-01-01"]))
    == "from 2025-06-30 through 2025-10-30, and from 2026-01-01 with no end yet."
  expect free(decided([ended, "2026-01-02"])) == "from 2025-06-30 through 2025-10-30."
}

test "an illness is free for twelve calendar months" {
  expect free(decided([], "2024-02-29")) == "from 2024-02-29 through 2025-02-28."
  expect free(decided([], each("2022-12-31", "2026-01-02"))) == "never"
}

test "an illness's period has an end, unless the owner is in a confinement that qualifies" {
  expect free(decided([each("2025-10-04", "2022-12-31")], "2025-12-01"))
    == "from 2025-12-01 through 2026-12-01."
  expect free(decided(["2025-10-03"], "2025-12-01")) == "from 2025-12-01 with no end yet."
}

test "periods that overlap or touch are joined" {
  expect free(decided([the_stay], "2024-07-01")) == "from 2024-03-31 through 2025-07-01."
  expect free(decided([the_stay], "2024-07-15")) == "from 2024-03-31 through 2025-07-15."
  expect free(decided([the_stay], "2024-07-16"))
    == "from 2024-03-31 through 2024-07-14, and from 2024-07-16 through 2025-07-16."
}

test "a period stops where the calendar does" {
  expect free(decided(["9999-08-01 9999-12-01"], as_of: "9999-12-31"))
    == "from 9999-10-30 through 9999-12-31."
  expect free(decided([], "9999-12-31", as_of: "9999-12-31"))
    == "from 9999-12-31 through 9999-12-31."
}
