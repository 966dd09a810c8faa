// Free periods, answers and totals, as an examiner reads them. Each contract was issued on
// 2022-01-01.

import json
import waivers { Decision, Record, Withdrawal }
import ../helpers { answer_on, charge, decided, free, illness, record_of, unqualified }

const the_stay = "2024-01-01 2024-04-15"

test "a stay from long ago is still waived, and says when that ran out" {
  record = record_of(["2008-01-01 2008-05-01"], issued: "2005-01-01")
  expect "{decided(record)}"
    == "Waived. The confinement from 2008-01-01 reached 90 days on 2008-03-30, and has 121 in all."
      + " Withdrawals are free from 2008-03-31 through 2008-07-30."
}

test "a list of withdrawals may be empty or left out" {
  start = `{"issued":"2005-01-01","stays":[{"admitted":"2008-01-01","discharged":"2008-05-01"}]`
  expect json.decode_strict<Record>(start + each("}", `,"withdrawals":[]}`))
    == record_of(["2008-01-01 2008-05-01"], issued: "2005-01-01")
}

test "a long bridged gap isn't free, and the readmission is free at once" {
  expect free(record_of([the_stay, "2024-10-15 2024-10-20"]))
    == "from 2024-03-31 through 2024-07-14, and from 2024-10-15 through 2025-01-18."
}

test "a readmission that isn't bridged frees nothing, even while it lasts" {
  expect free(record_of([the_stay, each("2024-10-16 2024-10-20", "2025-12-01")]))
    == "from 2024-03-31 through 2024-07-14."
}

test "a stay of no days has a discharge like any other" {
  expect free(record_of([the_stay, "2024-10-15 2024-10-15", "2025-04-15 2025-04-15"]))
    == "from 2024-03-31 through 2024-07-14, and from 2024-10-15 through 2025-01-13,"
      + " and from 2025-04-15 through 2025-07-14."
}

test "a discharge before the ninetieth day frees nothing before that day" {
  expect free(record_of(["2024-01-01 2024-03-30", "2024-04-10 2024-04-11"]))
    == "from 2024-04-11 through 2024-07-10."
}

test "the last period has no end while the owner is in a facility" {
  expect free(record_of([each("2025-10-03", "2025-10-03 2026-01-02", "2025-10-03 2026-02-01")]))
    == "from 2026-01-01 with no end yet."
  expect free(record_of(["2025-10-03 2026-01-01"])) == "from 2026-01-01 through 2026-04-01."
}

test "a readmission counts on the date of the decision, and not after it" {
  ended = "2025-04-01 2025-08-01"
  expect free(record_of([ended, "2026-01-01"]))
    == "from 2025-06-30 through 2025-10-30, and from 2026-01-01 with no end yet."
  expect free(record_of([ended, "2026-01-02"])) == "from 2025-06-30 through 2025-10-30."
}

test "an illness is free for twelve calendar months" {
  expect free(record_of([], illness("2024-02-29"))) == "from 2024-02-29 through 2025-02-28."
  expect free(record_of([], illness(each("2022-12-31", "2026-01-02")))) == "never"
}

test "an illness's period has an end, unless the owner is in a confinement that qualifies" {
  expect free(record_of([each("2025-10-04", "2022-12-31")], illness("2025-12-01")))
    == "from 2025-12-01 through 2026-12-01."
  expect free(record_of(["2025-10-03"], illness("2025-12-01")))
    == "from 2025-12-01 with no end yet."
}

test "periods that overlap or touch are joined" {
  expect free(record_of([the_stay], illness("2024-07-01"))) == "from 2024-03-31 through 2025-07-01."
  expect free(record_of([the_stay], illness("2024-07-15"))) == "from 2024-03-31 through 2025-07-15."
  expect free(record_of([the_stay], illness("2024-07-16")))
    == "from 2024-03-31 through 2024-07-14, and from 2024-07-16 through 2025-07-16."
}

test "a period stops where the calendar does" {
  expect free(record_of(["9999-08-01 9999-12-01"]), as_of: "9999-12-31")
    == "from 9999-10-30 through 9999-12-31."
  expect free(record_of([], illness("9999-12-31")), as_of: "9999-12-31")
    == "from 9999-12-31 through 9999-12-31."
}

fn lines(decision: Decision) -> List<Text> {
  var found: List<Text> = ["{decision}"]
  for answer in decision.answers { found.push("{answer}") }
  found
}

const for_the_stay = "is waived for the confinement from 2024-01-01."
const after_the_stay = "is due. The last free day was 2024-07-14."

test "each charge is answered in order of date, and they're added up" {
  withdrawals: List<Withdrawal> = [
    charge("2024-07-15", 80_005),
    charge("2024-03-30"),
    charge("2024-07-14", 125_000),
    charge("2024-03-31", 20_000),
  ]

  expect lines(decided(record_of([the_stay], withdrawals: withdrawals))) == [
    "Waived. The confinement from 2024-01-01 reached 90 days on 2024-03-30, and has 105 in all."
      + " Withdrawals are free from 2024-03-31 through 2024-07-14."
      + " Charges: $1,450.00 waived, $900.05 due, $0.00 pending.",
    "The charge of $100.00 on 2024-03-30 is due. The owner hadn't qualified.",
    "The charge of $200.00 on 2024-03-31 is waived for the confinement from 2024-01-01.",
    "The charge of $1,250.00 on 2024-07-14 is waived for the confinement from 2024-01-01.",
    "The charge of $800.05 on 2024-07-15 is due. The last free day was 2024-07-14.",
  ]
}

test "a charge is due in a long gap, and waived on a readmission only if that's bridged" {
  expect answer_on("2024-10-14", record_of([the_stay, "2024-10-15 2024-10-20"])) == after_the_stay
  expect answer_on("2024-10-15", record_of([the_stay, "2024-10-15 2024-10-20"])) == for_the_stay
  expect answer_on("2024-10-16", record_of([the_stay, "2024-10-16 2024-10-20"])) == after_the_stay
}

test "a later confinement has its own 90 days to serve, and is its own ground" {
  stays = [the_stay, "2025-01-01 2025-05-01"]
  expect answer_on("2024-07-14", record_of(stays)) == for_the_stay
  expect answer_on("2025-03-31", record_of(stays)) == after_the_stay
  expect answer_on("2025-04-01", record_of(stays))
    == "is waived for the confinement from 2025-01-01."
}

test "a charge after the date of the decision is pending, even on a free day" {
  (discharged, end) = each(
    ("", "with no end yet"),
    (" 2026-02-01", "with no end yet"),
    (" 2026-01-01", "through 2026-04-01"),
  )

  withdrawals: List<Withdrawal> = [charge("2026-01-01"), charge("2026-01-02"), charge("2026-01-01")]
  expect lines(decided(record_of(["2025-10-03{discharged}"], withdrawals: withdrawals))) == [
    "Waived. The confinement from 2025-10-03 reached 90 days on 2025-12-31, and has 90 in all."
      + " Withdrawals are free from 2026-01-01 {end}."
      + " Charges: $200.00 waived, $0.00 due, $100.00 pending.",
    "The charge of $100.00 on 2026-01-01 is waived for the confinement from 2025-10-03.",
    "The charge of $100.00 on 2026-01-01 is waived for the confinement from 2025-10-03.",
    "The charge of $100.00 on 2026-01-02 is pending.",
  ]
}

test "a charge is waived for an illness from its diagnosis through twelve months later" {
  expect answer_on("2024-02-28", record_of([], illness("2024-02-29"))) == unqualified
  expect answer_on(each("2024-02-29", "2025-02-28"), record_of([], illness("2024-02-29")))
    == "is waived for the illness diagnosed on 2024-02-29."
  expect answer_on("2025-03-01", record_of([], illness("2024-02-29")))
    == "is due. The last free day was 2025-02-28."
}

test "the confinement is the ground if both apply" {
  expect answer_on("2024-07-14", record_of([the_stay], illness("2024-07-01"))) == for_the_stay
  expect answer_on("2024-07-15", record_of([the_stay], illness("2024-07-01")))
    == "is waived for the illness diagnosed on 2024-07-01."
}

test "a denied claim's line ends with its totals" {
  totals = " Charges: $0.00 waived, $100.00 due, $0.00 pending."
  expect "{decided(record_of(["2022-12-31"], withdrawals: [charge("2025-01-01")]))}"
    == "Denied. The confinement from 2022-12-31 began before the first contract year was over."
      + totals
  expect "{decided(record_of([], withdrawals: [charge("2025-01-01")]))}"
    == "Denied. The record has no stay and no certification." + totals
}

test "a charge of nothing on the day of issue is due, and has its totals" {
  decision = decided(record_of([the_stay], withdrawals: [charge("2022-01-01", 0)]))
  expect "{decision}".ends_with(" Charges: $0.00 waived, $0.00 due, $0.00 pending.")
  expect lines(decision)[1] == "The charge of $0.00 on 2022-01-01 {unqualified}"
}

test "charges on the same day are in order of size" {
  withdrawals = [7, 10_000_000_000, 0, 7].map(cents => charge("2024-01-01", cents))
  expect decided(record_of([], withdrawals: withdrawals)).answers
      .map(answer => answer.withdrawal.charge_cents)
    == [0, 7, 7, 10_000_000_000]
}

test "a charge in a short confinement between two that qualify is due" {
  stays = [
    "2025-01-01 2025-05-01",
    "2024-03-01 2024-03-11",
    "2023-01-01 2023-04-15",
    "2026-02-01 2026-03-01",
  ]
  decision = decided(record_of(stays, withdrawals: [charge("2024-03-05")]))
  expect lines(decision) == [
    "Waived. The confinement from 2023-01-01 reached 90 days on 2023-03-31, and has 104 in all."
      + " The confinement from 2025-01-01 reached 90 days on 2025-03-31, and has 120 in all."
      + " Withdrawals are free from 2023-04-01 through 2023-07-14,"
      + " and from 2025-04-01 through 2025-07-30."
      + " Charges: $0.00 waived, $100.00 due, $0.00 pending.",
    "The charge of $100.00 on 2024-03-05 is due. The last free day was 2023-07-14.",
  ]

  expect decision.findings.size == 4
  expect "{decision.findings[1]}" == "The confinement from 2024-03-01 has 10 of the 90 days needed."
  expect "{decision.findings[3]}" == "Stays from 2026-02-01 on are still in the future."
}

test "an illness that's diagnosed during a first-year confinement frees its own twelve months" {
  withdrawals: List<Withdrawal> = [
    charge("2023-01-31"),
    charge("2023-05-01", 20_000),
    charge("2024-02-02", 30_000),
  ]
  expect lines(decided(record_of(["2022-12-01 2023-06-01"], illness("2023-02-01"), withdrawals)))
    == [
      "Waived. The illness diagnosed on 2023-02-01 has a life expectancy of 6 months."
        + " Withdrawals are free from 2023-02-01 through 2024-02-01."
        + " Charges: $200.00 waived, $400.00 due, $0.00 pending.",
      "The charge of $100.00 on 2023-01-31 {unqualified}",
      "The charge of $200.00 on 2023-05-01 is waived for the illness diagnosed on 2023-02-01.",
      "The charge of $300.00 on 2024-02-02 is due. The last free day was 2024-02-01.",
    ]
}
