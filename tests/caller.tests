// Uses the package as a caller does, by its public names alone.

import time { Date }
import waivers { Certification, FreePeriod, Record, Stay, Totals, Withdrawal }

test "a record that's built in code is decided" {
  issued = Date { year: 2020, month: 1, day: 15 }
  admitted = Date { year: 2024, month: 1, day: 1 }
  record = Record {
    issued,
    stays: [Stay { admitted }],
    certification: Certification { diagnosed: issued, life_expectancy_months: 6 },
  }

  day_90 = Date { year: 2024, month: 3, day: 30 }
  before = waivers.decide(record, as_of: day_90)
  expect not before.is_waived
  expect before.findings == [:confinement_too_short(admitted, 89), :diagnosis_too_early(issued)]

  after = waivers.decide(record, as_of: Date { ..day_90, day: 31 })
  expect after.is_waived
  expect after.findings
    == [:confinement_qualifies(admitted, day_90, 90), :diagnosis_too_early(issued)]
  expect after.findings.map(finding => finding.qualifies()) == [true, false]
}

fn day_in_2024(month: time.Month) -> Date { Date { year: 2024, month, day: 1 } }

test "periods, answers and totals are values" {
  record = Record {
    issued: Date { year: 2020, month: 1, day: 15 },
    stays: [Stay { admitted: day_in_2024(1), discharged: day_in_2024(4) }],
    withdrawals: [12, 8, 5, 2].map(month => Withdrawal {
      date: day_in_2024(month),
      charge_cents: month,
    }),
  }

  decision = waivers.decide(record, as_of: day_in_2024(11))
  last = Date { year: 2024, month: 6, day: 30 }
  expect decision.free_periods
    == [FreePeriod { from: Date { ..day_in_2024(3), day: 31 }, through: last }]
  expect decision.answers.map(answer => answer.ruling)
    == [:due(none), :waived(:confinement(day_in_2024(1))), :due(last), :pending]
  expect decision.totals == Totals { waived_cents: 5, due_cents: 10, pending_cents: 12 }
}
