// Uses the package as a caller does, by its public names alone.

import time { Date }
import waivers { Certification, Record, Stay }

test "a record that's built in code is decided" {
  issued = Date { year: 2020, month: 1, day: 15 }
  admitted = Date { year: 2024, month: 1, day: 1 }
  record = Record {
    issued,
    stays: [Stay { admitted }],
    certification: Certification { diagnosed: issued, life_expectancy_months: 6 },
  }

  day_90 = Date { year: 2024, month: 3, day: 30 }
  before = waivers.decide(record, as_of: day_90)
  expect not before.is_waived
  expect before.findings == [:confinement_too_short(admitted, 89), :diagnosis_too_early(issued)]

  after = waivers.decide(record, as_of: Date { ..day_90, day: 31 })
  expect after.is_waived
  expect after.findings
    == [:confinement_qualifies(admitted, day_90, 90), :diagnosis_too_early(issued)]
  expect after.findings.map(finding => finding.qualifies()) == [true, false]
}
