// Compares refusals with an examiner who looks at the issue date, each stay, each pair of them,
// each withdrawal and each renewal.

import json { Json }
import time { Date }
import ../record
import ../helpers { date }

// A record as it was typed, which may break any of a record's rules.
data TypedStay { admitted: Date, discharged: Date? }
data TypedWithdrawal { date: Date, charge_cents: Int }
data TypedRenewal { certified: Date, life_expectancy_months: Int }

data TypedCertification {
  diagnosed: Date,
  life_expectancy_months: Int,
  renewals: List<TypedRenewal>,
}

data TypedRecord {
  issued: Date,
  stays: List<TypedStay>,
  certification: TypedCertification? = none,
  withdrawals: List<TypedWithdrawal> = [],
}

TypedRecord is Json

// Returns every reason for refusing the record that's true of it.
fn faults(typed: TypedRecord) -> List<Text> {
  var found = stay_faults(typed.stays) + withdrawal_faults(typed.issued, typed.withdrawals)
  if typed.certification is some(certification) { found.append(renewal_faults(certification)) }
  if typed.issued < date("1971-01-01") { found.push("has an issue date before 1971-01-01") }
  found
}

fn stay_faults(stays: [TypedStay]) -> List<Text> {
  var found = List<Text>()
  for index, stay in stays {
    if stay.discharged is some(discharged) {
      place = `"stays[` + "{index}" + `]"`
      if discharged < stay.admitted { found.push("{place}: has a discharge before its admission") }
      if stay.admitted.plus_days(10_000) is some(last) and discharged > last {
        found.push("{place}: has a discharge more than 10,000 days after its admission")
      }
    } else {
      for other in stays {
        if other.admitted > stay.admitted or other.discharged is some(day) and day > stay.admitted {
          found.push(
            "has a stay with no discharge, although another was admitted or discharged after it began"
          )
        }
      }
    }
  }

  found
}

fn withdrawal_faults(issued: Date, withdrawals: [TypedWithdrawal]) -> List<Text> {
  var found = List<Text>()
  for index, withdrawal in withdrawals {
    if withdrawal.date < issued {
      found.push("has a withdrawal before the contract was issued")
    }

    if withdrawal.charge_cents < 0 or withdrawal.charge_cents > 10_000_000_000 {
      found.push(`"withdrawals[` + "{index}" + `].charge_cents": must be 0 to 10000000000`)
    }
  }

  found
}

fn renewal_faults(certification: TypedCertification) -> List<Text> {
  var found = List<Text>()
  for index, renewal in certification.renewals {
    if renewal.certified < certification.diagnosed {
      found.push(`"certification": has a renewal before its diagnosis`)
    }

    if renewal.life_expectancy_months < 0 {
      place = `"certification.renewals[` + "{index}" + `].life_expectancy_months"`
      found.push("{place}: must be at least 0")
    }
  }

  found
}

// The record is refused exactly when it has a fault, and the reason is one of its faults.
fn expect_examiner_agrees(typed: TypedRecord) {
  _ = record.parse(json.encode(typed)) catch e {
    expect faults(typed).has("{e}")
    return
  }

  expect faults(typed).is_empty()
}

// There are only a few days, so that they often tie.
type Day = Int where 0 <= it <= 3
type Days = Int where -1 <= it <= 3
type Length = open | days(Days) | near_the_limit(Days) | on(Date) | unknown
type Visits = List<(Day, Length)> where it.size <= 4

fn typed_stay(day: Day, length: Length) -> TypedStay {
  admitted = Date { ..date("2024-01-01"), day: 1 + day }
  discharged = match length {
    :open => none
    :days(days) => admitted.plus_days(days)
    :near_the_limit(days) => admitted.plus_days(9_999 + days)
    :on(any_date) => some(any_date)
    :unknown => some(date("9999-12-31"))
  }

  TypedStay { admitted, discharged }
}

test "a record with stays is refused exactly when it breaks a rule" (visits: Visits) {
  stays = visits.map(((day, length)) => typed_stay(day, length))
  expect_examiner_agrees(TypedRecord { issued: date("2022-01-01"), stays })
}

type Charge = near_zero(Days) | near_the_limit(Days)
type Charges = List<(Day, Charge)> where it.size <= 4

test "a record with withdrawals is refused exactly when it breaks a rule" (
  visits: Visits,
  charges: Charges,
) {
  issued = date("2022-01-02")
  stays = visits.map(((day, length)) => typed_stay(day, length))
  withdrawals = charges.map(((day, charge)) => TypedWithdrawal {
    date: Date { ..issued, day: 1 + day },
    charge_cents: match charge {
      :near_zero(cents) => cents
      :near_the_limit(cents) => 10_000_000_000 - cents
    },
  })

  expect_examiner_agrees(TypedRecord { issued, stays, withdrawals })
}

type Renewals = List<(Day, Days)> where it.size <= 4

test "a record with renewals is refused exactly when it breaks a rule" (
  visits: Visits,
  drawn: Renewals,
) {
  diagnosed = date("2024-03-02")
  stays = visits.map(((day, length)) => typed_stay(day, length))
  renewals = drawn.map(((day, months)) => TypedRenewal {
    certified: Date { ..diagnosed, day: 1 + day },
    life_expectancy_months: months,
  })

  certification = TypedCertification { diagnosed, life_expectancy_months: 9, renewals }
  expect_examiner_agrees(TypedRecord { issued: date("2022-01-01"), stays, certification })
}

type Issue = near_the_limit(Days) | on(Date)

test "a record with any issue date is refused exactly when it breaks a rule" (
  issue: Issue,
  visits: Visits,
  diagnosed: Date?,
  withdrawn: Date?,
) {
  issued = match issue {
    :near_the_limit(days) => date("1971-01-01").plus_days(days) else panic("out of range")
    :on(any_date) => any_date
  }

  stays = visits.map(((day, length)) => typed_stay(day, length))
  certification = diagnosed.map(day => TypedCertification {
    diagnosed: day,
    life_expectancy_months: 6,
    renewals: [],
  })

  var withdrawals = List<TypedWithdrawal>()
  if withdrawn is some(day) {
    withdrawals.push(TypedWithdrawal { date: day, charge_cents: 1 })
  }

  expect_examiner_agrees(TypedRecord { issued, stays, certification, withdrawals })
}
