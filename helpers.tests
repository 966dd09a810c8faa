// Builds records for the tests, and reads their decisions. A contract is issued on 2022-01-01 and
// decided as of 2026-01-01, unless a test says otherwise.

import time { Date }
import ./record { Cents, Certification, Months, Record, Renewal, Stay, Withdrawal }
import ./waivers { Decision }

pub fn date(text: Str) -> Date { Date.read(text) else panic("the test has a bad date") }

// Takes a stay such as "2024-01-01 2024-02-01", or just its admission if it's open.
pub fn stay(text: Str) -> Stay {
  (admitted, discharged) = text.cut(' ')
  Stay { admitted: date(admitted), discharged: discharged.map(date) }
}

pub fn illness(
  diagnosed: Str,
  months: Months = 6,
  take renewals: List<Renewal> = [],
) -> Certification {
  Certification { diagnosed: date(diagnosed), life_expectancy_months: months, renewals }
}

pub fn renewal(certified: Str, months: Months) -> Renewal {
  Renewal { certified: date(certified), life_expectancy_months: months }
}

pub fn charge(day: Str, charge_cents: Cents = 10_000) -> Withdrawal {
  Withdrawal { date: date(day), charge_cents }
}

pub fn record_of(
  stays: [Str],
  take certification: Certification? = none,
  take withdrawals: List<Withdrawal> = [],
  issued: Str = "2022-01-01",
) -> Record {
  Record { issued: date(issued), stays: stays.map(stay), certification, withdrawals }
}

pub fn decided(record: Record, as_of: Str = "2026-01-01") -> Decision {
  waivers.decide(record, date(as_of))
}

// What's printed after "Withdrawals are free".
pub fn free(record: Record, as_of: Str = "2026-01-01") -> Text {
  "{decided(record, as_of)}".cut_text(" Withdrawals are free ").1 else "never"
}

// What's printed after "The charge of $100.00 on" that day, if that's the only withdrawal.
pub fn answer_on(day: Str, record: Record) -> Text {
  charged = Record { ..record, withdrawals: [charge(day)] }
  [answer] = decided(charged).answers else panic("a charge has one answer")
  "{answer}".trim_prefix("The charge of $100.00 on {day} ")
}

pub const unqualified = "is due. The owner hadn't qualified."
