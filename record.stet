// A claim record, as the claims system writes it. proofs/record.stet says exactly which records are
// accepted.

part proofs/record

import json { Json }
import time { Date, epoch_day }
import ./confinement { Stint }

// A stay in a nursing facility. `discharged` is none while the owner is still there. A
// discharge that's decades away stands for "unknown" or was mistyped, and would count time at home.
pub data Stay { admitted: Date, discharged: Date? = none }
  where admitted.day_number() <= (discharged else admitted).day_number(),
    "has a discharge before its admission",
    (discharged else admitted).day_number() - admitted.day_number() <= 10_000,
    "has a discharge more than 10,000 days after its admission"

pub type Months = Int where 0 <= it

// A physician's later certification of the same illness.
pub data Renewal { certified: Date, life_expectancy_months: Months }

// A physician's certification of a terminal illness. Its renewals may be in any order.
pub data Certification {
  diagnosed: Date,
  life_expectancy_months: Months,
  renewals: List<Renewal> = [],
}
  where renewals.all(renewal => diagnosed <= renewal.certified),
    "has a renewal before its diagnosis"

pub type Cents = Int where 0 <= it <= 10_000_000_000

// A withdrawal, with the surrender charge that falls on it unless that's waived.
pub data Withdrawal { date: Date, charge_cents: Cents }

// An issue date before 1971 stands for "unknown" or was mistyped, and would let a claim from the
// contract's real first year qualify.
pub data Record {
  issued: Date,
  stays: List<Stay> = [],
  certification: Certification? = none,
  withdrawals: List<Withdrawal> = [],
}
  where issued.year >= 1971, "has an issue date before 1971-01-01",
    not lacks_a_discharge(stays),
    "has a stay with no discharge, although another was admitted or discharged after it began",
    withdrawals.all(withdrawal => issued <= withdrawal.date),
    "has a withdrawal before the contract was issued"

pub Record is Json

// An unknown field is refused, since a misspelled "discharged" would leave the owner confined.
pub fn parse(contents: [u8]) -> Record fails json.Error {
  claim if succeeds { is_written_as(result, contents) }
  claim every record: Record {
    if is_written_as(record, contents) { succeeds and result == record }
  }

  json.decode_strict<Record>(contents)
}

// Whether a stay is still open although another has begun or ended since. Its discharge was
// probably never entered, or the stay was entered twice, and counting it would count time at home.
fn lacks_a_discharge(stays: [Stay]) -> Bool {
  claim result == has_a_stay_left_open(stays)

  open =
    stays.filter(stay => stay.discharged is none).min_by(stay => stay.admitted) else return false

  // A discharge on the day that the open stay began is a transfer, which is fine.
  stays.any(stay => (stay.discharged else stay.admitted) > open.admitted)
}

// The owner's time in facilities up to `as_of`.
internal fn Record.stints(self, as_of: Date) -> List<Stint> {
  claim every stint in result {
    any stay in @stays { is_elapsed_part(stint, stay, as_of) }
  }

  claim every stay in @stays {
    if epoch_day(stay.admitted) <= epoch_day(as_of) {
      any stint in result { is_elapsed_part(stint, stay, as_of) }
    }
  }

  @stays.filter_map(stay => stay.stint(as_of))
}

// The earliest admission after `as_of`.
internal fn Record.next_admission(self, as_of: Date) -> Date? {
  claim if result is some(date) {
    epoch_day(date) > epoch_day(as_of) and any stay in @stays { stay.admitted == date }
  }

  claim every stay in @stays {
    if epoch_day(stay.admitted) > epoch_day(as_of) {
      result is some(date) and epoch_day(date) <= epoch_day(stay.admitted)
    }
  }

  admissions = @stays.map(stay => stay.admitted)
  admissions.filter(date => date.is_after(as_of)).min_by(date => date.day_number())
}

// Whether the owner is in a facility on this date, and isn't discharged until a later one.
internal fn Record.is_still_in(self, as_of: Date) -> Bool {
  claim result == any stay in @stays { is_in_stay(stay, epoch_day(as_of)) }

  @stays.any(stay => stay.admitted <= as_of and (stay.discharged is not some(date) or as_of < date))
}

fn Stay.stint(self, as_of: Date) -> Stint? {
  if @admitted.is_after(as_of) { return none }
  discharged = if @discharged is some(date) and date.is_before(as_of) { date } else { as_of }
  Stint { admitted: @admitted, discharged }
}

// The rules, for claims.

// The contents are JSON for this record, however it's spaced or ordered, and have no other field.
pub spec fn is_written_as(record: Record, contents: [u8]) -> Bool {
  text = json.unmarked(contents)
  is_utf8(text) and json.means_strictly(text, record)
}

pub spec fn renewals_of(record: Record) -> [Renewal] {
  if record.certification is some(certification) { certification.renewals } else { [] }
}

// The two records have the same issue date and the same certification, apart from its renewals.
pub spec fn is_certified_alike(a: Record, b: Record) -> Bool {
  a.issued == b.issued
    and a.certification?.diagnosed == b.certification?.diagnosed
    and a.certification?.life_expectancy_months == b.certification?.life_expectancy_months
}

// The stint is the stay, cut off at `as_of` if it hadn't ended by then.
pub spec fn is_elapsed_part(stint: Stint, stay: Stay, as_of: Date) -> Bool {
  stint.admitted == stay.admitted
    and epoch_day(stint.discharged) == min(epoch_day(stay.discharged else as_of), epoch_day(as_of))
}

// The owner is in this facility on the day, which isn't the day of its discharge.
pub spec fn is_in_stay(stay: Stay, day: Int) -> Bool {
  epoch_day(stay.admitted) <= day
    and (stay.discharged is not some(discharged) or day < epoch_day(discharged))
}
