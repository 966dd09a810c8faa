// Exactly which records are accepted. Each of the format's types has one condition and one law. The
// conditions write the limits out again, so that a slip in the format can't change both.

part of record

spec fn is_valid_record(issued: Date, stays: [Stay], withdrawals: [Withdrawal]) -> Bool {
  epoch_day(issued) >= epoch_day(Date { year: 1971, month: 1, day: 1 })
    and not has_a_stay_left_open(stays)
    and every withdrawal in withdrawals { epoch_day(issued) <= epoch_day(withdrawal.date) }
}

// Some stay has no discharge, although another was admitted or discharged on a later day than its
// admission.
pub spec fn has_a_stay_left_open(stays: [Stay]) -> Bool {
  any open in stays {
    open.discharged is none and any other in stays {
      epoch_day(other.admitted) > epoch_day(open.admitted)
        or other.discharged is some(discharged) and epoch_day(discharged) > epoch_day(open.admitted)
    }
  }
}

spec fn is_valid_stay(admitted: Date, discharged: Date?) -> Bool {
  discharged is not some(date) or 0 <= epoch_day(date) - epoch_day(admitted) <= 10_000
}

// No life expectancy is too long, here or in a renewal. Refusing one would cost the record its
// decision, although a confinement might qualify it.
spec fn is_valid_certification(diagnosed: Date, months: Int, renewals: [Renewal]) -> Bool {
  0 <= months and every renewal in renewals { epoch_day(diagnosed) <= epoch_day(renewal.certified) }
}

spec fn is_valid_renewal(months: Int) -> Bool { 0 <= months }

spec fn is_valid_withdrawal(charge_cents: Int) -> Bool { 0 <= charge_cents <= 10_000_000_000 }

// In each law, the first claim says that every value is valid, whether it was read or built. The
// second says that any valid fields make a value, so nothing else is refused.

pub proof fn exactly_valid_records_are_accepted(
  issued: Date,
  stays: List<Stay>,
  certification: Certification?,
  withdrawals: List<Withdrawal>,
) {
  claim every made: Record { is_valid_record(made.issued, made.stays, made.withdrawals) }
  claim if is_valid_record(issued, stays, withdrawals) {
    Record { issued, stays, certification, withdrawals }.stays == stays
  }
}

pub proof fn exactly_valid_stays_are_accepted(admitted: Date, discharged: Date?) {
  claim every made: Stay { is_valid_stay(made.admitted, made.discharged) }
  claim if is_valid_stay(admitted, discharged) {
    Stay { admitted, discharged }.discharged == discharged
  }
}

pub proof fn exactly_valid_certifications_are_accepted(
  diagnosed: Date,
  months: Int,
  renewals: List<Renewal>,
) {
  claim every made: Certification {
    is_valid_certification(made.diagnosed, made.life_expectancy_months, made.renewals)
  }

  claim if is_valid_certification(diagnosed, months, renewals) {
    Certification { diagnosed, life_expectancy_months: months, renewals }.renewals == renewals
  }
}

pub proof fn exactly_valid_renewals_are_accepted(certified: Date, months: Int) {
  claim every made: Renewal { is_valid_renewal(made.life_expectancy_months) }
  claim if is_valid_renewal(months) {
    Renewal { certified, life_expectancy_months: months }.life_expectancy_months == months
  }
}

pub proof fn exactly_valid_withdrawals_are_accepted(date: Date, charge_cents: Int) {
  claim every made: Withdrawal { is_valid_withdrawal(made.charge_cents) }
  claim if is_valid_withdrawal(charge_cents) {
    Withdrawal { date, charge_cents }.charge_cents == charge_cents
  }
}
