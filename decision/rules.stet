// The rules that a decision's claims are stated in. They're written apart from the code that they
// check, so that one slip can't change both.

part of decision

// Some admission after the first year began a confinement that had 90 days by some discharge.
pub spec fn was_confined_long_enough(issued: Date, stints: [Stint]) -> Bool {
  any first in stints {
    past_first_year(issued, first.admitted)
      and not is_bridged(stints, first.admitted)
      and any last in stints { reaches_ninety_days(stints, first.admitted, last.discharged) }
  }
}

pub spec fn reaches_ninety_days(stints: [Stint], began: Date, until: Date) -> Bool {
  is_unbroken(stints, began, until)
    and days_in_facility(stints, epoch_day(began), epoch_day(until)) >= 90
}

pub spec fn is_terminally_ill(record: Record, as_of: Date) -> Bool {
  is_qualifying_certification(record, as_of)
    or any renewal in renewals_of(record) { is_qualifying_renewal(record, renewal, as_of) }
}

pub spec fn is_qualifying_certification(record: Record, as_of: Date) -> Bool {
  record.certification is some(certification)
    and certification.life_expectancy_months <= 12
    and past_first_year(record.issued, certification.diagnosed)
    and epoch_day(certification.diagnosed) <= epoch_day(as_of)
}

pub spec fn is_qualifying_renewal(record: Record, renewal: Renewal, as_of: Date) -> Bool {
  renewal.life_expectancy_months <= 12
    and was_diagnosed_after_first_year(record)
    and epoch_day(renewal.certified) <= epoch_day(as_of)
}

pub spec fn was_diagnosed_after_first_year(record: Record) -> Bool {
  record.certification is some(certification)
    and past_first_year(record.issued, certification.diagnosed)
}

// This is the date of the diagnosis, and its certification qualifies, or of a renewal that does.
pub spec fn is_illness_start(record: Record, as_of: Date, date: Date) -> Bool {
  is_qualifying_certification(record, as_of) and record.certification?.diagnosed == date
    or any renewal in renewals_of(record) {
      is_qualifying_renewal(record, renewal, as_of) and renewal.certified == date
    }
}

pub spec fn history_of(record: Record, stints: [Stint], as_of: Date) -> History {
  History {
    issued: record.issued,
    stints,
    diagnosed: record.certification?.diagnosed,
    illness_starts: illness_starts(record, as_of),
  }
}

// Each finding is true, and nothing goes without one. They come in order, and so nothing has two,
// except that a renewal has one for each time that it's listed.
pub spec fn are_findings_of(
  findings: [Finding],
  record: Record,
  stints: [Stint],
  as_of: Date,
) -> Bool {
  (every finding in findings { is_true_of(finding, record, stints, as_of) })
    and (every stint in stints {
      if not is_bridged(stints, stint.admitted) { reports(findings, :confinement(stint.admitted)) }
    })
    and (if any stay in record.stays { epoch_day(stay.admitted) > epoch_day(as_of) } {
      reports(findings, :future_stays)
    })
    and (if record.certification is not none { reports(findings, :certification) })
    and (every renewal: Renewal {
      findings.count(finding => subject_of(finding) == :renewal(renewal))
        == renewals_of(record).count_of(renewal)
    })
    and is_in_order(findings)
}

pub spec fn reports(findings: [Finding], subject: Subject) -> Bool {
  any finding in findings { subject_of(finding) == subject }
}

pub spec fn is_a_ground(finding: Finding) -> Bool {
  match finding {
    :confinement_qualifies(_, _, _) | :illness_qualifies(_, _) | :renewal_qualifies(_) => true
    :confinement_too_early(_) | :confinement_too_short(_, _) | :admission_in_future(_) => false
    :diagnosis_too_early(_) | :life_expectancy_too_long(_) | :diagnosis_in_future(_) => false
    :renewal_of_early_diagnosis(_) | :renewal_too_long(_) | :renewal_in_future(_) => false
  }
}

// What a finding is about. A confinement is known by the day that it began.
pub spec type Subject = confinement(Date) | future_stays | certification | renewal(Renewal)

pub spec fn subject_of(finding: Finding) -> Subject {
  match finding {
    :confinement_qualifies(began, _, _) => :confinement(began)
    :confinement_too_early(began) => :confinement(began)
    :confinement_too_short(began, _) => :confinement(began)
    :admission_in_future(_) => :future_stays
    :illness_qualifies(_, _) | :diagnosis_too_early(_) => :certification
    :life_expectancy_too_long(_) | :diagnosis_in_future(_) => :certification
    :renewal_qualifies(renewal) | :renewal_of_early_diagnosis(renewal) => :renewal(renewal)
    :renewal_too_long(renewal) | :renewal_in_future(renewal) => :renewal(renewal)
  }
}

// No subject comes before itself, except a renewal, which may be listed twice.
pub spec fn comes_before(a: Subject, b: Subject) -> Bool {
  match a {
    :confinement(began) => b is not :confinement(other) or epoch_day(began) < epoch_day(other)
    :future_stays => b is :certification | :renewal(_)
    :certification => b is :renewal(_)
    :renewal(renewal) => b is :renewal(other) and not renewal_comes_before(other, renewal)
  }
}

pub spec fn renewal_comes_before(a: Renewal, b: Renewal) -> Bool {
  epoch_day(a.certified) < epoch_day(b.certified)
    or a.certified == b.certified and a.life_expectancy_months < b.life_expectancy_months
}

pub spec fn is_in_order(findings: [Finding]) -> Bool {
  every j in 0..findings.size {
    every i in 0..j {
      comes_before(subject_of(findings[i]), subject_of(findings[j]))
    }
  }
}

// What each finding tells its reader. A shortfall of days or a long life expectancy is only given
// as the reason where it's the only one, since it tells an examiner that waiting could help.
pub spec fn is_true_of(finding: Finding, record: Record, stints: [Stint], as_of: Date) -> Bool {
  match finding {
    :confinement_qualifies(began, ninetieth_day, days) => past_first_year(record.issued, began)
      and days >= 90
      and lasted(stints, began, days)
      and is_ninetieth_day(stints, began, ninetieth_day)
    :confinement_too_early(began) =>
      begins_on(stints, began) and not past_first_year(record.issued, began)
    :confinement_too_short(began, days) =>
      past_first_year(record.issued, began) and days < 90 and lasted(stints, began, days)
    :admission_in_future(admitted) => is_next_admission(record, as_of, admitted)
    :illness_qualifies(diagnosed, months) => is_qualifying_certification(record, as_of)
      and record.certification?.diagnosed == diagnosed
      and record.certification?.life_expectancy_months == months
    :diagnosis_too_early(diagnosed) => record.certification?.diagnosed == diagnosed
      and epoch_day(diagnosed) <= epoch_day(as_of)
      and not past_first_year(record.issued, diagnosed)
    :life_expectancy_too_long(months) => record.certification is some(certification)
      and epoch_day(certification.diagnosed) <= epoch_day(as_of)
      and past_first_year(record.issued, certification.diagnosed)
      and certification.life_expectancy_months == months
      and months > 12
    :diagnosis_in_future(diagnosed) =>
      record.certification?.diagnosed == diagnosed and epoch_day(diagnosed) > epoch_day(as_of)
    :renewal_qualifies(renewal) =>
      renewals_of(record).has(renewal) and is_qualifying_renewal(record, renewal, as_of)
    :renewal_of_early_diagnosis(renewal) => renewals_of(record).has(renewal)
      and epoch_day(renewal.certified) <= epoch_day(as_of)
      and not was_diagnosed_after_first_year(record)
    :renewal_too_long(renewal) => renewals_of(record).has(renewal)
      and epoch_day(renewal.certified) <= epoch_day(as_of)
      and was_diagnosed_after_first_year(record)
      and renewal.life_expectancy_months > 12
    :renewal_in_future(renewal) =>
      renewals_of(record).has(renewal) and epoch_day(renewal.certified) > epoch_day(as_of)
  }
}

// This is the earliest admission that's still in the future.
pub spec fn is_next_admission(record: Record, as_of: Date, admitted: Date) -> Bool {
  epoch_day(admitted) > epoch_day(as_of)
    and record.stays.any(stay => stay.admitted == admitted)
    and every stay in record.stays {
      not (epoch_day(as_of) < epoch_day(stay.admitted) < epoch_day(admitted))
    }
}

// A confinement began on this date, and had this many days in all.
pub spec fn lasted(stints: [Stint], began: Date, days: Int) -> Bool {
  begins_on(stints, began) and any last in stints {
    ends_on(stints, last.discharged)
      and is_unbroken(stints, began, last.discharged)
      and epoch_day(began) <= epoch_day(last.discharged)
      and days == days_in_facility(stints, epoch_day(began), epoch_day(last.discharged))
  }
}
