// Decides one claim, and says why.

part decision/grounds, decision/wording, decision/rules, proofs/decision

import time { Date, epoch_day }
import ./answers {
  Answer, Totals, add_up, answer_all, answers_each, are_totals_of, is_right_answer,
}
import ./confinement {
  Confinement, Stint, are_confinements_of, are_earliest_first, confinements, begins_on,
  days_in_facility, ends_on, includes, is_bridged, is_confinement, is_ninetieth_day, is_unbroken,
  required_days,
}
import ./dates { is_after_first_year, past_first_year }
import ./free_days { FreeDays, FreePeriod, History }
import ./record { Certification, Months, Record, Renewal, is_certified_alike, renewals_of }

// `findings` has one for each confinement, earliest first, then one for any stays that haven't
// begun yet, then one for the certification if there is one, and then one for each renewal, in
// order of date and then of months. `is_waived` only says that the owner has qualified at some
// time, and it's the `answers` that settle the money.
pub data Decision {
  is_waived: Bool,
  findings: List<Finding>,
  free_periods: List<FreePeriod> = [],
  answers: List<Answer> = [],
  totals: Totals = Totals {},
}

// Why a confinement, a certification or a renewal does or doesn't qualify, with the dates that
// settle it.
pub type Finding =
  | confinement_qualifies(began: Date, ninetieth_day: Date, days: Int)
  | confinement_too_early(began: Date)
  | confinement_too_short(began: Date, days: Int)
  | admission_in_future(admitted: Date)
  | illness_qualifies(diagnosed: Date, months: Int)
  | diagnosis_too_early(diagnosed: Date)
  | life_expectancy_too_long(months: Int)
  | diagnosis_in_future(diagnosed: Date)
  | renewal_qualifies(renewal: Renewal)
  | renewal_of_early_diagnosis(renewal: Renewal)
  | renewal_too_long(renewal: Renewal)
  | renewal_in_future(renewal: Renewal)

pub fn Finding.qualifies(self) -> Bool {
  claim result == is_a_ground(self)

  self is :confinement_qualifies(_, _, _) | :illness_qualifies(_, _) | :renewal_qualifies(_)
}

// Cuts the stays off at `as_of`, joins them into confinements, and judges each ground. The grounds
// that qualify make days free, and those days answer each withdrawal.
pub fn decide(record: Record, as_of: Date) -> Decision {
  spec history = history_of(record, record.stints(as_of), as_of)

  claim result.is_waived
    == (was_confined_long_enough(record.issued, history.stints) or is_terminally_ill(record, as_of))
  claim result.is_waived == result.findings.any(finding => is_a_ground(finding))
  claim are_findings_of(result.findings, record, history.stints, as_of)
  claim history.has_free_periods(result.free_periods, as_of, record.is_still_in(as_of))
  claim answers_each(result.answers, record.withdrawals)
  claim every answer in result.answers { is_right_answer(answer, history, as_of) }
  claim are_totals_of(result.totals, result.answers)

  // No record can keep the claims after it from being decided.
  claim never panics
  claim terminates

  stints = record.stints(as_of)
  found = confinements(stints)
  findings = judge_all(record, as_of, found)
  free = free_days_of(record, as_of, stints, found)
  answered = answer_all(record.withdrawals, free, as_of)

  proof findings_are_right(record, as_of, stints, found)
  proof money_is_right(record, as_of, stints, found)

  Decision {
    is_waived: findings.any(finding => finding.qualifies()),
    findings,
    free_periods: free.free_periods(as_of, record.is_still_in(as_of)),
    totals: add_up(answered),
    answers: answered,
  }
}
