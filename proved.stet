// Laws about whole decisions, under the rule in NOTES.md that each one keeps. Most state a harm
// that must never happen, in plain days and in terms of the record as it was written. This file is
// only here for its proofs.
//
// The exact rules are claimed on the code itself: in `decide` for verdicts, findings and answers,
// in `confinements` for the days that count and readmissions (rules 2 and 3), in proofs/record.stet
// for what's refused (7 and 8), and in waivers.stet for folders and printed names (5, 6 and 13).

must be proved

part proofs/proved

import time { Date, epoch_day }
import ./answers { Answer }
import ./confinement { confinements, days_in_facility, includes, is_in_facility }
import ./dates
import ./decision { Finding, decide, history_of }
import ./free_days
import ./record {
  Certification, Record, Renewal, Stay, is_certified_alike, is_elapsed_part, is_in_stay,
  renewals_of,
}

// Rule 1: who qualifies.

// An owner who was first admitted after the first year, and has had a stay of 90 days, is never
// denied, whatever else the record lists.
pub proof fn a_long_stay_is_never_denied(record: Record, as_of: Date, long: Stay) {
  require every stay in record.stays { days_after_issue(record, stay.admitted) >= 366 }
  require record.stays.has(long)
  require epoch_day(long.admitted) + 90 <= epoch_day(as_of)
  require is_in_stay(long, epoch_day(long.admitted) + 89)

  claim decide(record, as_of).is_waived

  stints = record.stints(as_of)
  found = confinements(stints)
  decision.qualifying_is_found(record.issued, stints, found)
  if stints.first_where(each => is_elapsed_part(each, long, as_of)) is some(stint)
      and found.first_where(each => includes(each, stint)) is some(whole) {
    // The confinement that holds the long stay is the one that qualifies.
    confinement.includes_all_its_days(stints, whole, stint)
    begins_with_a_stay(record, as_of, whole.began)
    dates.first_year_lasts_a_year(record.issued, whole.began)
    prove whole.days >= 90 and dates.past_first_year(record.issued, whole.began)
  }
}

// Nobody who lists a stay or a certification is turned away without a reason.
pub proof fn no_decision_without_a_reason(record: Record, as_of: Date) {
  claim decide(record, as_of).findings.is_empty()
    == (record.stays.is_empty() and record.certification is none)
}

// Rule 2: the days that count.

// Nobody is waived for confinement without 90 different days in a facility, all of them already
// past, and none within 365 days of the contract's issue.
pub proof fn no_waiver_without_ninety_real_days(record: Record, as_of: Date) {
  require not decision.is_terminally_ill(record, as_of)

  spec from = epoch_day(record.issued) + 365
  spec until = epoch_day(as_of)

  claim if decide(record, as_of).is_waived {
    range_list(from, until).count(day => any stay in record.stays { is_in_stay(stay, day) }) >= 90
  }

  stints = record.stints(as_of)
  prove every first in stints {
    every last in stints {
      if dates.past_first_year(record.issued, first.admitted)
          and decision.reaches_ninety_days(stints, first.admitted, last.discharged) {
        days_in_facility(stints, from, until) >= 90
      }
    }
  } by {
    dates.first_year_lasts_a_year(record.issued, first.admitted)
    confinement.days_add_up(stints, from, epoch_day(first.admitted), epoch_day(last.discharged))
    confinement.days_add_up(stints, from, epoch_day(last.discharged), until)
  }

  facility_days_are_recorded(record, as_of, from)
}

// A missing discharge never makes a gap count. Each day that's counted before some admission lies
// between an admission and a discharge that are both on record.
pub proof fn a_gap_never_counts(record: Record, as_of: Date, later: Stay, day: Int) {
  require record.stays.has(later), day < epoch_day(later.admitted)

  claim if is_in_facility(record.stints(as_of), day) {
    any stay in record.stays { stay.discharged is not none and is_in_stay(stay, day) }
  }
}

// Rule 4: the first year.

// Nobody is waived if all that they claim for began within 365 days of the contract's issue.
pub proof fn no_waiver_from_the_first_year(record: Record, as_of: Date) {
  require every stay in record.stays { days_after_issue(record, stay.admitted) < 365 }
  require if record.certification is some(certification) {
    days_after_issue(record, certification.diagnosed) < 365
  }

  claim not decide(record, as_of).is_waived

  prove every stay in record.stays { not dates.past_first_year(record.issued, stay.admitted) } by {
    dates.first_year_lasts_a_year(record.issued, stay.admitted)
  }

  if record.certification is some(certification) {
    dates.first_year_lasts_a_year(record.issued, certification.diagnosed)
  }
}

// An examiner is never told that more days would help a confinement from the contract's first 365
// days, or that a shorter life expectancy would help a diagnosis from them.
pub proof fn no_false_hope_for_the_first_year(record: Record, as_of: Date, finding: Finding) {
  require decide(record, as_of).findings.has(finding)

  claim if finding is :confinement_too_short(began, _) { days_after_issue(record, began) >= 365 }
  claim if finding is :life_expectancy_too_long(_) | :renewal_too_long(_) {
    record.certification is some(certification)
      and days_after_issue(record, certification.diagnosed) >= 365
  }

  if finding is :confinement_too_short(began, _) {
    dates.first_year_lasts_a_year(record.issued, began)
  }

  if record.certification is some(certification) {
    dates.first_year_lasts_a_year(record.issued, certification.diagnosed)
  }
}

// A charge is never waived in the contract's first 365 days, or long after the ground for it. The
// owner was in a facility that day or had left one in the 90 days before, or was diagnosed or
// given twelve months or less by a renewal in the 366.
pub proof fn no_charge_is_waived_out_of_time(record: Record, as_of: Date, answer: Answer) {
  require decide(record, as_of).answers.has(answer), answer.ruling is :waived(_)

  spec day = epoch_day(answer.withdrawal.date)

  claim days_after_issue(record, answer.withdrawal.date) >= 365
  claim if answer.ruling is :waived(:confinement(_)) { is_in_or_just_out(record, day) }
  claim if answer.ruling is :waived(:illness(_)) {
    record.certification is some(certification)
      and days_after_issue(record, certification.diagnosed) >= 365
      and was_lately_certified(certification, day)
  }

  if answer.ruling is :waived(:confinement(began)) {
    dates.first_year_lasts_a_year(record.issued, began)
    a_free_day_is_near_a_stay(record, as_of, began, day)
  }

  if answer.ruling is :waived(:illness(diagnosed)) {
    dates.first_year_lasts_a_year(record.issued, diagnosed)
    an_ill_day_is_near_a_certification(record, as_of, answer.withdrawal.date)
  }
}

// Rule 5: order.

// The whole decision, with its findings, periods, answers and totals, depends only on which stays,
// renewals and withdrawals a record lists. Their order makes no difference, and nor does listing a
// stay twice.
pub proof fn order_within_a_record_is_ignored(a: Record, b: Record, as_of: Date) {
  require is_certified_alike(a, b), is_permutation(renewals_of(a), renewals_of(b))
  require every stay in a.stays { b.stays.has(stay) }
  require every stay in b.stays { a.stays.has(stay) }
  require is_permutation(a.withdrawals, b.withdrawals)

  claim decide(a, as_of) == decide(b, as_of)

  confinement.order_is_ignored(a.stints(as_of), b.stints(as_of))
  decision.renewal_findings_are_shared(a, b, as_of)

  prove a.next_admission(as_of) == b.next_admission(as_of)
  prove a.is_still_in(as_of) == b.is_still_in(as_of)

  found = confinements(a.stints(as_of))
  decision.free_days_are_shared(a, b, as_of, a.stints(as_of), b.stints(as_of), found)
  free = decision.free_days_of(a, as_of, a.stints(as_of), found)
  answers.order_is_ignored(a.withdrawals, b.withdrawals, free, as_of)
}

// Whether a record is refused doesn't depend on the order of its stays. If they make a record in
// one order, they do in any other.
pub proof fn no_order_of_stays_is_refused(record: Record, stays: List<Stay>) {
  require every stay in stays { record.stays.has(stay) }

  claim Record { ..record, stays }.stays == stays
}

// Rule 7: dates that can't be believed.

// No first year is measured from 1970-01-01 or from an earlier stand-in for "unknown", or from a
// year that lost its century.
pub proof fn a_stand_in_issue_date_is_never_decided(record: Record, as_of: Date) {
  claim if decide(record, as_of) returns _ { epoch_day(record.issued) > 0 }
}

// Nobody is taken to be confined by a discharge that's decades away, as a stand-in for "unknown" or
// a mistyped century is. Each day that's counted is in an open stay, or in one of under 30 years.
pub proof fn a_stand_in_discharge_never_counts(record: Record, as_of: Date, day: Int) {
  claim if is_in_facility(record.stints(as_of), day) {
    any stay in record.stays {
      is_in_stay(stay, day) and (stay.discharged else stay.admitted).year < stay.admitted.year + 30
    }
  }
}

// A missing discharge never keeps an owner confined through a discharge that's on record. Each day
// that's counted is in a stay that has a discharge, or in one that began no earlier than the
// discharge of `ended`.
pub proof fn a_discharge_is_never_overlooked(record: Record, as_of: Date, ended: Stay, day: Int) {
  require record.stays.has(ended), ended.discharged is not none

  spec left = epoch_day(ended.discharged else ended.admitted)

  claim if is_in_facility(record.stints(as_of), day) {
    any stay in record.stays {
      is_in_stay(stay, day) and (stay.discharged is not none or epoch_day(stay.admitted) >= left)
    }
  }
}

// Rule 9: free days. `no_charge_is_waived_out_of_time`, under rule 4, also limits them.

// A claim that's denied has no free period and no charge waived, and one that's waived has a
// period.
pub proof fn only_a_waived_claim_has_free_days(record: Record, as_of: Date) {
  spec made = decide(record, as_of)

  claim made.is_waived == not made.free_periods.is_empty()
  claim made.is_waived or every answer in made.answers { answer.ruling is not :waived(_) }

  history = history_of(record, record.stints(as_of), as_of)

  prove every day: time.DayNumber {
    if history.is_free(day) { made.is_waived }
  } by {
    decision.a_free_day_has_qualified(history, confinements(history.stints), day)
  }

  if made.free_periods.first() is some(period) {
    prove history.is_free(period.from.day_number()) or history.is_free(as_of.day_number())
  }

  decision.qualifying_frees_a_day(history, confinements(history.stints))
}

// An owner who was first admitted after the first year is never charged while a stay that has had
// its 90 days goes on, or in the 90 days after it.
pub proof fn a_long_stay_is_never_charged(record: Record, as_of: Date, long: Stay, answer: Answer) {
  spec day = epoch_day(answer.withdrawal.date)

  require every stay in record.stays { days_after_issue(record, stay.admitted) >= 366 }
  require record.stays.has(long), is_in_stay(long, epoch_day(long.admitted) + 89)
  require epoch_day(long.admitted) + 90 <= day
  require long.discharged is not some(left) or day <= epoch_day(left) + 90
  require decide(record, as_of).answers.has(answer)

  claim answer.ruling is not :due(_)

  if day <= epoch_day(as_of) { a_long_stay_frees(record, as_of, long, day) }
}

// An owner whose certification qualifies is never charged in the 365 days after its diagnosis.
pub proof fn an_illness_is_never_charged(record: Record, as_of: Date, answer: Answer) {
  require decision.is_qualifying_certification(record, as_of)
  require decide(record, as_of).answers.has(answer)
  require record.certification is some(certification)
    and 0 <= epoch_day(answer.withdrawal.date) - epoch_day(certification.diagnosed) <= 365

  claim answer.ruling is not :due(_)

  if record.certification is some(certification) {
    a_start_frees_a_year(record, as_of, certification.diagnosed, answer.withdrawal.date)
  }
}

// An owner who was diagnosed after the first year is never charged in the 365 days from a renewal
// of twelve months or less, whatever the certification gave.
pub proof fn a_renewal_is_never_charged(
  record: Record,
  as_of: Date,
  renewal: Renewal,
  answer: Answer,
) {
  require record.certification is some(certification)
    and days_after_issue(record, certification.diagnosed) >= 366
  require renewals_of(record).has(renewal), renewal.life_expectancy_months <= 12
  require 0 <= epoch_day(answer.withdrawal.date) - epoch_day(renewal.certified) <= 365
  require decide(record, as_of).answers.has(answer)

  claim answer.ruling is not :due(_)

  if record.certification is some(certification)
      and epoch_day(answer.withdrawal.date) <= epoch_day(as_of) {
    dates.first_year_lasts_a_year(record.issued, certification.diagnosed)
    a_start_frees_a_year(record, as_of, renewal.certified, answer.withdrawal.date)
  }
}

// Rule 10: settled answers.

// Deciding on a later date never changes an answer that was waived or due, or the reason it gives.
pub proof fn a_settled_answer_never_changes(record: Record, as_of: Date, later: Date) {
  require epoch_day(as_of) <= epoch_day(later)

  spec first = decide(record, as_of).answers
  spec second = decide(record, later).answers

  claim first.size == second.size and every i in 0..first.size {
    if first[i].ruling is not :pending { first[i] == second[i] }
  }

  a = history_of(record, record.stints(as_of), as_of)
  b = history_of(record, record.stints(later), later)
  the_past_is_kept(record, as_of, later)
  free_days.histories_agree(a, b, epoch_day(as_of))
  answers.withdrawals_line_up(first, second, record.withdrawals)
  prove every i in 0..first.size {
    if first[i].ruling is not :pending { first[i] == second[i] }
  } by {
    answers.settled_answers_agree(first[i], second[i], a, b, as_of, later, epoch_day(as_of))
  }
}

// Rule 11: renewals.

// A renewal never takes a free day away, whatever its date or its months.
pub proof fn a_renewal_takes_no_free_day(
  record: Record,
  renewed: Record,
  as_of: Date,
  day: time.DayNumber,
) {
  require adds_renewals(record, renewed)

  claim if any period in decide(record, as_of).free_periods { period.has(day) } {
    any period in decide(renewed, as_of).free_periods { period.has(day) }
  }

  a = history_of(record, record.stints(as_of), as_of)
  b = history_of(renewed, renewed.stints(as_of), as_of)
  starts_are_kept(record, renewed, as_of)
  prove a.stints == b.stints and record.is_still_in(as_of) == renewed.is_still_in(as_of)
  prove a.is_free_for_confinement(day) == b.is_free_for_confinement(day)
  prove a.is_free_for_confinement(epoch_day(as_of)) == b.is_free_for_confinement(epoch_day(as_of))
  prove if a.is_free(day) { b.is_free(day) }
}

// A renewal never changes the answer for a withdrawal before its date, or the reason that it gives.
pub proof fn a_renewal_changes_no_earlier_answer(record: Record, renewed: Record, as_of: Date) {
  require adds_renewals(record, renewed)

  spec first = decide(record, as_of).answers
  spec second = decide(renewed, as_of).answers

  claim first.size == second.size and every i in 0..first.size {
    if adds_none_by(record, renewed, first[i].withdrawal.date) { first[i] == second[i] }
  }

  a = history_of(record, record.stints(as_of), as_of)
  b = history_of(renewed, renewed.stints(as_of), as_of)
  starts_are_kept(record, renewed, as_of)
  prove a.stints == b.stints
  answers.withdrawals_line_up(first, second, record.withdrawals)
  prove every i in 0..first.size {
    if adds_none_by(record, renewed, first[i].withdrawal.date) { first[i] == second[i] }
  } by {
    date = first[i].withdrawal.date
    if adds_none_by(record, renewed, date) and first[i].ruling is not :pending {
      added_starts_are_later(record, renewed, as_of, date)
      free_days.histories_agree(a, b, epoch_day(date))
      answers.settled_answers_agree(first[i], second[i], a, b, as_of, as_of, epoch_day(date))
    }
  }
}

// Rule 12: totals.

// No cent is lost or made up.
pub proof fn totals_add_up(record: Record, as_of: Date) {
  spec totals = decide(record, as_of).totals

  claim totals.waived_cents + totals.due_cents + totals.pending_cents
    == record.withdrawals.sum(withdrawal => withdrawal.charge_cents)

  answers.totals_are_the_charges(totals, decide(record, as_of).answers, record.withdrawals)
}

// The terms that the laws use.

spec fn days_after_issue(record: Record, date: Date) -> Int {
  epoch_day(date) - epoch_day(record.issued)
}

spec fn is_in_or_just_out(record: Record, day: Int) -> Bool {
  any stay in record.stays {
    is_in_stay(stay, day) or stay.discharged is some(left) and 0 <= day - epoch_day(left) <= 90
  }
}

spec fn was_lately_certified(certification: Certification, day: Int) -> Bool {
  certification.life_expectancy_months <= 12
      and 0 <= day - epoch_day(certification.diagnosed) <= 366
    or any renewal in certification.renewals {
      renewal.life_expectancy_months <= 12 and 0 <= day - epoch_day(renewal.certified) <= 366
    }
}

// `renewed` is the record with any number of renewals added, anywhere in its list.
spec fn adds_renewals(record: Record, renewed: Record) -> Bool {
  is_certified_alike(record, renewed)
    and record.stays == renewed.stays
    and record.withdrawals == renewed.withdrawals
    and every renewal in renewals_of(record) { renewals_of(renewed).has(renewal) }
}

// Each renewal that was added is dated after `date`.
spec fn adds_none_by(record: Record, renewed: Record, date: Date) -> Bool {
  every renewal in renewals_of(renewed) {
    renewals_of(record).has(renewal) or epoch_day(date) < epoch_day(renewal.certified)
  }
}
