// Laws about whole decisions. This file is only here for its proofs.

must be proved

import time { Date, epoch_day }
import ./answers
import ./confinement { confinements, days_in_facility, includes, is_in_facility }
import ./dates
import ./decision { Finding, decide, qualifying_diagnosis }
import ./free_days { History }
import ./record { Record, Stay, covers, is_elapsed_part }

// The harms that must never happen, in plain days and in terms of the record as it was written.

spec fn days_after_issue(record: Record, date: Date) -> Int {
  epoch_day(date) - epoch_day(record.issued)
}

// Nobody is waived for confinement without 90 different days in a facility, all of them already
// past, and none within 365 days of the contract's issue.
pub proof fn no_waiver_without_ninety_real_days(record: Record, as_of: Date) {
  require not decision.is_terminally_ill(record, as_of)

  spec from = epoch_day(record.issued) + 365
  spec until = epoch_day(as_of)

  claim if decide(record, as_of).is_waived {
    range_list(from, until).count(day => any stay in record.stays { covers(stay, day) }) >= 90
  }

  periods = record.periods(as_of)
  prove every first in periods {
    every last in periods {
      if dates.past_first_year(record.issued, first.admitted)
          and decision.reaches_ninety_days(periods, first.admitted, last.discharged) {
        days_in_facility(periods, from, until) >= 90
      }
    }
  } by {
    dates.first_year_lasts_a_year(record.issued, first.admitted)
    confinement.days_add_up(periods, from, epoch_day(first.admitted), epoch_day(last.discharged))
    confinement.days_add_up(periods, from, epoch_day(last.discharged), until)
  }

  facility_days_are_recorded(record, as_of, from)
}

proof fn facility_days_are_recorded(record: Record, as_of: Date, from: Int) {
  spec periods = record.periods(as_of)
  spec until = epoch_day(as_of)

  claim days_in_facility(periods, from, until)
    == range_list(from, until).count(day => any stay in record.stays { covers(stay, day) })

  prove every day in from..until {
    is_in_facility(periods, day) == any stay in record.stays { covers(stay, day) }
  }
}

// A missing discharge never makes a gap count. Each day that's counted before some admission lies
// between an admission and a discharge that are both on record.
pub proof fn a_gap_never_counts(record: Record, as_of: Date, later: Stay, day: Int) {
  require record.stays.has(later), day < epoch_day(later.admitted)

  claim if is_in_facility(record.periods(as_of), day) {
    any stay in record.stays { stay.discharged is not none and covers(stay, day) }
  }
}

// Nor does it keep an owner confined through a discharge that's on record. Each day that's counted
// is in a stay that has a discharge, or in one that began no earlier than that discharge.
pub proof fn a_discharge_is_never_overlooked(record: Record, as_of: Date, ended: Stay, day: Int) {
  require record.stays.has(ended), ended.discharged is not none

  spec left = epoch_day(ended.discharged else ended.admitted)

  claim if is_in_facility(record.periods(as_of), day) {
    any stay in record.stays {
      covers(stay, day) and (stay.discharged is not none or epoch_day(stay.admitted) >= left)
    }
  }
}

// Nobody is taken to be confined by a discharge that's decades away, as a stand-in for "unknown" or
// a mistyped century is. Each day that's counted is in an open stay, or in one of under 30 years.
pub proof fn a_stand_in_discharge_never_counts(record: Record, as_of: Date, day: Int) {
  claim if is_in_facility(record.periods(as_of), day) {
    any stay in record.stays {
      covers(stay, day) and (stay.discharged else stay.admitted).year < stay.admitted.year + 30
    }
  }
}

// Nobody is waived if all that they claim for began within 365 days of the contract's issue.
pub proof fn no_waiver_from_the_first_year(record: Record, as_of: Date) {
  require every stay in record.stays { days_after_issue(record, stay.admitted) < 365 }
  require if record.certification is some(certification) {
    days_after_issue(record, certification.diagnosed) < 365
  }

  claim not decide(record, as_of).is_waived

  prove every stay in record.stays { not dates.past_first_year(record.issued, stay.admitted) } by {
    dates.first_year_lasts_a_year(record.issued, stay.admitted)
  }

  if record.certification is some(certification) {
    dates.first_year_lasts_a_year(record.issued, certification.diagnosed)
  }
}

// An examiner is never told that more days would help a confinement from the contract's first 365
// days, or that a shorter life expectancy would help a diagnosis from them.
pub proof fn no_false_hope_for_the_first_year(record: Record, as_of: Date, finding: Finding) {
  require decide(record, as_of).findings.has(finding)

  claim if finding is :confinement_too_short(began, _) { days_after_issue(record, began) >= 365 }
  claim if finding is :life_expectancy_too_long(_) {
    record.certification is some(certification)
      and days_after_issue(record, certification.diagnosed) >= 365
  }

  if finding is :confinement_too_short(began, _) {
    dates.first_year_lasts_a_year(record.issued, began)
  }

  if record.certification is some(certification) {
    dates.first_year_lasts_a_year(record.issued, certification.diagnosed)
  }
}

// Nobody who lists a stay or a certification is turned away without a reason.
pub proof fn no_decision_without_a_reason(record: Record, as_of: Date) {
  claim decide(record, as_of).findings.is_empty()
    == (record.stays.is_empty() and record.certification is none)
}

// An owner who was first admitted after the first year, and has had a stay of 90 days, is never
// denied, whatever else the record lists.
pub proof fn a_long_stay_is_never_denied(record: Record, as_of: Date, long: Stay) {
  require every stay in record.stays { days_after_issue(record, stay.admitted) >= 366 }
  require record.stays.has(long)
  require epoch_day(long.admitted) + 90 <= epoch_day(as_of)
  require covers(long, epoch_day(long.admitted) + 89)

  claim decide(record, as_of).is_waived

  periods = record.periods(as_of)
  found = confinements(periods)
  decision.qualifying_is_found(record.issued, periods, found)
  if periods.first_where(each => is_elapsed_part(each, long, as_of)) is some(period)
      and found.first_where(each => includes(each, period)) is some(whole) {
    // The confinement that holds the long stay is the one that qualifies.
    confinement.includes_all_its_days(periods, whole, period)
    begins_with_a_stay(record, as_of, whole.began)
    dates.first_year_lasts_a_year(record.issued, whole.began)
    prove whole.days >= 90 and dates.past_first_year(record.issued, whole.began)
  }
}

proof fn begins_with_a_stay(record: Record, as_of: Date, began: Date) {
  require confinement.begins_on(record.periods(as_of), began)

  claim any stay in record.stays { stay.admitted == began }
}

// The whole decision, with its findings, periods, answers and totals, depends only on which stays
// and withdrawals a record lists. Their order makes no difference, and nor does listing a stay
// twice.
pub proof fn order_of_stays_is_ignored(a: Record, b: Record, as_of: Date) {
  require a.issued == b.issued, a.certification == b.certification
  require every stay in a.stays { b.stays.has(stay) }
  require every stay in b.stays { a.stays.has(stay) }
  require is_permutation(a.withdrawals, b.withdrawals)

  claim decide(a, as_of) == decide(b, as_of)

  confinement.order_is_ignored(a.periods(as_of), b.periods(as_of))

  prove a.next_admission(as_of) == b.next_admission(as_of)
  prove a.is_still_in(as_of) == b.is_still_in(as_of)

  found = confinements(a.periods(as_of))
  decision.free_days_are_shared(a, b, as_of, a.periods(as_of), b.periods(as_of), found)
  free = decision.free_days_of(a, as_of, a.periods(as_of), found)
  answers.order_is_ignored(a.withdrawals, b.withdrawals, free, as_of)
}

// Whether a record is refused doesn't depend on the order of its stays either. If they make a
// record in one order, they do in any other.
pub proof fn no_order_of_stays_is_refused(record: Record, stays: List<Stay>) {
  require every stay in stays { record.stays.has(stay) }

  claim Record { ..record, stays }.stays == stays
}

// No cent is lost or made up.
pub proof fn totals_add_up(record: Record, as_of: Date) {
  spec totals = decide(record, as_of).totals

  claim totals.waived_cents + totals.due_cents + totals.pending_cents
    == record.withdrawals.sum(withdrawal => withdrawal.charge_cents)

  answered = decide(record, as_of).answers.map(answer => answer.withdrawal)
  permutation_sum(answered, record.withdrawals, withdrawal => withdrawal.charge_cents)
}

// Deciding on a later date never changes an answer that was waived or due, or the reason it gives.
pub proof fn a_settled_answer_never_changes(record: Record, as_of: Date, later: Date) {
  require epoch_day(as_of) <= epoch_day(later)

  spec first = decide(record, as_of).answers
  spec second = decide(record, later).answers

  claim first.size == second.size and every i in 0..first.size {
    if first[i].ruling is not :pending { first[i] == second[i] }
  }

  a = History {
    issued: record.issued,
    periods: record.periods(as_of),
    diagnosed: qualifying_diagnosis(record, as_of),
  }

  b = History {
    issued: record.issued,
    periods: record.periods(later),
    diagnosed: qualifying_diagnosis(record, later),
  }

  the_past_is_kept(record, as_of, later)
  free_days.histories_agree(a, b, epoch_day(as_of))
  answers.withdrawals_line_up(first, second, record.withdrawals)
  prove every i in 0..first.size {
    if first[i].ruling is not :pending { first[i] == second[i] }
  } by {
    answers.settled_answers_agree(first[i], second[i], a, b, as_of, later)
  }
}

proof fn the_past_is_kept(record: Record, as_of: Date, later: Date) {
  require epoch_day(as_of) <= epoch_day(later)

  claim free_days.is_kept(record.periods(as_of), record.periods(later), epoch_day(as_of))
  claim free_days.is_kept(record.periods(later), record.periods(as_of), epoch_day(as_of))
}
