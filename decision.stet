// Decides one claim, and says why.

part proofs/decision

import time { Date, epoch_day }
import ./answers {
  Answer, Totals, add_up, answer_all, answers_each, are_totals_of, is_right_answer,
}
import ./confinement {
  Confinement, Stint, confinements, begins_on, days_in_facility, ends_on, includes, is_bridged,
  is_confinement, is_ninetieth_day, is_unbroken, required_days,
}
import ./dates { is_after_first_year, past_first_year }
import ./free_days { FreeDays, FreePeriod, History }
import ./record { Certification, Months, Record, Renewal, is_certified_alike, renewals_of }

const max_life_expectancy_months = 12

// `findings` has one for each confinement, earliest first, then one for any stays that haven't
// begun yet, then one for the certification if there is one, and then one for each renewal, in
// order of date and then of months. `is_waived` only says that the owner has qualified at some
// time, and it's the `answers` that settle the money.
pub data Decision {
  is_waived: Bool,
  findings: List<Finding>,
  free_periods: List<FreePeriod> = [],
  answers: List<Answer> = [],
  totals: Totals = Totals {},
}

// Why a confinement, a certification or a renewal does or doesn't qualify, with the dates that
// settle it.
pub type Finding =
  | confinement_qualifies(began: Date, ninetieth_day: Date, days: Int)
  | confinement_too_early(began: Date)
  | confinement_too_short(began: Date, days: Int)
  | admission_in_future(admitted: Date)
  | illness_qualifies(diagnosed: Date, months: Int)
  | diagnosis_too_early(diagnosed: Date)
  | life_expectancy_too_long(months: Int)
  | diagnosis_in_future(diagnosed: Date)
  | renewal_qualifies(renewal: Renewal)
  | renewal_of_early_diagnosis(renewal: Renewal)
  | renewal_too_long(renewal: Renewal)
  | renewal_in_future(renewal: Renewal)

pub fn Finding.qualifies(self) -> Bool {
  claim result == is_a_ground(self)

  self is :confinement_qualifies(_, _, _) | :illness_qualifies(_, _) | :renewal_qualifies(_)
}

pub Finding is Shown {
  fn text(self) -> Text {
    match self {
      :confinement_qualifies(began, ninetieth_day, days) => {
        reached = "reached {required_days} days on {ninetieth_day}"
        "The confinement from {began} {reached}, and has {days} in all."
      }
      :confinement_too_early(began) =>
        "The confinement from {began} began before the first contract year was over."
      :confinement_too_short(began, days) =>
        "The confinement from {began} has {days} of the {required_days} days needed."
      :admission_in_future(admitted) => "Stays from {admitted} on are still in the future."
      :illness_qualifies(diagnosed, months) => {
        expectancy = months.with_noun("month", "months")
        "The illness diagnosed on {diagnosed} has a life expectancy of {expectancy}."
      }
      :diagnosis_too_early(diagnosed) =>
        "The diagnosis on {diagnosed} came before the first contract year was over."
      :life_expectancy_too_long(months) =>
        "The life expectancy of {months} months is more than {max_life_expectancy_months}."
      :diagnosis_in_future(diagnosed) => "The diagnosis on {diagnosed} is still in the future."
      :renewal_qualifies(renewal) => {
        expectancy = renewal.life_expectancy_months.with_noun("month", "months")
        "The renewal on {renewal.certified} gives a life expectancy of {expectancy}."
      }
      :renewal_of_early_diagnosis(renewal) => {
        early = "came before the first contract year was over"
        "The renewal on {renewal.certified} is for a diagnosis that {early}."
      }
      :renewal_too_long(renewal) => {
        too_long = "which is more than {max_life_expectancy_months}"
        months = renewal.life_expectancy_months
        "The renewal on {renewal.certified} gives {months} months, {too_long}."
      }
      :renewal_in_future(renewal) => "The renewal on {renewal.certified} is still in the future."
    }
  }
}

// The verdict, the findings that it rests on, any free periods, and then the totals of any charges.
pub Decision is Shown {
  fn text(self) -> Text {
    claim result.starts_with(if @is_waived { "Waived." } else { "Denied." })

    verdict = if @is_waived { "Waived" } else { "Denied" }
    var line = "{verdict}. {@reasons()}"
    if not @free_periods.is_empty() {
      periods = @free_periods.map(period => period.text())
      line.add(" Withdrawals are free {periods.join(", and ")}.")
    }

    if not @answers.is_empty() { line.add(" {@totals}") }
    line
  }
}

fn Decision.reasons(self) -> Text {
  if @findings.is_empty() { return "The record has no stay and no certification." }
  reasons = @findings.filter(finding => finding.qualifies() == @is_waived)
  reasons.map(finding => finding.text()).join(" ")
}

pub fn decide(record: Record, as_of: Date) -> Decision {
  spec stints = record.stints(as_of)
  spec history = history_of(record, stints, as_of)

  claim result.is_waived
    == (was_confined_long_enough(record.issued, stints) or is_terminally_ill(record, as_of))
  claim result.is_waived == result.findings.any(finding => is_a_ground(finding))
  claim every finding in result.findings { is_true_of(finding, record, stints, as_of) }

  // Nothing goes without a finding.
  claim every stint in stints {
    if not is_bridged(stints, stint.admitted) {
      any finding in result.findings { subject_of(finding) == :confinement(stint.admitted) }
    }
  }

  claim if any stay in record.stays { epoch_day(stay.admitted) > epoch_day(as_of) } {
    any finding in result.findings { subject_of(finding) == :future_stays }
  }

  claim if record.certification is not none {
    any finding in result.findings { subject_of(finding) == :certification }
  }

  // A renewal has a finding for each time that it's listed.
  claim every renewal: Renewal {
    result.findings.count(finding => subject_of(finding) == :renewal(renewal))
      == renewals_of(record).count_of(renewal)
  }

  // They come in order, and so nothing else has two.
  claim is_in_order(result.findings)

  claim history.has_free_periods(result.free_periods, as_of, record.is_still_in(as_of))
  claim answers_each(result.answers, record.withdrawals)
  claim every answer in result.answers { is_right_answer(answer, history, as_of) }
  claim are_totals_of(result.totals, result.answers)

  // No record can keep the claims after it from being decided.
  claim never panics
  claim terminates

  elapsed = record.stints(as_of)
  found = confinements(elapsed)
  var findings = found.map(each => judge_confinement(record.issued, each))
  proof qualifying_is_found(record.issued, stints, found)
  prove every each in found {
    is_true_of(judge_confinement(record.issued, each), record, stints, as_of)
  } by {
    confinement_finding_is_true(record, stints, as_of, each)
  }

  prove every finding in findings { is_true_of(finding, record, stints, as_of) }
  proof each_confinement_is_reported(stints, found, findings)

  if record.next_admission(as_of) is some(admitted) {
    findings.push(:admission_in_future(admitted))
  }

  if record.certification is some(certification) {
    findings.push(judge_illness(record.issued, certification, as_of))
  }

  renewed = judge_renewals(record, as_of)
  proof each_renewal_is_reported(record, stints, as_of, renewed)
  prove every finding in findings { is_true_of(finding, record, stints, as_of) }
  prove findings.any(finding => is_a_ground(finding))
    == (was_confined_long_enough(record.issued, stints)
      or is_qualifying_certification(record, as_of))
  proof renewals_come_last(findings, renewed)
  findings.append(renewed)

  free = free_days_of(record, as_of, elapsed, found)
  proof free_days_are_right(record, as_of, elapsed, found)
  proof free_days.free_periods_are_right(free, history, as_of, record.is_still_in(as_of))
  proof answers.answers_are_right(record.withdrawals, free, history, as_of)
  answered = answer_all(record.withdrawals, free, as_of)
  Decision {
    is_waived: findings.any(finding => finding.qualifies()),
    findings,
    free_periods: free.free_periods(as_of, record.is_still_in(as_of)),
    totals: add_up(answered),
    answers: answered,
  }
}

internal fn free_days_of(
  record: Record,
  as_of: Date,
  stints: [Stint],
  found: [Confinement],
) -> FreeDays {
  diagnosed = record.certification?.diagnosed
  FreeDays.new(stints, qualifying(record.issued, found), diagnosed, illness_starts(record, as_of))
}

fn qualifying(issued: Date, found: [Confinement]) -> List<Confinement> {
  found.filter(each => judge_confinement(issued, each).qualifies())
}

// The dates from which the illness makes twelve months free, in no particular order.
internal fn illness_starts(record: Record, as_of: Date) -> List<Date> {
  claim every date: Date { result.has(date) == is_illness_start(record, as_of, date) }
  claim result.is_empty() == not is_terminally_ill(record, as_of)

  certification = record.certification else return []
  diagnosed = certification.diagnosed
  var starts = certification.renewals
    .filter(renewal => judge_renewal(record.issued, diagnosed, renewal, as_of).qualifies())
    .map(renewal => renewal.certified)

  if judge_illness(record.issued, certification, as_of).qualifies() { starts.push(diagnosed) }
  starts
}

fn judge_confinement(issued: Date, found: Confinement) -> Finding {
  if not is_after_first_year(issued, found.began) { return :confinement_too_early(found.began) }
  ninetieth_day = found.ninetieth_day else return :confinement_too_short(found.began, found.days)
  :confinement_qualifies(found.began, ninetieth_day, found.days)
}

// Whether what a physician certified qualifies the owner, or else the first reason that it doesn't.
type Standing = qualifies | in_future | too_early | too_long

// The one rule for a certification and for its renewals. The first year is tested on the diagnosis,
// since a renewal is of the same illness.
fn standing(issued: Date, diagnosed: Date, dated: Date, months: Months, as_of: Date) -> Standing {
  if dated.is_after(as_of) { return :in_future }
  if not is_after_first_year(issued, diagnosed) { return :too_early }
  if months > max_life_expectancy_months { return :too_long }
  :qualifies
}

fn judge_illness(issued: Date, certification: Certification, as_of: Date) -> Finding {
  diagnosed = certification.diagnosed
  months = certification.life_expectancy_months
  match standing(issued, diagnosed, dated: diagnosed, months, as_of) {
    :qualifies => :illness_qualifies(diagnosed, months)
    :in_future => :diagnosis_in_future(diagnosed)
    :too_early => :diagnosis_too_early(diagnosed)
    :too_long => :life_expectancy_too_long(months)
  }
}

fn judge_renewal(issued: Date, diagnosed: Date, renewal: Renewal, as_of: Date) -> Finding {
  match standing(issued, diagnosed, renewal.certified, renewal.life_expectancy_months, as_of) {
    :qualifies => :renewal_qualifies(renewal)
    :in_future => :renewal_in_future(renewal)
    :too_early => :renewal_of_early_diagnosis(renewal)
    :too_long => :renewal_too_long(renewal)
  }
}

fn judge_renewals(record: Record, as_of: Date) -> List<Finding> {
  certification = record.certification else return []
  in_order(certification.renewals)
    .map(renewal => judge_renewal(record.issued, certification.diagnosed, renewal, as_of))
}

fn in_order(renewals: [Renewal]) -> List<Renewal> {
  claim is_permutation(result, renewals)
  claim result.sorted((a, b) => renewal_comes_before(a, b))

  renewals.sorted_by(each => (each.certified.day_number(), each.life_expectancy_months))
}

// The rules, for claims.

// Some admission after the first year began a confinement that had 90 days by some discharge.
pub spec fn was_confined_long_enough(issued: Date, stints: [Stint]) -> Bool {
  any first in stints {
    past_first_year(issued, first.admitted)
      and not is_bridged(stints, first.admitted)
      and any last in stints { reaches_ninety_days(stints, first.admitted, last.discharged) }
  }
}

pub spec fn reaches_ninety_days(stints: [Stint], began: Date, until: Date) -> Bool {
  is_unbroken(stints, began, until)
    and days_in_facility(stints, epoch_day(began), epoch_day(until)) >= 90
}

pub spec fn is_terminally_ill(record: Record, as_of: Date) -> Bool {
  is_qualifying_certification(record, as_of)
    or any renewal in renewals_of(record) { is_qualifying_renewal(record, renewal, as_of) }
}

pub spec fn is_qualifying_certification(record: Record, as_of: Date) -> Bool {
  record.certification is some(certification)
    and certification.life_expectancy_months <= 12
    and past_first_year(record.issued, certification.diagnosed)
    and epoch_day(certification.diagnosed) <= epoch_day(as_of)
}

pub spec fn is_qualifying_renewal(record: Record, renewal: Renewal, as_of: Date) -> Bool {
  renewal.life_expectancy_months <= 12
    and was_diagnosed_after_first_year(record)
    and epoch_day(renewal.certified) <= epoch_day(as_of)
}

pub spec fn was_diagnosed_after_first_year(record: Record) -> Bool {
  record.certification is some(certification)
    and past_first_year(record.issued, certification.diagnosed)
}

// This is the date of the diagnosis, and its certification qualifies, or of a renewal that does.
pub spec fn is_illness_start(record: Record, as_of: Date, date: Date) -> Bool {
  is_qualifying_certification(record, as_of) and record.certification?.diagnosed == date
    or any renewal in renewals_of(record) {
      is_qualifying_renewal(record, renewal, as_of) and renewal.certified == date
    }
}

pub spec fn history_of(record: Record, stints: [Stint], as_of: Date) -> History {
  History {
    issued: record.issued,
    stints,
    diagnosed: record.certification?.diagnosed,
    illness_starts: illness_starts(record, as_of),
  }
}

pub spec fn is_a_ground(finding: Finding) -> Bool {
  match finding {
    :confinement_qualifies(_, _, _) | :illness_qualifies(_, _) | :renewal_qualifies(_) => true
    :confinement_too_early(_) | :confinement_too_short(_, _) | :admission_in_future(_) => false
    :diagnosis_too_early(_) | :life_expectancy_too_long(_) | :diagnosis_in_future(_) => false
    :renewal_of_early_diagnosis(_) | :renewal_too_long(_) | :renewal_in_future(_) => false
  }
}

// What a finding is about. A confinement is known by the day that it began.
pub spec type Subject = confinement(Date) | future_stays | certification | renewal(Renewal)

pub spec fn subject_of(finding: Finding) -> Subject {
  match finding {
    :confinement_qualifies(began, _, _) => :confinement(began)
    :confinement_too_early(began) => :confinement(began)
    :confinement_too_short(began, _) => :confinement(began)
    :admission_in_future(_) => :future_stays
    :illness_qualifies(_, _) | :diagnosis_too_early(_) => :certification
    :life_expectancy_too_long(_) | :diagnosis_in_future(_) => :certification
    :renewal_qualifies(renewal) | :renewal_of_early_diagnosis(renewal) => :renewal(renewal)
    :renewal_too_long(renewal) | :renewal_in_future(renewal) => :renewal(renewal)
  }
}

// No subject comes before itself, except a renewal, which may be listed twice.
pub spec fn comes_before(a: Subject, b: Subject) -> Bool {
  match a {
    :confinement(began) => b is not :confinement(other) or epoch_day(began) < epoch_day(other)
    :future_stays => b is :certification | :renewal(_)
    :certification => b is :renewal(_)
    :renewal(renewal) => b is :renewal(other) and not renewal_comes_before(other, renewal)
  }
}

pub spec fn renewal_comes_before(a: Renewal, b: Renewal) -> Bool {
  epoch_day(a.certified) < epoch_day(b.certified)
    or a.certified == b.certified and a.life_expectancy_months < b.life_expectancy_months
}

pub spec fn is_in_order(findings: [Finding]) -> Bool {
  every j in 0..findings.size {
    every i in 0..j {
      comes_before(subject_of(findings[i]), subject_of(findings[j]))
    }
  }
}

// What each finding tells its reader. A shortfall of days or a long life expectancy is only given
// as the reason where it's the only one, since it tells an examiner that waiting could help.
pub spec fn is_true_of(finding: Finding, record: Record, stints: [Stint], as_of: Date) -> Bool {
  match finding {
    :confinement_qualifies(began, ninetieth_day, days) => past_first_year(record.issued, began)
      and days >= 90
      and lasted(stints, began, days)
      and is_ninetieth_day(stints, began, ninetieth_day)
    :confinement_too_early(began) =>
      begins_on(stints, began) and not past_first_year(record.issued, began)
    :confinement_too_short(began, days) =>
      past_first_year(record.issued, began) and days < 90 and lasted(stints, began, days)
    :admission_in_future(admitted) => is_next_admission(record, as_of, admitted)
    :illness_qualifies(diagnosed, months) => is_qualifying_certification(record, as_of)
      and record.certification?.diagnosed == diagnosed
      and record.certification?.life_expectancy_months == months
    :diagnosis_too_early(diagnosed) => record.certification?.diagnosed == diagnosed
      and epoch_day(diagnosed) <= epoch_day(as_of)
      and not past_first_year(record.issued, diagnosed)
    :life_expectancy_too_long(months) => record.certification is some(certification)
      and epoch_day(certification.diagnosed) <= epoch_day(as_of)
      and past_first_year(record.issued, certification.diagnosed)
      and certification.life_expectancy_months == months
      and months > 12
    :diagnosis_in_future(diagnosed) =>
      record.certification?.diagnosed == diagnosed and epoch_day(diagnosed) > epoch_day(as_of)
    :renewal_qualifies(renewal) =>
      renewals_of(record).has(renewal) and is_qualifying_renewal(record, renewal, as_of)
    :renewal_of_early_diagnosis(renewal) => renewals_of(record).has(renewal)
      and epoch_day(renewal.certified) <= epoch_day(as_of)
      and not was_diagnosed_after_first_year(record)
    :renewal_too_long(renewal) => renewals_of(record).has(renewal)
      and epoch_day(renewal.certified) <= epoch_day(as_of)
      and was_diagnosed_after_first_year(record)
      and renewal.life_expectancy_months > 12
    :renewal_in_future(renewal) =>
      renewals_of(record).has(renewal) and epoch_day(renewal.certified) > epoch_day(as_of)
  }
}

// This is the earliest admission that's still in the future.
pub spec fn is_next_admission(record: Record, as_of: Date, admitted: Date) -> Bool {
  epoch_day(admitted) > epoch_day(as_of)
    and record.stays.any(stay => stay.admitted == admitted)
    and every stay in record.stays {
      not (epoch_day(as_of) < epoch_day(stay.admitted) < epoch_day(admitted))
    }
}

// A confinement began on this date, and had this many days in all.
pub spec fn lasted(stints: [Stint], began: Date, days: Int) -> Bool {
  begins_on(stints, began) and any last in stints {
    ends_on(stints, last.discharged)
      and is_unbroken(stints, began, last.discharged)
      and epoch_day(began) <= epoch_day(last.discharged)
      and days == days_in_facility(stints, epoch_day(began), epoch_day(last.discharged))
  }
}
