// Compares decisions with an examiner who walks through a calendar one day at a time.

import random
import time { Date }
import ../answers { Answer, Ruling, Totals }
import ../decision { Decision, Finding, decide }
import ../free_days { FreePeriod }
import ../record { Cents, Certification, Record, Renewal, Stay, Withdrawal }
import ../helpers { date }

fn later(start: Date, days: Int) -> Date { start.plus_days(days) else panic("out of range") }

fn examine(record: Record, as_of: Date) -> Decision {
  issued = record.issued
  anniversary = Date.of(issued.year + 1, issued.month, issued.day)
    else Date.of(issued.year + 1, 3, 1)
    else panic("out of range")

  var findings = walk(record.stays, as_of).map(((began, days)) => {
    if began < anniversary {
      Finding.confinement_too_early(began)
    } else if days.size < 90 {
      Finding.confinement_too_short(began, days.size)
    } else {
      Finding.confinement_qualifies(began, days[89], days.size)
    }
  })

  var is_waived = findings.any(finding => finding is :confinement_qualifies(_, _, _))
  admissions = record.stays.map(stay => stay.admitted).sorted()
  if admissions.first_where(day => day > as_of) is some(next) {
    findings.push(:admission_in_future(next))
  }

  if record.certification is some(certification) {
    diagnosed = certification.diagnosed
    months = certification.life_expectancy_months
    if diagnosed > as_of {
      findings.push(:diagnosis_in_future(diagnosed))
    } else if diagnosed < anniversary {
      findings.push(:diagnosis_too_early(diagnosed))
    } else if months <= 12 {
      findings.push(:illness_qualifies(diagnosed, months))
      is_waived = true
    } else {
      findings.push(:life_expectancy_too_long(months))
    }

    by_months = certification.renewals.sorted_by(renewal => renewal.life_expectancy_months)
    for renewal in by_months.sorted_by(each => each.certified) {
      if renewal.certified > as_of {
        findings.push(:renewal_in_future(renewal))
      } else if diagnosed < anniversary {
        findings.push(:renewal_of_early_diagnosis(renewal))
      } else if renewal.life_expectancy_months <= 12 {
        findings.push(:renewal_qualifies(renewal))
        is_waived = true
      } else {
        findings.push(:renewal_too_long(renewal))
      }
    }
  }

  answers = answer_each(record, as_of, findings)
  totals = Totals {
    waived_cents: charged(answers.filter(answer => answer.ruling is :waived(_))),
    due_cents: charged(answers.filter(answer => answer.ruling is :due(_))),
    pending_cents: charged(answers.filter(answer => answer.ruling is :pending)),
  }

  Decision {
    is_waived,
    findings,
    free_periods: free_periods(record, as_of, findings),
    answers,
    totals,
  }
}

fn charged(answers: [Answer]) -> Int { answers.sum(answer => answer.withdrawal.charge_cents) }

fn answer_each(record: Record, as_of: Date, findings: [Finding]) -> List<Answer> {
  last = record.withdrawals.map(withdrawal => withdrawal.date).max() else return []
  var answers = List<Answer>(), last_free_day: Date? = none
  for day in record.issued.through(last) {
    // A confinement's finding comes before the illness's.
    ruling: Ruling = match findings.first_where(each => frees(each, findings, record.stays, day)) {
      _ if day > as_of => :pending
      some(:confinement_qualifies(began, _, _)) => :waived(:confinement(began))
      some(:illness_qualifies(diagnosed, _)) => :waived(:illness(diagnosed))
      some(:renewal_qualifies(_)) =>
        :waived(:illness(record.certification?.diagnosed else panic("a renewal has a diagnosis")))
      else => :due(last_free_day)
    }

    if ruling is :waived(_) { last_free_day = day }
    on_the_day = record.withdrawals.filter(withdrawal => withdrawal.date == day)
    for withdrawal in on_the_day.sorted_by(each => each.charge_cents) {
      answers.push(Answer { withdrawal, ruling })
    }
  }

  answers
}

// Whether `finding`, which is one of `findings`, makes the day free.
fn frees(finding: Finding, findings: [Finding], stays: [Stay], day: Date) -> Bool {
  if finding is :illness_qualifies(diagnosed, _) {
    return diagnosed <= day <= months_after(diagnosed, 12)
  }

  if finding is :renewal_qualifies(renewal) {
    return renewal.certified <= day <= months_after(renewal.certified, 12)
  }

  :confinement_qualifies(began, ninetieth_day, _) = finding else return false
  day > ninetieth_day and stays.any(stay => {
    is_inside = stay.admitted <= day and (stay.discharged is not some(left) or day < left)
    is_just_out = stay.discharged is some(left) and 0 <= time.days_between(left, day) <= 90
    (is_inside or is_just_out) and confinement_of(stay, findings) == began
  })
}

// The day that the stay's confinement began.
fn confinement_of(stay: Stay, findings: [Finding]) -> Date? {
  starts = findings.filter_map(finding => match finding {
    :confinement_qualifies(began, _, _) | :confinement_too_early(began) => some(began)
    :confinement_too_short(began, _) => some(began)
    else => none
  })

  starts.last_where(began => began <= stay.admitted)
}

// A period that has an end reaches it within 400 days of `as_of`.
fn free_periods(record: Record, as_of: Date, findings: [Finding]) -> List<FreePeriod> {
  grounds = findings.filter(finding => finding.qualifies())
  if grounds.is_empty() { return [] }
  stays = record.stays.filter(stay => stay.admitted <= as_of)
  var found = List<FreePeriod>(), was_free = false
  for day in record.issued.through(later(as_of, 400)) {
    is_free = grounds.any(ground => frees(ground, findings, stays, day))
    if is_free and not was_free { found.push(FreePeriod { from: day, through: day }) }
    if is_free { found[found.size - 1].through = day }
    was_free = is_free
  }

  for stay in stays.filter(stay => stay.discharged is not some(left) or left > as_of) {
    began = confinement_of(stay, findings)
    if grounds.any(ground => ground is :confinement_qualifies(day, _, _) and began == day) {
      found[found.size - 1].through = none
    }
  }

  found
}

// Returns the first day of each confinement, and every day that it counts.
fn walk(stays: [Stay], as_of: Date) -> List<(Date, List<Date>)> {
  start = stays.map(stay => stay.admitted).min() else return []
  var found = List<(Date, List<Date>)>(), bridged_through: Date? = none
  for day in start.through(as_of) {
    is_inside = stays.any(stay => stay.admitted <= day < (stay.discharged else later(day, 1)))
    if not is_inside and not stays.any(stay => stay.admitted == day or stay.discharged == day) {
      continue
    }

    if not (bridged_through is some(last) and day <= last) { found.push((day, [])) }
    if is_inside and day < as_of { found[found.size - 1].1.push(day) }
    bridged_through = months_after(day, 6)
  }

  found
}

fn months_after(day: Date, months: Int) -> Date {
  (year, month) = if day.month + months <= 12 {
    (day.year, day.month + months)
  } else {
    (day.year + 1, day.month + months - 12)
  }

  [0, 1, 2, 3].filter_map(short => Date.of(year, month, day.day - short))[0]
}

// Histories are drawn so that they often land on a rule's edge.
type Nudge = Int where -3 <= it <= 3
type Gap = overlap(u8) | transfer | days(u8) | about_90(Nudge) | about_six_months(Nudge)
type Length = same_day | days(u8) | about_30(Nudge) | about_45(Nudge) | about_90(Nudge)
type Visits = List<(Gap, Length)> where it.size <= 6
type IssueDay = Int where 0 <= it <= 1500
type Start = early(u8) | about_a_year(Nudge) | late(u8)
type Expectancy = Int where 0 <= it <= 15
type Wait = same_day | days(u8) | about_a_year(Nudge) | late(u8) | about_the_decision(Nudge)
type Renewals = List<(Wait, Expectancy)> where it.size <= 4

data History {
  issue_day: IssueDay,
  start: Start,
  visits: Visits,
  is_still_confined: Bool,
  illness: (Start, Expectancy)?,
  renewals: Renewals,
  // How long before or after the last discharge the claim is decided.
  delay: i8,
}

fn Gap.size(self) -> Int {
  match self {
    :overlap(days) => -Int(days)
    :transfer => 0
    :days(days) => days
    :about_90(nudge) => 90 + nudge
    :about_six_months(nudge) => 182 + nudge
  }
}

fn Length.size(self) -> Int {
  match self {
    :days(days) => days
    :same_day => 0
    :about_30(nudge) => 30 + nudge
    :about_45(nudge) => 45 + nudge
    :about_90(nudge) => 90 + nudge
  }
}

fn Start.after(self, issued: Date) -> Date {
  later(issued, match self {
    :early(days) => 300 - 2 * Int(days)
    :about_a_year(nudge) => 365 + nudge
    :late(days) => 400 + Int(days)
  })
}

// The date of a renewal that follows a diagnosis or a renewal on `last`.
fn Wait.after(self, last: Date, as_of: Date) -> Date {
  match self {
    :same_day => last
    :days(days) => later(last, days)
    :about_a_year(nudge) => later(last, 366 + nudge)
    :late(days) => later(last, 370 + Int(days))
    :about_the_decision(nudge) => max(last, later(as_of, nudge))
  }
}

// Returns the record, with its stays and renewals shuffled, and the date to decide it as of.
fn History.written(self, seed: u64) -> (Record, Date) {
  issued = later(date("2020-02-29"), @issue_day)
  var stays = List<Stay>(), day = @start.after(issued)
  for index, (gap, length) in @visits {
    admitted = if index == 0 { day } else { later(day, gap.size()) }
    day = later(admitted, length.size())
    stays.push(Stay { admitted, discharged: day })
  }

  // An open stay that begins before a discharge is refused. refusal.tests draws those.
  if @is_still_confined {
    latest = stays.map(stay => stay.admitted).max() else day
    last_discharge = stays.filter_map(stay => stay.discharged).max() else day
    stays.push(Stay { admitted: max(later(latest, 1), last_discharge) })
  }

  var rng = random.new(seed)
  rng.shuffle(edit stays)
  as_of = later(day, @delay)
  (start, months) = @illness else return (Record { issued, stays }, as_of)
  diagnosed = start.after(issued)
  var renewals = List<Renewal>(), certified = diagnosed
  for (wait, life_expectancy_months) in @renewals {
    certified = wait.after(certified, as_of)
    renewals.push(Renewal { certified, life_expectancy_months })
  }

  rng.shuffle(edit renewals)
  certification = Certification { diagnosed, life_expectancy_months: months, renewals }
  (Record { issued, stays, certification }, as_of)
}

test "a decision agrees with a walk through the calendar" (history: History, seed: u64) {
  (record, as_of) = history.written(seed)
  expect decide(record, as_of) == examine(record, as_of)
}

// The record, with a withdrawal on every day from its issue until just after `as_of`, and some more
// that fall on the same few days.
fn with_withdrawals(record: Record, as_of: Date, more: [(Nudge, Cents)], seed: u64) -> Record {
  last = max(record.issued, later(as_of, 2))
  var withdrawals =
    record.issued.through(last).map(day => Withdrawal { date: day, charge_cents: day.day })
  for (nudge, charge_cents) in more {
    withdrawals.push(Withdrawal { date: max(record.issued, later(as_of, nudge)), charge_cents })
  }

  var rng = random.new(seed)
  rng.shuffle(edit withdrawals)
  Record { ..record, withdrawals }
}

test "answers and totals agree with a walk through the calendar" (
  history: History,
  more: List<(Nudge, Cents)>,
  seed: u64,
) {
  (written, as_of) = history.written(seed)
  record = with_withdrawals(written, as_of, more, seed)
  expect decide(record, as_of) == examine(record, as_of)
}

// Most renewals that are drawn come after the history's own date of decision.
test "a decision just after the last renewal agrees with a walk through the calendar" (
  history: History,
  illness: (Start, Expectancy),
  seed: u64,
) {
  (written, last) = History { ..history, illness }.written(seed)
  certification = written.certification else panic("the history has an illness")
  as_of = later(certification.renewals.map(renewal => renewal.certified).max() else last, 30)
  record = with_withdrawals(written, as_of, [], seed)
  expect decide(record, as_of) == examine(record, as_of)
}

test "a settled answer is the one that was given on its own day" (history: History, seed: u64) {
  (written, last) = history.written(seed)
  as_of = later(last, 400)
  for answer in decide(with_withdrawals(written, as_of, [], seed), as_of).answers {
    if answer.ruling is :pending { continue }
    alone = Record { ..written, withdrawals: [answer.withdrawal] }
    expect decide(alone, answer.withdrawal.date).answers == [answer]
  }
}

test "a readmission about six months after any day agrees with a walk through the calendar" {
  for discharged in date("2023-01-01").through(date("2024-12-31")) {
    for gap in 181..=185 {
      first = Stay { admitted: later(discharged, -45), discharged }
      second = Stay { admitted: later(discharged, gap), discharged: later(discharged, gap + 45) }
      record = Record { issued: date("2020-01-01"), stays: [second, first] }
      as_of = later(discharged, 240)
      expect decide(record, as_of) == examine(record, as_of)
    }
  }
}
