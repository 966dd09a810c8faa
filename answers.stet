// Says of each withdrawal whether its charge is waived, due or pending, and adds up the charges.

part proofs/answers

import time { Date, epoch_day }
import ./free_days { FreeDays, Ground, History }
import ./record { Withdrawal }

pub data Answer { withdrawal: Withdrawal, ruling: Ruling }

// A charge that's due has no `last_free_day` if the owner hadn't qualified by then.
pub type Ruling = pending | waived(ground: Ground) | due(last_free_day: Date?)

// A record may have any number of withdrawals, so their total may not fit in an Int.
pub type TotalCents = i128 where 0 <= it

pub data Totals {
  waived_cents: TotalCents = 0,
  due_cents: TotalCents = 0,
  pending_cents: TotalCents = 0,
}

// Returns an answer for each withdrawal, in order of date and then of charge.
pub fn answer_all(withdrawals: [Withdrawal], free: FreeDays, as_of: Date) -> List<Answer> {
  claim answers_each(result, withdrawals)

  in_order(withdrawals)
    .map(each => Answer { withdrawal: each, ruling: rule_on(each.date, free, as_of) })
}

fn in_order(withdrawals: [Withdrawal]) -> List<Withdrawal> {
  claim is_permutation(result, withdrawals)
  claim result.sorted((a, b) => comes_before(a, b))

  withdrawals.sorted_by(each => (each.date.day_number(), each.charge_cents))
}

fn rule_on(date: Date, free: FreeDays, as_of: Date) -> Ruling {
  if date.is_after(as_of) { return :pending }
  ground = free.ground_on(date) else return :due(free.latest_by(date))
  :waived(ground)
}

pub fn add_up(answers: [Answer]) -> Totals {
  claim are_totals_of(result, answers)
  claim result.waived_cents + result.due_cents + result.pending_cents
    == answers.sum(each => charge_of(each))

  var totals = Totals {}
  for answer in answers {
    cents = answer.withdrawal.charge_cents
    match answer.ruling {
      :waived(_) => totals.waived_cents += cents
      :due(_) => totals.due_cents += cents
      :pending => totals.pending_cents += cents
    }
  }

  totals
}

pub Answer is Shown {
  fn text(self) -> Text {
    charge = "The charge of {dollars(@withdrawal.charge_cents)} on {@withdrawal.date}"
    match @ruling {
      :pending => "{charge} is pending."
      :waived(:confinement(began)) => "{charge} is waived for the confinement from {began}."
      :waived(:illness(diagnosed)) => "{charge} is waived for the illness diagnosed on {diagnosed}."
      :due(some(last_free_day)) => "{charge} is due. The last free day was {last_free_day}."
      :due(none) => "{charge} is due. The owner hadn't qualified."
    }
  }
}

pub Totals is Shown {
  fn text(self) -> Text {
    settled = "{dollars(@waived_cents)} waived, {dollars(@due_cents)} due"
    "Charges: {settled}, {dollars(@pending_cents)} pending."
  }
}

fn dollars(cents: TotalCents) -> Text {
  "${(cents / 100).text().with_commas()}.{Int(cents % 100).zero_pad(2)}"
}

// The rules, for claims.

pub spec fn is_right_answer(answer: Answer, history: History, as_of: Date) -> Bool {
  date = answer.withdrawal.date
  day = epoch_day(date)
  match answer.ruling {
    :pending => day > epoch_day(as_of)
    :waived(ground) => day <= epoch_day(as_of) and history.is_ground_on(day, ground)
    :due(last_free_day) => day <= epoch_day(as_of)
      and not history.is_free(day)
      and history.is_latest_free_day(last_free_day, date)
  }
}

// Each withdrawal has one answer, and they're in order.
pub spec fn answers_each(answers: [Answer], withdrawals: [Withdrawal]) -> Bool {
  answered = answers.map(answer => answer.withdrawal)
  is_permutation(answered, withdrawals) and answered.sorted((a, b) => comes_before(a, b))
}

pub spec fn are_totals_of(totals: Totals, answers: [Answer]) -> Bool {
  totals.waived_cents
      == answers.sum(each => if each.ruling is :waived(_) { charge_of(each) } else { 0 })
    and totals.due_cents
      == answers.sum(each => if each.ruling is :due(_) { charge_of(each) } else { 0 })
    and totals.pending_cents
      == answers.sum(each => if each.ruling is :pending { charge_of(each) } else { 0 })
}

spec fn charge_of(answer: Answer) -> Int { answer.withdrawal.charge_cents }

pub spec fn comes_before(a: Withdrawal, b: Withdrawal) -> Bool {
  epoch_day(a.date) < epoch_day(b.date) or a.date == b.date and a.charge_cents < b.charge_cents
}
