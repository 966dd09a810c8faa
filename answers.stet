// Says of each withdrawal whether its charge is waived, due or pending, and adds up the charges.

import time { Date, epoch_day }
import ./free_days { FreeDays, Ground }
import ./record { Withdrawal }

pub data Answer { withdrawal: Withdrawal, ruling: Ruling }

// A charge that's due has no `last_free_day` if the owner hadn't qualified by then.
pub type Ruling = pending | waived(ground: Ground) | due(last_free_day: Date?)

// A record may have any number of withdrawals, so their total may not fit in an Int.
pub type TotalCents = i128 where 0 <= it

pub data Totals {
  waived_cents: TotalCents = 0,
  due_cents: TotalCents = 0,
  pending_cents: TotalCents = 0,
}

// Returns an answer for each withdrawal, in order of date and then of charge.
pub fn answer_all(withdrawals: [Withdrawal], free: FreeDays, as_of: Date) -> List<Answer> {
  in_order(withdrawals)
    .map(each => Answer { withdrawal: each, ruling: rule_on(each.date, free, as_of) })
}

fn in_order(withdrawals: [Withdrawal]) -> List<Withdrawal> {
  claim is_permutation(result, withdrawals)
  claim result.sorted((a, b) => comes_before(a, b))

  withdrawals.sorted_by(each => (each.date.day_number(), each.charge_cents))
}

fn rule_on(date: Date, free: FreeDays, as_of: Date) -> Ruling {
  if date.is_after(as_of) { return :pending }
  ground = free.ground_on(date) else return :due(free.latest_by(date))
  :waived(ground)
}

pub fn add_up(answers: [Answer]) -> Totals {
  var totals = Totals {}
  for answer in answers {
    cents = answer.withdrawal.charge_cents
    match answer.ruling {
      :waived(_) => totals.waived_cents += cents
      :due(_) => totals.due_cents += cents
      :pending => totals.pending_cents += cents
    }
  }

  totals
}

pub Answer is Shown {
  fn text(self) -> Text {
    charge = "The charge of {dollars(@withdrawal.charge_cents)} on {@withdrawal.date}"
    match @ruling {
      :pending => "{charge} is pending."
      :waived(:confinement(began)) => "{charge} is waived for the confinement from {began}."
      :waived(:illness(diagnosed)) => "{charge} is waived for the illness diagnosed on {diagnosed}."
      :due(some(last_free_day)) => "{charge} is due. The last free day was {last_free_day}."
      :due(none) => "{charge} is due. The owner hadn't qualified."
    }
  }
}

pub Totals is Shown {
  fn text(self) -> Text {
    settled = "{dollars(@waived_cents)} waived, {dollars(@due_cents)} due"
    "Charges: {settled}, {dollars(@pending_cents)} pending."
  }
}

fn dollars(cents: TotalCents) -> Text {
  "${(cents / 100).text().with_commas()}.{Int(cents % 100).zero_pad(2)}"
}

// The rules, for claims.

pub proof fn order_is_ignored(a: [Withdrawal], b: [Withdrawal], free: FreeDays, as_of: Date) {
  require is_permutation(a, b)

  claim answer_all(a, free, as_of) == answer_all(b, free, as_of)

  permutation_sorted(in_order(a), in_order(b), (x, y) => comes_before(x, y))
}

spec fn comes_before(a: Withdrawal, b: Withdrawal) -> Bool {
  epoch_day(a.date) < epoch_day(b.date) or a.date == b.date and a.charge_cents < b.charge_cents
}
