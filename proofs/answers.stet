// Why each answer is right, and why the order of the withdrawals makes no difference.

part of answers

pub proof fn answers_are_right(
  withdrawals: [Withdrawal],
  free: FreeDays,
  history: History,
  as_of: Date,
) {
  require free.is_right_for(history)

  claim every answer in answer_all(withdrawals, free, as_of) {
    is_right_answer(answer, history, as_of)
  }

  prove every withdrawal in in_order(withdrawals) {
    is_right_answer(
      Answer { withdrawal, ruling: rule_on(withdrawal.date, free, as_of) },
      history,
      as_of,
    )
  } by {
    free_days.ground_is_right(free, history, withdrawal.date)

    // A charge that's due gives the last free day.
    free_days.latest_is_right(free, history, withdrawal.date)
  }
}

pub proof fn order_is_ignored(a: [Withdrawal], b: [Withdrawal], free: FreeDays, as_of: Date) {
  require is_permutation(a, b)

  claim answer_all(a, free, as_of) == answer_all(b, free, as_of)

  permutation_sorted(in_order(a), in_order(b), (x, y) => comes_before(x, y))
}

// A withdrawal that isn't pending has only one right answer, whatever happens later.
pub proof fn settled_answers_agree(
  first: Answer,
  second: Answer,
  a: History,
  b: History,
  as_of: Date,
  later: Date,
  last: Int,
) {
  require first.withdrawal == second.withdrawal, first.ruling is not :pending
  require epoch_day(as_of) <= epoch_day(later)
  require epoch_day(first.withdrawal.date) <= last, free_days.agree_through(a, b, last)
  require is_right_answer(first, a, as_of), is_right_answer(second, b, later)

  claim first == second

  day = first.withdrawal.date.day_number()
  if first.ruling is :waived(:confinement(x)) and second.ruling is :waived(:confinement(y)) {
    free_days.none_frees_before(b, x, y, day)
    free_days.none_frees_before(b, y, x, day)
  }

  if first.ruling is :due(x) and second.ruling is :due(y) {
    free_days.latest_free_days_agree(a, b, last, first.withdrawal.date, x, y)
  }
}

pub proof fn withdrawals_line_up(a: [Answer], b: [Answer], withdrawals: [Withdrawal]) {
  require answers_each(a, withdrawals), answers_each(b, withdrawals)

  claim a.size == b.size and every i in 0..a.size { a[i].withdrawal == b[i].withdrawal }
}

pub proof fn totals_are_the_charges(totals: Totals, answers: [Answer], withdrawals: [Withdrawal]) {
  require are_totals_of(totals, answers), answers_each(answers, withdrawals)

  claim totals.waived_cents + totals.due_cents + totals.pending_cents
    == withdrawals.sum(withdrawal => withdrawal.charge_cents)

  answered = answers.map(answer => answer.withdrawal)
  permutation_sum(answered, withdrawals, withdrawal => withdrawal.charge_cents)
}
