// Why each answer is right, and why the order of the withdrawals makes no difference.

part of answers

pub proof fn answers_are_right(
  withdrawals: [Withdrawal],
  free: FreeDays,
  history: History,
  as_of: Date,
) {
  require free.is_right_for(history)

  claim every answer in answer_all(withdrawals, free, as_of) {
    is_right_answer(answer, history, as_of)
  }

  prove every withdrawal in in_order(withdrawals) {
    is_right_answer(
      Answer { withdrawal, ruling: rule_on(withdrawal.date, free, as_of) },
      history,
      as_of,
    )
  } by {
    free_days.ground_is_right(free, history, withdrawal.date)
    free_days.latest_is_right(free, history, withdrawal.date)
  }
}

pub proof fn order_is_ignored(a: [Withdrawal], b: [Withdrawal], free: FreeDays, as_of: Date) {
  require is_permutation(a, b)

  claim answer_all(a, free, as_of) == answer_all(b, free, as_of)

  permutation_sorted(in_order(a), in_order(b), (x, y) => comes_before(x, y))
}
