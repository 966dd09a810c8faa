// Why a decision is right: first its findings on confinements, certifications and renewals, then
// its free days, and then that neither depends on the order of a record's lists.

part of decision

// Why the findings are true and leave nothing out, and so the verdict is right.

proof fn findings_are_right(record: Record, as_of: Date, stints: [Stint], found: [Confinement]) {
  require are_confinements_of(found, stints), are_earliest_first(found)

  spec findings = judge_all(record, as_of, found)

  claim are_findings_of(findings, record, stints, as_of)
  claim findings.any(finding => is_a_ground(finding))
    == (was_confined_long_enough(record.issued, stints) or is_terminally_ill(record, as_of))

  confined = found.map(each => judge_confinement(record.issued, each))
  renewed = judge_renewals(record, as_of)
  others = findings[..findings.size - renewed.size]
  confinement_findings_are_right(record, as_of, stints, found, confined)
  each_confinement_is_reported(stints, found, confined)
  each_renewal_is_reported(record, stints, as_of, renewed)

  // Between the confinements' findings and the renewals' come those for any future stays and the
  // certification.
  prove findings == others + renewed
  prove every finding in confined { findings.has(finding) }
  prove every finding in others { is_true_of(finding, record, stints, as_of) }
  renewals_come_last(others, renewed)
}

proof fn confinement_findings_are_right(
  record: Record,
  as_of: Date,
  stints: [Stint],
  found: [Confinement],
  judged: [Finding],
) {
  require are_confinements_of(found, stints)
  require judged == found.map(each => judge_confinement(record.issued, each))

  claim every finding in judged { is_true_of(finding, record, stints, as_of) }
  claim judged.any(finding => is_a_ground(finding))
    == was_confined_long_enough(record.issued, stints)

  qualifying_is_found(record.issued, stints, found)
  prove every each in found {
    is_true_of(judge_confinement(record.issued, each), record, stints, as_of)
  }
}

// Looking at whole confinements finds every qualifying run of days.
pub proof fn qualifying_is_found(issued: Date, stints: [Stint], found: [Confinement]) {
  require are_confinements_of(found, stints)

  claim was_confined_long_enough(issued, stints)
    == any each in found { past_first_year(issued, each.began) and each.days >= 90 }

  prove every first in stints {
    every last in stints {
      if not is_bridged(stints, first.admitted)
          and reaches_ninety_days(stints, first.admitted, last.discharged) {
        any each in found { each.began == first.admitted and each.days >= 90 }
      }
    }
  } by {
    if found.first_where(each => includes(each, first)) is some(whole) {
      time.epoch_day_round_trip(whole.began)
      prove whole.began == first.admitted
      confinement.nothing_bridges_past(stints, whole, last, last.discharged)
      confinement.days_add_up(
        stints,
        epoch_day(whole.began),
        epoch_day(last.discharged),
        epoch_day(whole.ended),
      )
    }
  }
}

proof fn each_confinement_is_reported(stints: [Stint], found: [Confinement], findings: [Finding]) {
  require are_confinements_of(found, stints), are_earliest_first(found)
  require findings.size == found.size
  require every i in 0..found.size { subject_of(findings[i]) == :confinement(found[i].began) }

  claim every stint in stints {
    if not is_bridged(stints, stint.admitted) {
      any finding in findings { subject_of(finding) == :confinement(stint.admitted) }
    }
  }

  claim is_in_order(findings)

  // An admission that isn't bridged begins the confinement that includes it.
  prove every stint in stints {
    if not is_bridged(stints, stint.admitted) {
      any each in found { each.began == stint.admitted }
    }
  }

  prove every j in 0..found.size {
    every i in 0..j { epoch_day(found[i].began) < epoch_day(found[j].began) }
  }
}

proof fn each_renewal_is_reported(record: Record, stints: [Stint], as_of: Date, judged: [Finding]) {
  require judged == judge_renewals(record, as_of)

  claim every finding in judged {
    subject_of(finding) is :renewal(_) and is_true_of(finding, record, stints, as_of)
  }

  claim judged.any(finding => is_a_ground(finding))
    == any renewal in renewals_of(record) { is_qualifying_renewal(record, renewal, as_of) }

  claim every renewal: Renewal {
    judged.count(finding => subject_of(finding) == :renewal(renewal))
      == renewals_of(record).count_of(renewal)
  }

  claim is_in_order(judged)

  if record.certification is some(certification) {
    sorted = in_order(certification.renewals)
    prove judged.size == sorted.size
    prove every i in 0..sorted.size {
      subject_of(judged[i]) == :renewal(sorted[i])
        and is_a_ground(judged[i]) == is_qualifying_renewal(record, sorted[i], as_of)
    }

    prove every renewal: Renewal {
      judged.count(finding => subject_of(finding) == :renewal(renewal))
        == certification.renewals.count_of(renewal)
    }
  }
}

proof fn renewals_come_last(others: [Finding], renewed: [Finding]) {
  require is_in_order(others), is_in_order(renewed)
  require every finding in others { subject_of(finding) is not :renewal(_) }
  require every finding in renewed { subject_of(finding) is :renewal(_) }

  claim is_in_order(others + renewed)
  claim every renewal: Renewal {
    (others + renewed).count(finding => subject_of(finding) == :renewal(renewal))
      == renewed.count(finding => subject_of(finding) == :renewal(renewal))
  }
}

// Why the free days are those of the grounds that qualify, and so the answers are right.

proof fn money_is_right(record: Record, as_of: Date, stints: [Stint], found: [Confinement]) {
  require stints == record.stints(as_of)
  require are_confinements_of(found, stints), are_earliest_first(found)

  spec history = history_of(record, stints, as_of)
  spec free = free_days_of(record, as_of, stints, found)
  spec is_still_admitted = record.is_still_in(as_of)

  claim history.has_free_periods(
    free.free_periods(as_of, is_still_admitted),
    as_of,
    is_still_admitted,
  )
  claim every answer in answer_all(record.withdrawals, free, as_of) {
    is_right_answer(answer, history, as_of)
  }

  free_days_are_right(record, as_of, stints, found)
  free_days.free_periods_are_right(free, history, as_of, is_still_admitted)
  answers.answers_are_right(record.withdrawals, free, history, as_of)
}

proof fn free_days_are_right(record: Record, as_of: Date, stints: [Stint], found: [Confinement]) {
  require are_confinements_of(found, stints), are_earliest_first(found)

  spec history = history_of(record, stints, as_of)

  claim free_days_of(record, as_of, stints, found).is_right_for(history)

  chosen = qualifying(record.issued, found)
  prove free_days.are_apart(found)
  prove free_days.are_apart(chosen)
  prove every began: Date {
    every day: time.DayNumber {
      if history.confinement_frees(began, day) {
        any whole in chosen { whole.began == began }
      }
    }
  } by {
    a_confinement_that_frees_qualifies(history, found, began, day)
  }

  free_days.new_is_right(history, stints, chosen, illness_starts(record, as_of))
}

proof fn a_confinement_that_frees_qualifies(
  history: History,
  found: [Confinement],
  began: Date,
  day: Int,
) {
  require are_confinements_of(found, history.stints)

  claim if history.confinement_frees(began, day) {
    any whole in qualifying(history.issued, found) { whole.began == began }
  }

  if history.confinement_frees(began, day)
      and history.stints.first_where(each => each.admitted == began) is some(first)
      and found.first_where(each => includes(each, first)) is some(whole) {
    begins_its_confinement(history.stints, whole, first)
    free_days.a_free_day_has_a_stay(history, whole, day)
    prove qualifying(history.issued, found).has(whole)
  }
}

proof fn begins_its_confinement(stints: [Stint], whole: Confinement, first: Stint) {
  require is_confinement(stints, whole), stints.has(first), includes(whole, first)
  require not is_bridged(stints, first.admitted)

  claim whole.began == first.admitted
}

pub proof fn a_free_day_has_qualified(history: History, found: [Confinement], day: Int) {
  require are_confinements_of(found, history.stints)

  claim if history.is_free_for_confinement(day) {
    was_confined_long_enough(history.issued, history.stints)
  }

  qualifying_is_found(history.issued, history.stints, found)
  if history.stints.first_where(each => history.confinement_frees(each.admitted, day))
        is some(first)
      and found.first_where(each => includes(each, first)) is some(whole) {
    begins_its_confinement(history.stints, whole, first)
    free_days.a_free_day_has_a_stay(history, whole, day)
  }
}

// A confinement that qualifies makes its last day free, and an illness its first.
pub proof fn qualifying_frees_a_day(history: History, found: [Confinement]) {
  require are_confinements_of(found, history.stints)

  claim if was_confined_long_enough(history.issued, history.stints)
      or not history.illness_starts.is_empty() {
    any day: time.DayNumber { history.is_free(day) }
  }

  qualifying_is_found(history.issued, history.stints, found)
  if found.first_where(each => past_first_year(history.issued, each.began) and each.days >= 90)
      is some(whole) {
    free_days.its_last_day_is_free(history, whole)
  }

  if history.illness_starts.first() is some(start) { prove history.is_free(start.day_number()) }
}

// Why the order of a record's stays and renewals changes neither the findings nor the free days.

pub proof fn renewal_findings_are_shared(a: Record, b: Record, as_of: Date) {
  require is_certified_alike(a, b), is_permutation(renewals_of(a), renewals_of(b))

  claim judge_renewals(a, as_of) == judge_renewals(b, as_of)

  if a.certification is some(of_a) and b.certification is some(of_b) {
    // Sorting gives the same list for both.
    permutation_sorted(
      in_order(of_a.renewals),
      in_order(of_b.renewals),
      (x, y) => renewal_comes_before(x, y),
    )
  }
}

pub proof fn free_days_are_shared(
  a: Record,
  b: Record,
  as_of: Date,
  of_a: [Stint],
  of_b: [Stint],
  found: [Confinement],
) {
  require is_certified_alike(a, b), is_permutation(renewals_of(a), renewals_of(b))
  require every stint in of_a { of_b.has(stint) }
  require every stint in of_b { of_a.has(stint) }

  claim free_days_of(a, as_of, of_a, found) == free_days_of(b, as_of, of_b, found)

  prove every date: Date {
    is_illness_start(a, as_of, date) == is_illness_start(b, as_of, date)
  }

  free_days.order_is_ignored(
    of_a,
    of_b,
    qualifying(a.issued, found),
    a.certification?.diagnosed,
    illness_starts(a, as_of),
    illness_starts(b, as_of),
  )
}
