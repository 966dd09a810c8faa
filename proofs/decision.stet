// Why looking at whole confinements finds every qualifying run of days, and leaves none unreported.

part of decision

pub proof fn qualifying_is_found(issued: Date, periods: [Period], found: [Confinement]) {
  require every each in found { is_confinement(periods, each) }
  require every period in periods {
    any each in found { includes(each, period) }
  }

  claim was_confined_long_enough(issued, periods)
    == any each in found { past_first_year(issued, each.began) and each.days >= 90 }

  prove every first in periods {
    every last in periods {
      if not is_bridged(periods, first.admitted)
          and reaches_ninety_days(periods, first.admitted, last.discharged) {
        any each in found { each.began == first.admitted and each.days >= 90 }
      }
    }
  } by {
    if found.first_where(each => includes(each, first)) is some(whole) {
      time.epoch_day_round_trip(whole.began)
      time.epoch_day_round_trip(first.admitted)
      prove whole.began == first.admitted
      confinement.nothing_bridges_past(periods, whole, last, last.discharged)
      confinement.days_add_up(
        periods,
        epoch_day(whole.began),
        epoch_day(last.discharged),
        epoch_day(whole.ended),
      )
    }
  }
}

proof fn confinement_finding_is_true(
  record: Record,
  periods: [Period],
  as_of: Date,
  found: Confinement,
) {
  require is_confinement(periods, found)

  claim is_true_of(judge_confinement(record.issued, found), record, periods, as_of)
}

proof fn each_confinement_is_reported(
  periods: [Period],
  found: [Confinement],
  findings: [Finding],
) {
  require every each in found { is_confinement(periods, each) }
  require every period in periods {
    any each in found { includes(each, period) }
  }

  require every i in 1..found.size { epoch_day(found[i - 1].ended) < epoch_day(found[i].began) }
  require findings.size == found.size
  require every i in 0..found.size { subject_of(findings[i]) == :confinement(found[i].began) }

  claim every period in periods {
    if not is_bridged(periods, period.admitted) {
      any finding in findings { subject_of(finding) == :confinement(period.admitted) }
    }
  }

  claim is_in_order(findings)

  // An admission that isn't bridged begins the confinement that includes it.
  prove every period in periods {
    if not is_bridged(periods, period.admitted) {
      any each in found { each.began == period.admitted }
    }
  }

  prove every j in 0..found.size {
    every i in 0..j { epoch_day(found[i].began) < epoch_day(found[j].began) }
  }
}

pub proof fn free_days_are_shared(
  a: Record,
  b: Record,
  as_of: Date,
  of_a: [Period],
  of_b: [Period],
  found: [Confinement],
) {
  require a.issued == b.issued, a.certification == b.certification
  require every period in of_a { of_b.has(period) }
  require every period in of_b { of_a.has(period) }

  claim free_days_of(a, as_of, of_a, found) == free_days_of(b, as_of, of_b, found)

  free_days.order_is_ignored(
    of_a,
    of_b,
    qualifying(a.issued, found),
    qualifying_diagnosis(a, as_of),
  )
}
