// Why each step of the loop in `confinements` is right, and why it has only one right answer.

part of confinement

// A confinement that is right up to one of its discharges, though later periods may extend it.
spec fn is_under_way(periods: [Period], current: Confinement) -> Bool {
  begins_on(periods, current.began)
    and is_unbroken(periods, current.began, current.ended)
    and is_counted(periods, current)
    and any period in periods { period.discharged == current.ended }
}

// Every period that was admitted before `next` has been counted.
spec fn comes_next(periods: [Period], current: Confinement, next: Period) -> Bool {
  every period in periods {
    epoch_day(period.discharged) <= epoch_day(current.ended)
      or epoch_day(next.admitted) <= epoch_day(period.admitted)
  }
}

proof fn starting_is_right(periods: [Period], first: Period) {
  require periods.has(first), not is_bridged(periods, first.admitted)

  claim is_under_way(periods, Confinement.new(first))
  claim Confinement.new(first).began == first.admitted
  claim Confinement.new(first).ended == first.discharged
}

proof fn extending_is_right(periods: [Period], current: Confinement, next: Period) {
  require periods.has(next), is_under_way(periods, current), comes_next(periods, current, next)
  require within_six_months(current.ended, next.admitted)

  claim is_under_way(periods, current.extended_by(next))

  counting_is_right(periods, current, next)
}

proof fn breaking_is_right(periods: [Period], current: Confinement, next: Period) {
  require is_under_way(periods, current), comes_next(periods, current, next)
  require not within_six_months(current.ended, next.admitted)

  claim is_confinement(periods, current) and not is_bridged(periods, next.admitted)
  claim epoch_day(current.ended) < epoch_day(next.admitted)
}

proof fn counting_is_right(periods: [Period], current: Confinement, next: Period) {
  require periods.has(next), is_counted(periods, current), comes_next(periods, current, next)

  claim is_counted(periods, current.extended_by(next))

  began = epoch_day(current.began)
  ended = epoch_day(current.ended)
  from = max(epoch_day(next.admitted), ended)
  until = epoch_day(next.discharged)
  if from <= until {
    prove days_in_facility(periods, ended, from) == 0

    // The gap adds nothing, and the rest of the period adds all of its days.
    days_add_up(periods, began, from, until)
    period_has_all_days(periods, next, from, until)
    if current.days < 90 <= current.days + until - from {
      ninetieth = from + 89 - current.days
      period_has_all_days(periods, next, from, ninetieth)
    }
  }
}

pub proof fn days_add_up(periods: [Period], from: Int, middle: Int, until: Int) {
  require from <= middle <= until

  claim days_in_facility(periods, from, until)
    == days_in_facility(periods, from, middle) + days_in_facility(periods, middle, until)
}

// No chain of readmissions reaches past the end of a confinement.
pub proof fn nothing_bridges_past(
  periods: [Period],
  found: Confinement,
  last: Period,
  until: Date,
) {
  require is_confinement(periods, found), is_unbroken(periods, found.began, until)
  require periods.has(last), epoch_day(last.admitted) <= epoch_day(until)
  decreases epoch_day(last.admitted) - epoch_day(found.ended)

  claim epoch_day(last.discharged) <= epoch_day(found.ended)

  if epoch_day(found.ended) < epoch_day(last.admitted) {
    if periods.first_where(
      p => epoch_day(p.admitted) < epoch_day(last.admitted)
        and within_six_months(p.discharged, last.admitted)
    ) is some(earlier) {
      if epoch_day(found.ended) < epoch_day(earlier.admitted) {
        nothing_bridges_past(periods, found, earlier, until)
      }

      // If `earlier` is inside the confinement, `last` came within six months of its end.
      within_is_monotonic(earlier.discharged, last.admitted, found.ended, last.admitted)
    }
  }
}

pub proof fn includes_all_its_days(periods: [Period], whole: Confinement, period: Period) {
  require is_counted(periods, whole), periods.has(period), includes(whole, period)

  claim whole.days >= epoch_day(period.discharged) - epoch_day(period.admitted)

  admitted = epoch_day(period.admitted)
  discharged = epoch_day(period.discharged)
  period_has_all_days(periods, period, admitted, discharged)

  // The days before the period and after it can only add to the count.
  days_add_up(periods, epoch_day(whole.began), admitted, discharged)
  days_add_up(periods, epoch_day(whole.began), discharged, epoch_day(whole.ended))
}

pub proof fn period_has_all_days(periods: [Period], period: Period, from: Int, until: Int) {
  require periods.has(period)
  require epoch_day(period.admitted) <= from <= until <= epoch_day(period.discharged)

  claim days_in_facility(periods, from, until) == until - from
}

// A gap that lies inside a bridged one is bridged too.
proof fn within_is_monotonic(from: Date, until: Date, later_from: Date, earlier_until: Date) {
  claim if within_six_months(from, until)
      and epoch_day(from) <= epoch_day(later_from)
      and epoch_day(earlier_until) <= epoch_day(until) {
    within_six_months(later_from, earlier_until)
  }
}

pub proof fn order_is_ignored(a: [Period], b: [Period]) {
  require every period in a { b.has(period) }
  require every period in b { a.has(period) }

  claim confinements(a) == confinements(b)

  prove every found in confinements(a) { confinements(b).has(found) } by {
    confinement_is_shared(a, b, found)
    every_confinement_is_found(b, found)
  }

  prove every found in confinements(b) { confinements(a).has(found) } by {
    confinement_is_shared(b, a, found)

    // This is the same argument, the other way around.
    every_confinement_is_found(a, found)
  }

  same_members_sorted(
    confinements(a),
    confinements(b),
    (x, y) => epoch_day(x.began) < epoch_day(y.began),
  )
}

proof fn confinement_is_shared(a: [Period], b: [Period], found: Confinement) {
  require every period in a { b.has(period) }
  require every period in b { a.has(period) }
  require is_confinement(a, found)

  claim is_confinement(b, found)

  days_are_shared(a, b, epoch_day(found.began), epoch_day(found.ended))
  if found.ninetieth_day is some(date) {
    days_are_shared(a, b, epoch_day(found.began), epoch_day(date))
  }
}

proof fn days_are_shared(a: [Period], b: [Period], from: Int, until: Int) {
  require every period in a { b.has(period) }
  require every period in b { a.has(period) }

  claim days_in_facility(a, from, until) == days_in_facility(b, from, until)

  prove every day in from..until { is_in_facility(a, day) == is_in_facility(b, day) }
}

proof fn every_confinement_is_found(periods: [Period], wanted: Confinement) {
  require is_confinement(periods, wanted)

  claim confinements(periods).has(wanted)

  if periods.first_where(period => period.admitted == wanted.began) is some(first)
      and confinements(periods).first_where(each => includes(each, first)) is some(found) {
    time.epoch_day_round_trip(found.began)
    time.epoch_day_round_trip(wanted.began)
    prove found.began == wanted.began
    ends_no_later(periods, found, wanted)
    ends_no_later(periods, wanted, found)
    prove found.ended == wanted.ended
    if found.ninetieth_day is some(x) and wanted.ninetieth_day is some(y) {
      ninetieth_is_no_later(periods, found.began, x, y)
      ninetieth_is_no_later(periods, found.began, y, x)
      time.epoch_day_round_trip(x)
      time.epoch_day_round_trip(y)
    }

    prove found == wanted
  }
}

proof fn ends_no_later(periods: [Period], a: Confinement, b: Confinement) {
  require is_confinement(periods, a), is_confinement(periods, b), a.began == b.began

  claim epoch_day(a.ended) <= epoch_day(b.ended)

  if periods.first_where(period => period.discharged == a.ended) is some(last) {
    nothing_bridges_past(periods, b, last, a.ended)
  }
}

proof fn ninetieth_is_no_later(periods: [Period], began: Date, a: Date, b: Date) {
  require is_ninetieth_day(periods, began, a), is_ninetieth_day(periods, began, b)

  claim epoch_day(a) <= epoch_day(b)

  if epoch_day(b) < epoch_day(a) {
    days_add_up(periods, epoch_day(began), epoch_day(b), epoch_day(a))
    prove days_in_facility(periods, epoch_day(b), epoch_day(a)) >= 1
  }
}
