// Why each step of the loop in `confinements` is right.

part of confinement

// A confinement that is right up to one of its discharges, though later periods may extend it.
spec fn is_under_way(periods: [Period], current: Confinement) -> Bool {
  begins_on(periods, current.began)
    and is_unbroken(periods, current.began, current.ended)
    and is_counted(periods, current)
    and any period in periods { period.discharged == current.ended }
}

// Every period that was admitted before `next` has been counted.
spec fn comes_next(periods: [Period], current: Confinement, next: Period) -> Bool {
  every period in periods {
    epoch_day(period.discharged) <= epoch_day(current.ended)
      or epoch_day(next.admitted) <= epoch_day(period.admitted)
  }
}

proof fn starting_is_right(periods: [Period], first: Period) {
  require periods.has(first), not is_bridged(periods, first.admitted)

  claim is_under_way(periods, Confinement.new(first))
  claim Confinement.new(first).began == first.admitted
  claim Confinement.new(first).ended == first.discharged

  empty = Confinement { began: first.admitted, ended: first.admitted, days: 0, ninetieth_day: none }
  counting_is_right(periods, empty, first)
  prove every period in periods {
    if epoch_day(first.admitted) < epoch_day(period.admitted) <= epoch_day(first.discharged) {
      is_bridged(periods, period.admitted)
    }
  } by {
    earlier_admission_is_within(first.discharged, period.admitted)
  }
}

proof fn extending_is_right(periods: [Period], current: Confinement, next: Period) {
  require periods.has(next), is_under_way(periods, current), comes_next(periods, current, next)
  require within_six_months(current.ended, next.admitted)

  claim is_under_way(periods, current.extended_by(next))

  counting_is_right(periods, current, next)
  prove every period in periods {
    if epoch_day(current.ended) < epoch_day(period.admitted) <= epoch_day(next.discharged) {
      is_bridged(periods, period.admitted)
    }
  } by {
    earlier_admission_is_within(next.discharged, period.admitted)
    within_is_monotonic(current.ended, next.admitted, current.ended, period.admitted)
  }
}

proof fn breaking_is_right(periods: [Period], current: Confinement, next: Period) {
  require is_under_way(periods, current), comes_next(periods, current, next)
  require not within_six_months(current.ended, next.admitted)

  claim is_confinement(periods, current) and not is_bridged(periods, next.admitted)
  claim epoch_day(current.ended) < epoch_day(next.admitted)

  earlier_admission_is_within(current.ended, next.admitted)
  prove every period in periods {
    if epoch_day(next.admitted) <= epoch_day(period.admitted) {
      not within_six_months(current.ended, period.admitted)
    }
  } by {
    within_is_monotonic(current.ended, period.admitted, current.ended, next.admitted)
  }

  prove every period in periods {
    if epoch_day(period.discharged) <= epoch_day(current.ended) {
      not within_six_months(period.discharged, next.admitted)
    }
  } by {
    within_is_monotonic(period.discharged, next.admitted, current.ended, next.admitted)
  }
}

proof fn counting_is_right(periods: [Period], current: Confinement, next: Period) {
  require periods.has(next), is_counted(periods, current), comes_next(periods, current, next)

  claim is_counted(periods, current.extended_by(next))

  began = epoch_day(current.began)
  ended = epoch_day(current.ended)
  from = max(epoch_day(next.admitted), ended)
  until = epoch_day(next.discharged)
  if from <= until {
    prove days_in_facility(periods, ended, from) == 0 by { gap_has_no_days(periods, ended, from) }
    days_add_up(periods, began, ended, from)
    days_add_up(periods, began, from, until)
    period_has_all_days(periods, next, from, until)
    if current.days < 90 <= current.days + until - from {
      ninetieth = from + 89 - current.days
      days_add_up(periods, began, from, ninetieth)
      period_has_all_days(periods, next, from, ninetieth)
      time.epoch_day_round_trip(next.discharged)
      time.epoch_day_round_trip(next.admitted)
      time.date_round_trip_from_day(ninetieth)
    }
  }
}

pub proof fn days_add_up(periods: [Period], from: Int, middle: Int, until: Int) {
  require from <= middle <= until

  claim days_in_facility(periods, from, until)
    == days_in_facility(periods, from, middle) + days_in_facility(periods, middle, until)
}

// No chain of readmissions reaches past the end of a confinement.
pub proof fn nothing_bridges_past(
  periods: [Period],
  found: Confinement,
  last: Period,
  until: Date,
) {
  require is_confinement(periods, found), is_unbroken(periods, found.began, until)
  require periods.has(last), epoch_day(last.admitted) <= epoch_day(until)
  decreases epoch_day(last.admitted) - epoch_day(found.ended)

  claim epoch_day(last.discharged) <= epoch_day(found.ended)

  earlier_admission_is_within(found.ended, last.admitted)
  if epoch_day(found.ended) < epoch_day(last.admitted) {
    if periods.first_where(
      p => epoch_day(p.admitted) < epoch_day(last.admitted)
        and within_six_months(p.discharged, last.admitted)
    ) is some(earlier) {
      earlier_admission_is_within(found.ended, earlier.admitted)
      if epoch_day(found.ended) < epoch_day(earlier.admitted) {
        nothing_bridges_past(periods, found, earlier, until)
      }

      within_is_monotonic(earlier.discharged, last.admitted, found.ended, last.admitted)
    }
  }
}

proof fn gap_has_no_days(periods: [Period], from: Int, until: Int) {
  require every day in from..until { not is_in_facility(periods, day) }

  claim days_in_facility(periods, from, until) == 0
}

proof fn period_has_all_days(periods: [Period], period: Period, from: Int, until: Int) {
  require periods.has(period)
  require epoch_day(period.admitted) <= from <= until <= epoch_day(period.discharged)

  claim days_in_facility(periods, from, until) == until - from

  prove every day in from..until { is_in_facility(periods, day) }
}

proof fn earlier_admission_is_within(discharged: Date, admitted: Date) {
  claim if epoch_day(admitted) <= epoch_day(discharged) { within_six_months(discharged, admitted) }

  time.epoch_day_is_monotonic(discharged, admitted)
}

// A gap that lies inside a bridged one is bridged too.
proof fn within_is_monotonic(from: Date, until: Date, later_from: Date, earlier_until: Date) {
  claim if within_six_months(from, until)
      and epoch_day(from) <= epoch_day(later_from)
      and epoch_day(earlier_until) <= epoch_day(until) {
    within_six_months(later_from, earlier_until)
  }

  time.epoch_day_is_monotonic(later_from, from)
  time.epoch_day_is_monotonic(until, earlier_until)
}
