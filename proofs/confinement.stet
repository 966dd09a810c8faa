// Why each step of the loop in `confinements` is right, and why it has only one right answer.

part of confinement

// A confinement that is right up to one of its discharges, though later stints may extend it.
spec fn is_under_way(stints: [Stint], current: Confinement) -> Bool {
  begins_on(stints, current.began)
    and is_unbroken(stints, current.began, current.ended)
    and is_counted(stints, current)
    and any stint in stints { stint.discharged == current.ended }
}

// Every stint that was admitted before `next` has been counted.
spec fn comes_next(stints: [Stint], current: Confinement, next: Stint) -> Bool {
  every stint in stints {
    epoch_day(stint.discharged) <= epoch_day(current.ended)
      or epoch_day(next.admitted) <= epoch_day(stint.admitted)
  }
}

proof fn starting_is_right(stints: [Stint], first: Stint) {
  require stints.has(first), not is_bridged(stints, first.admitted)

  claim is_under_way(stints, Confinement.new(first))
  claim Confinement.new(first).began == first.admitted
  claim Confinement.new(first).ended == first.discharged
}

proof fn extending_is_right(stints: [Stint], current: Confinement, next: Stint) {
  require stints.has(next), is_under_way(stints, current), comes_next(stints, current, next)
  require within_six_months(current.ended, next.admitted)

  claim is_under_way(stints, current.extended_by(next))

  counting_is_right(stints, current, next)
}

proof fn breaking_is_right(stints: [Stint], current: Confinement, next: Stint) {
  require is_under_way(stints, current), comes_next(stints, current, next)
  require not within_six_months(current.ended, next.admitted)

  claim is_confinement(stints, current) and not is_bridged(stints, next.admitted)
  claim epoch_day(current.ended) < epoch_day(next.admitted)
}

proof fn counting_is_right(stints: [Stint], current: Confinement, next: Stint) {
  require stints.has(next), is_counted(stints, current), comes_next(stints, current, next)

  claim is_counted(stints, current.extended_by(next))

  began = epoch_day(current.began)
  ended = epoch_day(current.ended)
  from = max(epoch_day(next.admitted), ended)
  until = epoch_day(next.discharged)
  if from <= until {
    prove days_in_facility(stints, ended, from) == 0

    // The gap adds nothing, and the rest of the stint adds all of its days.
    days_add_up(stints, began, from, until)
    stint_has_all_days(stints, next, from, until)
    if current.days < 90 <= current.days + until - from {
      ninetieth = from + 89 - current.days
      stint_has_all_days(stints, next, from, ninetieth)
    }
  }
}

pub proof fn days_add_up(stints: [Stint], from: Int, middle: Int, until: Int) {
  require from <= middle <= until

  claim days_in_facility(stints, from, until)
    == days_in_facility(stints, from, middle) + days_in_facility(stints, middle, until)
}

// No chain of readmissions reaches past the end of a confinement.
pub proof fn nothing_bridges_past(stints: [Stint], found: Confinement, last: Stint, until: Date) {
  require is_confinement(stints, found), is_unbroken(stints, found.began, until)
  require stints.has(last), epoch_day(last.admitted) <= epoch_day(until)
  decreases epoch_day(last.admitted) - epoch_day(found.ended)

  claim epoch_day(last.discharged) <= epoch_day(found.ended)

  if epoch_day(found.ended) < epoch_day(last.admitted) {
    if stints.first_where(
      p => epoch_day(p.admitted) < epoch_day(last.admitted)
        and within_six_months(p.discharged, last.admitted)
    ) is some(earlier) {
      if epoch_day(found.ended) < epoch_day(earlier.admitted) {
        nothing_bridges_past(stints, found, earlier, until)
      }

      // If `earlier` is inside the confinement, `last` came within six months of its end.
      within_is_monotonic(earlier.discharged, last.admitted, found.ended, last.admitted)
    }
  }
}

pub proof fn includes_all_its_days(stints: [Stint], whole: Confinement, stint: Stint) {
  require is_counted(stints, whole), stints.has(stint), includes(whole, stint)

  claim whole.days >= epoch_day(stint.discharged) - epoch_day(stint.admitted)

  admitted = epoch_day(stint.admitted)
  discharged = epoch_day(stint.discharged)
  stint_has_all_days(stints, stint, admitted, discharged)

  // The days before the stint and after it can only add to the count.
  days_add_up(stints, epoch_day(whole.began), admitted, discharged)
  days_add_up(stints, epoch_day(whole.began), discharged, epoch_day(whole.ended))
}

pub proof fn stint_has_all_days(stints: [Stint], stint: Stint, from: Int, until: Int) {
  require stints.has(stint)
  require epoch_day(stint.admitted) <= from <= until <= epoch_day(stint.discharged)

  claim days_in_facility(stints, from, until) == until - from
}

// A gap that lies inside a bridged one is bridged too.
proof fn within_is_monotonic(from: Date, until: Date, later_from: Date, earlier_until: Date) {
  claim if within_six_months(from, until)
      and epoch_day(from) <= epoch_day(later_from)
      and epoch_day(earlier_until) <= epoch_day(until) {
    within_six_months(later_from, earlier_until)
  }
}

pub proof fn order_is_ignored(a: [Stint], b: [Stint]) {
  require every stint in a { b.has(stint) }
  require every stint in b { a.has(stint) }

  claim confinements(a) == confinements(b)

  prove every found in confinements(a) { confinements(b).has(found) } by {
    confinement_is_shared(a, b, found)
    every_confinement_is_found(b, found)
  }

  prove every found in confinements(b) { confinements(a).has(found) } by {
    confinement_is_shared(b, a, found)

    // This is the same argument, the other way around.
    every_confinement_is_found(a, found)
  }

  same_members_sorted(
    confinements(a),
    confinements(b),
    (x, y) => epoch_day(x.began) < epoch_day(y.began),
  )
}

proof fn confinement_is_shared(a: [Stint], b: [Stint], found: Confinement) {
  require every stint in a { b.has(stint) }
  require every stint in b { a.has(stint) }
  require is_confinement(a, found)

  claim is_confinement(b, found)

  days_are_shared(a, b, epoch_day(found.began), epoch_day(found.ended))
  if found.ninetieth_day is some(date) {
    days_are_shared(a, b, epoch_day(found.began), epoch_day(date))
  }
}

proof fn days_are_shared(a: [Stint], b: [Stint], from: Int, until: Int) {
  require every stint in a { b.has(stint) }
  require every stint in b { a.has(stint) }

  claim days_in_facility(a, from, until) == days_in_facility(b, from, until)

  prove every day in from..until { is_in_facility(a, day) == is_in_facility(b, day) }
}

proof fn every_confinement_is_found(stints: [Stint], wanted: Confinement) {
  require is_confinement(stints, wanted)

  claim confinements(stints).has(wanted)

  if stints.first_where(stint => stint.admitted == wanted.began) is some(first)
      and confinements(stints).first_where(each => includes(each, first)) is some(found) {
    time.epoch_day_round_trip(wanted.began)
    prove found.began == wanted.began
    ends_no_later(stints, found, wanted)
    ends_no_later(stints, wanted, found)
    prove found.ended == wanted.ended
    if found.ninetieth_day is some(x) and wanted.ninetieth_day is some(y) {
      ninetieth_is_no_later(stints, found.began, x, y)
      ninetieth_is_no_later(stints, found.began, y, x)
      time.epoch_day_round_trip(x)
      time.epoch_day_round_trip(y)
    }

    prove found == wanted
  }
}

proof fn ends_no_later(stints: [Stint], a: Confinement, b: Confinement) {
  require is_confinement(stints, a), is_confinement(stints, b), a.began == b.began

  claim epoch_day(a.ended) <= epoch_day(b.ended)

  if stints.first_where(stint => stint.discharged == a.ended) is some(last) {
    nothing_bridges_past(stints, b, last, a.ended)
  }
}

proof fn ninetieth_is_no_later(stints: [Stint], began: Date, a: Date, b: Date) {
  require is_ninetieth_day(stints, began, a), is_ninetieth_day(stints, began, b)

  claim epoch_day(a) <= epoch_day(b)

  if epoch_day(b) < epoch_day(a) {
    days_add_up(stints, epoch_day(began), epoch_day(b), epoch_day(a))
    prove days_in_facility(stints, epoch_day(b), epoch_day(a)) >= 1
  }
}
