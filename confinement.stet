// Joins an owner's time in facilities into confinements, and counts their days.

part proofs/confinement

import time { Date, epoch_day }
import ./dates { is_within_six_months, within_six_months }

pub const required_days = 90

// The part of a stay that had passed by the date of the decision. The day of admission counts, and
// the day of discharge doesn't.
pub data Stint { admitted: Date, discharged: Date }
  where admitted.day_number() <= discharged.day_number()

// One or more stints, each of which began within six months of an earlier one's discharge. `days`
// leaves out the gaps between them.
pub data Confinement { began: Date, ended: Date, days: Int, ninetieth_day: Date? }
  where 0 <= days <= ended.day_number() - began.day_number()

// Returns the confinements that the stints make up, earliest first. The stints may come in any
// order, and may overlap.
pub fn confinements(stints: [Stint]) -> List<Confinement> {
  claim are_confinements_of(result, stints)
  claim are_earliest_first(result)

  in_order = stints.sorted_by(stint => stint.admitted.day_number())
  first = in_order.first() else return []
  var finished = List<Confinement>(), current = Confinement.new(first)
  proof starting_is_right(stints, first)
  for at, stint in in_order {
    invariant every found in finished { is_confinement(stints, found) }

    // Only the latest confinement can still grow, and it's right as far as it goes.
    invariant is_under_way(stints, current)
    invariant every p in in_order[..at] { epoch_day(p.discharged) <= epoch_day(current.ended) }
    invariant every p in in_order[at..] { epoch_day(current.began) <= epoch_day(p.admitted) }
    invariant every p in in_order[..at] {
      includes(current, p) or any found in finished { includes(found, p) }
    }

    prove stints.has(stint) and comes_next(stints, current, stint)
    if is_within_six_months(current.ended, stint.admitted) {
      proof extending_is_right(stints, current, stint)
      current = current.extended_by(stint)
    } else {
      proof breaking_is_right(stints, current, stint)
      proof starting_is_right(stints, stint)
      finished.push(current)
      current = Confinement.new(stint)
    }
  }

  // No stint is left, so the last confinement is complete too.
  prove ends_on(stints, current.ended)
  finished.push(current)
  finished
}

fn Confinement.new(stint: Stint) -> Confinement {
  Confinement {
    began: stint.admitted,
    ended: stint.admitted,
    days: 0,
    ninetieth_day: none,
  }.extended_by(stint)
}

// Adds the days of `stint` that come after those already counted.
fn Confinement.extended_by(self, stint: Stint) -> Confinement {
  from = max(stint.admitted.day_number(), @ended.day_number())
  new_days = stint.discharged.day_number() - from
  if new_days < 0 { return self }

  ninetieth_day = if @days < required_days <= @days + new_days {
    some(Date.from_day_number(from + required_days - @days - 1))
  } else {
    @ninetieth_day
  }

  Confinement { began: @began, ended: stint.discharged, days: @days + new_days, ninetieth_day }
}

// The rules, for claims. They say nothing of the stints' order, and look at one day at a time.

pub spec fn is_in_facility(stints: [Stint], day: Int) -> Bool {
  any stint in stints {
    epoch_day(stint.admitted) <= day < epoch_day(stint.discharged)
  }
}

// How many days the owner was in a facility, from the day `from` to the one before `until`.
pub spec fn days_in_facility(stints: [Stint], from: Int, until: Int) -> Int {
  range_list(from, until).count(day => is_in_facility(stints, day))
}

// Whether an admission on this date continues the confinement of an earlier one.
pub spec fn is_bridged(stints: [Stint], admitted: Date) -> Bool {
  any earlier in stints {
    epoch_day(earlier.admitted) < epoch_day(admitted)
      and within_six_months(earlier.discharged, admitted)
  }
}

pub spec fn begins_on(stints: [Stint], date: Date) -> Bool {
  (any stint in stints { stint.admitted == date }) and not is_bridged(stints, date)
}

pub spec fn is_unbroken(stints: [Stint], began: Date, ended: Date) -> Bool {
  every stint in stints {
    if epoch_day(began) < epoch_day(stint.admitted) <= epoch_day(ended) {
      is_bridged(stints, stint.admitted)
    }
  }
}

// The owner was discharged on this date, and was in no facility for the next six months.
pub spec fn ends_on(stints: [Stint], date: Date) -> Bool {
  (any stint in stints { stint.discharged == date }) and every stint in stints {
    epoch_day(stint.discharged) <= epoch_day(date) or not within_six_months(date, stint.admitted)
  }
}

pub spec fn is_ninetieth_day(stints: [Stint], began: Date, date: Date) -> Bool {
  epoch_day(began) <= epoch_day(date)
    and is_in_facility(stints, epoch_day(date))
    and days_in_facility(stints, epoch_day(began), epoch_day(date)) == 89
}

pub spec fn is_counted(stints: [Stint], found: Confinement) -> Bool {
  epoch_day(found.began) <= epoch_day(found.ended)
    and found.days == days_in_facility(stints, epoch_day(found.began), epoch_day(found.ended))
    and match found.ninetieth_day {
      some(date) => found.days >= 90 and is_ninetieth_day(stints, found.began, date)
      none => found.days < 90
    }
}

pub spec fn is_confinement(stints: [Stint], found: Confinement) -> Bool {
  begins_on(stints, found.began)
    and ends_on(stints, found.ended)
    and is_unbroken(stints, found.began, found.ended)
    and is_counted(stints, found)
}

pub spec fn includes(found: Confinement, stint: Stint) -> Bool {
  epoch_day(found.began) <= epoch_day(stint.admitted)
    and epoch_day(stint.discharged) <= epoch_day(found.ended)
}

// Each of `found` is a whole confinement, and between them they have every stint.
pub spec fn are_confinements_of(found: [Confinement], stints: [Stint]) -> Bool {
  (every each in found { is_confinement(stints, each) }) and every stint in stints {
    any each in found { includes(each, stint) }
  }
}

pub spec fn are_earliest_first(found: [Confinement]) -> Bool {
  every i in 1..found.size { epoch_day(found[i - 1].ended) < epoch_day(found[i].began) }
}
