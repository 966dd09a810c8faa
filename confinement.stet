// Joins an owner's time in facilities into confinements, and counts their days.

part proofs/confinement

import time { Date, epoch_day }
import ./dates { is_within_six_months, within_six_months }

pub const required_days = 90

// Time spent in a facility. The day of admission counts, and the day of discharge doesn't.
pub data Period { admitted: Date, discharged: Date }
  where admitted.day_number() <= discharged.day_number()

// One or more periods, each of which began within six months of an earlier one's discharge. `days`
// leaves out the gaps between them.
pub data Confinement { began: Date, ended: Date, days: Int, ninetieth_day: Date? }
  where 0 <= days <= ended.day_number() - began.day_number()

// Returns the confinements that the periods make up, earliest first. The periods may come in any
// order, and may overlap.
pub fn confinements(periods: [Period]) -> List<Confinement> {
  claim every found in result { is_confinement(periods, found) }
  claim every period in periods {
    any found in result { includes(found, period) }
  }

  claim every i in 1..result.size { epoch_day(result[i - 1].ended) < epoch_day(result[i].began) }

  in_order = periods.sorted_by(period => period.admitted.day_number())
  first = in_order.first() else return []
  var finished = List<Confinement>(), current = Confinement.new(first)
  proof starting_is_right(periods, first)
  for at, period in in_order {
    invariant every found in finished { is_confinement(periods, found) }

    // Only the latest confinement can still grow, and it's right as far as it goes.
    invariant is_under_way(periods, current)
    invariant every p in in_order[..at] { epoch_day(p.discharged) <= epoch_day(current.ended) }
    invariant every p in in_order[at..] { epoch_day(current.began) <= epoch_day(p.admitted) }
    invariant every p in in_order[..at] {
      includes(current, p) or any found in finished { includes(found, p) }
    }

    prove periods.has(period) and comes_next(periods, current, period)
    if is_within_six_months(current.ended, period.admitted) {
      proof extending_is_right(periods, current, period)
      current = current.extended_by(period)
    } else {
      proof breaking_is_right(periods, current, period)
      proof starting_is_right(periods, period)
      finished.push(current)
      current = Confinement.new(period)
    }
  }

  // No period is left, so the last confinement is complete too.
  prove ends_on(periods, current.ended)
  finished.push(current)
  finished
}

fn Confinement.new(period: Period) -> Confinement {
  Confinement {
    began: period.admitted,
    ended: period.admitted,
    days: 0,
    ninetieth_day: none,
  }.extended_by(period)
}

// Adds the days of `period` that come after those already counted.
fn Confinement.extended_by(self, period: Period) -> Confinement {
  from = max(period.admitted.day_number(), @ended.day_number())
  new_days = period.discharged.day_number() - from
  if new_days < 0 { return self }

  ninetieth_day = if @days < required_days <= @days + new_days {
    some(Date.from_day_number(from + required_days - @days - 1))
  } else {
    @ninetieth_day
  }

  Confinement { began: @began, ended: period.discharged, days: @days + new_days, ninetieth_day }
}

// The rules, for claims. They say nothing of the periods' order, and look at one day at a time.

pub spec fn is_in_facility(periods: [Period], day: Int) -> Bool {
  any period in periods {
    epoch_day(period.admitted) <= day < epoch_day(period.discharged)
  }
}

// How many days the owner was in a facility, from the day `from` to the one before `until`.
pub spec fn days_in_facility(periods: [Period], from: Int, until: Int) -> Int {
  range_list(from, until).count(day => is_in_facility(periods, day))
}

// Whether an admission on this date continues the confinement of an earlier one.
pub spec fn is_bridged(periods: [Period], admitted: Date) -> Bool {
  any earlier in periods {
    epoch_day(earlier.admitted) < epoch_day(admitted)
      and within_six_months(earlier.discharged, admitted)
  }
}

pub spec fn begins_on(periods: [Period], date: Date) -> Bool {
  (any period in periods { period.admitted == date }) and not is_bridged(periods, date)
}

pub spec fn is_unbroken(periods: [Period], began: Date, ended: Date) -> Bool {
  every period in periods {
    if epoch_day(began) < epoch_day(period.admitted) <= epoch_day(ended) {
      is_bridged(periods, period.admitted)
    }
  }
}

// The owner was discharged on this date, and was in no facility for the next six months.
pub spec fn ends_on(periods: [Period], date: Date) -> Bool {
  (any period in periods { period.discharged == date }) and every period in periods {
    epoch_day(period.discharged) <= epoch_day(date) or not within_six_months(date, period.admitted)
  }
}

pub spec fn is_ninetieth_day(periods: [Period], began: Date, date: Date) -> Bool {
  epoch_day(began) <= epoch_day(date)
    and is_in_facility(periods, epoch_day(date))
    and days_in_facility(periods, epoch_day(began), epoch_day(date)) == 89
}

pub spec fn is_counted(periods: [Period], found: Confinement) -> Bool {
  epoch_day(found.began) <= epoch_day(found.ended)
    and found.days == days_in_facility(periods, epoch_day(found.began), epoch_day(found.ended))
    and match found.ninetieth_day {
      some(date) => found.days >= 90 and is_ninetieth_day(periods, found.began, date)
      none => found.days < 90
    }
}

pub spec fn is_confinement(periods: [Period], found: Confinement) -> Bool {
  begins_on(periods, found.began)
    and ends_on(periods, found.ended)
    and is_unbroken(periods, found.began, found.ended)
    and is_counted(periods, found)
}

pub spec fn includes(found: Confinement, period: Period) -> Bool {
  epoch_day(found.began) <= epoch_day(period.admitted)
    and epoch_day(period.discharged) <= epoch_day(found.ended)
}
