// Works out the days on which a withdrawal is free of the charge.

import time { Date }
import ./confinement { Confinement, Period }
import ./dates { last_date, twelve_months_after }
import ./spans { Span, joined, latest_day_by }

const free_days_after_discharge = 90

// Both `from` and `through` are free. `through` is none if the period has no end yet.
pub data FreePeriod { from: Date, through: Date? }

pub FreePeriod is Shown {
  fn text(self) -> Text {
    last = @through else return "from {@from} with no end yet"
    "from {@from} through {last}"
  }
}

// `confined` has the days that are free for a confinement, and `all` adds those for the illness.
pub type FreeDays { confined: List<Span>, all: List<Span> }

// Takes all of the owner's periods, but only the confinements and the diagnosis that qualify.
pub fn FreeDays.new(periods: [Period], qualifying: [Confinement], diagnosed: Date?) -> FreeDays {
  confined = joined(periods.filter_map(period => freed_by_stay(period, qualifying)))
  all = if diagnosed is some(date) { joined(confined + [freed_by_illness(date)]) } else { confined }
  FreeDays { confined, all }
}

// `is_in_facility` says whether the owner is still in one on `as_of`.
pub fn FreeDays.periods(self, as_of: Date, is_in_facility: Bool) -> List<FreePeriod> {
  // A day in a facility is free for a confinement only if it's part of that confinement.
  today = as_of.day_number()
  is_open = is_in_facility and latest_day_by(@confined, today) == today
  @all.map(span => FreePeriod {
    from: Date.from_day_number(span.from),
    through: if is_open and today <= span.through {
      none
    } else {
      some(Date.from_day_number(span.through))
    },
  })
}

// A stay that ended by the ninetieth day needs no span, since the stay that has that day ends
// later.
fn freed_by_stay(period: Period, qualifying: [Confinement]) -> Span? {
  whole = try latest_begun(qualifying, period.admitted)
  ninetieth_day = try whole.ninetieth_day
  if not (ninetieth_day < period.discharged <= whole.ended) { return none }
  Span {
    from: max(period.admitted.day_number(), ninetieth_day.day_number() + 1),
    through: min(
      period.discharged.day_number() + free_days_after_discharge,
      last_date.day_number(),
    ),
  }
}

fn freed_by_illness(diagnosed: Date) -> Span {
  Span { from: diagnosed.day_number(), through: twelve_months_after(diagnosed).day_number() }
}

// The last of the confinements that had begun by `date`. They have to be in order.
fn latest_begun(found: [Confinement], date: Date) -> Confinement? {
  found[..found.partition_point(each => each.began <= date)].last()
}
