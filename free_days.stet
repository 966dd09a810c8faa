// Works out the days on which a withdrawal is free of the charge.

part proofs/free_days

import time { Date }
import ./confinement { Confinement, Period }
import ./dates { last_date, twelve_months_after }
import ./spans { Span, covers, is_joined, joined, latest_day_by }

const free_days_after_discharge = 90

// Both `from` and `through` are free. `through` is none if the period has no end yet.
pub data FreePeriod { from: Date, through: Date? }

pub FreePeriod is Shown {
  fn text(self) -> Text {
    last = @through else return "from {@from} with no end yet"
    "from {@from} through {last}"
  }
}

// What makes a day free.
pub type Ground = confinement(began: Date) | illness(diagnosed: Date)

// `confined` has the days that are free for a confinement, and `all` adds those for the illness.
pub type FreeDays {
  qualifying: List<Confinement>,
  diagnosed: Date?,
  confined: List<Span>,
  all: List<Span>,
}
  claim is_joined(@confined) and is_joined(@all)

// Takes all of the owner's periods, but only the confinements and the diagnosis that qualify.
pub fn FreeDays.new(
  periods: [Period],
  take qualifying: List<Confinement>,
  diagnosed: Date?,
) -> FreeDays {
  confined = joined(periods.filter_map(period => freed_by_stay(period, qualifying)))
  all = if diagnosed is some(date) { joined(confined + [freed_by_illness(date)]) } else { confined }
  FreeDays { qualifying, diagnosed, confined, all }
}

// Returns none if the day isn't free, and the confinement if it's free on both grounds.
pub fn FreeDays.ground_on(self, date: Date) -> Ground? {
  if has_day(@confined, date) {
    return :confinement(try latest_begun(@qualifying, date)?.began)
  }

  if has_day(@all, date) { return :illness(try @diagnosed) }
  none
}

// The last free day that isn't after `date`.
pub fn FreeDays.latest_by(self, date: Date) -> Date? {
  latest_day_by(@all, date.day_number()).map(day => Date.from_day_number(day))
}

// `is_in_facility` says whether the owner is still in one on `as_of`.
pub fn FreeDays.periods(self, as_of: Date, is_in_facility: Bool) -> List<FreePeriod> {
  // A day in a facility is free for a confinement only if it's part of that confinement.
  is_open = is_in_facility and has_day(@confined, as_of)
  @all.map(span => FreePeriod {
    from: Date.from_day_number(span.from),
    through: if is_open and as_of.day_number() <= span.through {
      none
    } else {
      some(Date.from_day_number(span.through))
    },
  })
}

// A stay that ended by the ninetieth day needs no span, since the stay that has that day ends
// later.
fn freed_by_stay(period: Period, qualifying: [Confinement]) -> Span? {
  whole = try latest_begun(qualifying, period.admitted)
  ninetieth_day = try whole.ninetieth_day
  if not (ninetieth_day < period.discharged <= whole.ended) { return none }
  Span {
    from: max(period.admitted.day_number(), ninetieth_day.day_number() + 1),
    through: min(
      period.discharged.day_number() + free_days_after_discharge,
      last_date.day_number(),
    ),
  }
}

fn freed_by_illness(diagnosed: Date) -> Span {
  Span { from: diagnosed.day_number(), through: twelve_months_after(diagnosed).day_number() }
}

fn has_day(spans: [Span], date: Date) -> Bool {
  proved require is_joined(spans)

  latest_day_by(spans, date.day_number()) == date.day_number()
}

// The last of the confinements that had begun by `date`. They have to be in order.
fn latest_begun(found: [Confinement], date: Date) -> Confinement? {
  found[..found.partition_point(each => each.began <= date)].last()
}
