// Works out the days on which a withdrawal is free of the charge.

part proofs/free_days

import time { Date, DayNumber, epoch_day }
import ./confinement {
  Confinement, Stint, begins_on, days_in_facility, includes, is_confinement, is_unbroken,
}
import ./dates { last_date, past_first_year, twelve_months_after }
import ./spans { Span, covers, is_joined, joined, latest_day_by }

const free_days_after_discharge = 90

// Both `from` and `through` are free. `through` is none if the period has no end yet.
pub data FreePeriod { from: Date, through: Date? }

pub FreePeriod is Shown {
  fn text(self) -> Text {
    last = @through else return "from {@from} with no end yet"
    "from {@from} through {last}"
  }
}

// What makes a day free.
pub type Ground = confinement(began: Date) | illness(diagnosed: Date)

// `confined` has the days that are free for a confinement, and `all` adds those for the illness.
pub type FreeDays {
  qualifying: List<Confinement>,
  diagnosed: Date?,
  confined: List<Span>,
  all: List<Span>,
}
  claim is_joined(@confined) and is_joined(@all)

// Takes all of the owner's stints, but only the confinements that qualify. The illness makes
// twelve months free from each of `illness_starts`.
pub fn FreeDays.new(
  stints: [Stint],
  take qualifying: List<Confinement>,
  diagnosed: Date?,
  illness_starts: [Date],
) -> FreeDays {
  claim every day: Int {
    covers(result.all, day)
      == (covers(result.confined, day) or is_in_a_free_year(illness_starts, day))
  }

  confined = joined(stints.filter_map(stint => freed_by_stay(stint, qualifying)))
  ill = illness_starts.map(start => freed_by_illness(start))
  all = if ill.is_empty() { confined } else { joined(confined + ill) }
  FreeDays { qualifying, diagnosed, confined, all }
}

// Returns none if the day isn't free, and the confinement if it's free on both grounds.
pub fn FreeDays.ground_on(self, date: Date) -> Ground? {
  if has_day(@confined, date) {
    return :confinement(try latest_begun(@qualifying, date)?.began)
  }

  if has_day(@all, date) { return :illness(try @diagnosed) }
  none
}

// The last free day that isn't after `date`.
pub fn FreeDays.latest_by(self, date: Date) -> Date? {
  latest_day_by(@all, date.day_number()).map(day => Date.from_day_number(day))
}

// `is_still_admitted` says whether the owner is still in a facility on `as_of`.
pub fn FreeDays.free_periods(self, as_of: Date, is_still_admitted: Bool) -> List<FreePeriod> {
  // A day in a facility is free for a confinement only if it's part of that confinement.
  is_open = is_still_admitted and has_day(@confined, as_of)
  @all.map(span => FreePeriod {
    from: Date.from_day_number(span.from),
    through: if is_open and as_of.day_number() <= span.through {
      none
    } else {
      some(Date.from_day_number(span.through))
    },
  })
}

// A stay that ended by the ninetieth day needs no span, since the stay that has that day ends
// later.
fn freed_by_stay(stint: Stint, qualifying: [Confinement]) -> Span? {
  whole = try latest_begun(qualifying, stint.admitted)
  ninetieth_day = try whole.ninetieth_day
  if not (ninetieth_day < stint.discharged <= whole.ended) { return none }
  Span {
    from: max(stint.admitted.day_number(), ninetieth_day.day_number() + 1),
    through: min(stint.discharged.day_number() + free_days_after_discharge, last_date.day_number()),
  }
}

fn freed_by_illness(start: Date) -> Span {
  Span { from: start.day_number(), through: twelve_months_after(start).day_number() }
}

fn has_day(spans: [Span], date: Date) -> Bool {
  proved require is_joined(spans)

  claim result == covers(spans, epoch_day(date))

  latest_day_by(spans, date.day_number()) == date.day_number()
}

// The last of the confinements that had begun by `date`. They have to be in order.
fn latest_begun(found: [Confinement], date: Date) -> Confinement? {
  claim if result is some(whole) {
    found.has(whole) and epoch_day(whole.began) <= epoch_day(date)
  }

  claim if are_apart(found) {
    every each in found {
      if epoch_day(each.began) <= epoch_day(date) {
        result is some(whole) and epoch_day(each.began) <= epoch_day(whole.began)
      }
    }
  }

  found[..found.partition_point(each => each.began <= date)].last()
}

// The rules, for claims. They look at one day at a time.

// What had happened by the date of a decision. `illness_starts` has the date of the diagnosis if
// its certification qualifies, and that of each renewal that does.
pub spec data History { issued: Date, stints: [Stint], diagnosed: Date?, illness_starts: [Date] }

// The confinement from `began` qualified, and had 90 days before this one. On this day the owner
// was in one of its stays, or at most 90 days out of one.
pub spec fn History.confinement_frees(self, began: Date, day: Int) -> Bool {
  past_first_year(@issued, began)
    and begins_on(@stints, began)
    and days_in_facility(@stints, epoch_day(began), day) >= 90
    and any stint in @stints {
      epoch_day(began) <= epoch_day(stint.admitted) <= day <= epoch_day(stint.discharged) + 90
        and is_unbroken(@stints, began, stint.admitted)
    }
}

pub spec fn History.is_free_for_confinement(self, day: Int) -> Bool {
  any first in @stints { @confinement_frees(first.admitted, day) }
}

pub spec fn History.is_free_for_illness(self, day: Int) -> Bool {
  is_in_a_free_year(@illness_starts, day)
}

pub spec fn is_in_a_free_year(starts: [Date], day: Int) -> Bool {
  any start in starts {
    epoch_day(start) <= day <= epoch_day(twelve_months_after(start))
  }
}

pub spec fn History.is_free(self, day: Int) -> Bool {
  @is_free_for_confinement(day) or @is_free_for_illness(day)
}

pub spec fn History.is_ground_on(self, day: Int, ground: Ground) -> Bool {
  match ground {
    :confinement(began) => @confinement_frees(began, day)
    :illness(diagnosed) =>
      @diagnosed == diagnosed and @is_free_for_illness(day) and not @is_free_for_confinement(day)
  }
}

// `last` is the latest free day that isn't after `date`, or none if there's no such day.
pub spec fn History.is_latest_free_day(self, last: Date?, date: Date) -> Bool {
  (if last is some(found) {
    epoch_day(found) <= epoch_day(date) and @is_free(epoch_day(found))
  })
    and every day: DayNumber {
      if day <= epoch_day(date) and @is_free(day) {
        last is some(found) and day <= epoch_day(found)
      }
    }
}

pub spec fn FreePeriod.has(self, day: Int) -> Bool {
  epoch_day(@from) <= day and (@through is not some(last) or day <= epoch_day(last))
}

// The periods are in order, each has a day, and no two overlap or touch. They have just the free
// days, except that the last has no end if the owner is still in a confinement that qualifies.
pub spec fn History.has_free_periods(
  self,
  listed: [FreePeriod],
  as_of: Date,
  is_still_admitted: Bool,
) -> Bool {
  is_open = is_still_admitted and @is_free_for_confinement(epoch_day(as_of))
  (every period in listed { period.has(epoch_day(period.from)) })
    and (every i in 1..listed.size {
      listed[i - 1].through is some(last) and epoch_day(last) + 1 < epoch_day(listed[i].from)
    })
    and is_open == (any period in listed { period.through is none })
    and every day: DayNumber {
      (any period in listed { period.has(day) })
        == (@is_free(day) or is_open and day > epoch_day(as_of))
    }
}
