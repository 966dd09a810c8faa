// Why the spans have just the days that are free, in whatever order the stints and the
// renewals come.

part of free_days

pub proof fn order_is_ignored(
  a: [Stint],
  b: [Stint],
  qualifying: List<Confinement>,
  diagnosed: Date?,
  a_starts: [Date],
  b_starts: [Date],
) {
  require every stint in a { b.has(stint) }
  require every stint in b { a.has(stint) }
  require every start in a_starts { b_starts.has(start) }
  require every start in b_starts { a_starts.has(start) }

  claim FreeDays.new(a, qualifying, diagnosed, a_starts)
    == FreeDays.new(b, qualifying, diagnosed, b_starts)

  of_a = a.filter_map(stint => freed_by_stay(stint, qualifying))
  of_b = b.filter_map(stint => freed_by_stay(stint, qualifying))

  // Both give the same spans, so they cover the same days.
  prove every span in of_a { of_b.has(span) }
  prove every span in of_b { of_a.has(span) }
  spans.same_days_same_spans(joined(of_a), joined(of_b))

  // The same goes for the illness.
  free_a = FreeDays.new(a, qualifying, diagnosed, a_starts)
  free_b = FreeDays.new(b, qualifying, diagnosed, b_starts)
  prove free_a.confined == free_b.confined
  prove every day: Int {
    is_in_a_free_year(a_starts, day) == is_in_a_free_year(b_starts, day)
  }

  spans.same_days_same_spans(free_a.all, free_b.all)
}

pub spec fn are_apart(found: [Confinement]) -> Bool {
  every j in 0..found.size {
    every i in 0..j { epoch_day(found[i].ended) < epoch_day(found[j].began) }
  }
}

// These are all the confinements that qualify, in order.
pub spec fn History.has_qualifying(self, qualifying: [Confinement]) -> Bool {
  are_apart(qualifying)
    and (every whole in qualifying {
      is_confinement(@stints, whole) and past_first_year(@issued, whole.began)
    })
    and every began: Date {
      every day: DayNumber {
        if @confinement_frees(began, day) {
          any whole in qualifying { whole.began == began }
        }
      }
    }
}

pub spec fn FreeDays.is_right_for(self, history: History) -> Bool {
  history.has_qualifying(@qualifying)
    and @diagnosed == history.diagnosed
    and (@diagnosed is not none or history.illness_starts.is_empty())
    and (every day: DayNumber {
      covers(@confined, day) == history.is_free_for_confinement(day)
    })
    and every day: DayNumber { covers(@all, day) == history.is_free(day) }
}

// `confinement_frees`, in terms of a confinement that has been worked out.
spec fn stay_frees(whole: Confinement, stint: Stint, day: Int) -> Bool {
  includes(whole, stint)
    and whole.ninetieth_day is some(ninetieth)
    and epoch_day(ninetieth) < day
    and epoch_day(stint.admitted) <= day <= epoch_day(stint.discharged) + 90
}

proof fn a_stay_frees_its_days(history: History, whole: Confinement, stint: Stint, day: Int) {
  require is_confinement(history.stints, whole), past_first_year(history.issued, whole.began)
  require history.stints.has(stint), stay_frees(whole, stint, day)

  claim history.confinement_frees(whole.began, day)

  if whole.ninetieth_day is some(ninetieth) {
    ninety_days_precede(history.stints, whole.began, ninetieth, day)
  }
}

pub proof fn a_long_stint_frees(history: History, whole: Confinement, stint: Stint, day: Int) {
  require is_confinement(history.stints, whole), past_first_year(history.issued, whole.began)
  require history.stints.has(stint), includes(whole, stint)
  require epoch_day(stint.admitted) + 90 <= min(day, epoch_day(stint.discharged))
  require day <= epoch_day(stint.discharged) + 90

  claim history.is_free_for_confinement(day)

  admitted = epoch_day(stint.admitted)
  confinement.stint_has_all_days(history.stints, stint, admitted, admitted + 90)
  confinement.days_add_up(history.stints, epoch_day(whole.began), admitted, admitted + 90)
  prove history.confinement_frees(whole.began, day)
}

pub proof fn its_last_day_is_free(history: History, whole: Confinement) {
  require is_confinement(history.stints, whole), past_first_year(history.issued, whole.began)
  require whole.days >= 90

  claim history.is_free_for_confinement(epoch_day(whole.ended))

  if history.stints.first_where(each => each.discharged == whole.ended) is some(last)
      and history.stints.first_where(each => each.admitted == whole.began) is some(first) {
    dates.six_months_last_half_a_year(last.discharged, whole.began)
    prove is_unbroken(history.stints, whole.began, last.admitted)
  }
}

proof fn ninety_days_precede(stints: [Stint], began: Date, ninetieth: Date, day: Int) {
  require confinement.is_ninetieth_day(stints, began, ninetieth)

  claim (days_in_facility(stints, epoch_day(began), day) >= 90) == (epoch_day(ninetieth) < day)

  if epoch_day(ninetieth) < day {
    confinement.days_add_up(stints, epoch_day(ninetieth), epoch_day(ninetieth) + 1, day)
  }
}

// Nobody is admitted between a confinement's end and the last of its free days.
pub proof fn free_days_end_first(stints: [Stint], whole: Confinement, later: Stint) {
  require is_confinement(stints, whole), stints.has(later)

  claim epoch_day(later.discharged) <= epoch_day(whole.ended)
    or epoch_day(whole.ended) + 181 < epoch_day(later.admitted)

  dates.six_months_last_half_a_year(whole.ended, later.admitted)
}

pub proof fn a_free_day_has_a_stay(history: History, whole: Confinement, day: Int) {
  require is_confinement(history.stints, whole), history.confinement_frees(whole.began, day)

  claim whole.days >= 90 and day <= epoch_day(whole.ended) + 90
  claim any stint in history.stints {
    stay_frees(whole, stint, day)
      and whole.ninetieth_day is some(ninetieth)
      and epoch_day(ninetieth) < epoch_day(stint.discharged)
  }

  stints = history.stints
  began = epoch_day(whole.began)
  ended = epoch_day(whole.ended)
  if stints.first_where(
    each => began <= epoch_day(each.admitted) <= day <= epoch_day(each.discharged) + 90
      and is_unbroken(stints, whole.began, each.admitted)
  ) is some(stint) {
    confinement.nothing_bridges_past(stints, whole, stint, stint.admitted)
    if day <= ended {
      confinement.days_add_up(stints, began, day, ended)
    } else {
      prove every later in stints {
        epoch_day(later.discharged) <= ended or day < epoch_day(later.admitted)
      } by {
        free_days_end_first(stints, whole, later)
      }

      prove every each in ended..day { not confinement.is_in_facility(stints, each) }
      prove days_in_facility(stints, ended, day) == 0
    }

    if whole.ninetieth_day is some(ninetieth) {
      ninety_days_precede(stints, whole.began, ninetieth, day)
      prove stay_frees(whole, stint, day)

      // If this stay ended by the ninetieth day, the one that has that day will do.
      if stints.first_where(
        each => epoch_day(each.admitted) <= epoch_day(ninetieth) < epoch_day(each.discharged)
      ) is some(longer) {
        ninety_days_precede(stints, whole.began, ninetieth, ended)
        free_days_end_first(stints, whole, longer)
        prove includes(whole, longer)
        prove if epoch_day(stint.discharged) <= epoch_day(ninetieth) {
          stay_frees(whole, longer, day)
        }
      }
    }
  }
}

proof fn confined_days_are_right(history: History, qualifying: [Confinement], day: DayNumber) {
  require history.has_qualifying(qualifying)

  claim (any stint in history.stints {
    freed_by_stay(stint, qualifying) is some(span) and span.has(day)
  }) == history.is_free_for_confinement(day)

  stints = history.stints
  prove every stint in stints {
    if freed_by_stay(stint, qualifying) is some(span) and span.has(day) {
      history.is_free_for_confinement(day)
    }
  } by {
    if latest_begun(qualifying, stint.admitted) is some(whole) {
      a_stay_frees_its_days(history, whole, stint, day)
    }
  }

  if stints.first_where(each => history.confinement_frees(each.admitted, day)) is some(first)
      and qualifying.first_where(each => each.began == first.admitted) is some(whole) {
    a_free_day_has_a_stay(history, whole, day)
    prove every stint in stints {
      if includes(whole, stint) { latest_begun(qualifying, stint.admitted) == whole }
    }
  }
}

pub proof fn new_is_right(
  history: History,
  stints: [Stint],
  qualifying: List<Confinement>,
  starts: [Date],
) {
  require history.stints == stints, history.has_qualifying(qualifying)
  require history.illness_starts == starts, history.diagnosed is not none or starts.is_empty()

  claim FreeDays.new(stints, qualifying, history.diagnosed, starts).is_right_for(history)

  freed = stints.filter_map(stint => freed_by_stay(stint, qualifying))
  prove every day: DayNumber { covers(freed, day) == history.is_free_for_confinement(day) } by {
    confined_days_are_right(history, qualifying, day)
  }
}

pub proof fn ground_is_right(free: FreeDays, history: History, date: Date) {
  require free.is_right_for(history)

  claim match free.ground_on(date) {
    some(ground) => history.is_ground_on(epoch_day(date), ground)
    none => not history.is_free(epoch_day(date))
  }

  day = date.day_number()
  if history.stints.first_where(each => history.confinement_frees(each.admitted, day))
        is some(first)
      and free.qualifying.first_where(each => each.began == first.admitted) is some(whole) {
    a_free_day_has_a_stay(history, whole, day)
    if latest_begun(free.qualifying, date) is some(latest)
        and history.stints.first_where(each => each.admitted == latest.began) is some(later) {
      free_days_end_first(history.stints, whole, later)
    }
  }
}

pub proof fn latest_is_right(free: FreeDays, history: History, date: Date) {
  require free.is_right_for(history)

  claim history.is_latest_free_day(free.latest_by(date), date)
}

// Nothing in the history began after this date.
pub spec fn History.stops_at(self, as_of: Date) -> Bool {
  (every stint in @stints { epoch_day(stint.discharged) <= epoch_day(as_of) })
    and every start in @illness_starts { epoch_day(start) <= epoch_day(as_of) }
}

// So the days that are free after it run on from it, with no break.
proof fn no_free_day_begins_later(history: History, as_of: Date, day: Int) {
  require history.stops_at(as_of), epoch_day(as_of) < day, history.is_free(day)

  claim history.is_free(day - 1)

  stints = history.stints
  if stints.first_where(each => history.confinement_frees(each.admitted, day)) is some(first) {
    prove days_in_facility(stints, day - 1, day) == 0

    // The day before added nothing to the count, so the same confinement had its 90 days by then.
    prove history.confinement_frees(first.admitted, day - 1)
  }
}

pub proof fn free_periods_are_right(
  free: FreeDays,
  history: History,
  as_of: Date,
  is_still_admitted: Bool,
) {
  require free.is_right_for(history), history.stops_at(as_of)

  claim history.has_free_periods(
    free.free_periods(as_of, is_still_admitted),
    as_of,
    is_still_admitted,
  )

  prove every span in free.all { span.from <= epoch_day(as_of) } by {
    spans.has_no_neighbor(free.all, span)
    prove covers(free.all, span.from)
    if epoch_day(as_of) < span.from { no_free_day_begins_later(history, as_of, span.from) }
  }
}

// Whatever the first stints say about the days through `last`, the second say too.
pub spec fn is_kept(a: [Stint], b: [Stint], last: Int) -> Bool {
  every stint in a {
    if epoch_day(stint.admitted) <= last {
      any other in b {
        other.admitted == stint.admitted
          and min(epoch_day(other.discharged), last) == min(epoch_day(stint.discharged), last)
      }
    }
  }
}

// Only what had happened by a day decides whether it's free.
pub proof fn freeing_is_kept(a: History, b: History, last: Int, began: Date, day: Int) {
  require a.issued == b.issued, is_kept(a.stints, b.stints, last), is_kept(b.stints, a.stints, last)
  require day <= last, a.confinement_frees(began, day)

  claim b.confinement_frees(began, day)

  prove every each in epoch_day(began)..day {
    confinement.is_in_facility(a.stints, each) == confinement.is_in_facility(b.stints, each)
  }

  prove days_in_facility(a.stints, epoch_day(began), day)
    == days_in_facility(b.stints, epoch_day(began), day)
  prove every stint in b.stints {
    if epoch_day(stint.admitted) <= last {
      confinement.is_bridged(a.stints, stint.admitted)
        == confinement.is_bridged(b.stints, stint.admitted)
    }
  }
}

// No day is free for two confinements.
pub proof fn none_frees_before(history: History, began: Date, other: Date, day: Int) {
  require history.confinement_frees(began, day), history.confinement_frees(other, day)

  claim epoch_day(other) <= epoch_day(began)
}

// The two histories give each day through `last` the same grounds.
pub spec fn agree_through(a: History, b: History, last: Int) -> Bool {
  every day: DayNumber {
    if day <= last {
      a.is_free_for_illness(day) == b.is_free_for_illness(day)
        and (if a.is_free_for_illness(day) { a.diagnosed == b.diagnosed })
        and a.is_free_for_confinement(day) == b.is_free_for_confinement(day)
        and every began: Date {
          a.confinement_frees(began, day) == b.confinement_frees(began, day)
        }
    }
  }
}

pub proof fn latest_free_days_agree(
  a: History,
  b: History,
  last: Int,
  date: Date,
  x: Date?,
  y: Date?,
) {
  require epoch_day(date) <= last, agree_through(a, b, last)
  require a.is_latest_free_day(x, date), b.is_latest_free_day(y, date)

  claim x == y

  if x is some(found) {
    prove b.is_free(found.day_number())
    time.epoch_day_round_trip(found)
  }

  if y is some(found) {
    prove a.is_free(found.day_number())
    time.epoch_day_round_trip(found)
  }
}

pub proof fn histories_agree(a: History, b: History, last: Int) {
  require a.issued == b.issued, is_kept(a.stints, b.stints, last), is_kept(b.stints, a.stints, last)
  require a.diagnosed == b.diagnosed
  require every start in a.illness_starts { b.illness_starts.has(start) }
  require every start in b.illness_starts { a.illness_starts.has(start) or last < epoch_day(start) }

  claim agree_through(a, b, last)

  prove every day: DayNumber {
    every began: Date {
      if day <= last {
        a.confinement_frees(began, day) == b.confinement_frees(began, day)
      }
    }
  } by {
    if a.confinement_frees(began, day) { freeing_is_kept(a, b, last, began, day) }

    // This is the same argument, the other way around.
    if b.confinement_frees(began, day) { freeing_is_kept(b, a, last, began, day) }
  }
}
