// The contract's spans of calendar time: its first year, the six months after a discharge, and the
// twelve after a diagnosis or a renewal.

import time { Date }

// The calendar stops here, so free days that would run past it end on this date.
pub const last_date = Date { year: 9999, month: 12, day: 31 }

// Whether `date` is on or after the contract's first anniversary. For a contract issued on
// February 29, that is March 1.
pub fn is_after_first_year(issued: Date, date: Date) -> Bool {
  claim result == past_first_year(issued, date)

  issued.months_until(date) >= 12
}

// Whether `admitted` is no later than six calendar months after `discharged`. If that month is too
// short for the day, the six months end on its last day.
pub fn is_within_six_months(discharged: Date, admitted: Date) -> Bool {
  claim result == within_six_months(discharged, admitted)

  // If the six months run past the end of the calendar, every date is within them.
  last_day = discharged.plus_months(6) else return true
  admitted <= last_day
}

// If that month is too short for the day, the twelve months end on its last day.
pub fn twelve_months_after(start: Date) -> Date {
  claim every date: Date {
    (time.epoch_day(date) <= time.epoch_day(result)) == within_twelve_months(start, date)
  }

  start.plus_months(12) else last_date
}

// The same rules for claims, written from the dates' parts and not by calendar arithmetic.

pub spec fn past_first_year(issued: Date, date: Date) -> Bool {
  years = date.year - issued.year
  years > 1
    or years == 1
      and (date.month > issued.month or date.month == issued.month and date.day >= issued.day)
}

pub spec fn within_six_months(discharged: Date, admitted: Date) -> Bool {
  months = (admitted.year - discharged.year) * 12 + admitted.month - discharged.month
  months < 6 or months == 6 and admitted.day <= discharged.day
}

pub spec fn within_twelve_months(start: Date, date: Date) -> Bool {
  months = (date.year - start.year) * 12 + date.month - start.month
  months < 12 or months == 12 and date.day <= start.day
}

// Nobody gets out of the first year early, or is kept in it for more than a leap year.
pub proof fn first_year_lasts_a_year(issued: Date, date: Date) {
  spec days = time.epoch_day(date) - time.epoch_day(issued)

  claim if days < 365 { not past_first_year(issued, date) }
  claim if days >= 366 { past_first_year(issued, date) }
}

// Six months are never shorter than 181 days, or longer than 184.
pub proof fn six_months_last_half_a_year(discharged: Date, admitted: Date) {
  spec days = time.epoch_day(admitted) - time.epoch_day(discharged)

  claim if days <= 181 { within_six_months(discharged, admitted) }
  claim if days > 184 { not within_six_months(discharged, admitted) }
}

// Twelve months are never shorter than 365 days, or longer than 366.
pub proof fn twelve_months_last_a_year(start: Date, date: Date) {
  spec days = time.epoch_day(date) - time.epoch_day(start)

  claim if days <= 365 { within_twelve_months(start, date) }
  claim if days > 366 { not within_twelve_months(start, date) }
}
