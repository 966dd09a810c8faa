// Steps for the laws in proved.stet. Most relate the stints and the free days to the record as it
// was written.

part of proved

proof fn facility_days_are_recorded(record: Record, as_of: Date, from: Int) {
  spec stints = record.stints(as_of)
  spec until = epoch_day(as_of)

  claim days_in_facility(stints, from, until)
    == range_list(from, until).count(day => any stay in record.stays { is_in_stay(stay, day) })

  prove every day in from..until {
    is_in_facility(stints, day) == any stay in record.stays { is_in_stay(stay, day) }
  }
}

proof fn begins_with_a_stay(record: Record, as_of: Date, began: Date) {
  require confinement.begins_on(record.stints(as_of), began)

  claim any stay in record.stays { stay.admitted == began }
}

proof fn the_past_is_kept(record: Record, as_of: Date, later: Date) {
  require epoch_day(as_of) <= epoch_day(later)

  claim free_days.is_kept(record.stints(as_of), record.stints(later), epoch_day(as_of))
  claim free_days.is_kept(record.stints(later), record.stints(as_of), epoch_day(as_of))
}

proof fn an_ill_day_is_near_a_certification(record: Record, as_of: Date, date: Date) {
  spec history = history_of(record, record.stints(as_of), as_of)

  claim if history.is_free_for_illness(epoch_day(date)) {
    record.certification is some(certification)
      and dates.past_first_year(record.issued, certification.diagnosed)
      and epoch_day(certification.diagnosed) <= epoch_day(date)
      and was_lately_certified(certification, epoch_day(date))
  }

  if history.illness_starts.first_where(
    each => epoch_day(each) <= epoch_day(date) <= epoch_day(dates.twelve_months_after(each))
  ) is some(start) {
    prove decision.is_illness_start(record, as_of, start)
    dates.twelve_months_last_a_year(start, date)
  }
}

proof fn a_free_day_is_near_a_stay(record: Record, as_of: Date, began: Date, day: Int) {
  require day <= epoch_day(as_of)

  claim if history_of(record, record.stints(as_of), as_of).confinement_frees(began, day) {
    is_in_or_just_out(record, day)
  }
}

proof fn a_long_stay_frees(record: Record, as_of: Date, long: Stay, day: Int) {
  require every stay in record.stays { days_after_issue(record, stay.admitted) >= 366 }
  require record.stays.has(long), is_in_stay(long, epoch_day(long.admitted) + 89)
  require epoch_day(long.admitted) + 90 <= day <= epoch_day(as_of)
  require long.discharged is not some(left) or day <= epoch_day(left) + 90

  spec stints = record.stints(as_of)
  spec history = history_of(record, stints, as_of)

  claim if confinements(stints) returns _ { history.is_free_for_confinement(day) }

  if stints.first_where(each => is_elapsed_part(each, long, as_of)) is some(stint)
      and confinements(stints).first_where(each => includes(each, stint)) is some(whole) {
    begins_with_a_stay(record, as_of, whole.began)
    dates.first_year_lasts_a_year(record.issued, whole.began)
    free_days.a_long_stint_frees(history, whole, stint, day)
  }
}

proof fn a_start_frees_a_year(record: Record, as_of: Date, start: Date, date: Date) {
  require decision.is_illness_start(record, as_of, start)
  require 0 <= epoch_day(date) - epoch_day(start) <= 365

  claim free_days.is_in_a_free_year(decision.illness_starts(record, as_of), epoch_day(date))

  dates.twelve_months_last_a_year(start, date)
}

proof fn starts_are_kept(record: Record, renewed: Record, as_of: Date) {
  require adds_renewals(record, renewed)

  claim every start in decision.illness_starts(record, as_of) {
    decision.illness_starts(renewed, as_of).has(start)
  }
}

proof fn added_starts_are_later(record: Record, renewed: Record, as_of: Date, date: Date) {
  require is_certified_alike(record, renewed), adds_none_by(record, renewed, date)

  claim every start in decision.illness_starts(renewed, as_of) {
    decision.illness_starts(record, as_of).has(start) or epoch_day(date) < epoch_day(start)
  }
}
