// Judges the two grounds for a waiver: a confinement, and an illness with its renewals. Each
// gets a finding, and those that qualify make days free.

part of decision

const max_life_expectancy_months = 12

// Returns the findings in the order that a Decision lists them.
fn judge_all(record: Record, as_of: Date, found: [Confinement]) -> List<Finding> {
  var findings = found.map(each => judge_confinement(record.issued, each))
  if record.next_admission(as_of) is some(admitted) {
    findings.push(:admission_in_future(admitted))
  }

  if record.certification is some(certification) {
    findings.push(judge_illness(record.issued, certification, as_of))
  }

  findings.append(judge_renewals(record, as_of))
  findings
}

fn judge_confinement(issued: Date, found: Confinement) -> Finding {
  if not is_after_first_year(issued, found.began) { return :confinement_too_early(found.began) }
  ninetieth_day = found.ninetieth_day else return :confinement_too_short(found.began, found.days)
  :confinement_qualifies(found.began, ninetieth_day, found.days)
}

// Whether what a physician certified qualifies the owner, or else the first reason that it doesn't.
type Standing = qualifies | in_future | too_early | too_long

// The one rule for a certification and for its renewals. The first year is tested on the diagnosis,
// since a renewal is of the same illness.
fn standing(issued: Date, diagnosed: Date, dated: Date, months: Months, as_of: Date) -> Standing {
  if dated.is_after(as_of) { return :in_future }
  if not is_after_first_year(issued, diagnosed) { return :too_early }
  if months > max_life_expectancy_months { return :too_long }
  :qualifies
}

fn judge_illness(issued: Date, certification: Certification, as_of: Date) -> Finding {
  diagnosed = certification.diagnosed
  months = certification.life_expectancy_months
  match standing(issued, diagnosed, dated: diagnosed, months, as_of) {
    :qualifies => :illness_qualifies(diagnosed, months)
    :in_future => :diagnosis_in_future(diagnosed)
    :too_early => :diagnosis_too_early(diagnosed)
    :too_long => :life_expectancy_too_long(months)
  }
}

fn judge_renewal(issued: Date, diagnosed: Date, renewal: Renewal, as_of: Date) -> Finding {
  match standing(issued, diagnosed, renewal.certified, renewal.life_expectancy_months, as_of) {
    :qualifies => :renewal_qualifies(renewal)
    :in_future => :renewal_in_future(renewal)
    :too_early => :renewal_of_early_diagnosis(renewal)
    :too_long => :renewal_too_long(renewal)
  }
}

fn judge_renewals(record: Record, as_of: Date) -> List<Finding> {
  certification = record.certification else return []
  in_order(certification.renewals)
    .map(renewal => judge_renewal(record.issued, certification.diagnosed, renewal, as_of))
}

fn in_order(renewals: [Renewal]) -> List<Renewal> {
  claim is_permutation(result, renewals)
  claim result.sorted((a, b) => renewal_comes_before(a, b))

  renewals.sorted_by(each => (each.certified.day_number(), each.life_expectancy_months))
}

// Only what qualifies makes days free.
internal fn free_days_of(
  record: Record,
  as_of: Date,
  stints: [Stint],
  found: [Confinement],
) -> FreeDays {
  diagnosed = record.certification?.diagnosed
  FreeDays.new(stints, qualifying(record.issued, found), diagnosed, illness_starts(record, as_of))
}

fn qualifying(issued: Date, found: [Confinement]) -> List<Confinement> {
  found.filter(each => judge_confinement(issued, each).qualifies())
}

// The dates from which the illness makes twelve months free, in no particular order.
internal fn illness_starts(record: Record, as_of: Date) -> List<Date> {
  claim every date: Date { result.has(date) == is_illness_start(record, as_of, date) }
  claim result.is_empty() == not is_terminally_ill(record, as_of)

  certification = record.certification else return []
  diagnosed = certification.diagnosed
  var starts = certification.renewals
    .filter(renewal => judge_renewal(record.issued, diagnosed, renewal, as_of).qualifies())
    .map(renewal => renewal.certified)

  if judge_illness(record.issued, certification, as_of).qualifies() { starts.push(diagnosed) }
  starts
}
