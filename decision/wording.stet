// How a decision and its findings are printed.

part of decision

pub Finding is Shown {
  fn text(self) -> Text {
    match self {
      :confinement_qualifies(began, ninetieth_day, days) => {
        reached = "reached {required_days} days on {ninetieth_day}"
        "The confinement from {began} {reached}, and has {days} in all."
      }
      :confinement_too_early(began) =>
        "The confinement from {began} began before the first contract year was over."
      :confinement_too_short(began, days) =>
        "The confinement from {began} has {days} of the {required_days} days needed."
      :admission_in_future(admitted) => "Stays from {admitted} on are still in the future."
      :illness_qualifies(diagnosed, months) => {
        expectancy = months.with_noun("month", "months")
        "The illness diagnosed on {diagnosed} has a life expectancy of {expectancy}."
      }
      :diagnosis_too_early(diagnosed) =>
        "The diagnosis on {diagnosed} came before the first contract year was over."
      :life_expectancy_too_long(months) =>
        "The life expectancy of {months} months is more than {max_life_expectancy_months}."
      :diagnosis_in_future(diagnosed) => "The diagnosis on {diagnosed} is still in the future."
      :renewal_qualifies(renewal) => {
        expectancy = renewal.life_expectancy_months.with_noun("month", "months")
        "The renewal on {renewal.certified} gives a life expectancy of {expectancy}."
      }
      :renewal_of_early_diagnosis(renewal) => {
        early = "came before the first contract year was over"
        "The renewal on {renewal.certified} is for a diagnosis that {early}."
      }
      :renewal_too_long(renewal) => {
        too_long = "which is more than {max_life_expectancy_months}"
        months = renewal.life_expectancy_months
        "The renewal on {renewal.certified} gives {months} months, {too_long}."
      }
      :renewal_in_future(renewal) => "The renewal on {renewal.certified} is still in the future."
    }
  }
}

// The verdict, the findings that it rests on, any free periods, and then the totals of any charges.
pub Decision is Shown {
  fn text(self) -> Text {
    claim result.starts_with(if @is_waived { "Waived." } else { "Denied." })

    verdict = if @is_waived { "Waived" } else { "Denied" }
    var line = "{verdict}. {@reasons()}"
    if not @free_periods.is_empty() {
      periods = @free_periods.map(period => period.text())
      line.add(" Withdrawals are free {periods.join(", and ")}.")
    }

    if not @answers.is_empty() { line.add(" {@totals}") }
    line
  }
}

fn Decision.reasons(self) -> Text {
  if @findings.is_empty() { return "The record has no stay and no certification." }
  reasons = @findings.filter(finding => finding.qualifies() == @is_waived)
  reasons.map(finding => finding.text()).join(" ")
}
