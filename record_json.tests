// Writes records as JSON for the tests. Each value is written as it stands, even if it breaks a
// record's rules. Numbers are given as text, so that a test can write "12.5".

// Takes stays such as "2024-01-01 2024-02-01", or just the admission of one that's open. The
// certification and the withdrawals are JSON, and whatever isn't given is left out.
pub fn written(
  stays: [Str] = [],
  certification: Str? = none,
  withdrawals: [Str] = [],
  issued: Str = "2022-01-01",
) -> Text {
  var fields = `"issued":"` + issued + `"` + list_field("stays", stays.map(written_stay).join(","))
  if certification is some(json) { fields.add(`,"certification":` + json) }
  "\{" + fields + list_field("withdrawals", withdrawals.join(",")) + "}"
}

pub fn written_illness(diagnosed: Str, months: Str, renewals: [Str] = []) -> Text {
  fields = `"diagnosed":"` + diagnosed + `","life_expectancy_months":` + months
  "\{" + fields + list_field("renewals", renewals.join(",")) + "}"
}

pub fn written_renewal(certified: Str, months: Str) -> Text {
  `{"certified":"` + certified + `","life_expectancy_months":` + months + "}"
}

pub fn written_charge(day: Str, cents: Str) -> Text {
  `{"date":"` + day + `","charge_cents":` + cents + "}"
}

fn written_stay(stay: Str) -> Text {
  (admitted, discharged) = stay.cut(' ')
  discharge = if discharged is some(day) { `,"discharged":"` + day + `"` } else { "" }
  `{"admitted":"` + admitted + `"` + discharge + "}"
}

fn list_field(name: Str, items: Str) -> Text {
  if items.is_empty() { "" } else { `,"` + name + `":[` + items + "]" }
}
