import ./helpers { date }

fn with_stays(stays: Str) -> Record { parse(`{"issued":"2020-01-15","stays":[` + stays + "]}") }

fn refusal(text: Str) -> Text {
  _ = parse(text) catch e { return "{e}" }
  "accepted"
}

test "a full record is read" {
  record = parse(`
    {
      "issued": "2020-01-15",
      "stays": [
        {"admitted": "2024-01-01", "discharged": "2024-02-01"},
        {"admitted": "2024-03-01", "discharged": null}
      ],
      "certification": {
        "diagnosed": "2024-01-20",
        "life_expectancy_months": 6,
        "renewals": [{"certified": "2025-01-10", "life_expectancy_months": 3}]
      },
      "withdrawals": [{"date": "2024-03-31", "charge_cents": 20000}]
    }
    `)

  expect record == Record {
    issued: date("2020-01-15"),
    stays: [
      Stay { admitted: date("2024-01-01"), discharged: date("2024-02-01") },
      Stay { admitted: date("2024-03-01") },
    ],
    certification: Certification {
      diagnosed: date("2024-01-20"),
      life_expectancy_months: 6,
      renewals: [Renewal { certified: date("2025-01-10"), life_expectancy_months: 3 }],
    },
    withdrawals: [Withdrawal { date: date("2024-03-31"), charge_cents: 20_000 }],
  }
}

expect parse(`{"issued":"2020-01-15"}`) == Record { issued: date("2020-01-15") }
expect parse("\u{feff}" + `{"issued":"2020-01-15"}`) == Record { issued: date("2020-01-15") }

test "a record needs one real issue date" {
  expect refusal("") == "must be JSON, but is empty"
  expect refusal(`{}`) == `"issued": is needed`
  expect refusal(`{"issued":"2021-02-29"}`) == `"issued": must be a date, such as 2026-01-02`
  expect refusal(`{"issued":"2020-01-15","issued":"2010-01-15"}`) == `"issued": appears twice`
}

fn stay_refusal(stay: Str) -> Text { refusal(`{"issued":"2020-01-15","stays":[` + stay + "]}") }

test "a bad discharge isn't taken for an open stay" {
  expect stay_refusal(`{"admitted":"2024-01-02","discharge":"2024-01-03"}`)
    == `"stays[0]": line 1: discharge isn't allowed here. Did you mean discharged?`
  expect stay_refusal(`{"admitted":"2024-01-02","discharged":"2024-01-01"}`)
    == `"stays[0]": has a discharge before its admission`
  expect stay_refusal(`{"admitted":"2024-01-02","discharged":""}`)
    == `"stays[0].discharged": must be a date, such as 2026-01-02`
}

test "a certification needs a whole number of months" {
  start = `{"issued":"2020-01-15","certification":{"diagnosed":"2024-01-02"`
  field = `"certification.life_expectancy_months": `
  expect refusal(start + `}}`) == field + "is needed"
  expect refusal(start + `,"life_expectancy_months":-1}}`) == field + "must be at least 0"
  expect refusal(start + `,"life_expectancy_months":12.5}}`) == field + "must be a whole number"
  expect refusal(start + `,"life_expectancy_months":9223372036854775808}}`)
    == field + "is out of range"
}

const certified =
  `{"issued":"2022-01-01","certification":{"diagnosed":"2024-03-10","life_expectancy_months":9`

test "a list of renewals may be empty or left out" {
  expect parse(certified + each("}}", `,"renewals":[]}}`)).certification
    == Certification { diagnosed: date("2024-03-10"), life_expectancy_months: 9 }
}

fn renewal_refusal(renewal: Str) -> Text { refusal(certified + `,"renewals":[` + renewal + "]}}") }

test "a renewal needs a date and a whole number of months, and has no other field" {
  start = `{"certified":"2025-03-01"`
  field = `"certification.renewals[0].life_expectancy_months": `
  expect renewal_refusal(start + "}") == field + "is needed"
  expect renewal_refusal(start + `,"life_expectancy_months":-1}`) == field + "must be at least 0"
  expect renewal_refusal(start + `,"life_expectancy_months":6.5}`)
    == field + "must be a whole number"
  expect renewal_refusal(`{"life_expectancy_months":6}`)
    == `"certification.renewals[0].certified": is needed`
  expect renewal_refusal(start + `,"life_expectancy_months":6,"renewals":[]}`)
    == `"certification.renewals[0]": line 1: the name at column 158 isn't allowed here`
}

test "a renewal can be made on the day of the diagnosis, but no earlier" {
  same_day = `{"certified":"2024-03-10","life_expectancy_months":6}`
  early = `{"certified":"2024-03-09","life_expectancy_months":` + each("6}", "24}")
  expect renewal_refusal(same_day) == "accepted"
  expect renewal_refusal(each(early, "{same_day},{early}", "{early},{same_day}"))
    == `"certification": has a renewal before its diagnosis`
}

fn withdrawal_refusal(withdrawal: Str) -> Text {
  refusal(`{"issued":"2022-01-01","withdrawals":[` + withdrawal + "]}")
}

fn charge_refusal(cents: Str) -> Text {
  withdrawal_refusal(`{"date":"2024-03-31","charge_cents":` + cents + "}")
}

test "a charge is a whole number of cents, from 0 to 10,000,000,000" {
  field = `"withdrawals[0].charge_cents": `
  expect charge_refusal(each("0", "10000000000")) == "accepted"
  expect charge_refusal(each("-1", "10000000001")) == field + "must be 0 to 10000000000"
  expect charge_refusal(each("12.5", `"100"`)) == field + "must be a whole number"
  expect charge_refusal("99999999999999999999") == field + "is out of range"
}

test "a withdrawal needs a date and a charge, and has no other field" {
  expect withdrawal_refusal(`{"date":"2024-03-31"}`) == `"withdrawals[0].charge_cents": is needed`
  expect withdrawal_refusal(`{"charge_cents":1}`) == `"withdrawals[0].date": is needed`
  expect withdrawal_refusal(`{"date":"2024-03-31","charge_cents":1,"amount":9}`)
    == `"withdrawals[0]": line 1: the name at column 77 isn't allowed here`
}

test "a withdrawal can be made on the day of issue, but no earlier" {
  on_issue = `{"date":"2022-01-01","charge_cents":0}`
  early = `{"date":"2021-12-31","charge_cents":0}`
  expect withdrawal_refusal(on_issue) == "accepted"
  expect withdrawal_refusal(each(early, "{on_issue},{early}", "{early},{on_issue}"))
    == "has a withdrawal before the contract was issued"
}

test "an open stay is refused if another has begun or ended since" {
  later = each(
    `{"admitted":"2024-06-01"}`,
    `{"admitted":"2024-06-01","discharged":"2024-06-01"}`,
    `{"admitted":"2024-01-01","discharged":"2024-01-02"}`,
    `{"admitted":"2023-12-01","discharged":"2024-01-02"}`,
  )

  open = `{"admitted":"2024-01-01"}`
  expect stay_refusal(each("{open},{later}", "{later},{open}"))
    == "has a stay with no discharge, although another was admitted or discharged after it began"
}

test "an open stay may be repeated, or follow a transfer" {
  other = each(
    `{"admitted":"2024-01-01"}`,
    `{"admitted":"2024-01-01","discharged":"2024-01-01"}`,
    `{"admitted":"2023-12-01","discharged":"2024-01-01"}`,
  )

  expect with_stays(`{"admitted":"2024-01-01"},` + other).stays.size == 2
}

test "a stay only runs up to the date of the decision" {
  record = with_stays(
    each(`{"admitted":"2024-01-01"}`, `{"admitted":"2024-01-01","discharged":"2051-05-19"}`)
  )

  expect record.periods(date("2023-12-31")).is_empty()
  expect record.periods(date("2024-03-01"))
    == [Period { admitted: date("2024-01-01"), discharged: date("2024-03-01") }]
}
