import ./helpers { date }
import ./record_json { written, written_charge, written_illness, written_renewal }

fn refusal(text: Str) -> Text {
  _ = parse(text) catch e { return "{e}" }
  "accepted"
}

test "a full record is read" {
  record = parse(`
    {
      "issued": "2020-01-15",
      "stays": [
        {"admitted": "2024-01-01", "discharged": "2024-02-01"},
        {"admitted": "2024-03-01", "discharged": null}
      ],
      "certification": {
        "diagnosed": "2024-01-20",
        "life_expectancy_months": 6,
        "renewals": [{"certified": "2025-01-10", "life_expectancy_months": 3}]
      },
      "withdrawals": [{"date": "2024-03-31", "charge_cents": 20000}]
    }
    `)

  expect record == Record {
    issued: date("2020-01-15"),
    stays: [
      Stay { admitted: date("2024-01-01"), discharged: date("2024-02-01") },
      Stay { admitted: date("2024-03-01") },
    ],
    certification: Certification {
      diagnosed: date("2024-01-20"),
      life_expectancy_months: 6,
      renewals: [Renewal { certified: date("2025-01-10"), life_expectancy_months: 3 }],
    },
    withdrawals: [Withdrawal { date: date("2024-03-31"), charge_cents: 20_000 }],
  }
}

expect parse(`{"issued":"2020-01-15"}`) == Record { issued: date("2020-01-15") }
expect parse("\u{feff}" + `{"issued":"2020-01-15"}`) == Record { issued: date("2020-01-15") }

test "a record needs one real issue date" {
  expect refusal("") == "must be JSON, but is empty"
  expect refusal(`{}`) == `"issued": is needed`
  expect refusal(written(issued: "2021-02-29")) == `"issued": must be a date, such as 2026-01-02`
  expect refusal(`{"issued":"2020-01-15","issued":"2010-01-15"}`) == `"issued": appears twice`
}

test "a bad discharge isn't taken for an open stay" {
  expect refusal(written(["2024-01-02 2024-01-03"]).replace("discharged", "discharge"))
    == `"stays[0]": line 1: discharge isn't allowed here. Did you mean discharged?`
  expect refusal(written(["2024-01-02 2024-01-01"]))
    == `"stays[0]": has a discharge before its admission`

  // The space gives the stay a discharge of "".
  expect refusal(written(["2024-01-02 "]))
    == `"stays[0].discharged": must be a date, such as 2026-01-02`
}

test "a certification needs a whole number of months" {
  (certification, reason) = each(
    (`{"diagnosed":"2024-01-02"}`, "is needed"),
    (written_illness("2024-01-02", "-1"), "must be at least 0"),
    (written_illness("2024-01-02", "12.5"), "must be a whole number"),
    (written_illness("2024-01-02", "9223372036854775808"), "is out of range"),
  )

  expect refusal(written([], certification)) == `"certification.life_expectancy_months": ` + reason
}

test "a list of renewals may be empty or left out" {
  empty = `{"diagnosed":"2024-03-10","life_expectancy_months":9,"renewals":[]}`
  expect parse(written([], each(written_illness("2024-03-10", "9"), empty))).certification
    == Certification { diagnosed: date("2024-03-10"), life_expectancy_months: 9 }
}

fn renewal_refusal(renewals: [Str]) -> Text {
  refusal(written([], written_illness("2024-03-10", "9", renewals)))
}

test "a renewal needs a date and a whole number of months, and has no other field" {
  field = `"certification.renewals[0].life_expectancy_months": `
  expect renewal_refusal([`{"certified":"2025-03-01"}`]) == field + "is needed"
  expect renewal_refusal([written_renewal("2025-03-01", "-1")]) == field + "must be at least 0"
  expect renewal_refusal([written_renewal("2025-03-01", "6.5")]) == field + "must be a whole number"
  expect renewal_refusal([`{"life_expectancy_months":6}`])
    == `"certification.renewals[0].certified": is needed`
  expect renewal_refusal([`{"certified":"2025-03-01","life_expectancy_months":6,"renewals":[]}`])
    == `"certification.renewals[0]": line 1: the name at column 158 isn't allowed here`
}

test "a renewal can be made on the day of the diagnosis, but no earlier" {
  same_day = written_renewal("2024-03-10", "6")
  early = written_renewal("2024-03-09", each("6", "24"))
  too_early = `"certification": has a renewal before its diagnosis`
  expect renewal_refusal([same_day]) == "accepted"
  expect renewal_refusal([early]) == too_early
  expect renewal_refusal([same_day, early]) == too_early
  expect renewal_refusal([early, same_day]) == too_early
}

fn withdrawal_refusal(withdrawals: [Str]) -> Text { refusal(written(withdrawals: withdrawals)) }

fn charge_refusal(cents: Str) -> Text { withdrawal_refusal([written_charge("2024-03-31", cents)]) }

test "a charge is a whole number of cents, from 0 to 10,000,000,000" {
  field = `"withdrawals[0].charge_cents": `
  expect charge_refusal(each("0", "10000000000")) == "accepted"
  expect charge_refusal(each("-1", "10000000001")) == field + "must be 0 to 10000000000"
  expect charge_refusal(each("12.5", `"100"`)) == field + "must be a whole number"
  expect charge_refusal("100.0") == field + "must be a whole number, without a point"
  expect charge_refusal("1e2") == field + "can't have an exponent"
  expect charge_refusal("99999999999999999999") == field + "is out of range"
}

test "a withdrawal needs a date and a charge, and has no other field" {
  expect withdrawal_refusal([`{"date":"2024-03-31"}`]) == `"withdrawals[0].charge_cents": is needed`
  expect withdrawal_refusal([`{"charge_cents":1}`]) == `"withdrawals[0].date": is needed`
  expect withdrawal_refusal([`{"date":"2024-03-31","charge_cents":1,"amount":9}`])
    == `"withdrawals[0]": line 1: the name at column 77 isn't allowed here`
}

test "a withdrawal can be made on the day of issue, but no earlier" {
  on_issue = written_charge("2022-01-01", "0")
  early = written_charge("2021-12-31", "0")
  too_early = "has a withdrawal before the contract was issued"
  expect withdrawal_refusal([on_issue]) == "accepted"
  expect withdrawal_refusal([early]) == too_early
  expect withdrawal_refusal([on_issue, early]) == too_early
  expect withdrawal_refusal([early, on_issue]) == too_early
}

test "an open stay is refused if another has begun or ended since" {
  later =
    each("2024-06-01", "2024-06-01 2024-06-01", "2024-01-01 2024-01-02", "2023-12-01 2024-01-02")
  open = "2024-01-01"
  expect refusal(written(each([open, later], [later, open])))
    == "has a stay with no discharge, although another was admitted or discharged after it began"
}

test "an open stay may be repeated, or follow a transfer" {
  other = each("2024-01-01", "2024-01-01 2024-01-01", "2023-12-01 2024-01-01")
  expect parse(written(["2024-01-01", other])).stays.size == 2
}

test "a stay only runs up to the date of the decision" {
  record = parse(written([each("2024-01-01", "2024-01-01 2051-05-19")]))
  expect record.stints(date("2023-12-31")).is_empty()
  expect record.stints(date("2024-03-01"))
    == [Stint { admitted: date("2024-01-01"), discharged: date("2024-03-01") }]
}
