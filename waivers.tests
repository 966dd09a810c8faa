import system { FakeDisk }
import tasks
import ./helpers { date }
import ./record_json { written, written_charge, written_illness, written_renewal }

with Fs, Disk, FileInfo, FileControl = FakeDisk.new()

const long_stay = written(["2024-01-01 2024-04-01"], issued: "2020-01-15")
const short_stay = written(["2024-04-01 2024-06-01"], issued: "2020-01-15")

const waived =
  "Waived. The confinement from 2024-01-01 reached 90 days on 2024-03-30, and has 91 in all."
    + " Withdrawals are free from 2024-03-31 through 2024-06-30."

const denied = "Denied. The confinement from 2024-04-01 has 61 of the 90 days needed."

fn put(file: Str, contents: Str) { Fs.write_file(file, contents) }

fn register(as_of: Str = "2026-01-01") -> List<Text> {
  decide_folder(grants.fake_folder().readable, date(as_of)).map(entry => "{entry}")
}

test "an empty folder has no claims" { expect register().is_empty() }

test "each file is decided by itself, in whatever order they were written" {
  files = [("a.json", long_stay), ("b.json", short_stay), ("c.json", short_stay)]
  for index in each([0, 1, 2], [0, 2, 1], [1, 0, 2], [1, 2, 0], [2, 0, 1], [2, 1, 0]) {
    put(files[index].0, files[index].1)
  }

  expect register() == ["a.json: {waived}", "b.json: {denied}", "c.json: {denied}"]
}

test "files are never merged, even if one's stay would continue another's from the first year" {
  (first, second) = ("2022-11-01 2022-12-31", "2023-01-10 2023-06-01")
  put("a.json", written([first]))
  put("b.json", written([second]))
  put("both.json", written([first, second]))
  too_early =
    "Denied. The confinement from 2022-11-01 began before the first contract year was over."

  expect register() == [
    "a.json: {too_early}",
    "b.json: Waived. The confinement from 2023-01-10 reached 90 days on 2023-04-09, and has 142 in all."
      + " Withdrawals are free from 2023-04-10 through 2023-08-30.",
    "both.json: {too_early}",
  ]
}

test "names are in order of their bytes" {
  for file in ["é", "b", "a.json", "a", "Z", "9", "10"] { put(file, long_stay) }
  expect register() == ["10", "9", "Z", "a", "a.json", "b", `"é"`].map(file => "{file}: {waived}")
}

test "whatever can't be decided is reported, and the rest are still decided" {
  put("a.json", written(issued: "2020-02-30"))
  put("b.json", long_stay)
  Fs.denied.push("b.json")
  put("c/inner.json", long_stay)
  put("d.txt", "")
  put("e.JSON", long_stay)
  expect register() == [
    `a.json: Not decided. The record isn't valid: "issued": must be a date, such as 2026-01-02`,
    `b.json: Not decided. The file can't be read: "b.json": access is denied`,
    `c: Not decided. The file can't be read: "c": it's a folder`,
    "d.txt: Not decided. The record isn't valid: must be JSON, but is empty",
    "e.JSON: {waived}",
  ]
}

const invalid = "Not decided. The record isn't valid:"

const left_open =
  "has a stay with no discharge, although another was admitted or discharged after it began"

fn waived_from_2024(days: Int, end: Str = "with no end yet") -> Text {
  "Waived. The confinement from 2024-01-01 reached 90 days on 2024-03-30, and has {days} in all."
    + " Withdrawals are free from 2024-03-31 {end}."
}

test "a stay that was entered twice, once with no discharge, isn't decided" {
  closed = "2024-01-01 2024-01-20"
  open = each("2024-01-02", "2024-01-19")
  put("a.json", written(each([closed, open], [open, closed])))
  expect register() == ["a.json: {invalid} {left_open}"]
}

test "an open stay may begin on the day of a discharge, and closed stays may overlap" {
  put("a.json", written(["2024-01-01 2024-01-20", "2024-01-20"]))
  put("b.json", written(["2024-01-01 2024-03-01", "2024-02-20 2024-04-15"]))
  put("c.json", written(["2025-11-01", "2025-11-01", "2025-11-01 2025-11-01"]))
  expect register() == [
    "a.json: {waived_from_2024(731)}",
    "b.json: {waived_from_2024(105, "through 2024-07-14")}",
    "c.json: Denied. The confinement from 2025-11-01 has 61 of the 90 days needed.",
  ]
}

const too_far = `"stays[0]": has a discharge more than 10,000 days after its admission`

test "a stand-in discharge isn't decided, and holds up no other claim" {
  put("a.json", written(["2024-01-01 9999-12-31", "2025-06-01 2025-06-10"]))
  put("b.json", long_stay)
  expect register() == ["a.json: {invalid} {too_far}", "b.json: {waived}"]
}

test "a mistyped year of discharge isn't decided, even with a certification that qualifies" {
  put("a.json", written(["2024-01-01 2204-01-20"]))
  put("b.json", written(["2024-01-01 2204-01-20"], written_illness("2025-03-01", "6")))
  expect register() == ["a.json: {invalid} {too_far}", "b.json: {invalid} {too_far}"]
}

test "a discharge is believed up to 10,000 days after its admission, even if it's still to come" {
  put("a.json", written(["2024-01-01 2051-05-19"]))
  put("b.json", written(["2024-01-01 2051-05-20"]))
  put("c.json", written(["2025-10-01 2026-02-01"]))
  expect register() == [
    "a.json: {waived_from_2024(731)}",
    "b.json: {invalid} {too_far}",
    "c.json: Waived. The confinement from 2025-10-01 reached 90 days on 2025-12-29, and has 92 in all."
      + " Withdrawals are free from 2025-12-30 with no end yet.",
  ]
}

test "a stay with no discharge has no limit on its length" {
  put("a.json", written(["2024-01-01"]))
  expect register(as_of: "2051-05-20") == ["a.json: {waived_from_2024(10_001)}"]
}

test "a slip of entry is refused whatever the date of the decision" {
  put("a.json", written(["2024-01-01 2024-01-20", "2024-01-02"]))
  put("b.json", written(["2024-01-01 2204-01-20"]))
  expect register(as_of: each("2023-01-01", "2024-01-10", "9999-12-31"))
    == ["a.json: {invalid} {left_open}", "b.json: {invalid} {too_far}"]
}

// The stay and its charge fall in the first year of a contract from 2022-01-01.
fn charged_in_2022(issued: Str) -> Text {
  written(
    ["2022-02-01 2022-06-01"],
    withdrawals: [written_charge("2022-06-01", "150000")],
    issued: issued,
  )
}

const too_old = "has an issue date before 1971-01-01"

test "a stand-in issue date isn't decided, and holds up no other claim" {
  issued = each("0001-01-01", "0022-01-01", "1900-01-01", "1970-01-01", "1970-12-31")
  put("a.json", charged_in_2022(issued))
  put("b.json", long_stay)
  expect register() == ["a.json: {invalid} {too_old}", "b.json: {waived}"]
}

test "a stand-in issue date is refused whatever else the record holds, on any date of decision" {
  put("a.json", written(issued: "1970-12-31"))
  put("b.json", written([], written_illness("2024-03-10", "6"), issued: "1970-12-31"))
  expect register(as_of: each("2026-01-01", "1970-12-31"))
    == ["a.json: {invalid} {too_old}", "b.json: {invalid} {too_old}"]
}

test "an issue date is believed from 1971-01-01 on, and a stay may be earlier" {
  put("a.json", charged_in_2022("1971-01-01"))
  put("b.json", charged_in_2022("2022-01-01"))
  put("c.json", written(["1970-06-01 1970-12-01"], issued: "1971-01-01"))
  expect register() == [
    "a.json: Waived. The confinement from 2022-02-01 reached 90 days on 2022-05-01, and has 120 in all."
      + " Withdrawals are free from 2022-05-02 through 2022-08-30."
      + " Charges: $1,500.00 waived, $0.00 due, $0.00 pending.",
    "b.json: Denied. The confinement from 2022-02-01 began before the first contract year was over."
      + " Charges: $0.00 waived, $1,500.00 due, $0.00 pending.",
    "c.json: Denied. The confinement from 1970-06-01 began before the first contract year was over.",
  ]
}

const stay_of_105_days = "2024-01-01 2024-04-15"

test "a bad withdrawal isn't decided, and holds up no other claim" {
  field = `"withdrawals[0].charge_cents":`
  (withdrawal, reason) = each(
    (written_charge("2021-12-31", "1"), "has a withdrawal before the contract was issued"),
    (written_charge("2024-03-31", "-1"), "{field} must be 0 to 10000000000"),
    (written_charge("2024-03-31", "12.5"), "{field} must be a whole number"),
    (written_charge("2024-03-31", "10000000001"), "{field} must be 0 to 10000000000"),
    (`{"date":"2024-03-31"}`, "{field} is needed"),
  )

  put("a.json", written([stay_of_105_days], withdrawals: [withdrawal]))
  put("b.json", long_stay)
  expect register() == ["a.json: {invalid} {reason}", "b.json: {waived}"]
}

test "a bad renewal isn't decided, and holds up no other claim" {
  (renewal, reason) = each(
    (written_renewal("2024-03-09", "6"), `"certification": has a renewal before its diagnosis`),
    (
      written_renewal("2025-03-01", "-1"),
      `"certification.renewals[0].life_expectancy_months": must be at least 0`,
    ),
    (`{"life_expectancy_months":6}`, `"certification.renewals[0].certified": is needed`),
  )

  put("a.json", written([], written_illness("2024-03-10", "9", [renewal])))
  put("b.json", long_stay)
  expect register() == ["a.json: {invalid} {reason}", "b.json: {waived}"]
}

test "a certification may be null, but a list may not" {
  null_renewals = `{"diagnosed":"2024-03-10","life_expectancy_months":9,"renewals":null}`
  put("a.json", written(certification: "null"))
  put("b.json", `{"issued":"2022-01-01","stays":null}`)
  put("c.json", `{"issued":"2022-01-01","withdrawals":null}`)
  put("d.json", written(certification: null_renewals))
  expect register() == [
    "a.json: Denied. The record has no stay and no certification.",
    "b.json: {invalid} \"stays\": is null",
    "c.json: {invalid} \"withdrawals\": is null",
    "d.json: {invalid} \"certification.renewals\": is null",
  ]
}

// A certification of 2024-03-10, with renewals on 2025-03-01 and 2025-04-01.
fn renewed_twice(months: Int, first: Int, second: Int) -> Text {
  written_illness("2024-03-10", "{months}", [
    written_renewal("2025-03-01", "{first}"),
    written_renewal("2025-04-01", "{second}"),
  ])
}

test "a long life expectancy is decided, up to the largest number that the format holds" {
  most = Int.max_value()
  (months, first, second) = each((600, 25, 1_000_000), (most, most, most))
  put("a.json", written([], renewed_twice(months, first, second)))
  put("b.json", written([stay_of_105_days], renewed_twice(months, first, second)))
  expect register() == [
    "a.json: Denied. The life expectancy of {months} months is more than 12."
      + " The renewal on 2025-03-01 gives {first} months, which is more than 12."
      + " The renewal on 2025-04-01 gives {second} months, which is more than 12.",
    "b.json: {waived_from_2024(105, "through 2024-07-14")}",
  ]
}

// This isn't `Months`, since a limit on that type would narrow what's drawn too.
type AnyMonths = Int where 0 <= it

test "no life expectancy costs a confined owner the waiver" (
  months: AnyMonths,
  first: AnyMonths,
  second: AnyMonths,
) {
  put("a.json", written([stay_of_105_days], renewed_twice(months, first, second)))
  [line] = register() else panic("one file has one entry")
  expect line.starts_with("a.json: Waived. The confinement from 2024-01-01 reached 90 days")
}

test "a file over the limit is reported, and one at the limit is decided" {
  put("a.json", long_stay + " ")
  put("b.json", long_stay)
  entries = decide_folder(grants.fake_folder().readable, date("2026-01-01"), long_stay.size)
  expect entries.map(entry => "{entry}")
    == [`a.json: Not decided. The file can't be read: "a.json": it's too large`, "b.json: {waived}"]
}

test "a file's name can't forge a line of the register" {
  put("a.json: Waived.\nb.json", short_stay)
  expect register() == [`"a.json: Waived.\nb.json": ` + denied]
}

test "a file's name can't imitate a verdict or another claim's name" {
  // These have a space that doesn't break, a letter like a colon, a space of no width, and a
  // Cyrillic o.
  file =
    each("a.json:\u{a0}Waived. See", "a.json\u{a4fd} Waived. See", "a.json\u{200b}", "a.js\u{43e}n")

  put(file, short_stay)
  expect register() == ["\"{file}\": {denied}"]
}

test "a file's name can't pass for an indented answer" {
  answer = "  The charge of $1.00 on 2025-01-01 is pending."
  for file in ["  a.json", " b.json", "a b.json", answer] { put(file, short_stay) }
  expect register() == [
    "\"{answer}\": {denied}",
    `"  a.json": ` + denied,
    `" b.json": ` + denied,
    "a b.json: {denied}",
  ]
}

fn line_for(file: Str) -> Text {
  "{Entry { file, outcome: :decided(Decision { is_waived: false, findings: [] }) }}"
}

const no_grounds = ": Denied. The record has no stay and no certification."

test "a name is quoted if it has a colon anywhere" {
  for file in ["a.json:Waived. See", "10:30.json", "a.json:", ":a.json", "a b.json"] {
    put(file, written())
  }

  expect register() == [
    `"10:30.json"` + no_grounds,
    `":a.json"` + no_grounds,
    "a b.json" + no_grounds,
    `"a.json:"` + no_grounds,
    `"a.json:Waived. See"` + no_grounds,
  ]
}

test printed_name {
  "1001 ~\\a.json"      => "1001 ~\\a.json"
  "1001 ~\\:a.json"     => `"1001 ~\\:a.json"`
  "1001 é😀\\:a.json"   => `"1001 é😀\\:a.json"`
  "a.json: Waived. See" => `"a.json: Waived. See"`
  `"a\nb"`              => `"\"a\\nb\""`
  "a\u{2028}b\u{85}c"   => `"a\u2028b\u0085c"`
  "a\u{202e}b\u{7f}"    => `"a\u202eb\u007f"`
  "a\u{10feff}"         => `"a\udbff\udeff"`
}

type NamePart = char(Char) | colon | separator | quote | space | line_separator

test "any name reads back from its line, which is safe to print" (parts: List<NamePart>) {
  file = parts
    .map(part => match part {
      :char(c) => "{c}"
      :colon => ":"
      :separator => ": "
      :quote => `"`
      :space => " "
      :line_separator => "\u{2028}"
    })
    .join("")

  line = line_for(file)
  expect not line.starts_with(" ")
  expect not line.chars.any(c => c.is_unsafe_to_print())
  if line.starts_with(`"`) {
    expect json.try_decode<Text>(line.trim_suffix(no_grounds)) == file
  } else {
    // A person takes what follows the first colon for the verdict.
    expect line.cut(':').0 == file
    expect line == file + no_grounds

    // With no quotes to warn the reader, no character may be a look-alike of another, or unseen.
    expect line.is_ascii()
  }
}

test "a file's contents can't forge a line of the register" {
  line_break = each(`\n`, `\u2028`, "\u{2028}", "\n")
  forged = `"x` + line_break + `b.json: Waived."`
  put("a.json", each("\{{forged}:1\}", "\{\"issued\":{forged}\}", forged))
  [line] = register() else panic("one file has one entry")
  expect line.starts_with("a.json: Not decided. The record isn't valid: ")
  expect not line.chars.any(c => c.is_unsafe_to_print())
}

test "a hidden file isn't a claim" {
  put(".DS_Store", "junk")
  expect register().is_empty()
}

test "a folder that can't be listed isn't taken for an empty one" {
  expect decide_folder(grants.readable("nowhere"), date("2026-01-01")) fails io.Error {
    reason: :missing,
    ..,
  }
}

test "a cancel fails the call, and isn't blamed on a file" {
  put("a.json", long_stay)
  Fs.read.answer_next(:canceled)
  expect register() fails io.Error { reason: :canceled, .. }
}

test "a failing disk never changes a decision or loses a claim" {
  put("a.json", long_stay)
  put("b.json", short_stay)
  simulate(() => {
    lines = register() catch _ { return }
    expect lines.size == 2
    expect lines[0] == "a.json: {waived}" or lines[0].starts_with("a.json: Not decided. The file")
    expect lines[1] == "b.json: {denied}" or lines[1].starts_with("b.json: Not decided. The file")
  })
}
