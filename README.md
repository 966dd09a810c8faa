# waivers
A Stet package that decides whether a deferred annuity's surrender charge is waived. Hand it a folder of claim records, and it gives each claim's decision, with the reasons, the qualifying dates, the days on which withdrawals are free, and an answer for each withdrawal. Either of two grounds is enough to qualify:

- **Nursing confinement** that began after the first contract year and has reached 90 days. A readmission within six months of a discharge continues the same confinement, but the gap isn't counted. The day of admission counts, and the day of discharge doesn't.
- **Terminal illness** that was diagnosed after the first contract year, with a certified life expectancy of twelve months or less. That may come from the certification, or from a physician's later renewal of it. No renewal qualifies a diagnosis from the first year.

**It's the answers that settle the money, and not the verdict.** "Waived" only means that the owner has qualified at some time, which may be long ago. A charge is waived only if its withdrawal falls on a free day:

- A confinement that qualifies makes days free from the day after its ninetieth. From then on, a day is free if the owner is in a facility in that confinement, or it's at most 90 days after one of its discharges. So a long bridged gap has days that aren't free, and the readmission is free at once.
- A certification that qualifies makes days free from its diagnosis through twelve calendar months later.
- A renewal that qualifies makes days free from its own date through twelve calendar months later. A late one doesn't fill the gap before it, and one that's after the date of the decision doesn't count yet.

NOTES.md says how the edge cases are decided.

## Using it
Add the package with `stet add DIR acme/waivers`, and put `may use files.read` below its entry in your package.stet. If you have a `limits` block there, list the folder in it, as in `may read claims`. The package can only read the folder that you hand it.

```stet
import grants
import time
import acme/waivers

fn main() {
  today = time.date(Clock.now())
  for entry in waivers.decide_folder(grants.readable("claims"), as_of: today) {
    match entry.outcome {
      :decided(decision) => {
        Console.print("{entry}")
        for answer in decision.answers { Console.print("  {answer}") }
      }
      :unreadable(_) | :invalid(_) => Log.line("needs attention: {entry}")
    }
  }
}
```

The package doesn't notice if the folder changes during a run, so:

- **Don't swap the folder during a run,** whether by renaming it or by pointing a link at another. The register can then mix the two batches, and leave out the claims that are only in the new one.
- **To add or replace a claim, write a hidden file and rename it.** Write `.1001.json` in the same folder, and when it's complete, rename it to `1001.json`. A file that's overwritten in place can be read as a mix of its two versions, and waive a charge that neither does. A claim that's added or replaced during a run may not show until the next one.

| Name | What it is |
|-|-|
| `decide_folder(folder, as_of)` | Returns an `Entry` for each file, in order of name. Hidden files, whose names begin with a dot, are passed over, and a subfolder is reported as unreadable. So is a file of more than 64 MiB, unless you pass another limit as `max_file_bytes`. It fails only if the folder can't be listed or the task is canceled. |
| `decide(record, as_of)` | Decides a `Record` that you already have. Building one in code that breaks the rules below is a panic. To read one from JSON yourself, use `json.decode_strict`, since `json.decode` skips a misspelled `discharged` and leaves the owner confined. |
| `Entry` | The `file`'s name and its `outcome`. Print the whole entry, which quotes a misleading name, such as any with a colon. `file` is the name as it stands, line breaks and all. |
| `Decision` | `is_waived`, the `findings`, the `free_periods`, the `answers` and the `totals`. It prints on one line, as a verdict with its reasons, then any periods, and then the totals if there are withdrawals. |
| `Finding` | Why one confinement, certification or renewal does or doesn't qualify, such as `:confinement_qualifies(began, ninetieth_day, days)`. decision.stet lists the cases. |
| `FreePeriod` | The days `from` one date `through` another, both included. Periods come earliest first, and those that overlap or touch are joined. The last may end after `as_of`. Its `through` is none if the owner is still in a facility on `as_of`, in a confinement that qualifies, even if a later discharge is on record. |
| `Answer` | A `withdrawal` and its `ruling`. Answers are in order of date and then of charge, and each can be printed by itself. |
| `Ruling` | `:pending` if the withdrawal is after `as_of`, `:waived(ground)` if it's on a free day, and otherwise `:due(last_free_day)`, where that's none if the owner hadn't qualified by then. |
| `Ground` | `:confinement(began)` or `:illness(diagnosed)`. It's the confinement if both apply. A day that a renewal frees has the date of the diagnosis too. |
| `Totals` | `waived_cents`, `due_cents` and `pending_cents`. Each is an exact `i128`. |

`as_of` is the date of the decision. Only the days before it count toward the 90, so an owner who is still in a facility can be denied today and qualify next month. A withdrawal on that date is answered, and a later one is pending. The example takes today's date in UTC, which on an American evening is already tomorrow, so pass your own business date if that matters.

## A claim record
Each claim is one JSON file, and is known by the file's name.

**One file has to list all of a contract's stays.** Files are never merged, and nothing ties one to an owner, so stays that are split over two files are decided apart, with no warning. A readmission that continues a confinement from the first year then looks like a new one, and can be waived, with its charges, when it should be denied. An owner can also be wrongly denied, since days in different files are never added up to 90.

```json
{
  "issued": "2022-06-15",
  "stays": [
    { "admitted": "2025-01-01", "discharged": "2025-03-01" },
    { "admitted": "2025-08-20" }
  ],
  "certification": {
    "diagnosed": "2025-09-02",
    "life_expectancy_months": 9,
    "renewals": [{ "certified": "2026-08-15", "life_expectancy_months": 6 }]
  },
  "withdrawals": [{ "date": "2025-10-15", "charge_cents": 20000 }]
}
```

`stays`, `certification`, `renewals` and `withdrawals` are optional. Stays, renewals and withdrawals may come in any order, and stays with discharges may overlap.

- The issue date can't be before 1971-01-01, so don't write 0001-01-01, 1900-01-01 or 1970-01-01 for "unknown". A wrong date within that limit is still believed, and the printed line doesn't show it. One that's too early can let a first-year claim qualify. The limit is on the issue date alone, so a stay or a diagnosis may be earlier.
- Leave out `discharged` while the owner is still there. Then no other stay can be admitted or discharged on a later day than that stay's admission. A transfer on the day of a discharge is fine, but one whose dates overlap is refused until it has its discharge, since it looks like one stay entered twice.
- A discharge can't come before its admission, or more than 10,000 days (about 27 years) after it, so don't write 9999-12-31 for "unknown". A wrong date within that limit is still believed, even if it's after `as_of`. A stay with no discharge has no limit on its length.
- The life expectancy is in whole months, so round a fraction up. It can be as long as the format holds, which is 2^63 - 1 months.
- A renewal needs both fields, and its date can't be before the diagnosis. Two that look alike are two renewals.
- A withdrawal needs both fields. Its date can't be before the contract was issued, and its charge is a whole number of cents from 0 to 10,000,000,000, written with no point or exponent. Two that look alike are two withdrawals.

A record that breaks these rules, or has an unknown field, is `:invalid`, whatever `as_of` is and whatever else it holds. It's neither waived nor denied.

## The demo
    stet build demo/main.stet -o tmp/register
    tmp/register demo/claims --as-of 2027-01-01

It prints this, and exits with 1 because one claim couldn't be decided:

    1001-readmitted.json: Waived. The confinement from 2025-01-01 reached 90 days on 2025-09-19, and has 101 in all. Withdrawals are free from 2025-09-20 through 2025-12-30.
    1002-first-year.json: Denied. The confinement from 2025-07-01 began before the first contract year was over.
    1003-terminal.json: Waived. The illness diagnosed on 2026-10-05 has a life expectancy of 9 months. Withdrawals are free from 2026-10-05 through 2027-10-05.
    1004-still-confined.json: Denied. The confinement from 2026-11-01 has 61 of the 90 days needed.
    1005-typo.json: Not decided. The record isn't valid: "stays[0]": has a discharge before its admission
    1006-withdrawals.json: Waived. The confinement from 2024-01-01 reached 90 days on 2024-03-30, and has 105 in all. Withdrawals are free from 2024-03-31 through 2024-07-14. Charges: $1,250.00 waived, $900.05 due, $200.00 pending.
      The charge of $100.00 on 2024-03-30 is due. The owner hadn't qualified.
      The charge of $1,250.00 on 2024-07-14 is waived for the confinement from 2024-01-01.
      The charge of $800.05 on 2024-07-15 is due. The last free day was 2024-07-14.
      The charge of $200.00 on 2027-02-01 is pending.
    1007-renewed.json: Waived. The illness diagnosed on 2024-03-10 has a life expectancy of 9 months. The renewal on 2025-06-01 gives a life expectancy of 6 months. Withdrawals are free from 2024-03-10 through 2025-03-10, and from 2025-06-01 through 2026-06-01. Charges: $1,500.00 waived, $300.00 due, $0.00 pending.
      The charge of $300.00 on 2025-05-31 is due. The last free day was 2025-03-10.
      The charge of $1,500.00 on 2025-09-01 is waived for the illness diagnosed on 2024-03-10.

## What's proved
The decision:
- A claim's verdict is "Waived" exactly when one of the two grounds holds.
- A confinement's days are exactly the days in a facility, each counted once, and never a gap.
- A readmission continues a confinement exactly when it's within six calendar months of a discharge.
- A confinement or a diagnosis qualifies only if it began on or after the contract's first anniversary.
- A waiver for confinement takes 90 different days in a facility, all before `as_of`, and none in the contract's first 365 days.
- A decision, with its findings, periods, answers and totals, is the same however a record's stays are ordered or repeated, and however its renewals and its withdrawals are ordered.

The money:
- A charge is pending exactly when its withdrawal is after `as_of`. Otherwise it's waived exactly when it's on a free day. Its ground, or its last free day, is the right one.
- Each withdrawal has exactly one answer, in order of date and then of charge. Each total is the sum of its answers' charges, and the three add up to the record's charges.
- Deciding the same record on a later date never changes an answer that was waived or due.
- Adding renewals to a record never takes a day out of its free periods, and never changes the answer for a withdrawal that's dated before every new renewal.
- The periods are in order, no two overlap or touch, and they have exactly the free days.
- The last period has no end exactly when the owner is in a facility on `as_of` and a confinement makes that day free. It then includes every later day.
- A waived claim has a free period. A denied one has none, and has no charge waived.
- No charge is waived in the contract's first 365 days, or for a diagnosis from those days, however it's renewed.
- A charge that's waived for confinement falls in a stay, or at most 90 days after a discharge. One that's waived for illness falls at most 366 days after a diagnosis or a renewal that gave twelve months or less.
- No charge is due in the 365 days from a diagnosis whose certification qualifies.
- No charge is due in the 365 days from a renewal of twelve months or less, if the diagnosis came at least 366 days after the contract's issue.
- Once a stay has had 90 days, no charge is due for the rest of it or in the 90 days after its discharge, if every admission came at least 366 days after the contract's issue.

Its reasons:
- Each confinement has exactly one finding, earliest first. Then there's one for the stays after `as_of`, if there are any, then one for the certification, if there is one, and then one for each renewal, in order of date and then of months. Their dates, months and day counts are true of the record.
- A confinement or a diagnosis from the first year is reported as too early, and never as too short or for its life expectancy. One that's after `as_of` is reported as still in the future.
- A renewal that's after `as_of` is reported as still in the future. Otherwise, if the diagnosis is from the first year, that's the reason given for the renewal, and never its life expectancy.
- A printed decision begins with "Waived." if `is_waived`, and otherwise with "Denied." A printed entry has that word right after its name, or "Not decided." if it has no decision.
- A printed entry either begins with a quotation mark, or begins with its file's name as it stands, which then has no colon. So without quotes, the verdict follows the first colon on the line.

Records and folders:
- A record is refused for its issue date exactly when that's before 1971-01-01, so no claim on such a contract is waived or denied.
- A stay with no discharge is refused exactly when another was admitted or discharged on a later day than its admission. So a missing discharge never makes the gap before a later admission count, or keeps the owner confined through a discharge that's on record.
- A discharge is refused exactly when it's before its admission, or more than 10,000 days after it.
- A withdrawal with a date and a whole number for its charge is refused exactly when it's before the contract's issue, or its charge is outside 0 to 10,000,000,000.
- A certification or a renewal is never refused for how long a life expectancy it gives, so long as the format can hold the number.
- A renewal with a date and such a number of months is refused exactly when it's before the diagnosis, or its months are below 0. Renewals are never refused for their order or for being repeated.
- Whether a record is refused doesn't depend on the order of its stays.
- Every listed file that isn't hidden gets one entry, in order of name.
- A file that can be read, and is JSON for a valid record, is decided. It's `:invalid` only if it isn't such JSON, and `:unreadable` only if reading it failed, as it does for a file over the limit.
- No file is read past `max_file_bytes`.
- A file's decision is worked out from its own contents and `as_of` alone, so the order of reading can't change it.
- `decide_folder` fails only if the listing fails or a read is canceled. Nothing in a file can make it panic, and deciding a record always ends.

## Where the proofs stop
- They assume the claims of Stet's standard library, which says what a JSON text means and how dates are numbered.
- They take a valid record's dates at their word. An issue date that's too early, though not before 1971-01-01, can let a first-year claim qualify. A stay that's left open by mistake, with no later admission or discharge, counts as time in a facility up to `as_of`. One with a wrong discharge within the 10,000 days counts up to that discharge or `as_of`, even past a later admission.
- They start from what the listing and the reads return, so they don't cover a file or a folder that changes meanwhile.
- They assume that memory doesn't run out. A file within the limit is read whole, and deciding it can take about six times its size. Every decision is kept until the whole folder is done.
- A `Decision` or an `Entry` that you build yourself is printed as it stands. Nothing checks its verdict against its findings, or its totals against its answers.

## What's checked at run time
- A record's own rules, which are listed under "A claim record", are checked whenever one is read or built. Unknown fields are refused only by `decide_folder` and `json.decode_strict`. Nothing checks that a file lists all of its contract's stays.

## What's only tested
- The JSON format's field names, which of them are optional, the largest number that it holds, and the wording of a refusal.
- That the reason for refusing a record's issue date, stays, renewals or withdrawals is true of them.
- The wording after the verdict, and which findings it includes. That goes for how periods, answers and totals are printed too, with their amounts in dollars.
- The rest of how a file's name is printed, and that neither a name nor a file's contents can pass for a verdict or for another line, an indented answer included. A name that could mislead, such as one that begins with a space, is put in quotes, though two quoted names may still look alike.
- Real folders, with pipes, links, 20,000 files, a file larger than memory, a record of 200,000 stays, one of 100,000 renewals, or one of 100,000 stays and 100,000 withdrawals. By hand, that last takes about 0.1 s.
- The demo, and the example above.

As a check on the claims themselves, whole decisions are also compared with a model that walks through the calendar a day at a time, and refusals with one that looks at the issue date, each pair of stays, each renewal and each withdrawal.
