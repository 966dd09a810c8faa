# waivers
A deferred annuity charges a fee for an early withdrawal, but many contracts waive it if the owner is in a nursing facility or is terminally ill. This Stet package decides those claims. You hand it a folder of claim records, and for each one it gives a verdict with its reasons, the days on which withdrawals are free, and an answer for each withdrawal.

## Run it
The demo prints the decisions for a folder. From the top of this repository, run it on the sample claims:

    stet build demo/main.stet -o tmp/register
    tmp/register demo/claims --as-of 2027-01-01

It prints this, and exits with 1 because one claim couldn't be decided:

    1001-readmitted.json: Waived. The confinement from 2025-01-01 reached 90 days on 2025-09-19, and has 101 in all. Withdrawals are free from 2025-09-20 through 2025-12-30.
    1002-first-year.json: Denied. The confinement from 2025-07-01 began before the first contract year was over.
    1003-terminal.json: Waived. The illness diagnosed on 2026-10-05 has a life expectancy of 9 months. Withdrawals are free from 2026-10-05 through 2027-10-05.
    1004-still-confined.json: Denied. The confinement from 2026-11-01 has 61 of the 90 days needed.
    1005-typo.json: Not decided. The record isn't valid: "stays[0]": has a discharge before its admission
    1006-withdrawals.json: Waived. The confinement from 2024-01-01 reached 90 days on 2024-03-30, and has 105 in all. Withdrawals are free from 2024-03-31 through 2024-07-14. Charges: $1,250.00 waived, $900.05 due, $200.00 pending.
      The charge of $100.00 on 2024-03-30 is due. The owner hadn't qualified.
      The charge of $1,250.00 on 2024-07-14 is waived for the confinement from 2024-01-01.
      The charge of $800.05 on 2024-07-15 is due. The last free day was 2024-07-14.
      The charge of $200.00 on 2027-02-01 is pending.
    1007-renewed.json: Waived. The illness diagnosed on 2024-03-10 has a life expectancy of 9 months. The renewal on 2025-06-01 gives a life expectancy of 6 months. Withdrawals are free from 2024-03-10 through 2025-03-10, and from 2025-06-01 through 2026-06-01. Charges: $1,500.00 waived, $300.00 due, $0.00 pending.
      The charge of $300.00 on 2025-05-31 is due. The last free day was 2025-03-10.
      The charge of $1,500.00 on 2025-09-01 is waived for the illness diagnosed on 2024-03-10.

**The answers settle the money, and the verdict doesn't.** "Waived" only means that the owner has qualified at some time, which may be long ago. Claim 1006 is waived, but two of its charges are due.

## How a claim is decided
Either of two grounds qualifies the owner, and makes some days free of the charge.

- **A confinement** qualifies if it began after the first contract year and has reached 90 days in a facility. The day of admission counts, and the day of discharge doesn't. A readmission within six months of a discharge continues the same confinement, even one from the first year, but the gap isn't counted. After the ninetieth day, each day in a facility in that confinement is free, and so is each day from one of its discharges through 90 days later.
- **An illness** qualifies if it was diagnosed after the first contract year, and a physician certifies a life expectancy of twelve months or less, at first or in a later renewal. Such a certification makes twelve months free from the diagnosis, and such a renewal makes twelve months free from its own date.

You give the date of the decision, `as_of`. Only the days before it count toward the 90, and an admission, a diagnosis or a renewal after it hasn't happened yet. A charge after it is pending. Any other charge is waived if it falls on a free day, and is otherwise due. NOTES.md has the edge cases.

## Call it from your program
Add the package with `stet add DIR acme/waivers`, where DIR is this folder, and put `may use files.read` below its entry in your package.stet. If you have a `limits` block there, add `may read claims` to it. This program then prints the decisions for your folder `claims`, which is all that the package can read:

```stet
import grants
import time
import acme/waivers

fn main() {
  today = time.date(Clock.now())
  for entry in waivers.decide_folder(grants.readable("claims"), as_of: today) {
    match entry.outcome {
      :decided(decision) => {
        Console.print("{entry}")
        for answer in decision.answers { Console.print("  {answer}") }
      }
      :unreadable(_) | :invalid(_) => Log.line("needs attention: {entry}")
    }
  }
}
```

It takes today's date in UTC, so pass your own business date if that matters.

- `decide_folder(folder, as_of)` returns an `Entry` for each file, in order of name, and passes over names that begin with a dot. A subfolder is unreadable, and so is a file of more than 64 MiB, unless you pass another limit as `max_file_bytes`.
- `decide(record, as_of)` decides a `Record` that you already have. Building one in code that breaks the limits below is a panic.
- An `Entry` has the `file`'s name and its `outcome`. Print the whole entry, since that quotes a name that could mislead, and `file` alone doesn't.
- A `Decision` has `is_waived`, the `findings` that are its reasons, the `free_periods`, the `answers` and their `totals` in cents. decision.stet lists the findings.
- Each `Answer` has a `withdrawal` and its `ruling`, which is `:pending`, `:waived(ground)` or `:due(last_free_day)`. Answers are in order of date and then of charge.

## A claim record
Each claim is one JSON file, and is known by the file's name.

```json
{
  "issued": "2022-06-15",
  "stays": [
    { "admitted": "2025-01-01", "discharged": "2025-03-01" },
    { "admitted": "2025-08-20" }
  ],
  "certification": {
    "diagnosed": "2025-09-02",
    "life_expectancy_months": 9,
    "renewals": [{ "certified": "2026-08-15", "life_expectancy_months": 6 }]
  },
  "withdrawals": [{ "date": "2025-10-15", "charge_cents": 20000 }]
}
```

You may leave out `stays`, `discharged`, `certification`, `renewals` and `withdrawals`, but a list can't be `null`. Lists may be in any order, and stays with discharges may overlap. Two renewals or two withdrawals that look alike count as two.

- The issue date can't be before 1971-01-01, so don't write 1970-01-01 for "unknown". A stay or a diagnosis may be earlier.
- A discharge can't come before its admission, or more than 10,000 days after it, so don't write 9999-12-31 for "unknown".
- Leave out `discharged` while the owner is still there, however long that is. No other stay can then be admitted or discharged on a later day than that stay's admission.
- A life expectancy is in whole months, from 0 to 2^63 - 1, so round a fraction up.
- A renewal can't be dated before the diagnosis.
- A withdrawal can't be dated before the issue. Its charge is a whole number of cents from 0 to 10,000,000,000, written with no point or exponent.

A record that breaks these limits, or has an unknown field, is `:invalid` whatever `as_of` is. It's neither waived nor denied.

## What the package can't catch
- **A wrong date within the limits is believed.** An issue date that's too early can let a first-year claim qualify, and the printed line doesn't show it. A discharge that's missing counts as time in a facility up to `as_of`, and one that's too late counts even past a later admission.
- **One file has to list all of a contract's stays.** Files are decided apart, with no warning. If stays are split between two, a readmission from the first year can be wrongly waived, and an owner with 90 days in all can be wrongly denied.
- **A folder that's in use has to be changed safely.** Don't swap it during a run, by renaming it or by moving a link, or the run can mix two batches and miss claims. To add or replace a claim, write a hidden file such as `.1001.json`, and rename it when it's complete. It may not show until the next run. A file that's overwritten in place can be read as a mix of its two versions, and waive a charge that neither does.
- **JSON has to be decoded strictly.** If you read a `Record` yourself, use `json.decode_strict`, as `decide_folder` does. `json.decode` skips a misspelled `discharged`, and leaves the owner confined.

## What's proved
`stet prove` proves these for every record and every date of decision.

- The verdict is "Waived" exactly when one of the two grounds holds, with days counted, readmissions bridged and the first year measured as described above.
- Each confinement, certification and renewal has one finding, whose dates and numbers are true of the record. Stays that are still in the future share one.
- The free periods have exactly the free days, except that the last has no end while the owner is in a facility, in a confinement that qualifies.
- Each withdrawal has one answer, which follows the rule above and gives the right ground or last free day. Each total is the sum of its answers' charges.
- No charge is waived on a denied claim, or in the contract's first 365 days.
- A decision doesn't depend on the order of a record's lists, or on any other file in the folder.
- Deciding on a later date never changes an answer that was waived or due. Adding a renewal never takes away a free day, or changes the answer for a withdrawal before it.
- A record's dates and numbers are accepted exactly when they're within the limits above. Those limits are checked whenever a record is read or built.
- Every listed file that isn't hidden gets one entry, and is decided if it can be read and is JSON for a valid record. No file is read past the limit or can cause a panic. `decide_folder` fails only if the listing fails or a read is canceled.
- A printed entry has its own verdict, or "Not decided.", right after its name. Unless the line begins with a quotation mark, that's after its first colon.

The proofs assume that Stet's standard library is right about JSON and dates, and that memory doesn't run out. Deciding a file can take about six times its size, and every decision is kept until the folder is done. They don't cover a folder that changes during a run, or whether a `Decision` that you build yourself makes sense.

## What's only tested
`stet test --scripts` checks these on examples.

- The JSON format has the field names, the optional fields, the way of writing a number and the largest number that are given above. The reason for a refusal is true of the record.
- The words after the verdict are right, with the findings that they include, the periods, the answers and the amounts in dollars.
- Neither a file's name nor its contents can pass for a verdict or for another line, though two quoted names may look alike.
- Real folders work, with pipes, links, 20,000 files, a file larger than memory, or a record of 200,000 stays.
- The demo and the program above run as shown.

As a check on the claims themselves, the tests also compare decisions with a model that walks through the calendar a day at a time, and refusals with a model that lists a record's faults.

## Where things are
waivers.stet has all that a caller imports. To follow a claim, start at `decide` in decision.stet. proved.stet has the laws that keep the rules in NOTES.md, and proofs/record.stet says exactly which records are accepted.
