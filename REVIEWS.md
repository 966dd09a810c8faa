# Reviews

## 2027-01-07, of commit 5ca2642
No bug was found.

### What was tried
- **A separate model.** 30,000 random records on six decision dates were compared with a day-by-day model of the rules, written in Python. Dates were drawn on and beside anniversaries, February 29, month ends, and the ends of the 90 days, the six months and the twelve. Every printed decision and answer matched, and the same records were refused.
- **Odd records.** Repeated, misspelled, misplaced and null fields, odd numbers and dates, the years 0 and 9999, a file cut short, two records in one file, one inside another, deep nesting, UTF-16, and text that imitates a verdict. Each was decided rightly or refused with a true reason.
- **Odd folders.** Names with spaces, line breaks, quotes and bytes that aren't UTF-8, a pipe, subfolders, and links that dangle, loop or lead outside. None held up another claim or passed for another line.
- **The largest files.** 64 MiB of stays, renewals or withdrawals, shuffled or all alike, took at most 1.3 s and 376 MiB. One byte more is reported as too large.
- **A caller.** A new project added the package, built a record in code, wrote and read it as JSON, and set `max_file_bytes` at and below a file's size.

### For the owner to decide
These follow README.md and NOTES.md, but could cost someone money. Each contract was issued on 2022-01-01 unless it says otherwise, and each decision is as of 2026-01-01.

1. **A renewal can't help a first-year diagnosis.** Diagnosed on 2022-12-31 with 18 months, and renewed on 2025-03-01 with 6: a charge on 2025-09-01 is due. SPEC.md requires that, but the ticket on renewals makes no exception. This is the open question in NOTES.md.
2. **A wrong issue date gets past the first-year rule.** With `issued` as 0001-01-01, which some systems write for "unknown", or as 0022-01-01 for 2022, a stay from 2022-02-01 to 2022-06-01 reads "Waived", and so is a charge on 2022-06-01. The printed line doesn't show the issue date. Should such a date be refused, as a discharge on 9999-12-31 is?
3. **A missing or mistyped discharge is believed.** A lone stay from 2024-01-01 with no discharge is free "with no end yet". So is one whose discharge in 2024 was typed as 2042-01-20, even with a later stay from 2025-06-01 to 2025-06-10 on record. Both waive a charge on 2025-09-01.
4. **A renewal can't correct another.** With renewals of 6 months and of 60 months, both on 2025-03-01, a charge on 2025-09-01 is waived, and the printed line doesn't mention the 60 months.
5. **A first-year visit can cost the owner a long confinement.** After a stay that began and ended on 2022-12-31, an owner who has been in a facility since 2023-06-30 is denied.
6. **Visits of no days keep making days free.** After a stay from 2024-01-01 to 2024-04-15, same-day visits on 2024-10-15, 2025-04-15 and 2025-09-01 each free that day and the next 90.
7. **Every visible file is a claim, and no hidden one is.** An editor's backup, `1.json~`, from before a renewal was added gives a charge as due, while `1.json` waives it. A valid record in `.hidden.json` gets no entry and no warning.

### What's called proved
Each statement in README.md was read against its claims. One said too much: that renewals with any whole months of 0 or more are refused only for being before the diagnosis. In a scratch copy, making `Renewal` refuse more than 24 months left `stet prove` and all 113 tests passing. The program as committed has no such limit.

README.md also gave the memory for one file only. Every decision is kept until the folder is done, so eight files of 64 MiB took 950 MiB, where one took 212 MiB.
