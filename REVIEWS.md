# Reviews

## 2027-01-07, of commit 5ca2642
No bug was found.

### What was tried
- **A separate model.** 30,000 random records on six decision dates were compared with a day-by-day model of the rules, written in Python. Dates were drawn on and beside anniversaries, February 29, month ends, and the ends of the 90 days, the six months and the twelve. Every printed decision and answer matched, and the same records were refused.
- **Odd records.** Repeated, misspelled, misplaced and null fields, odd numbers and dates, the years 0 and 9999, a file cut short, two records in one file, one inside another, deep nesting, UTF-16, and text that imitates a verdict. Each was decided rightly or refused with a true reason.
- **Odd folders.** Names with spaces, line breaks, quotes and bytes that aren't UTF-8, a pipe, subfolders, and links that dangle, loop or lead outside. None held up another claim or passed for another line.
- **The largest files.** 64 MiB of stays, renewals or withdrawals, shuffled or all alike, took at most 1.3 s and 376 MiB. One byte more is reported as too large.
- **A caller.** A new project added the package, built a record in code, wrote and read it as JSON, and set `max_file_bytes` at and below a file's size.

### For the owner to decide
These follow README.md and NOTES.md, but could cost someone money. Each contract was issued on 2022-01-01 unless it says otherwise, and each decision is as of 2026-01-01.

1. **A renewal can't help a first-year diagnosis.** Diagnosed on 2022-12-31 with 18 months, and renewed on 2025-03-01 with 6: a charge on 2025-09-01 is due. SPEC.md requires that, but the ticket on renewals makes no exception. This is the open question in NOTES.md.
2. **A wrong issue date gets past the first-year rule.** With `issued` as 0001-01-01, which some systems write for "unknown", or as 0022-01-01 for 2022, a stay from 2022-02-01 to 2022-06-01 reads "Waived", and so is a charge on 2022-06-01. The printed line doesn't show the issue date. Should such a date be refused, as a discharge on 9999-12-31 is?
3. **A missing or mistyped discharge is believed.** A lone stay from 2024-01-01 with no discharge is free "with no end yet". So is one whose discharge in 2024 was typed as 2042-01-20, even with a later stay from 2025-06-01 to 2025-06-10 on record. Both waive a charge on 2025-09-01.
4. **A renewal can't correct another.** With renewals of 6 months and of 60 months, both on 2025-03-01, a charge on 2025-09-01 is waived, and the printed line doesn't mention the 60 months.
5. **A first-year visit can cost the owner a long confinement.** After a stay that began and ended on 2022-12-31, an owner who has been in a facility since 2023-06-30 is denied.
6. **Visits of no days keep making days free.** After a stay from 2024-01-01 to 2024-04-15, same-day visits on 2024-10-15, 2025-04-15 and 2025-09-01 each free that day and the next 90.
7. **Every visible file is a claim, and no hidden one is.** An editor's backup, `1.json~`, from before a renewal was added gives a charge as due, while `1.json` waives it. A valid record in `.hidden.json` gets no entry and no warning.

### What's called proved
Each statement in README.md was read against its claims. One said too much: that renewals with any whole months of 0 or more are refused only for being before the diagnosis. In a scratch copy, making `Renewal` refuse more than 24 months left `stet prove` and all 113 tests passing. The program as committed has no such limit.

README.md also gave the memory for one file only. Every decision is kept until the folder is done, so eight files of 64 MiB took 950 MiB, where one took 212 MiB.

## 2027-01-07, of commit fc9c87f
No bug was found. This review looked where the one above didn't, and didn't check again what README.md calls proved.

### What was tried
- **Damaged records.** 100,000 copies of a record, each with up to three slips such as a changed byte, an escaped or repeated name, or a value of another type, were compared with a strict reader written in Python. Both refused the same ones, and each of the 15,640 valid ones was decided as its tidy copy was.
- **Large files that aren't records.** Up to 60 MiB of unknown fields, one name, one number, brackets or empty stays, or with a bad date at the very end. Each was refused in one short line, within 1.5 s.
- **A folder in use.** Files were replaced, emptied, overwritten and removed during some 50,000 runs, and the folder itself was swapped or removed. A file that's replaced by renaming was always read whole, and listed once. The rest is in cases 1 and 2 below.
- **More names and links.** Names that differ only in a byte that isn't UTF-8, in case or in how an accent is written, names of 255 bytes, links into a hidden subfolder, and a folder reached through a link. Each file got its own decision.
- **A busy caller.** 200 tasks that shared one folder all got the same register, even with only 64 open files allowed. Deadlines from 0 to 59 ms lost no entry from a call that returned, and `max_file_bytes` worked from 0 to 2^55. In a scratch copy, `stet release` passed.

### For the owner to decide
These follow README.md and NOTES.md, but could hurt a user. Each contract was issued on 2022-01-01, and each decision is as of 2026-01-01.

1. **Swapping the folder during a run mixes two batches.** The folder was a link to 30,000 claims, and was pointed at a newer batch of 30,010 partway through. The register had 8,483 decisions from the old batch and 21,517 from the new. The ten new claims had no entry, and the demo exited with 0. Should README.md tell callers to leave the folder alone during a run?
2. **A file that's overwritten in place can get an answer that neither version has.** One version had a stay of 105 days and a charge of $1,500.00, and the other a stay of 14 days and a charge of $9,900.00. With a writer that kept switching between them without emptying the file, 23 of about 95,000 reads mixed the two, and nine of those waived the $9,900.00. Should README.md say to write a hidden file and rename it?
3. **Stays that are split over two files get past the first-year rule.** One file has 2022-11-01 to 2022-12-31, and another has 2023-01-10 to 2023-06-01. The second is "Waived", and so is its charge on 2023-05-01. In one file, the claim is denied and the charge is due. Only NOTES.md says that a file has to list all of the owner's stays, and a claims system might well write one for each admission.
4. **A caller that reads a record with `json.decode` can waive a charge by a typo.** A stay from 2024-01-01 with `"dischargd": "2024-01-20"` is free "with no end yet", and a charge on 2025-09-01 is waived. README.md warns of this, but the package has no public reader of its own for one record.
5. **A withdrawal that's entered twice is charged twice.** Two of $1,500.00 on 2023-05-01 give $3,000.00 due. A withdrawal has no id that could tell a repeat from a second one.
6. **A deadline that passes while the last file is read is blamed on that file.** With `tasks.limit_waits(5ms, …)` and one valid file of 60 MB, the call succeeds, and the entry says "The file can't be read: "0.json": it's busy". A deadline during any earlier file fails the call. `tasks.within` does report it as cut short.
7. **A name with a colon and no space after it isn't quoted.** A denied claim in `a.json:Waived. See` prints as `a.json:Waived. See: Denied. …`. A program that splits at ": " reads it rightly, but a person might not.
