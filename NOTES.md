# Notes

## Open questions about the spec
Each is decided as it says here, until the owner says otherwise.

1. **Does the day of discharge count?** No. The day of admission counts and the day of discharge doesn't, as facilities bill them, so January 1 to April 1, 2025 is exactly 90 days.
2. **How long has an owner who is still in a facility been confined?** The caller gives the date that the decision is made as of. Only the days before that date count, even if the record gives a later discharge. An admission or a diagnosis after that date hasn't happened yet, and is left out.
3. **When does the first year end for a contract issued on February 29?** After February 28. The second year begins on March 1, which is the reading that can't grant a waiver too early.
4. **Can bridging count against the owner?** Yes. A readmission that continues a confinement from the first year is part of that confinement, so it never qualifies, however long it lasts. That holds even if the first-year stay began and ended on the same day.
5. **Does a waiver lapse?** No. The spec gives no deadline for claiming, so a confinement that ended years ago, or an old certification, still qualifies.
6. **Can a claim be spread over several records?** No. One file is one claim, known by the file's name, and has to list all of the owner's stays. Files are never merged.
7. **Can an owner who is still in a facility have a transfer booked?** Not with the current stay left open. That record is refused, even if the booked admission is after the date of the decision. The alternative is to leave the booking out and decide the rest.
8. **Can a claim's file have a name that begins with a dot?** No. It's taken for a hidden file and gets no entry, even if it holds a valid record. The alternative is to list every file, such as `.DS_Store` and half-written ones.

## Rules that must always hold
1. An owner whose confinement began after the first contract year and reached 90 days gets the waiver. So does one who was diagnosed after that year and certified to have twelve months or less. Nobody else does.
2. The days counted are days in a facility. A gap between stays never counts, and no day counts twice.
3. A readmission within six months of a discharge continues the same confinement, and a later one begins a new one.
4. No waiver is granted for a confinement or a diagnosis that begins in the first contract year.
5. A decision is the same whatever order the records are read in, and whatever order a record lists its stays in.
6. A record that can't be understood is reported. It's never waived, denied or dropped, and doesn't hold up the others.
7. No claim is waived or denied while it has a stay with no discharge, and any admission or discharge on a later day than that stay's admission.
8. No claim is waived or denied on a record with a discharge more than 10,000 days after its admission.
9. Whether a record is refused doesn't depend on the order of its stays.

## Other rules
- Six months are calendar months, and include their last day: a discharge on January 15 is bridged through July 15, and one on August 31 through the end of February.
- A stay that begins and ends on the same day adds no days, but it can begin a confinement, and it starts the six months again.
- A confinement or a diagnosis from before the contract was issued is treated like one in the first year.
- Each confinement and the certification gets one reason. The first year is given before too few days or too long a life expectancy. A diagnosis that's still in the future is reported only as that.
- Files are in order of their names' bytes, so `10.json` comes before `9.json`, and `Z.json` before `a.json`.
- When an entry is printed, its file's name is written as a JSON string if it has `: ` in it, begins with `"`, or has anything but printable ASCII, as `"Müller.json"` does. A character that's unsafe to print is escaped.
