# Notes

## Open questions about the spec
None.

## Rules that must always hold
1. An owner whose confinement began after the first contract year and reached 90 days has qualified, and the claim's verdict is "Waived". So has one who was diagnosed after that year and certified to have twelve months or less, at first or in a renewal that isn't after the date of the decision. Nobody else has.
2. The days counted are days in a facility. A gap between stays never counts, and no day counts twice.
3. A readmission within six months of a discharge continues the same confinement, and a later one begins a new one.
4. No waiver is granted for a confinement or a diagnosis that begins in the first contract year. No renewal qualifies such a diagnosis, even one that's dated after that year.
5. A decision is the same whatever order the records are read in, and whatever order a record lists its stays, its renewals and its withdrawals in. That includes its periods, answers and totals.
6. A record that can't be understood is reported. It's never waived, denied or dropped, and doesn't hold up the others.
7. No claim is waived or denied while it has a stay with no discharge, and any admission or discharge on a later day than that stay's admission.
8. No claim is waived or denied on a record with a discharge more than 10,000 days after its admission.
9. Whether a record is refused doesn't depend on the order of its stays.
10. A charge is waived exactly when its withdrawal isn't after the date of the decision and falls on a free day. Only a confinement or an illness that qualifies makes any day free.
11. Only what had happened by a withdrawal's day matters, so deciding on a later date never changes an answer that was waived or due.
12. Every withdrawal gets exactly one answer, and the three totals add up to the record's charges, to the cent.
13. A renewal never takes a free day away, and never changes the answer for a withdrawal before its date.
14. No claim is waived or denied on a contract whose issue date is before 1971-01-01.
15. A name that's printed without quotes has no colon, so its verdict follows the first colon on the line.
16. A certification or a renewal is never refused for how long a life expectancy it gives, so long as the format can hold the number.

## Other rules
- The day of admission counts and the day of discharge doesn't, as facilities bill them, so January 1 to April 1, 2025 is exactly 90 days.
- The caller gives the date that the decision is made as of. Only the days before that date count toward the 90, even if the record gives a later discharge. An admission, a diagnosis or a renewal after that date hasn't happened yet, and is left out.
- For a contract issued on February 29, the first year ends after February 28, and the second begins on March 1.
- Bridging can count against the owner. A readmission that continues a confinement from the first year is part of that confinement, so it never qualifies, however long it lasts. That holds even if the first-year stay began and ended on the same day.
- The verdict doesn't lapse, but the free days do. A confinement that ended years ago, or an old certification, still reads "Waived".
- A confinement that qualifies makes days free from the day after its ninetieth: each day in a facility in that confinement, and each day from one of its discharges through 90 days later. A stay of no days has a discharge like any other.
- A certification that qualifies makes days free from its diagnosis through twelve calendar months later, counted as the six months are, whatever the life expectancy.
- A renewal that qualifies does the same from its own date, even if the certification gave more than twelve months. It doesn't fill a gap before it, and its charges are waived for the illness, with the date of the diagnosis. Any other renewal makes no day free.
- A renewal that's dated before the diagnosis makes its record invalid. One on the same day is valid, and two that look alike are two renewals.
- Free periods that overlap or touch are joined. The last has no end yet exactly when the owner is in a facility on the date of the decision, in a confinement that qualifies. An owner who is discharged on that date isn't.
- A free period that would run past 9999-12-31, where the calendar stops, is given as ending on that day.
- Answers are in order of date and then of charge. A day that's free on both grounds is put down to the confinement.
- A withdrawal with a charge that isn't a whole number of cents from 0 to 10,000,000,000, or a date before the contract's issue, makes its record invalid. Two that look alike are two withdrawals.
- Six months are calendar months, and include their last day: a discharge on January 15 is bridged through July 15, and one on August 31 through the end of February.
- A stay that begins and ends on the same day adds no days, but it can begin a confinement, and it starts the six months again.
- A confinement or a diagnosis from before the contract was issued is treated like one in the first year.
- Each confinement, the certification and each renewal gets one reason. The renewals come last, in order of date and then of months. The first year is given before too few days or too long a life expectancy. A diagnosis or a renewal that's still in the future is reported only as that.
- A stay with no discharge is refused exactly when another stay was admitted or discharged on a later day than its admission. So an owner who is still in a facility can't have a transfer booked with the current stay left open, even if the booked admission is after the date of the decision.
- A discharge up to 10,000 days after its admission is believed, even if it's after the date of the decision or a later admission follows it. A stay with no discharge has no limit on its length.
- A record that breaks several rules is refused with one reason. Which one can depend on the order of its stays, renewals and withdrawals.
- A file whose name begins with a dot is taken for a hidden file and gets no entry, even if it holds a valid record.
- Files are in order of their names' bytes, so `10.json` comes before `9.json`, and `Z.json` before `a.json`.
- When an entry is printed, its file's name is written as a JSON string if it has a colon anywhere in it, begins with `"` or a space, or has anything but printable ASCII, as `"Müller.json"` does. A character that's unsafe to print is escaped.
