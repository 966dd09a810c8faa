# Notes

## Open questions about the spec
None.

## Rules that must always hold
1. **Who qualifies.** A claim is "Waived" exactly when the owner has qualified. One ground is a confinement that began after the first contract year and reached 90 days. The other is an illness that was diagnosed after that year and certified at twelve months or less, at first or in a renewal that isn't after the date of the decision.
2. **The days that count.** Only days in a facility are counted. A gap between stays never counts, and no day counts twice.
3. **Readmissions.** A readmission within six months of a discharge continues the same confinement, and a later one begins a new one.
4. **The first year.** No waiver is granted for a confinement or a diagnosis that begins in the first contract year. No renewal qualifies such a diagnosis, even one that's dated after that year.
5. **Order.** Neither a decision, with its periods, answers and totals, nor whether a record is refused depends on the order that records are read in, or that a record lists its stays, renewals and withdrawals in.
6. **Refused records.** A record that can't be understood is reported. It's never waived, denied or dropped, and doesn't hold up the others.
7. **Dates that can't be believed.** A record is refused if its issue date is before 1971-01-01, or if a discharge is more than 10,000 days after its admission. A stay with no discharge is refused exactly when another stay was admitted or discharged on a later day than its admission, even if that day is after the date of the decision.
8. **Long life expectancies.** A certification or a renewal is never refused for how long a life expectancy it gives, so long as the format can hold the number.
9. **Free days.** A charge is waived exactly when its withdrawal isn't after the date of the decision and falls on a free day. Only a confinement or an illness that qualifies makes any day free.
10. **Settled answers.** Only what had happened by a withdrawal's day matters, so deciding on a later date never changes an answer that was waived or due.
11. **Renewals.** A renewal never takes a free day away, and never changes the answer for a withdrawal before its date.
12. **Totals.** Every withdrawal gets exactly one answer, and the three totals add up to the record's charges, to the cent.
13. **Printed names.** A name that's printed without quotes has no colon, so its verdict follows the first colon on the line.

## Other rules
Dates:
- For a contract issued on February 29, the first year ends after February 28, and the second begins on March 1.
- A confinement or a diagnosis from before the contract was issued is treated like one in the first year.
- The six months and the twelve are calendar months, and include their last day. A discharge on January 15 is bridged through July 15, and one on August 31 through the end of February.
- A stay that begins and ends on the same day adds no days, but is otherwise like any other. It can begin a confinement, even in the first year, and its discharge starts both the six months and the 90 free days again.

Free days:
- A bridged gap of more than 90 days has days that aren't free, and the readmission is free at once.
- A renewal that qualifies doesn't fill a gap before it. Its charges are waived for the illness, with the date of the diagnosis.
- A day that's free on both grounds is put down to the confinement.
- Free periods come earliest first, and those that overlap or touch are joined. The last may end after the date of the decision.
- The last period has no end yet exactly when the owner is in a facility on the date of the decision, in a confinement that qualifies, even if a later discharge is on record. An owner who is discharged on that date isn't.
- A free period that would run past 9999-12-31, where the calendar stops, is given as ending on that day.

Reasons:
- Each confinement gets one finding, earliest first. Then come one for any stays that are still in the future, one for the certification, and one for each renewal, in order of date and then of months.
- The first year is given as the reason before too few days or too long a life expectancy. A diagnosis or a renewal that's still in the future is reported only as that.
- A record that breaks several rules is refused with one reason. Which one can depend on the order of its stays, renewals and withdrawals.

Files:
- Names are in order of their bytes, so `10.json` comes before `9.json`, and `Z.json` before `a.json`.
- When an entry is printed, its file's name is written as a JSON string if it has a colon anywhere in it, begins with `"` or a space, or has anything but printable ASCII, as `"Müller.json"` does. A character that's unsafe to print is escaped.
