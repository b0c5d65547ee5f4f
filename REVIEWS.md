# Reviews

## 2027-01-08, at 65b6c69
Two bugs, both in fixed hours. Every case below was run, with demo/rules.json and an `as_of` of
2026-12-31.

### Bugs
In both, contract A runs from 2026-12-07 to 2026-12-12 and says `"fixed_hours": false`. One answer,
about 2026-12-11, says yes to supervision and personal service, and no to equipment.

**1. Overnight overtime counts as freedom, if its log is cut at midnight.**
- **Input.** Logs of 08:00 to 17:00 on each of 7 to 11 December. On two nights there's overtime from
  22:00 to 05:00, logged as 22:00 to 00:00 on the 7th and 9th, and 00:00 to 05:00 on the 8th and 10th.
- **Right answer.** Fixed hours is employment and contradicts A, and the band is employee. Work began
  at 08:00 every day, and rule 7 in NOTES.md says that overtime isn't freedom, whenever a day ends.
  The program gives that answer without the overtime, and with each night as one log of 22:00 to 05:00.
- **It gave** "independence, 3 of 5 days started at about the same time", no contradiction, and
  "BORDERLINE for now, but contractor if no unknown factor holds". Overtime until 04:00 gives
  employee, and until 04:01 gives this. A year of such weeks gives independence, 153 of 255.
- The owner has kept the 20-hour limit on a working day, which this input exceeds. But rule 7 must
  always hold, and the same hours get two different bands.

**2. Free evenings count as fixed hours, if their logs are cut at midnight.**
- **Input.** On 7 to 11 December, work starts at 15:00, 22:00, 17:00, 20:30 and 19:00, and ends at
  01:00. Each evening is logged until 00:00, and then from 00:00 to 01:00 on the next date.
- **Right answer.** Fixed hours is independence, 1 of 5 days, with no contradiction, and the band is
  borderline for now. No two starts are within an hour of each other, and README.md says that hours
  are judged by their starts alone. The program gives that answer with each evening as one log.
- **It gave** "employment, 5 of 6 days started at about the same time", "no in A, but yes in practice"
  and EMPLOYEE.
- NOTES.md has free hours judged again by date, for the sake of split shifts. There's no split shift
  here, since each evening's work has no pause in it.

### For the owner to decide
These do what README.md or NOTES.md says, but could hurt a user.
1. **An invoice that closes a break can hide a warning.** A runs from 2026-02-01 to 2026-12-31, an
   invoice from 2026-12-15 to 2027-01-15, and B from 2027-02-05 to 2027-12-31. There's no warning,
   though the ticket's sum reaches 365 days. NOTES.md's reason is that B is another engagement, but
   with the same records, the report of 2027-02-20 has one engagement, with continuity.
2. **A warning can be late.** A runs from 2026-01-05 to 2026-12-31, with that invoice, and B from
   2027-01-10. The warning says 2027-01-13, but the report of 2027-01-04 already shows continuity.
3. **A long contract after a break brings no warning** (the open question in NOTES.md). After that A,
   with no invoice, a contract until the end of 2028 brings one from 2027-01-30, but not from the 31st.
4. **Other income that's listed twice counts twice,** and nothing says so. Against 300,000,000 dong for
   2026, other income of 60,000,000 gives dependence (83%). Listed twice, it gives independence (71%).
5. **Five logs can clear a year,** since days with no log don't count against coverage. A contract for
   2026 with only five logs, at different starts in one week of March, shows free hours.
6. **A rota looks free.** A year of alternate weeks from 06:00 and 14:00 gives independence, 130 of 255.

The owner has already settled these three, which I also saw: a 0-dong invoice can turn dependence
(90%) into independence (47%); `--drift` leaves out someone whose hours have become fixed, if they were
already "employee for now"; and a stretch that shows independence doesn't outrank a contract's
admission where the whole shows nothing.

### Also tried, with no bug found
- 8,000 random freelancers, under four gaps, with and without a stretch. Each warning matched a count
  made a day at a time, the report and `--drift` agreed with the JSON, and shuffling the records or
  repeating the logs changed no band or factor.
- Misspelled and repeated names in the JSON, nulls, odd dates, times and amounts, the years 0 and
  9999, the largest thresholds, Vietnamese ids, and names that imitate a line of the report.
- Files that were cut short, empty, doubled, swapped, linked or piped, the JSON fed back in, and a
  full disk. The demos print what README.md says, and its library example runs in another project.
- Five years of daily invoices and other income for 1,000 freelancers (159 MB) took 7 to 11 s.
