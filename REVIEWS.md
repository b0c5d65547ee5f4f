# Reviews

## 2027-01-08, at 65b6c69
Two bugs, both in fixed hours. Every case below was run, with demo/rules.json and an `as_of` of
2026-12-31.

### Bugs
In both, contract A runs from 2026-12-07 to 2026-12-12 and says `"fixed_hours": false`. One answer,
about 2026-12-11, says yes to supervision and personal service, and no to equipment.

**1. Overnight overtime counts as freedom, if its log is cut at midnight.**
- **Input.** Logs of 08:00 to 17:00 on each of 7 to 11 December. On two nights there's overtime from
  22:00 to 05:00, logged as 22:00 to 00:00 on the 7th and 9th, and 00:00 to 05:00 on the 8th and 10th.
- **Right answer.** Fixed hours is employment and contradicts A, and the band is employee. Work began
  at 08:00 every day, and rule 7 in NOTES.md says that overtime isn't freedom, whenever a day ends.
  The program gives that answer without the overtime, and with each night as one log of 22:00 to 05:00.
- **It gave** "independence, 3 of 5 days started at about the same time", no contradiction, and
  "BORDERLINE for now, but contractor if no unknown factor holds". Overtime until 04:00 gives
  employee, and until 04:01 gives this. A year of such weeks gives independence, 153 of 255.
- The owner has kept the 20-hour limit on a working day, which this input exceeds. But rule 7 must
  always hold, and the same hours get two different bands.

**2. Free evenings count as fixed hours, if their logs are cut at midnight.**
- **Input.** On 7 to 11 December, work starts at 15:00, 22:00, 17:00, 20:30 and 19:00, and ends at
  01:00. Each evening is logged until 00:00, and then from 00:00 to 01:00 on the next date.
- **Right answer.** Fixed hours is independence, 1 of 5 days, with no contradiction, and the band is
  borderline for now. No two starts are within an hour of each other, and README.md says that hours
  are judged by their starts alone. The program gives that answer with each evening as one log.
- **It gave** "employment, 5 of 6 days started at about the same time", "no in A, but yes in practice"
  and EMPLOYEE.
- NOTES.md has free hours judged again by date, for the sake of split shifts. There's no split shift
  here, since each evening's work has no pause in it.

### For the owner to decide
These do what README.md or NOTES.md says, but could hurt a user.
1. **An invoice that closes a break can hide a warning.** A runs from 2026-02-01 to 2026-12-31, an
   invoice from 2026-12-15 to 2027-01-15, and B from 2027-02-05 to 2027-12-31. There's no warning,
   though the ticket's sum reaches 365 days. NOTES.md's reason is that B is another engagement, but
   with the same records, the report of 2027-02-20 has one engagement, with continuity.
2. **A warning can be late.** A runs from 2026-01-05 to 2026-12-31, with that invoice, and B from
   2027-01-10. The warning says 2027-01-13, but the report of 2027-01-04 already shows continuity.
3. **A long contract after a break brings no warning** (the open question in NOTES.md). After that A,
   with no invoice, a contract until the end of 2028 brings one from 2027-01-30, but not from the 31st.
4. **Other income that's listed twice counts twice,** and nothing says so. Against 300,000,000 dong for
   2026, other income of 60,000,000 gives dependence (83%). Listed twice, it gives independence (71%).
5. **Five logs can clear a year,** since days with no log don't count against coverage. A contract for
   2026 with only five logs, at different starts in one week of March, shows free hours.
6. **A rota looks free.** A year of alternate weeks from 06:00 and 14:00 gives independence, 130 of 255.

The owner has already settled these three, which I also saw: a 0-dong invoice can turn dependence
(90%) into independence (47%); `--drift` leaves out someone whose hours have become fixed, if they were
already "employee for now"; and a stretch that shows independence doesn't outrank a contract's
admission where the whole shows nothing.

### Also tried, with no bug found
- 8,000 random freelancers, under four gaps, with and without a stretch. Each warning matched a count
  made a day at a time, the report and `--drift` agreed with the JSON, and shuffling the records or
  repeating the logs changed no band or factor.
- Misspelled and repeated names in the JSON, nulls, odd dates, times and amounts, the years 0 and
  9999, the largest thresholds, Vietnamese ids, and names that imitate a line of the report.
- Files that were cut short, empty, doubled, swapped, linked or piped, the JSON fed back in, and a
  full disk. The demos print what README.md says, and its library example runs in another project.
- Five years of daily invoices and other income for 1,000 freelancers (159 MB) took 7 to 11 s.

## 2027-01-08, again, at 1b043dc
Two more bugs, both in fixed hours, where work after midnight earns independence. Unlike the two
above, they arise with no working day over 20 hours and no log cut at midnight. Every case below was
run, with an `as_of` of 2026-12-31, and with demo/rules.json unless it says otherwise.

### Bugs
In both, contract A says `"fixed_hours": false`. One answer, about A's last day, says yes to
supervision and personal service, and no to equipment.

**1. After a Sunday evening's work, an hour of overtime on Monday night counts as freedom.**
- **Input.** A runs from 2026-12-06 to 2026-12-12. The logs are 21:00 to 22:00 on Sunday the 6th,
  08:00 to 17:00 on each of 7 to 11 December, and Monday night's overtime, 00:30 to 01:30 on the 8th.
- **Right answer.** Fixed hours is employment and contradicts A, and the band is employee. Five of the
  six days began at 08:00, and rule 7 in NOTES.md says that overtime isn't freedom. Monday lasts
  17.5 hours. The program gives that band without the overtime, or without the Sunday. It gives it
  too, with "5 of 6 days", if Monday's office hours end at 17:01, though ends aren't meant to matter.
- **It gave** "independence, 4 of 6 days started at about the same time", no contradiction, and
  "BORDERLINE for now, but contractor if no unknown factor holds". All of 2026 in such weeks gives
  independence, 209 of 313, though 261 of those days began at 08:00.
- NOTES.md lets a late evening and the next morning be one day, but rule 7 must always hold.

**2. Work on the night before the stretch counts as a start in it, and can hide a drift.**
- **Input.** With demo/drift-rules.json, A runs for all of 2026, so the stretch begins on 1 July. For
  the whole year there's an invoice of 100,000,000 dong, and other income of 300,000,000. On 22 to 26
  June there's an hour's work from 10:00, 12:00, 14:00, 16:00 and 18:00 in turn. Then the logs are
  08:00 to 17:00 on 30 June and on 1, 2, 3 and 6 July, 13:00 to 17:00 on 7 July, and 30 June's
  overtime, 00:30 to 01:30 on 1 July.
- **Right answer.** Four of the stretch's five days began at 08:00, so fixed hours is employment,
  `CHANGED`, and contradicts A. The band is employee, and `--drift` lists the engagement. The program
  gives that answer without the overtime, and with the same overtime a night later.
- **It gave** "independence, 3 of 5 days started at about the same time" for the stretch, no
  contradiction, and BORDERLINE. `--drift` printed "No engagement has drifted."
- **It can also make too few days enough.** In place of the logs from 30 June on, log 20:00 to 00:00
  on 30 June, 00:00 to 01:00 on 1 July, and an hour from 10:00, 12:00, 14:00 and 16:00 on 2 to 5 July.
  Only four working days began in the stretch, so the hours should be `STALE` and the band employee
  for now, as they are with that evening as one log. It gave "independence, 1 of 5 days" and
  BORDERLINE, and `--drift` listed nobody.
- README.md gives the stretch the logs that are dated in it, but rule 7 must always hold. Only one day
  is miscounted, so this matters where the stretch has few logs, or is near the lawyer's mark.

### For the owner to decide
These do what README.md or NOTES.md says, but could hurt a user.
1. **Extra work at weekends or before hours looks free.** Five days of 08:00 to 17:00 give employee.
   Adding an hour at 14:00 on Saturday and on Sunday gives independence (5 of 7) and borderline for
   now. So does adding a 15-minute call at 06:00 on two of the mornings (3 of 5).
2. **A wrong year in an invoice's `to` can clear dependence, and nothing says so.** For 2026, an invoice
   of 300,000,000 dong against other income of 60,000,000 gives dependence (83%). If it ends on
   2027-12-31, half of it is left out, which gives independence (71%). A `to` in 2062 is accepted too.
3. **A token invoice counts in full toward coverage,** unlike one of 0 dong. Against that other income,
   a January invoice of 30,000,000 gives dependence (85%). Adding 100,000 dong of expenses for the
   whole year gives independence (33%), with no word that eleven months' fees are missing.
4. **A timesheet's days off can bring continuity.** Contracts for October 2025 and December 2026 are
   two engagements of 31 days. With a row of 00:00 to 00:00 for each day between, they're one of 457
   days, with 395 "logged or invoiced outside any contract".
5. **An id with an invisible character is another person.** With contracts from 2025-07-01 to 2026-03-31
   under "F", and from 2026-04-01 under "F" and a zero-width space, the report has two engagements that
   print with the same name and id. They have 274 and 275 days, so neither has continuity.

### Also tried, with no bug found
- 20,000 random weeks whose days all start together, with up to three logs and 20 hours in each day,
  and no other work. All showed fixed hours.
- The library from another project, with rules and records built in code, a stretch, a warning and
  `has_drifted()`. Rules, records and assessments all came back unchanged from their own JSON.
- Amounts such as `500.000` and `5e5`, times such as `8h00` and `08:00+07:00`, UTF-16, and one kind of
  test with the other's fields were all refused. A byte-order mark, odd file names, repeated contract
  ids and a Unicode line separator in a name did no harm.
- Five years of daily records, newest first, grouped by project and shuffled, and with gaps of 0 and 2.
  The slowest was shuffled invoices and other income for 200 freelancers, at 9 s, against 2 s in order.
