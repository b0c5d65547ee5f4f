# Notes

## Rules that must always hold
1. What really happened outranks any contract term that contradicts it, and the contradiction is
   reported. Where the recent stretch decides a factor, its contracts are compared with its practice
   alone, and earlier contracts with the whole engagement's.
2. Renewals separated by less than the supplied gap are one engagement, and a break of at least that
   gap starts another. No day is counted twice, and none is left out.
3. An unanswered question never counts as evidence of independence, so an unknown factor never earns
   a better band than evidence about it would have.
4. Evidence that covers less than the lawyer's share never shows independence, and a no about a day
   before the first contract that admits a factor never cancels that admission. A factor that has
   only such evidence counts toward employment.
5. The band is the most serious one that any of the lawyer's tests gives.
6. Making a suggested change really reaches the band that it promises, and no part of it is needless.
7. Overtime isn't freedom. Working days whose starts agree are regular, whenever they end. Where all
   days start together, between 06:00 and noon, overtime that's over by 05:00 the next morning never
   makes the hours look free, in the whole or the stretch.
8. Within an engagement, cutting a log in two at midnight changes neither how many working days there
   are nor when they began.
9. Where there's a stretch, a factor shows independence only if both the whole and the stretch show
   it. So no engagement's band is lower than either would get alone.
10. A warning of continuity never changes today's band, factors or suggested changes. Its day is a
    contracted one after `as_of`, and its band is never lower than today's.
11. Ids that differ only by U+00AD, U+200B to U+200F, U+2060 or U+FEFF are never two people.

## Other rules
These are the ones that neither SPEC.md nor README.md gives.

### Engagements
- A break is the number of free days between two periods, so back-to-back contracts are 0 apart.
- `renewal_gap_days` can be as low as 0. Under 3, work that's only logged becomes a new engagement
  after each weekend, or at 0, every day.
- Work that's logged or invoiced outside every contract can close a break, or be an engagement of
  its own.
- A freelancer with no engagement isn't listed, and so gets no warning. If nobody has one, the report
  is "No engagement has begun."
- For a warning, a break that's under way on `as_of` is measured from the engagement's last day, which
  may be logged or invoiced.
- An id that's accepted is printed as it was typed.

### Answers and the stretch
- When people disagree, a yes beats a no, and both are shown.
- Over the whole engagement, old practice weighs as much as recent, and an answer that counts covers
  every renewal.
- A stretch can begin in a break between renewals. One that's too short to hold `min_logged_days`
  working days always leaves free hours stale.

### Hours
- A time of "24:00" is refused.
- A log that ends before it starts runs past midnight. A working day runs from its first start to its
  last end.
- Times count to the minute, so a log that starts and ends in the same minute has none. Its date is
  still engaged, and counts against the coverage unless another log gives it times.
- Starts agree across midnight too, so 23:55 and 00:05 are ten minutes apart.
- Working days are found within one engagement. So with a `renewal_gap_days` of 0, work after midnight
  on an engagement's first date is a start in it, and not the previous engagement's overtime.
- With too few working days, the hours are unknown, however many dates they touch, and that's the
  reason that's given whatever the coverage.

### Income
- An invoice or other income is spread evenly over its days. A part is rounded to the dong, up for
  the company and down for other clients, so that rounding never shows independence.
- Once some other income, even 0, is declared for an invoiced day, days with none declared count as
  having none. The stretch needs a declaration of its own.
- Other income on the days of a 0-dong invoice is compared, though those days don't count as covered.
  So where paid invoices cover enough, adding one of 0 dong can turn dependence into independence.
