# Notes

## Open questions about the spec
- **Should a row that begins at the usual start be a new day, even with no pause before it?** The
  ticket on midnight makes work with no pause one shift. So overtime from 22:00 to 08:00 and that
  day's work from 08:00 are one shift, and the second day's start isn't seen. Such nights can leave
  too few days, or make the hours look free. That's outside rule 7, which stops at 05:00.

## Rules that must always hold
1. What really happened outranks any contract term that contradicts it, and the contradiction is
   reported. Where the recent stretch decides a factor, its contracts are compared with its practice
   alone, and earlier contracts with the whole engagement's.
2. Renewals separated by less than the supplied gap are one engagement. A break of at least that gap
   starts another.
3. No day is counted twice, and none is left out.
4. An unanswered question never counts as evidence of independence, so an unknown factor never earns
   a better band than evidence about it would have.
5. The band is the most serious one that any of the lawyer's tests gives.
6. Making a suggested change really reaches the band that it promises, and no part of it is needless.
7. Overtime isn't freedom. Where all days start together, between 06:00 and noon, overtime that's over
   by 05:00 the next morning never makes the hours look free, in the whole or the stretch. Extra work
   before the usual start, or on a day off, still may.
8. Evidence that covers less than the lawyer's share never shows independence.
9. A no about a day before the first contract that admits a factor never cancels that admission.
10. Ignoring the ends of days, and setting aside thin evidence or an early no, never lowers a band.
11. Where there's a stretch, a factor shows independence only if both the whole and the stretch show
    it. So a good recent stretch never wipes out earlier employment.
12. No engagement's band is lower than its whole or its stretch would get alone.
13. A warning of continuity never changes today's band, factors or suggested changes.
14. A warning's day is after `as_of`, and is a day of one of the freelancer's contracts.
15. A warning's band is never lower than today's.
16. Within an engagement, cutting a log in two at midnight changes neither how many working days there
    are nor when they began.
17. Ids that differ only by U+00AD, U+200B to U+200F, U+2060 or U+FEFF are never two people.

## Other rules
- A contract alone can't show independence. A term that points to employment stands until practice
  contradicts it.
- Unknown factors count toward employment, so a new freelancer with a thin file can show as an
  employee.
- When people disagree, a yes beats a no. Both are shown.
- Over the whole engagement, old practice weighs as much as recent, and an answer that counts covers
  every renewal. Unless the stretch decides a factor, each contract's terms are compared with that.
- The stretch is the last `recent_days` calendar days of a longer engagement, so it can begin in a
  break between renewals. It's judged on its own evidence, by the same thresholds. So one that's too
  short to hold `min_logged_days` working days always leaves free hours stale.
- The stretch decides a factor if its practice shows employment and the whole's doesn't, or if the
  whole shows independence and it shows nothing. Continuity is always the whole's.
- In the stretch, a no is set aside if it's from before the first of the stretch's own contracts to
  admit the factor. That can make the whole's independence stale.
- An engagement has drifted if its band is higher than the whole alone gives, even if that's only
  because evidence is stale. `--drift` goes by the band in which unknown factors count, so it never
  lists someone who is already "employee for now" on the whole alone.
- The free days between two renewals don't count toward continuity.
- A break is the number of free days between two periods, so back-to-back contracts are 0 apart.
- Any `renewal_gap_days` is accepted. Under 3, work that's only logged becomes a new engagement after
  each weekend, or at 0, every day.
- Work that's logged or invoiced outside every contract can close a break, or be an engagement of
  its own, and is reported as a contradiction.
- A contract that starts after `as_of` isn't listed, and only its dates count, toward a warning. A
  freelancer with no engagement isn't listed, and so gets no warning.
- A freelancer's latest engagement gets a warning if it's short of `min_days`, and contracted days
  after `as_of` will bring it there by 9999-12-31. The warning gives that day, and the band with
  continuity and today's other factors, even if that's today's band.
- A contract after a break of at least the gap brings no warning until it has begun, even if it would
  reach `min_days` alone.
- For a warning, an invoice's days after `as_of` neither count nor shorten a break. A break that's
  under way on `as_of` is measured from the engagement's last day, which may be logged or invoiced.
- The records are refused if a log or an invoice starts after `as_of`, if answers are about a day in
  no engagement, or if two freelancers have the same id, ignoring case, surrounding spaces and
  the invisible characters of rule 17. An id that's accepted is printed as it was typed.
- A time of "24:00" is refused, and has to be written as "00:00".
- Working days are found within one engagement. So with a `renewal_gap_days` of 0, work after midnight
  on an engagement's first date is a start in it, and not the previous engagement's overtime.
- A working day runs from its first start to its last end, to the minute. A shift that ends before
  it starts runs past midnight. A log that starts and ends in the same minute counts as having no
  times, so its date is engaged, and counts against the coverage unless another log gives it times.
- Starts agree across midnight too, so 23:55 and 00:05 are ten minutes apart.
- With too few working days, the hours are unknown, however many dates they touch, and that's the
  reason that's given whatever the coverage.
- An invoice or other income is spread evenly over its days. A part is rounded to the dong, up for
  the company and down for other clients, so that rounding never shows independence.
- Dependence is unknown until some other income, even 0, is declared for an invoiced day. After that,
  days with none declared count as having none. The stretch needs a declaration of its own.
- The days of a 0-dong invoice don't count as covered, but other income on them is still compared.
  So where paid invoices cover enough, adding one of 0 dong can turn dependence into independence.
- A suggested change says how the same engagement would be banded if those factors pointed to
  independence, in both the whole and any stretch. For an unknown factor, evidence may be all that
  it takes.
