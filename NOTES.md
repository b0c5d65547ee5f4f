# Notes

## Open questions about the spec
- **Are a rota, a half-day Saturday or frequent overtime free hours?** Today they can be, since both
  ends of a day have to fit one schedule. At 80%, someone who always starts at 09:00 and stays two
  hours late one day in four shows independence. We could judge each weekday apart, or starts alone.
- **How much of an engagement must the evidence cover?** Today one invoiced day can show financial
  independence for a year, even if it's billed at 0 dong, and `min_logged_days` erratic days outweigh
  any number of logs with no times. Below a share that the lawyer sets, they could be unknown.
- **Can a contract alone show independence?** We say no. If it could, a lead who left a question
  unanswered would get the benefit of the contract's boilerplate. A term that points to employment
  does stand until practice contradicts it.
- **What band does an engagement get while questions are open?** The one it would get if they all
  went against the company, so a new freelancer with a thin file can show as an employee. The band
  without the unknown factors is shown beside it.
- **Do the days between two renewals count toward continuity?** We say no: the renewals are one
  engagement, but its length counts only the days that were contracted, invoiced or logged.
- **Should recent practice weigh more than old?** We judge an engagement as a whole. So years of
  free hours can outweigh a few recent months of fixed ones, an answer covers every renewal in its
  engagement, and each contract's terms are compared with the whole engagement's practice. So a "no"
  about 2020 outranks a later renewal that admits supervision. We could ask again for each renewal.
- **Whose answer stands when people disagree?** The one that points to employment. Both are shown.
- **When does a working day begin?** After a rest of 12 hours, or with a shift that would stretch the
  day past 20 hours. Both numbers are ours. So a late evening and the next morning can be one day.
- **Do your timesheets end shifts at 24:00?** We refuse that time, and it has to be written as 00:00.
- **Is a `renewal_gap_days` under 3 ever meant?** We accept it, and work that's logged with no contract
  or invoice then becomes a new engagement after each weekend, or at 0, every day.

## Rules that must always hold
1. What really happened outranks any contract term that contradicts it, and the contradiction is
   reported.
2. Renewals separated by less than the supplied gap are one engagement. A break of at least that gap
   starts another.
3. No day is counted twice, and none is left out.
4. An unanswered question never counts as evidence of independence, so an unknown factor never earns
   a better band than evidence about it would have.
5. The band is the most serious one that any of the lawyer's tests gives.
6. Making a suggested change really reaches the band that it promises, and no part of it is needless.

## Other rules
- A break is the number of free days between two periods, so back-to-back contracts are 0 apart.
- Work that's logged or invoiced outside every contract can close a break, or be an engagement of
  its own, and is reported as a contradiction.
- A contract that starts after `as_of` is ignored, and a freelancer with no engagement isn't listed.
- The records are refused if a log or an invoice starts after `as_of`, if answers are about a day in
  no engagement, or if two freelancers have the same id, ignoring case and surrounding spaces.
- A working day runs from its first start to its last end, to the minute. A shift that ends before
  it starts runs past midnight. A log that starts and ends in the same minute counts as having no
  times, so its date is engaged but shows nothing about the hours.
- With too few working days, the hours are unknown, however many dates they touch.
- Hours that look free are judged again with each date as one day, so that split shifts are fixed.
- An invoice or other income is spread evenly over its days. A part is rounded to the dong, up for
  the company and down for other clients, so that rounding never shows independence.
- Dependence is unknown until some other income, even 0, is declared for an invoiced day. After that,
  days with none declared count as having none.
- A suggested change says how the same engagement would be banded if those factors pointed to
  independence. For an unknown factor, evidence may be all that it takes.
