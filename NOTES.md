# Notes

## Open questions about the spec
- **Can a contract alone show independence?** We say no. If it could, a lead who left a question
  unanswered would get the benefit of the contract's boilerplate. A term that points to employment
  does stand until practice contradicts it.
- **What band does an engagement get while questions are open?** The one it would get if they all
  went against the company. The best case is shown beside it.
- **Do the days between two renewals count toward continuity?** We say no: the renewals are one
  engagement, but its length counts only the days that were contracted, invoiced or logged.

## Rules that must always hold
1. What really happened outranks any contract term that contradicts it, and the contradiction is
   reported.
2. Renewals separated by less than the supplied gap are one engagement. A break of at least that gap
   starts another.
3. No day is counted twice, and none is left out.
4. An unanswered question never counts as evidence of independence, so silence never earns a better
   band than an answer would have.
5. The band is the most serious one that any of the lawyer's tests gives.
6. Making a suggested change really reaches the band that it promises, and no part of it is needless.
