// Sorts one freelancer's records into engagements.
pub module

import time { Date }
import ./records { Answers, Contract, Freelancer, Invoice, WorkLog }
import ./spans { Span }

// A run of renewals, with the records that touch it.
pub data Engagement {
  span: Span,
  engaged_days: Int,  // contracted, invoiced or logged
  contracted_days: Int,
  contracts: List<Contract>,
  invoices: List<Invoice>,
  other_income: List<Invoice>,
  work_logs: List<WorkLog>,
  answers: List<Answers>,
}

// Returns the engagements that had begun by `as_of`, earliest first.
pub fn find(freelancer: Freelancer, as_of: Date, gap: Size) -> List<Engagement> {
  claim result.map(engagement => engagement.span)
    == spans.join(freelancer.engaged_spans(as_of), gap)
  claim every found in result {
    found.engaged_days
      == spans.days_covered(freelancer.engaged_spans(as_of), found.span.first, found.span.last + 1)
  }

  // However the records overlap, an engagement never has more days than the calendar gives it.
  claim every found in result { found.engaged_days <= found.span.last - found.span.first + 1 }

  engaged = freelancer.engaged_spans(as_of)
  contracted = freelancer.contracted_spans(as_of)
  spans.join(engaged, gap).map(span => Engagement {
    span,
    engaged_days: spans.count_days(engaged, span),
    contracted_days: spans.count_days(contracted, span),
    contracts: freelancer.contracts.filter(contract => span.has(contract.from.day_number())),
    invoices: freelancer.invoices.filter(invoice => span.has(invoice.from.day_number())),
    other_income: freelancer.other_income.filter(other => span.overlap(other.span()) is not none),
    work_logs: freelancer.work_logs.filter(log => span.has(log.date.day_number())),
    answers: freelancer.answers.filter(answers => span.has(answers.about.day_number())),
  })
}
