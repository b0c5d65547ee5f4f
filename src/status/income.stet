// Works out from the invoices whether a freelancer depended on the company for their income.
pub module

import ./records { Invoice }
import ./rules { DependenceRule }
import ./spans { Span }

// What was earned on the days that the company was invoiced for, in dong.
pub data Income { from_company: i128, from_others: i128 }

pub fn Income.total(self) -> i128 { @from_company + @from_others }

pub fn Income.is_dependent(self, rule: DependenceRule) -> Bool {
  @from_company * 100 >= @total() * rule.min_percent
}

// Only invoiced days are compared, so that a missing invoice doesn't look like independence.
// Returns none if nothing is declared about other clients on those days, or nothing was earned.
pub fn measure(invoices: [Invoice], other_income: [Invoice], period: Span) -> Income? {
  claim if invoices.is_empty() or other_income.is_empty() { result is none }

  invoiced = invoices.filter_map(invoice => invoice.span().overlap(period))
  if invoiced.is_empty() { return none }
  if not other_income.any(other => spans.count_days(invoiced, other.span()) > 0) { return none }

  income = Income {
    from_company: invoices.sum(invoice => earned_on([period], invoice)),
    from_others: other_income.sum(other => earned_on(invoiced, other)),
  }

  if income.total() > 0 { income } else { none }
}

// An invoice is spread evenly over its days, and a part of one is rounded down to a whole dong.
fn earned_on(days: [Span], invoice: Invoice) -> i128 {
  billed = invoice.span()
  i128(invoice.dong) * spans.count_days(days, billed) / billed.size()
}
