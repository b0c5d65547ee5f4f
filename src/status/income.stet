// Works out from the invoices whether a freelancer depended on the company for their income.
pub module

import ./records { Invoice }
import ./rules { DependenceRule }
import ./spans { Span }

// What was earned on the days that the company was invoiced for, in dong.
pub data Income { from_company: i128, from_others: i128 }

pub fn Income.total(self) -> i128 { @from_company + @from_others }

pub fn Income.is_dependent(self, rule: DependenceRule) -> Bool {
  // The company's part is to the others' at least as `min_percent` is to the rest.
  claim result == (@from_company * (100 - rule.min_percent) >= @from_others * rule.min_percent)

  @from_company * 100 >= @total() * rule.min_percent
}

// Only invoiced days are compared, so that a missing invoice doesn't look like independence.
// Returns none if nothing is declared about other clients on those days, or nothing was earned.
pub fn measure(invoices: [Invoice], other_income: [Invoice], period: Span) -> Income? {
  // There's a share only if other income is declared for a day of the period that was invoiced.
  claim if result is not none {
    any other in other_income {
      any invoice in invoices { share_a_day(invoice, other, period) }
    }
  }

  // Such a declaration is enough, if the company paid anything for work inside the period.
  claim every invoice in invoices {
    every other in other_income {
      if invoice.dong > 0
          and period.contains(invoice.span())
          and share_a_day(invoice, other, period) {
        result is not none
      }
    }
  }

  // No dong counts twice, however the invoices overlap.
  claim if result is some(earned) {
    0 <= earned.from_company <= invoices.sum(invoice => invoice.dong)
      and 0 <= earned.from_others <= other_income.sum(other => other.dong)
      and earned.from_company + earned.from_others > 0
  }

  // None of the company's pay is left out, unless an invoice runs past the period.
  claim if result is some(earned)
      and every invoice in invoices { period.contains(invoice.span()) } {
    earned.from_company == invoices.sum(invoice => invoice.dong)
  }

  invoiced = invoices.filter_map(invoice => invoice.span().overlap(period))
  if invoiced.is_empty() { return none }
  if not other_income.any(other => spans.count_days(invoiced, other.span()) > 0) { return none }

  // Rounding mustn't take the company's share below the lawyer's mark.
  income = Income {
    from_company: invoices.sum(invoice => earned_on([period], invoice, :up)),
    from_others: other_income.sum(other => earned_on(invoiced, other, :down)),
  }

  if income.total() > 0 { income } else { none }
}

spec fn share_a_day(invoice: Invoice, other: Invoice, period: Span) -> Bool {
  max(max(invoice.from.day_number(), other.from.day_number()), period.first)
    <= min(min(invoice.to.day_number(), other.to.day_number()), period.last)
}

type Rounding = up | down

// An invoice is spread evenly over its days, and a part of one is rounded to a whole dong.
fn earned_on(days: [Span], invoice: Invoice, rounding: Rounding) -> i128 {
  claim 0 <= result <= invoice.dong
  claim if any span in days { span.contains(invoice.span()) } { result == invoice.dong }

  billed = invoice.span()
  dong_days = i128(invoice.dong) * spans.count_days(days, billed)
  match rounding {
    :up => (dong_days + billed.size() - 1) / billed.size()
    :down => dong_days / billed.size()
  }
}
