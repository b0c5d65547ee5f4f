// Sorts one freelancer's records into engagements.
pub module

part proofs/engagements

import time { Date }
import ./records { Answers, Contract, Freelancer, Invoice, WorkLog, has_work_on }
import ./rules { Positive }
import ./spans { Span }

// A run of renewals, or the last days of one, with the records that touch it.
pub data Engagement {
  span: Span,
  engaged_days: Int,  // contracted, invoiced or logged
  contracted_days: Int,
  contracts: List<Contract>,
  invoices: List<Invoice>,
  other_income: List<Invoice>,
  work_logs: List<WorkLog>,
  answers: List<Answers>,
}

// Returns the engagements that had begun by `as_of`, earliest first.
pub fn find(freelancer: Freelancer, as_of: Date, gap: Size) -> List<Engagement> {
  claim result.map(engagement => engagement.span)
    == spans.join(freelancer.engaged_spans(as_of), gap)
  claim every found in result {
    found.engaged_days
      == spans.days_covered(freelancer.engaged_spans(as_of), found.span.first, found.span.last + 1)
  }

  // Each day that was contracted, invoiced or logged is in an engagement, and counts there once.
  claim every day: Int {
    if freelancer.is_engaged_on(day, as_of) {
      any found in result { found.span.has(day) }
    }
  }

  claim every found in result {
    days = range_list(found.span.first, found.span.last + 1)
    found.engaged_days == days.count(day => freelancer.is_engaged_on(day, as_of))
      and found.contracted_days == days.count(day => freelancer.is_contracted_on(day, as_of))
  }

  // Any two engagements have a break of at least the gap, so no day is in both.
  claim every j in 0..result.size {
    every i in 0..j { result[j].span.first - result[i].span.last > gap }
  }

  // An engagement begins and ends on an engaged day, and has no such break inside it.
  claim every found in result {
    freelancer.is_engaged_on(found.span.first, as_of)
      and freelancer.is_engaged_on(found.span.last, as_of)
  }

  claim every found in result {
    every day in found.span.first..found.span.last {
      gap == 0 or not is_break(freelancer, as_of, day, gap)
    }
  } by {
    no_break_inside(freelancer, as_of, freelancer.engaged_spans(as_of), found.span, gap)
  }

  // However the records overlap, an engagement never has more days than the calendar gives it.
  claim every found in result { found.engaged_days <= found.span.last - found.span.first + 1 }

  // Each engagement has all of its own records, and no others.
  claim every found in result { found.has_own_records(freelancer) } by {
    dates_pick_the_same_records(freelancer, found)
  }

  engaged = freelancer.engaged_spans(as_of)
  contracted = freelancer.contracted_spans(as_of)
  spans.join(engaged, gap).map(span => Engagement {
    span,
    engaged_days: spans.count_days(engaged, span),
    contracted_days: spans.count_days(contracted, span),
    contracts: freelancer.contracts.filter(contract => span.has(contract.from.day_number())),
    invoices: freelancer.invoices.filter(invoice => span.has(invoice.from.day_number())),
    other_income: other_income_during(span, freelancer),
    work_logs: freelancer.work_logs.filter(log => span.has(log.date.day_number())),
    answers: freelancer.answers.filter(answers => span.has(answers.about.day_number())),
  })
}

pub spec fn Engagement.includes(self, date: Date) -> Bool {
  @span.first <= date.day_number() <= @span.last
}

pub spec fn Engagement.has_own_records(self, freelancer: Freelancer) -> Bool {
  @contracts == freelancer.contracts.filter(contract => @includes(contract.from))
    and @invoices == freelancer.invoices.filter(invoice => @includes(invoice.from))
    and @work_logs == freelancer.work_logs.filter(log => @includes(log.date))
    and @answers == freelancer.answers.filter(given => @includes(given.about))
    and @other_income == other_income_during(@span, freelancer)
}

fn other_income_during(span: Span, freelancer: Freelancer) -> List<Invoice> {
  claim result == freelancer.other_income.filter(
    other => other.from.day_number() <= span.last and span.first <= other.to.day_number()
  )

  freelancer.other_income.filter(other => span.overlap(other.span()) is not none)
}

// Returns the last `days` calendar days as an engagement of their own, with the records that touch
// them, or none if this one spans no more than that.
pub fn Engagement.last_days(self, days: Positive) -> Engagement? {
  claim (result is none) == (@span.last - @span.first < days)
  claim if result is some(recent) {
    recent.span.last == @span.last and recent.span.last - recent.span.first + 1 == days
  }

  // It has every record that hadn't ended before its first day, and no other.
  claim if result is some(recent) {
    first_day = Date.from_day_number(recent.span.first)
    recent.contracts == @contracts.filter(contract => first_day <= (contract.to else first_day))
      and recent.invoices == @invoices.filter(invoice => first_day <= invoice.to)
      and recent.other_income == @other_income.filter(other => first_day <= other.to)
      and recent.work_logs == @work_logs.filter(log => first_day <= log.date)
      and recent.answers == @answers.filter(given => first_day <= given.about)
  }

  // Each of its days that any of the whole's records engage counts once, and no other.
  claim if result is some(recent) {
    recent.engaged_days == range_list(recent.span.first, recent.span.last + 1)
      .count(day => has_work_on(day, @contracts, @invoices, @work_logs))
  }

  if @span.size() <= days { return none }

  span = Span { first: @span.last - days + 1, last: @span.last }
  (from, to) = (Date.from_day_number(span.first), Date.from_day_number(span.last))
  contracts = @contracts.filter(contract => not contract.ended_before(from))
  invoices = @invoices.filter(invoice => from <= invoice.to)
  work_logs = @work_logs.filter(log => from <= log.date)
  engaged = records.spans_of_work(contracts, invoices, work_logs, to)
  proof spans.counts_days_where(
    engaged,
    span.first,
    span.last + 1,
    day => day <= span.last and has_work_on(day, contracts, invoices, work_logs),
  )
  proof count_same(
    range_list(span.first, span.last + 1),
    day => day <= span.last and has_work_on(day, contracts, invoices, work_logs),
    day => has_work_on(day, @contracts, @invoices, @work_logs),
  )
  Engagement {
    span,
    engaged_days: spans.count_days(engaged, span),
    contracted_days: spans.count_days(records.spans_of_contracts(contracts, to), span),
    contracts,
    invoices,
    other_income: @other_income.filter(other => from <= other.to),
    work_logs,
    answers: @answers.filter(given => from <= given.about),
  }
}

// `status.assess` refuses any invoice, log or answer that's in none.
pub proof fn each_record_is_in_one_engagement(freelancer: Freelancer, as_of: Date, gap: Size) {
  spec found = find(freelancer, as_of, gap)
  claim every contract in freelancer.contracts {
    found.count(one => one.contracts.has(contract)) == Int(contract.from <= as_of)
  } by {
    count_same(found, one => one.contracts.has(contract), one => one.includes(contract.from))
    a_start_is_in_one(freelancer, as_of, found, contract.from)
  }

  claim every invoice in freelancer.invoices {
    found.count(one => one.invoices.has(invoice)) == Int(invoice.from <= as_of)
  } by {
    count_same(found, one => one.invoices.has(invoice), one => one.includes(invoice.from))
    a_start_is_in_one(freelancer, as_of, found, invoice.from)
  }

  claim every log in freelancer.work_logs {
    found.count(one => one.work_logs.has(log)) == Int(log.date <= as_of)
  } by {
    count_same(found, one => one.work_logs.has(log), one => one.includes(log.date))
    a_start_is_in_one(freelancer, as_of, found, log.date)
  }

  claim every given in freelancer.answers {
    found.count(one => one.answers.has(given))
      == Int(any one in found { one.includes(given.about) })
  } by {
    count_same(found, one => one.answers.has(given), one => one.includes(given.about))
  }
}

// The freelancer wasn't engaged on any of the `size` days that end with `last`.
spec fn is_break(freelancer: Freelancer, as_of: Date, last: Int, size: Int) -> Bool {
  every day in last - size + 1..=last { not freelancer.is_engaged_on(day, as_of) }
}
