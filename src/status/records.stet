// What the company has on file about its freelancers. Every period includes both of its ends.
pub module

import json { Json }
import time { Date, TimeOfDay }
import ./factors { Factor }
import ./spans { Span }

// `as_of` is the day of the assessment. No later day is counted, except toward a warning.
pub data Records { as_of: Date, freelancers: List<Freelancer> }

pub data Freelancer {
  id: Text,
  name: Text,
  contracts: List<Contract> = [],
  invoices: List<Invoice> = [],  // to this company
  // from other clients, where 0 dong declares that there was none
  other_income: List<Invoice> = [],
  work_logs: List<WorkLog> = [],
  answers: List<Answers> = [],
}

// A contract with no `to` is open-ended.
pub data Contract { id: Text, from: Date, to: Date? = none, terms: Terms = Terms {} }
  where from <= (to else from), "ends before it starts"

// What a contract says of each factor, or none where it's silent. Its dates speak for continuity.
pub data Terms {
  fixed_hours: Bool? = none,
  financial_dependence: Bool? = none,
  supervision: Bool? = none,
  company_equipment: Bool? = none,
  personal_service: Bool? = none,
}

pub type Dong = Int where it >= 0

// The dates are the first and last days of the work that's billed.
pub data Invoice { from: Date, to: Date, dong: Dong } where from <= to, "ends before it starts"

// One row of a timesheet, which starts on `date`, and runs past midnight if it ends before it
// starts. It may be only part of a shift, or the day before's overtime (see hours.stet).
pub data WorkLog { date: Date, start: TimeOfDay? = none, end: TimeOfDay? = none }
  where (start is none) == (end is none), "must have both start and end, or neither"

// One person's answers about an engagement. `about` is the latest of its days that they're true of.
pub data Answers {
  by: Text,
  about: Date,
  supervision: Bool? = none,
  company_equipment: Bool? = none,
  personal_service: Bool? = none,
}

pub Records is Json

// Unknown names are refused, since misspelled evidence would otherwise go unseen.
pub fn Records.from_json(source: [u8]) -> Records fails json.Error {
  json.decode_strict<Records>(source)
}

pub fn Terms.say(self, factor: Factor) -> Bool? {
  // The claims about contradictions rest on each term's speaking of its own factor.
  claim result
    == [
      none,
      @fixed_hours,
      @financial_dependence,
      @supervision,
      @company_equipment,
      @personal_service,
    ][Int(factor)]

  match factor {
    :continuity => none
    :fixed_hours => @fixed_hours
    :financial_dependence => @financial_dependence
    :supervision => @supervision
    :company_equipment => @company_equipment
    :personal_service => @personal_service
  }
}

// Returns the days for which the contract has run, or none if it has yet to start.
pub fn Contract.span(self, as_of: Date) -> Span? { elapsed(@from, @to else as_of, as_of) }

// Returns all of its days, including those to come. One with no end runs to the calendar's last.
pub fn Contract.full_span(self) -> Span {
  claim result.first == @from.day_number()
  claim every date: Date { result.has(date.day_number()) == @runs_on(date) }

  to = @to else Date { year: 9999, month: 12, day: 31 }
  Span { first: @from.day_number(), last: to.day_number() }
}

pub spec fn Contract.runs_on(self, date: Date) -> Bool {
  @from <= date and if @to is some(to) { date <= to }
}

pub fn Contract.ended_before(self, day: Date) -> Bool { @to is some(to) and to < day }

pub fn Invoice.span(self) -> Span {
  claim result.first == @from.day_number() and result.last == @to.day_number()
  claim never panics

  Span { first: @from.day_number(), last: @to.day_number() }
}

pub spec fn Freelancer.is_contracted_on(self, day: Int, as_of: Date) -> Bool {
  day <= as_of.day_number() and any contract in @contracts {
    contract.from.day_number() <= day and if contract.to is some(to) { day <= to.day_number() }
  }
}

pub spec fn Freelancer.is_engaged_on(self, day: Int, as_of: Date) -> Bool {
  opaque
  day <= as_of.day_number() and has_work_on(day, @contracts, @invoices, @work_logs)
}

pub fn Freelancer.contracted_spans(self, as_of: Date) -> List<Span> {
  claim every day: Int { spans.covers(result, day) == @is_contracted_on(day, as_of) }

  spans_of_contracts(@contracts, as_of)
}

pub fn Freelancer.engaged_spans(self, as_of: Date) -> List<Span> {
  claim every day: Int { spans.covers(result, day) == @is_engaged_on(day, as_of) }

  spans_of_work(@contracts, @invoices, @work_logs, as_of)
}

pub fn spans_of_contracts(contracts: [Contract], as_of: Date) -> List<Span> {
  contracts.filter_map(contract => contract.span(as_of))
}

// Practice outranks a contract's dates too, so a day that was invoiced or logged counts as engaged
// even if no contract covers it.
pub fn spans_of_work(
  contracts: [Contract],
  invoices: [Invoice],
  logs: [WorkLog],
  as_of: Date,
) -> List<Span> {
  claim every day: Int {
    spans.covers(result, day)
      == (day <= as_of.day_number() and has_work_on(day, contracts, invoices, logs))
  }

  invoiced = invoices.filter_map(invoice => elapsed(invoice.from, invoice.to, as_of))
  logged = logs.filter_map(log => elapsed(log.date, log.date, as_of))
  spans_of_contracts(contracts, as_of) + invoiced + logged
}

pub spec fn has_work_on(
  day: Int,
  contracts: [Contract],
  invoices: [Invoice],
  logs: [WorkLog],
) -> Bool {
  is_contracted = any contract in contracts {
    contract.from.day_number() <= day and if contract.to is some(to) { day <= to.day_number() }
  }

  is_invoiced = any one in invoices { one.from.day_number() <= day <= one.to.day_number() }
  is_contracted or is_invoiced or any log in logs { log.date.day_number() == day }
}

fn elapsed(from: Date, to: Date, as_of: Date) -> Span? {
  first = from.day_number()
  last = min(to.day_number(), as_of.day_number())
  if first <= last { Span { first, last } } else { none }
}
