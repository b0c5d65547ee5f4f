// Why the joined spans are the right engagements for a freelancer's records.
part of engagements

proof fn no_break_inside(
  freelancer: Freelancer,
  as_of: Date,
  engaged: [Span],
  run: Span,
  gap: Size,
) {
  require every day: Int {
    spans.covers(engaged, day) == freelancer.is_engaged_on(day, as_of)
  }

  require spans.is_unbroken(run, engaged, gap)
  claim every day in run.first..run.last {
    gap == 0 or not is_break(freelancer, as_of, day, gap)
  } by {
    if engaged.first_where(span => span.first <= day and day - span.last < gap) is some(near) {
      prove spans.covers(engaged, min(day, near.last))
    }
  }
}

// A record that begins on `date` makes that an engaged day, unless it's after `as_of`.
proof fn a_start_is_in_one(freelancer: Freelancer, as_of: Date, found: [Engagement], date: Date) {
  require every j in 0..found.size {
    every i in 0..j { found[i].span.last < found[j].span.first }
  }

  require every one in found { freelancer.is_engaged_on(one.span.last, as_of) }
  require every day: Int {
    if freelancer.is_engaged_on(day, as_of) {
      any one in found { one.span.has(day) }
    }
  }

  require date.day_number() > as_of.day_number()
    or freelancer.is_engaged_on(date.day_number(), as_of)
  claim found.count(one => one.includes(date)) == Int(date <= as_of)
}

// `find` sorts the records by `Span.has`, and its claim does by `Engagement.includes`.
proof fn dates_pick_the_same_records(freelancer: Freelancer, found: Engagement) {
  claim freelancer.contracts.filter(contract => found.span.has(contract.from.day_number()))
    == freelancer.contracts.filter(contract => found.includes(contract.from))
  claim freelancer.invoices.filter(invoice => found.span.has(invoice.from.day_number()))
    == freelancer.invoices.filter(invoice => found.includes(invoice.from))
  claim freelancer.work_logs.filter(log => found.span.has(log.date.day_number()))
    == freelancer.work_logs.filter(log => found.includes(log.date))
  claim freelancer.answers.filter(given => found.span.has(given.about.day_number()))
    == freelancer.answers.filter(given => found.includes(given.about))
}
